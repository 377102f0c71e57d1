// Cuts a study into years, says which of them can be trusted, and measures each.
import ./calendar { Season, Year }
import ./losses { Losses }
import ./period { Minute, Period, fill }
import ./study { Outcome, RecordedPercent, Study }
import ./timeline { Closure, State, Timeline }

pub type Cover = part | thin | good

// `records` is unknown in just the minutes that aren't on record.
fn cover_of(year: Year, records: Timeline, min_percent: RecordedPercent) -> Cover {
  if not year.is_whole { return :part }
  for season in Season.all {
    days = year.days.filter(day => day.season == season)
    minutes = days.sum(day => day.period.minutes())
    missing = days.sum(day => records.tally(day.period).unknown)
    if 100 * (minutes - missing) < min_percent * minutes { return :thin }
  }

  :good
}

// A year with its cover on each crossing. `ferry` is none if the study has no ferry.
pub data RatedYear { year: Year, bridge: Cover, ferry: Cover? }

// The bridge is rated by the wind records, and not by its unknown time, which depends on the
// policy.
pub fn rate(study: Study) -> List<RatedYear> {
  claim fill(
    result.map(rated => rated.year.period),
    study.calendar.period.from,
    study.calendar.period.to,
  )

  wind = study.wind.on_record(study.calendar.period)
  ferry = study.ferry.map(log => log.timeline(study.calendar.period))
  study.calendar.years(study.year_first_month).map(year => RatedYear {
    year,
    bridge: cover_of(year, wind, study.min_recorded_percent),
    ferry: ferry.map(records => cover_of(year, records, study.min_recorded_percent)),
  })
}

// How one vehicle class fares on one crossing, in the study's minutes of one year.
pub data Annual {
  name: Text,
  period: Period,
  cover: Cover,
  losses: Losses,
  // Those whose first minute in the study is in this year.
  closures: Int,
  // The days with at least one closed minute.
  days_hit: Int,
}

// Its minutes and closures are those that the timeline has in its period.
pub spec fn Annual.has_counts_of(self, timeline: Timeline, closures: [Closure]) -> Bool {
  @closures == closures.count(closure => @period.from <= closure.period.from < @period.to)
    and every state: State {
      @losses.minutes_in_all(state) == timeline.count(state, @period.from, @period.to)
    }
}

// Measures one of the study's outcomes in each of these years.
pub fn measure(study: Study, outcome: Outcome, years: [RatedYear]) -> List<Annual> {
  claim result.size == years.size and every i, annual in result {
    annual.name == years[i].year.name and annual.period == years[i].year.period
  }

  claim every annual in result {
    annual.has_counts_of(outcome.timeline, outcome.timeline.closures())
  }

  traffic = study.traffic.get(outcome.vehicle_class) else panic("the outcome is the study's")
  closures = outcome.timeline.closures()
  years.map(rated => {
    period = rated.year.period
    Annual {
      name: rated.year.name,
      period,
      cover: match outcome.crossing {
        :bridge(_) => rated.bridge
        :ferry => rated.ferry else panic("the study has a ferry")
      },
      losses: Losses.new(outcome.timeline, study.calendar.during(period), traffic),
      closures: count_starting_in(closures, period),
      days_hit: rated.year.days.count(day => outcome.timeline.tally(day.period).closed > 0),
    }
  })
}

fn count_starting_in(closures: [Closure], period: Period) -> Int {
  proved require every i in 0..closures.size {
    every j in 0..i { closures[j].period.from <= closures[i].period.from }
  }

  claim result == closures.count(closure => period.from <= closure.period.from < period.to)

  first = closures.partition_point(closure => closure.period.from < period.from)
  end = closures.partition_point(closure => closure.period.from < period.to)
  proof count_of_run(
    closures,
    first,
    end,
    closure => period.from <= closure.period.from < period.to,
  )
  end - first
}

proof fn count_of_run(closures: [Closure], first: Int, end: Int, passes: fn(Closure) -> Bool) {
  require 0 <= first <= end <= closures.size
  require every i, closure in closures { passes(closure) == (first <= i < end) }
  claim closures.count(passes) == end - first

  if closures.size > 0 {
    spec last = closures.size - 1
    count_of_run(closures[..last], min(first, last), min(end, last), passes)
  }
}

pub data History { outcome: Outcome, years: List<Annual> }

// The comparison's outcomes in their order, each with every year that the study touches.
pub fn compare(study: Study) -> List<History> {
  claim if study.compare() returns outcomes {
    succeeds and result.map(history => history.outcome) == outcomes
  } else {
    fails
  }

  claim if succeeds {
    every history in result {
      history.years == measure(study, history.outcome, rate(study))
    }
  }

  years = rate(study)
  study.compare().map(outcome => History { outcome, years: measure(study, outcome, years) })
}
