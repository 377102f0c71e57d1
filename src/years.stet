// Cuts a study into years, says which of them can be trusted, and measures each.
import ./calendar { Season, Year }
import ./ferry { FerryLog }
import ./losses { Losses }
import ./period { Minute, Period, fill }
import ./study { Outcome, RecordedPercent, Study }
import ./timeline { State }
import ./wind { Wind }

pub type Cover = part | thin | good

// What a crossing's cover goes by.
pub type Logbook = wind(read Wind) | ferry(read FerryLog)

pub spec fn Logbook.count_on_record(self, period: Period) -> Int {
  match self {
    :wind(wind) => wind.count_on_record(period.from, period.to)
    :ferry(log) => log.count_on_record(period.from, period.to)
  }
}

fn Logbook.minutes_on_record(self, period: Period) -> Int {
  claim result == @count_on_record(period)

  match self {
    :wind(wind) => wind.minutes_on_record(period)
    :ferry(log) => log.minutes_on_record(period)
  }
}

pub spec fn Cover.describes(self, year: Year, logbook: Logbook, min_percent: Int) -> Bool {
  has_thin_season = any season: Season { lacks_records(year, season, logbook, min_percent) }
  (self == :part) != year.is_whole and (self == :thin) == (year.is_whole and has_thin_season)
}

pub spec fn lacks_records(year: Year, season: Season, logbook: Logbook, min_percent: Int) -> Bool {
  days = year.days.filter(day => day.season == season)
  minutes = days.sum(day => day.period.to - day.period.from)
  missing = minutes - days.sum(day => logbook.count_on_record(day.period))
  100 * missing > (100 - min_percent) * minutes
}

fn cover_of(year: Year, logbook: Logbook, min_percent: RecordedPercent) -> Cover {
  claim result.describes(year, logbook, min_percent)

  if not year.is_whole { return :part }
  for season in Season.all {
    if is_thin(year, season, logbook, min_percent) { return :thin }
  }

  :good
}

fn is_thin(year: Year, season: Season, logbook: Logbook, min_percent: RecordedPercent) -> Bool {
  claim result == lacks_records(year, season, logbook, min_percent)

  days = year.days.filter(day => day.season == season)
  minutes = days.sum(day => day.period.minutes())
  on_record = days.sum(day => logbook.minutes_on_record(day.period))
  100 * on_record < min_percent * minutes
}

// A year with its cover on each crossing. `ferry` is none if the study has no ferry.
pub data RatedYear { year: Year, bridge: Cover, ferry: Cover? }

// The bridge is rated by the wind records, and not by its unknown time, which depends on the
// policy.
pub fn rate(study: Study) -> List<RatedYear> {
  claim result.map(rated => rated.year) == study.calendar.years(study.year_first_month)
  claim fill(
    result.map(rated => rated.year.period),
    study.calendar.period.from,
    study.calendar.period.to,
  )

  claim every rated in result {
    rated.bridge.describes(rated.year, :wind(study.wind), study.min_recorded_percent)
  }

  claim every rated in result {
    if study.ferry is some(log) {
      rated.ferry is some(cover)
        and cover.describes(rated.year, :ferry(log), study.min_recorded_percent)
    } else {
      rated.ferry is none
    }
  }

  study.calendar.years(study.year_first_month).map(year => RatedYear {
    year,
    bridge: cover_of(year, :wind(study.wind), study.min_recorded_percent),
    ferry: study.ferry.map(log => cover_of(year, :ferry(log), study.min_recorded_percent)),
  })
}

// How one vehicle class fares on one crossing, in the study's minutes of one year.
pub data Annual {
  name: Text,
  period: Period,
  cover: Cover,
  losses: Losses,
  // Those whose first minute in the study is in this year.
  closures: Int,
  // The days with at least one closed minute.
  days_hit: Int,
}

// Each of its fields is that of the outcome in this year. Of its losses, that's only said of the
// total minutes. Its vehicles delayed and its time in rush are left to the tests.
pub spec fn Annual.is_of(self, rated: RatedYear, outcome: Outcome) -> Bool {
  (year, timeline) = (rated.year, outcome.timeline)
  has_cover = if outcome.crossing == :ferry {
    rated.ferry == @cover
  } else {
    rated.bridge == @cover
  }

  has_minutes = every state: State {
    @losses.minutes_in_all(state) == timeline.count(state, @period.from, @period.to)
  }

  closures = timeline.closures().count(closure => @period.from <= closure.from < @period.to)
  days_hit = year.days.count(day => timeline.count(:closed, day.period.from, day.period.to) > 0)
  @name == year.name
    and @period == year.period
    and has_cover
    and has_minutes
    and @closures == closures
    and @days_hit == days_hit
}

// There's one for each of the years, in their order.
pub spec fn are_of(annuals: [Annual], years: [RatedYear], outcome: Outcome) -> Bool {
  annuals.size == years.size and every i, annual in annuals { annual.is_of(years[i], outcome) }
}

// Measures one of the study's outcomes in each of these years.
pub fn measure(study: Study, outcome: Outcome, years: [RatedYear]) -> List<Annual> {
  claim are_of(result, years, outcome)

  traffic = study.traffic.get(outcome.vehicle_class) else panic("the outcome is the study's")
  closures = outcome.timeline.closures()
  years.map(rated => {
    period = rated.year.period
    Annual {
      name: rated.year.name,
      period,
      cover: match outcome.crossing {
        :bridge(_) => rated.bridge
        :ferry => rated.ferry else panic("the study has a ferry")
      },
      losses: Losses.new(outcome.timeline, study.calendar.during(period), traffic),
      closures: count_starting_in(closures, period),
      days_hit: rated.year.days.count(day => outcome.timeline.tally(day.period).closed > 0),
    }
  })
}

fn count_starting_in(closures: [Period], period: Period) -> Int {
  proved require every i in 0..closures.size {
    every j in 0..i { closures[j].from <= closures[i].from }
  }

  claim result == closures.count(closure => period.from <= closure.from < period.to)

  first = closures.partition_point(closure => closure.from < period.from)
  end = closures.partition_point(closure => closure.from < period.to)
  end - first
}

pub data History { outcome: Outcome, years: List<Annual> }

// The comparison's outcomes in their order, each with every year that the study touches.
pub fn compare(study: Study) -> List<History> {
  claim if study.compare() returns outcomes {
    succeeds and result.map(history => history.outcome) == outcomes
  } else {
    fails
  }

  claim if succeeds {
    every history in result {
      history.years == measure(study, history.outcome, rate(study))
    }
  }

  years = rate(study)
  study.compare().map(outcome => History { outcome, years: measure(study, outcome, years) })
}
