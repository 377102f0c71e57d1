// Cuts a study into years, and says which of them can be trusted.
import ./calendar { Season, Year }
import ./study { RecordedPercent, Study }
import ./timeline { Timeline }

pub type Cover = part | thin | good

// `records` is unknown in just the minutes that aren't on record.
fn cover_of(year: Year, records: Timeline, min_percent: RecordedPercent) -> Cover {
  if not year.is_whole { return :part }
  for season in Season.all {
    days = year.days.filter(day => day.season == season)
    minutes = days.sum(day => day.period.minutes())
    missing = days.sum(day => records.tally(day.period).unknown)
    if 100 * (minutes - missing) < min_percent * minutes { return :thin }
  }

  :good
}

// A year with its cover on each crossing. `ferry` is none if the study has no ferry.
pub data RatedYear { year: Year, bridge: Cover, ferry: Cover? }

// The bridge is rated by the wind records, and not by its unknown time, which depends on the
// policy.
pub fn rate(study: Study) -> List<RatedYear> {
  wind = study.wind.on_record(study.calendar.period)
  ferry = study.ferry.map(log => log.timeline(study.calendar.period))
  study.calendar.years(study.year_first_month).map(year => RatedYear {
    year,
    bridge: cover_of(year, wind, study.min_recorded_percent),
    ferry: ferry.map(records => cover_of(year, records, study.min_recorded_percent)),
  })
}
