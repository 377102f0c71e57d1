import ./samples { between, cancelled, days, study_of }
import ./wind { Record, RecordedSpeed }

fn covers(study: Study) -> List<Cover> { rate(study).map(rated => rated.bridge) }

test "a season may have exactly the least share on record, and not a minute less" {
  // Winter has 90 days, of which this gap takes 9.
  (end, cover) =
    each(("2023-01-19T00:00+01:00", Cover.good), ("2023-01-19T00:01+01:00", Cover.thin))
  study = study_of("2023-01-01", "2023-12-31", [("2023-01-10T00:00+01:00", none), (end, 5)])
  expect covers(study) == [cover]
  expect covers(Study { ..study, min_recorded_percent: 89 }) == [:good]
  expect covers(Study { ..study, min_recorded_percent: 91 }) == [:thin]
}

test "summer time takes an hour from spring, and gives it to autumn" {
  // A tenth of spring is 9 days and 4:42, and a tenth of autumn is 9 days and 2:30.
  (start, end, cover) = each(
    ("2023-04-01T00:00Z", "2023-04-10T04:42Z", Cover.good),
    ("2023-04-01T00:00Z", "2023-04-10T04:43Z", Cover.thin),
    ("2023-09-01T00:00Z", "2023-09-10T02:30Z", Cover.good),
    ("2023-09-01T00:00Z", "2023-09-10T02:31Z", Cover.thin),
  )
  expect covers(study_of("2023-01-01", "2023-12-31", [(start, none), (end, 5)])) == [cover]
}

test "a winter is the winter months of its own year" {
  study = study_of("2022-01-01", "2023-12-31", [
    ("2022-12-10T00:00Z", none),
    ("2022-12-15T00:00Z", 5),
    ("2023-01-10T00:00Z", none),
    ("2023-01-15T00:00Z", 5),
  ])
  expect covers(study) == [:good, :good]
  expect covers(Study { ..study, year_first_month: 7 }) == [:part, :thin, :part]
}

test "a part year is never thin, even with nothing on record" {
  study = study_of("2022-01-02", "2023-12-31", [("2021-01-01T00:00Z", none)])
  expect covers(Study { ..study, min_recorded_percent: 1 }) == [:part, :thin]
}

test "the ferry is on record in its period, cancelled or not" {
  var study = study_of("2021-01-01", "2024-01-01")
  expect rate(study).all(rated => rated.ferry is none)

  study.ferry =
    cancelled(days("2022-01-10", "2025-12-31"), [("2021-01-01T00:00Z", "2023-07-01T00:00Z")])
  expect rate(study).map(rated => rated.ferry) == [:thin, :good, :good, :part]
}

// The closed minutes, closures and days hit of each year.
fn figures(study: Study) -> List<(Int, Int, Int)> {
  compare(study)[0].years.map(year => {
    (year.losses.total().minutes.closed, year.closures, year.days_hit)
  })
}

test "a closure's minutes go to their own years, and it's counted in that of its first" {
  (start, end, first, second) = each(
    ("2022-12-31T23:59+01:00", "2023-01-01T00:00+01:00", (1, 1, 1), (0, 0, 0)),
    ("2022-12-31T23:59+01:00", "2023-01-01T00:01+01:00", (1, 1, 1), (1, 0, 1)),
    ("2023-01-01T00:00+01:00", "2023-01-01T00:01+01:00", (0, 0, 0), (1, 1, 1)),
    ("2021-06-01T00:00+01:00", "2024-06-01T00:00+01:00", (2880, 1, 2), (4320, 0, 3)),
  )
  expect figures(study_of("2022-12-30", "2023-01-03", [(start, 25), (end, 5)])) == [first, second]
}

test "a calm period runs on into the next year" {
  var study =
    study_of("2023-06-30", "2023-07-01", [("2023-06-30T21:00Z", 25), ("2023-06-30T21:30Z", 5)])
  study.year_first_month = 7
  study.policies[0].calm_minutes = 45
  expect figures(study) == [(60, 1, 1), (15, 0, 1)]
}

test "a day is hit once however many closures it has, and never by unknown time" {
  // This day has 25 hours.
  study = study_of("2023-10-28", "2023-10-30", [
    ("2023-10-29T00:00+02:00", 25),
    ("2023-10-29T00:01+02:00", none),
    ("2023-10-29T23:59+01:00", 25),
    ("2023-10-30T00:00+01:00", none),
  ])
  expect figures(study) == [(2, 2, 1)]
}

// Keeps the part of a study that starts and ends this many minutes from its own ends.
fn cut(study: Study, from_start: Int, from_end: Int) -> Study {
  all = study.calendar.period
  part = Period { from: all.from + from_start, to: all.to - from_end }
  Study { ..study, calendar: study.calendar.during(part) }
}

test "a study may end at noon, or lack just a minute of a year" {
  study = study_of("2023-01-01", "2024-12-31", [
    ("2023-01-10T06:00+01:00", 25),
    ("2023-01-10T08:00+01:00", 5),
  ])
  (from_start, from_end, first, last) = each(
    (0, 720, Cover.good, Cover.part),
    (0, 1, Cover.good, Cover.part),
    (1, 0, Cover.part, Cover.good),
  )
  years = compare(cut(study, from_start, from_end))[0].years
  expect years.map(year => (year.cover, year.losses.total().minutes.closed))
    == [(first, 120), (last, 0)]
}

test "a cut day counts only its minutes within the study" {
  study = study_of("2023-01-10", "2023-01-11", [
    ("2023-01-10T06:00+01:00", 25),
    ("2023-01-10T12:00+01:00", 5),
    ("2023-01-11T12:00+01:00", 25),
  ])
  expect figures(cut(study, 720, 720)) == [(0, 0, 0)]
  expect figures(cut(study, 719, 719)) == [(2, 2, 2)]
}

// A minute of the first three days, which pass a new year, a change of the clocks or both.
type Early = Int where 0 <= it <= 3 * 1440

test "wherever a study starts and ends, its years add up to its comparison" (
  ends: (Early, Early),
  winds: Map<Early, RecordedSpeed?>,
  cancellation: (Early, Early),
) {
  (first_day, last_day, first_month) = each(
    ("2022-12-31", "2023-01-03", 1),
    ("2024-03-30", "2024-04-02", 4),
    ("2021-10-30", "2021-11-02", 11),
    ("1894-12-31", "1895-01-03", 1),
  )
  var study = study_of(first_day, last_day)
  all = study.calendar.period
  records = winds.map((at, speed) => Record { at: all.from + at, speed, direction: 270 })
  study.wind = Wind.new(records, 600)
  study.ferry = FerryLog { kept: all, cancellations: [between(cancellation, start: all.from)] }
  study.year_first_month = first_month
  study.calendar = study.calendar.during(between(ends, start: all.from))

  clocks = calendar.norway()
  for history in compare(study) {
    (outcome, years) = (history.outcome, history.years)
    total = outcome.losses.total()
    for state in State.all {
      expect years.sum(year => year.losses.total().minutes.minutes(state))
        == total.minutes.minutes(state)
    }

    closures = outcome.timeline.closures()
    dates_hit = Set.of(closures.flat_map(closure => List.filled_by(closure.minutes(), at => {
      clocks.to_local(calendar.moment_of(closure.from + at)).date
    })))

    expect years.sum(year => year.losses.total().delayed_parts) == total.delayed_parts
    expect years.sum(year => year.losses.closed_in_rush()) == outcome.losses.closed_in_rush()
    expect years.sum(year => year.closures) == closures.size
    expect years.sum(year => year.days_hit) == dates_hit.size
    expect years.all(year => year.cover == :part)
  }
}
