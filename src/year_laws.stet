// What the study group can rely on in the years and their mean. None of this is compiled.
import ./laws { is_no_more_open, is_stricter, stricter_timeline }
import ./means { Average }
import ./period { Period }
import ./study { Policy, Study }
import ./timeline { State, Timeline }
import ./years { Annual, History, RatedYear }

// The years' open, closed and unknown minutes, and their closures, add up exactly to the
// comparison's.
pub proof fn years_add_up(study: Study, history: History, state: State) {
  require years.compare(study) returns histories and histories.has(history)

  claim history.years.sum(year => year.losses.minutes_in_all(state))
    == history.outcome.losses.total().minutes.minutes(state)
  claim history.years.sum(year => year.closures) == history.outcome.timeline.closures().size

  spec timeline = history.outcome.timeline
  prove study.has_figures(history.outcome)
  prove history.years == years.measure(study, history.outcome, years.rate(study))
  sums_of_parts(history.years, timeline, timeline.closures(), timeline.to, state)
}

proof fn sums_of_parts(
  annuals: [Annual],
  timeline: Timeline,
  closures: [Period],
  to: Int,
  state: State,
) {
  require (annuals.last()?.period.to else timeline.from) == to
  require every i, year in annuals {
    year.period.from == (annuals.get(i - 1)?.period.to else timeline.from)
  }

  require every year in annuals {
    year.losses.minutes_in_all(state) == timeline.count(state, year.period.from, year.period.to)
      and year.closures
        == closures.count(closure => year.period.from <= closure.from < year.period.to)
  }

  claim timeline.from <= to
  claim annuals.sum(year => year.losses.minutes_in_all(state))
    == timeline.count(state, timeline.from, to)
  claim annuals.sum(year => year.closures)
    == closures.count(closure => timeline.from <= closure.from < to)

  if annuals.last() is some(last) {
    sums_of_parts(annuals[..annuals.size - 1], timeline, closures, last.period.from, state)
    minutes_join(timeline, state, last.period.from, to)
  }
}

proof fn minutes_join(timeline: Timeline, state: State, middle: Int, to: Int) {
  require timeline.from <= middle <= to
  claim timeline.count(state, timeline.from, middle) + timeline.count(state, middle, to)
    == timeline.count(state, timeline.from, to)
  decreases to - middle

  if middle < to { minutes_join(timeline, state, middle, to - 1) }
}

// All rows on one basis average the very same years, and never a part or thin one.
pub proof fn one_basis_has_the_same_good_years(study: Study, row: Average, other: Average) {
  require means.compare(study) returns rows and rows.has(row) and rows.has(other)
  require row.basis == other.basis

  claim row.years.size == other.years.size and every i, year in row.years {
    year.name == other.years[i].name and year.period == other.years[i].period
  }

  claim every year in row.years { year.cover == :good }
}

// No good year is left out, and a shared one is good for both the bridge and the ferry.
pub proof fn a_basis_has_just_its_years(study: Study, row: Average, period: Period) {
  require means.compare(study) returns rows and rows.has(row)

  claim row.years.any(year => year.period == period) == any rated in years.rate(study) {
    rated.year.period == period
      and rated.bridge == :good
      and if row.basis == :shared { rated.ferry == :good }
  }

  spec chosen = row.basis.years_among(years.rate(study))
  same_periods(row, chosen, period)
}

proof fn same_periods(row: Average, chosen: [RatedYear], period: Period) {
  require row.is_over(chosen)
  claim row.years.any(year => year.period == period)
    == any rated in chosen { rated.year.period == period }
}

// Lowering a wind limit never reduces the closed time of any year, or changes a year's cover.
pub proof fn stricter_closes_no_less_in_any_year(
  study: Study,
  strict: Policy,
  history: History,
  other_study: Study,
  lenient: Policy,
  other: History,
) {
  require years.compare(study) returns histories and histories.has(history)
  require years.compare(other_study) returns others and others.has(other)
  require identical(other_study, Study { ..study, policies: other_study.policies })
  require is_stricter(study, strict, history.outcome, other_study, lenient, other.outcome)

  claim are_closed_no_less(history.years, other.years)

  stricter_timeline(study, strict, history.outcome, other_study, lenient, other.outcome)
  cover_ignores_the_rules(study, other_study)
  stricter_years(history, other, years.rate(study), study.calendar.period)
}

// Nor does it reduce the closed time of the mean year, on either basis.
pub proof fn stricter_closes_no_less_in_the_mean(
  study: Study,
  strict: Policy,
  row: Average,
  other_study: Study,
  lenient: Policy,
  other: Average,
) {
  require means.compare(study) returns rows and rows.has(row)
  require means.compare(other_study) returns others and others.has(other)
  require identical(other_study, Study { ..study, policies: other_study.policies })
  require is_stricter(study, strict, row.outcome, other_study, lenient, other.outcome)
  require row.basis == other.basis

  // These rule nothing out, since `means.compare` makes the same calls.
  require study.compare() returns _ and other_study.compare() returns _
  require years.rate(study) returns _ and years.rate(other_study) returns _

  claim (row.mean is none) == (other.mean is none)
  claim if row.mean is some(more) and other.mean is some(less) { more.closed >= less.closed }

  stricter_timeline(study, strict, row.outcome, other_study, lenient, other.outcome)

  // Both means are over the same years.
  cover_ignores_the_rules(study, other_study)
  stricter_mean(row, other, row.basis.years_among(years.rate(study)), study.calendar.period)
}

spec fn are_closed_no_less(annuals: [Annual], others: [Annual]) -> Bool {
  annuals.size == others.size and every i, year in annuals {
    year.period == others[i].period
      and year.cover == others[i].cover
      and year.losses.minutes_in_all(:closed) >= others[i].losses.minutes_in_all(:closed)
  }
}

pub spec fn lie_within(chosen: [RatedYear], from: Int, to: Int) -> Bool {
  every rated in chosen {
    from <= rated.year.period.from and rated.year.period.to <= to
  }
}

// The years and their cover depend on neither the policies nor the short gaps.
pub proof fn cover_ignores_the_rules(study: Study, other: Study) {
  require identical(other, Study {
    ..study,
    policies: other.policies,
    short_gap_minutes: other.short_gap_minutes,
  })

  claim years.rate(study) == years.rate(other)
  claim lie_within(years.rate(study), study.calendar.period.from, study.calendar.period.to)
}

proof fn stricter_years(a: History, b: History, chosen: [RatedYear], period: Period) {
  require a.outcome.crossing != :ferry and b.outcome.crossing != :ferry
  require is_no_more_open(a.outcome.timeline, b.outcome.timeline, period.from, period.to)
  require lie_within(chosen, period.from, period.to)
  require years.are_of(a.years, chosen, a.outcome) and years.are_of(b.years, chosen, b.outcome)

  claim are_closed_no_less(a.years, b.years)
}

proof fn stricter_mean(a: Average, b: Average, chosen: [RatedYear], period: Period) {
  require a.outcome.crossing != :ferry and b.outcome.crossing != :ferry
  require is_no_more_open(a.outcome.timeline, b.outcome.timeline, period.from, period.to)
  require lie_within(chosen, period.from, period.to)
  require a.is_over(chosen) and b.is_over(chosen)

  claim (a.mean is none) == (b.mean is none)
  claim if a.mean is some(more) and b.mean is some(less) { more.closed >= less.closed }

  stricter_years(
    History { outcome: a.outcome, years: a.years },
    History { outcome: b.outcome, years: b.years },
    chosen,
    period,
  )
  sum_is_no_less(a.years, b.years)
}

proof fn sum_is_no_less(a: [Annual], b: [Annual]) {
  require are_closed_no_less(a, b)
  claim a.sum(year => year.losses.minutes_in_all(:closed))
    >= b.sum(year => year.losses.minutes_in_all(:closed))

  if a.size > 0 { sum_is_no_less(a[..a.size - 1], b[..b.size - 1]) }
}
