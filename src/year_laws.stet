// What the study group can rely on in the years and their mean. None of this is compiled.
import ./means { Average }
import ./period { Period }
import ./study { Study }
import ./timeline { Closure, State, Timeline }
import ./years { Annual, History, RatedYear }

// The years' open, closed and unknown minutes, and their closures, add up exactly to the
// comparison's.
pub proof fn years_add_up(study: Study, history: History, state: State) {
  require years.compare(study) returns histories and histories.has(history)

  claim history.years.sum(year => year.losses.minutes_in_all(state))
    == history.outcome.losses.total().minutes.minutes(state)
  claim history.years.sum(year => year.closures) == history.outcome.timeline.closures().size

  spec timeline = history.outcome.timeline
  prove study.has_figures(history.outcome)
  prove history.years == years.measure(study, history.outcome, years.rate(study))
  sums_of_parts(history.years, timeline, timeline.closures(), timeline.to, state)
}

proof fn sums_of_parts(
  annuals: [Annual],
  timeline: Timeline,
  closures: [Closure],
  to: Int,
  state: State,
) {
  require (annuals.last()?.period.to else timeline.from) == to
  require every i, year in annuals {
    year.period.from == (annuals.get(i - 1)?.period.to else timeline.from)
  }

  require every year in annuals { year.has_counts_of(timeline, closures) }

  claim timeline.from <= to
  claim annuals.sum(year => year.losses.minutes_in_all(state))
    == timeline.count(state, timeline.from, to)
  claim annuals.sum(year => year.closures)
    == closures.count(closure => timeline.from <= closure.period.from < to)

  if annuals.last() is some(last) {
    sums_of_parts(annuals[..annuals.size - 1], timeline, closures, last.period.from, state)
    minutes_join(timeline, state, last.period.from, to)
    closures_join(closures, timeline.from, last.period.from, to)
  }
}

proof fn minutes_join(timeline: Timeline, state: State, middle: Int, to: Int) {
  require timeline.from <= middle <= to
  claim timeline.count(state, timeline.from, middle) + timeline.count(state, middle, to)
    == timeline.count(state, timeline.from, to)
  decreases to - middle

  if middle < to { minutes_join(timeline, state, middle, to - 1) }
}

proof fn closures_join(closures: [Closure], from: Int, middle: Int, to: Int) {
  require from <= middle <= to
  claim closures.count(closure => from <= closure.period.from < middle)
      + closures.count(closure => middle <= closure.period.from < to)
    == closures.count(closure => from <= closure.period.from < to)

  if closures.size > 0 {
    closures_join(closures[..closures.size - 1], from, middle, to)
  }
}

// All rows on one basis average the very same years, and never a part or thin one.
pub proof fn one_basis_has_the_same_good_years(study: Study, row: Average, other: Average) {
  require means.compare(study) returns rows and rows.has(row) and rows.has(other)
  require row.basis == other.basis

  claim row.years.size == other.years.size and every i, year in row.years {
    year.name == other.years[i].name and year.period == other.years[i].period
  }

  claim every year in row.years { year.cover == :good }
}

// No good year is left out, and a shared one is good for both the bridge and the ferry.
pub proof fn a_basis_has_just_its_years(study: Study, row: Average, period: Period) {
  require means.compare(study) returns rows and rows.has(row)

  claim row.years.any(year => year.period == period) == any rated in years.rate(study) {
    rated.year.period == period
      and rated.bridge == :good
      and if row.basis == :shared { rated.ferry == :good }
  }

  spec chosen = row.basis.years_among(years.rate(study))
  prove row.is_over(chosen)
  same_periods(row, chosen, period)
}

proof fn same_periods(row: Average, chosen: [RatedYear], period: Period) {
  require row.is_over(chosen)
  claim row.years.any(year => year.period == period)
    == any rated in chosen { rated.year.period == period }

  prove every i, rated in chosen { row.years[i].period == rated.year.period }
}
