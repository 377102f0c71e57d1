// What the study group can rely on when it sets `short_gap_minutes`. None of this is compiled.
import ./closures { Rule }
import ./laws { is_named_for }
import ./marks { Closure }
import ./period { Period }
import ./study { ClosureList, Outcome, Policy, Study }
import ./timeline { Timeline }
import ./wind { Record, RecordMinutes, Wind }
import ./year_laws
import ./years { Annual, History, RatedYear }

// With 0, a minute is open just when it and the whole calm period before it are on record as calm,
// and the longest closure's mark is read from the timeline alone, as the ferry's is.
pub proof fn no_gap_is_short_at_zero(rule: Rule, wind: Wind, period: Period, minute: Int) {
  require rule.short_gap_minutes == 0 and period.from <= minute < period.to

  spec bridge = rule.apply(wind, period)
  claim (bridge.state_at(minute) == :open) == rule.is_surely_open(wind, minute)
  claim marks.longest_may_be_longer(:bridge(rule, wind, period), bridge)
    == marks.longest_may_be_longer(:ferry(bridge), bridge)
}

// Whatever records are lost, nobody is let onto the bridge in a recorded gale or within the calm
// period after it.
pub proof fn no_gap_reopens_the_bridge_early(
  records: List<Record>,
  record_minutes: RecordMinutes,
  study: Study,
  policy: Policy,
  outcome: Outcome,
  gale: Record,
  blew_at: Int,
  minute: Int,
) {
  require Wind.new(records, record_minutes) returns wind and study.wind == wind
  require study.compare() returns outcomes and outcomes.has(outcome)
  require is_named_for(outcome, policy, study)
  require records.has(gale) and gale.stands(records, record_minutes, blew_at)
  require policy.limits.get(outcome.vehicle_class) is some(limits)
    and gale.speed is some(speed)
    and every direction in 0..360 {
      if gale.direction is none or gale.direction == direction {
        speed >= limits.by_direction[direction]
      }
    }

  require study.calendar.period.from <= minute < study.calendar.period.to
  require blew_at <= minute <= blew_at + policy.calm_minutes

  claim outcome.timeline.state_at(minute) == :closed

  laws.each_minute_has_its_records_wind(records, record_minutes, study.wind, blew_at)
  if policy.limits.get(outcome.vehicle_class) is some(limits) {
    prove study.rule_for(policy, limits).closes(study.wind, minute)
  }
}

// If the comparison calls the longest closure certain, no wind in any gap, short or long, could
// have made a longer one.
pub proof fn no_gap_hides_a_longer_closure(
  study: Study,
  policy: Policy,
  outcome: Outcome,
  rule: Rule,
  actual: Wind,
) {
  require study.compare() returns outcomes and outcomes.has(outcome)
  require is_named_for(outcome, policy, study) and outcome.longest_may_be_longer == false
  require policy.limits.get(outcome.vehicle_class) == rule.limits
    and rule.calm_minutes == policy.calm_minutes
  require every reading in study.wind.readings {
    any real in actual.readings {
      real.from == reading.from
        and real.to == reading.to
        and real.speed == reading.speed
        and (reading.direction is none or real.direction == reading.direction)
    }
  }

  claim outcome.timeline.longest_closure() is some(longest)
    and if rule.apply(actual, study.calendar.period).longest_closure() is some(real) {
      real.to - real.from <= longest.to - longest.from
    }

  prove study.is_under(policy, outcome) and study.has_figures(outcome)

  more_wind_changes_nothing_sure(study.rule_for(policy, rule.limits), study.wind, rule, actual)
}

// If the list says that a closure can't be longer, it starts and ends in the very same minutes
// whatever the wind did in any gap, short or long.
pub proof fn no_gap_lengthens_a_certain_closure(
  study: Study,
  policy: Policy,
  list: ClosureList,
  closure: Closure,
  rule: Rule,
  actual: Wind,
) {
  require study.list_closures() returns lists and lists.has(list)
  require list.closures.has(closure) and not closure.may_be_longer
  require list.crossing == :bridge(policy.name)
    and any own in study.policies { identical(own, policy) }
  require policy.limits.get(list.vehicle_class) == rule.limits
    and rule.calm_minutes == policy.calm_minutes
  require every reading in study.wind.readings {
    any real in actual.readings {
      real.from == reading.from
        and real.to == reading.to
        and real.speed == reading.speed
        and (reading.direction is none or real.direction == reading.direction)
    }
  }

  claim every minute in closure.period.from..closure.period.to { rule.closes(actual, minute) }
  claim not rule.closes(actual, closure.period.from - 1)
  claim not rule.closes(actual, closure.period.to)

  prove marks.are_closures_of(study.bridge_for(policy, rule.limits), list.closures)

  more_wind_changes_nothing_sure(study.rule_for(policy, rule.limits), study.wind, rule, actual)
}

proof fn more_wind_changes_nothing_sure(known: Rule, wind: Wind, rule: Rule, actual: Wind) {
  require known.limits == rule.limits and known.calm_minutes == rule.calm_minutes
  require every reading in wind.readings {
    any real in actual.readings {
      real.from == reading.from
        and real.to == reading.to
        and real.speed == reading.speed
        and (reading.direction is none or real.direction == reading.direction)
    }
  }

  claim every minute: Int {
    if known.closes(wind, minute) { rule.closes(actual, minute) }
  }

  claim every minute: Int {
    if rule.closes(actual, minute) { not known.is_surely_open(wind, minute) }
  } by {
    // The latest minute of a real gale up to then wasn't on record as calm.
    prove every gale in actual.readings {
      if rule.limits.is_windy(gale) and gale.from <= minute {
        not known.sees_calm(wind, min(minute, gale.to - 1))
      }
    }
  }
}

// The list has just the minutes that the comparison counts as closed.
pub proof fn list_has_the_comparisons_closed_minutes(
  study: Study,
  outcome: Outcome,
  list: ClosureList,
  minute: Int,
) {
  require study.compare() returns outcomes and outcomes.has(outcome)
  require study.list_closures() returns lists and lists.has(list)
  require list.crossing == outcome.crossing and list.vehicle_class == outcome.vehicle_class
  require study.calendar.period.from <= minute < study.calendar.period.to

  claim (outcome.timeline.state_at(minute) == :closed)
    == any closure in list.closures { closure.period.from <= minute < closure.period.to }
}

// The two outcomes are for one class and crossing, in studies that differ only in that the second
// has `short_gap_minutes` no lower.
spec fn is_raised(study: Study, outcome: Outcome, raised: Study, other: Outcome) -> Bool {
  identical(raised, Study { ..study, short_gap_minutes: raised.short_gap_minutes })
    and study.short_gap_minutes <= raised.short_gap_minutes
    and outcome.vehicle_class == other.vehicle_class
    and outcome.crossing == other.crossing
}

// Each minute is as it was, or has gone from unknown to open.
spec fn only_opens_unknown(before: Timeline, after: Timeline, from: Int, to: Int) -> Bool {
  every minute in from..to {
    after.state_at(minute) == before.state_at(minute)
      or (before.state_at(minute) == :unknown and after.state_at(minute) == :open)
  }
}

// Raising `short_gap_minutes` never adds unknown time, and never changes the closed time.
pub proof fn raising_adds_no_unknown_time(
  study: Study,
  outcome: Outcome,
  raised: Study,
  other: Outcome,
) {
  require study.compare() returns outcomes and outcomes.has(outcome)
  require raised.compare() returns others and others.has(other)
  require is_raised(study, outcome, raised, other)

  spec period = study.calendar.period
  claim only_opens_unknown(outcome.timeline, other.timeline, period.from, period.to)
  claim other.losses.total().minutes.unknown <= outcome.losses.total().minutes.unknown
  claim other.losses.total().minutes.closed == outcome.losses.total().minutes.closed

  prove study.has_figures(outcome) and raised.has_figures(other)
  raised_timeline(study, outcome, raised, other)
  raised_counts(outcome.timeline, other.timeline, period.from, period.to)
}

// The same goes for each year, and it never changes a year's cover.
pub proof fn raising_keeps_each_years_cover(
  study: Study,
  history: History,
  raised: Study,
  other: History,
) {
  require years.compare(study) returns histories and histories.has(history)
  require years.compare(raised) returns others and others.has(other)
  require is_raised(study, history.outcome, raised, other.outcome)

  claim are_no_less_known(history.years, other.years)

  raised_timeline(study, history.outcome, raised, other.outcome)
  cover_ignores_short_gaps(study, raised)
  raised_years(history, other, years.rate(study), study.calendar.period)
}

spec fn are_no_less_known(before: [Annual], after: [Annual]) -> Bool {
  before.size == after.size and every i, year in before {
    after[i].period == year.period
      and after[i].cover == year.cover
      and after[i].losses.minutes_in_all(:unknown) <= year.losses.minutes_in_all(:unknown)
      and after[i].losses.minutes_in_all(:closed) == year.losses.minutes_in_all(:closed)
  }
}

proof fn raised_timeline(study: Study, outcome: Outcome, raised: Study, other: Outcome) {
  require study.is_on_ferry(outcome)
    or any policy in study.policies { study.is_under(policy, outcome) }
  require raised.is_on_ferry(other)
    or any policy in raised.policies { raised.is_under(policy, other) }
  require study.has_distinct_names() and is_raised(study, outcome, raised, other)

  spec period = study.calendar.period
  claim only_opens_unknown(outcome.timeline, other.timeline, period.from, period.to)
}

proof fn raised_counts(before: Timeline, after: Timeline, from: Int, to: Int) {
  require only_opens_unknown(before, after, from, to)
  claim after.count(:unknown, from, to) <= before.count(:unknown, from, to)
  claim after.count(:closed, from, to) == before.count(:closed, from, to)
}

proof fn cover_ignores_short_gaps(study: Study, other: Study) {
  require identical(other, Study { ..study, short_gap_minutes: other.short_gap_minutes })
  claim years.rate(study) == years.rate(other)
  claim year_laws.lie_within(
    years.rate(study),
    study.calendar.period.from,
    study.calendar.period.to,
  )
}

proof fn raised_years(a: History, b: History, chosen: [RatedYear], period: Period) {
  require a.outcome.crossing == b.outcome.crossing
  require only_opens_unknown(a.outcome.timeline, b.outcome.timeline, period.from, period.to)
  require year_laws.lie_within(chosen, period.from, period.to)
  require years.are_of(a.years, chosen, a.outcome) and years.are_of(b.years, chosen, b.outcome)

  claim are_no_less_known(a.years, b.years)
}
