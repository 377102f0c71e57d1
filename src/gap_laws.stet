// What the study group can rely on where records are missing, in a gap of any length or outside the
// ferry's period. None of this is compiled.
import ./closures { Rule }
import ./ferry { FerryLog }
import ./laws { is_named_for }
import ./marks { Closure }
import ./period { Period }
import ./study { ClosureList, Outcome, Policy, Study }
import ./timeline { Timeline }
import ./wind { Record, RecordMinutes, Wind }

// Whatever records are lost, nobody is let onto the bridge in a recorded gale or within the calm
// period after it.
pub proof fn no_gap_reopens_the_bridge_early(
  records: List<Record>,
  record_minutes: RecordMinutes,
  study: Study,
  policy: Policy,
  outcome: Outcome,
  gale: Record,
  blew_at: Int,
  minute: Int,
) {
  require Wind.new(records, record_minutes) returns wind and study.wind == wind
  require study.compare() returns outcomes and outcomes.has(outcome)
  require is_named_for(outcome, policy, study)
  require records.has(gale) and gale.stands(records, record_minutes, blew_at)
  require policy.limits.get(outcome.vehicle_class) is some(limits)
    and gale.speed is some(speed)
    and every direction in 0..360 {
      if gale.direction is none or gale.direction == direction {
        speed >= limits.by_direction[direction]
      }
    }

  require study.calendar.period.from <= minute < study.calendar.period.to
  require blew_at <= minute <= blew_at + policy.calm_minutes

  claim outcome.timeline.state_at(minute) == :closed

  laws.each_minute_has_its_records_wind(records, record_minutes, study.wind, blew_at)
  if policy.limits.get(outcome.vehicle_class) is some(limits) {
    prove study.rule_for(policy, limits).closes(study.wind, minute)
  }
}

// If the longest closure is called certain, nothing in the unknown time could have made a longer
// one. `actual` is what really happened, on the bridge or the ferry, with any state in an unknown
// minute.
pub proof fn unknown_time_hides_no_longer_closure(
  known: Timeline,
  longest: Period,
  actual: Timeline,
) {
  require known.longest_closure() == longest
  require marks.longest_may_be_longer(:ferry(known), known) == false
  require actual.from == known.from and actual.to == known.to
  require every minute in known.from..known.to {
    known.state_at(minute) == :unknown or actual.state_at(minute) == known.state_at(minute)
  }

  claim if actual.longest_closure() is some(real) {
    real.to - real.from <= longest.to - longest.from
  }
}

// `actual` could be what really blew. It has the known readings and any others, and may have a
// direction where theirs is missing.
pub spec fn could_be_actual(actual: Wind, known: Wind) -> Bool {
  every reading in known.readings {
    any real in actual.readings {
      real.from == reading.from
        and real.to == reading.to
        and real.speed == reading.speed
        and (reading.direction is none or real.direction == reading.direction)
    }
  }
}

// If a rule's longest closure is called certain, no wind in the gaps could have made a longer one,
// even with the calm period that it starts. This is for a caller who applies a rule with no study.
pub proof fn missing_wind_hides_no_longer_closure(
  rule: Rule,
  period: Period,
  known: Wind,
  longest: Period,
  actual: Wind,
) {
  require rule.apply(known, period).longest_closure() == longest
  require marks.longest_may_be_longer(:bridge(rule, known, period), rule.apply(known, period))
    == false
  require could_be_actual(actual, known)

  claim if rule.apply(actual, period).longest_closure() is some(real) {
    real.to - real.from <= longest.to - longest.from
  }

  more_wind_beats_no_certain_longest(rule, known, period, longest, rule, actual)
}

// The same goes for the comparison's outcomes. Neither law says all of the other: only this one
// says that the comparison marks each outcome by its own policy, class and wind.
pub proof fn no_gap_hides_a_longer_closure(
  study: Study,
  policy: Policy,
  outcome: Outcome,
  rule: Rule,
  actual: Wind,
) {
  require study.compare() returns outcomes and outcomes.has(outcome)
  require is_named_for(outcome, policy, study) and outcome.longest_may_be_longer == false
  require policy.limits.get(outcome.vehicle_class) == rule.limits
    and rule.calm_minutes == policy.calm_minutes
  require could_be_actual(actual, study.wind)

  claim outcome.timeline.longest_closure() is some(longest)
    and if rule.apply(actual, study.calendar.period).longest_closure() is some(real) {
      real.to - real.from <= longest.to - longest.from
    }

  prove study.is_under(policy, outcome) and study.has_figures(outcome)

  if outcome.timeline.longest_closure() is some(longest) {
    spec known = study.rule_for(policy, rule.limits)
    more_wind_beats_no_certain_longest(
      known, study.wind, study.calendar.period, longest, rule, actual,
    )
  }
}

// This is the work of both laws above.
proof fn more_wind_beats_no_certain_longest(
  known: Rule,
  wind: Wind,
  period: Period,
  longest: Period,
  rule: Rule,
  actual: Wind,
) {
  require known.limits == rule.limits and known.calm_minutes == rule.calm_minutes
  require could_be_actual(actual, wind)
  require not marks.longest_is_in_doubt(:bridge(known, wind, period), longest)

  claim if rule.apply(actual, period).longest_closure() is some(real) {
    real.to - real.from <= longest.to - longest.from
  }

  more_wind_changes_nothing_sure(known, wind, rule, actual)
}

// If the list says that a closure can't be longer, it starts and ends in the very same minutes
// whatever the wind did in any gap, short or long.
pub proof fn no_gap_lengthens_a_certain_closure(
  study: Study,
  policy: Policy,
  list: ClosureList,
  closure: Closure,
  rule: Rule,
  actual: Wind,
) {
  require study.list_closures() returns lists and lists.has(list)
  require list.closures.has(closure) and not closure.may_be_longer
  require list.crossing == :bridge(policy.name)
    and any own in study.policies { identical(own, policy) }
  require policy.limits.get(list.vehicle_class) == rule.limits
    and rule.calm_minutes == policy.calm_minutes
  require could_be_actual(actual, study.wind)

  claim every minute in closure.period.from..closure.period.to { rule.closes(actual, minute) }
  claim not rule.closes(actual, closure.period.from - 1)
  claim not rule.closes(actual, closure.period.to)

  prove marks.are_closures_of(study.bridge_for(policy, rule.limits), list.closures)

  more_wind_changes_nothing_sure(study.rule_for(policy, rule.limits), study.wind, rule, actual)
}

// Whatever blew in the gaps, a closed minute stays closed and a surely open one is never closed.
// The laws of both marks on the bridge come down to this.
proof fn more_wind_changes_nothing_sure(known: Rule, wind: Wind, rule: Rule, actual: Wind) {
  require known.limits == rule.limits and known.calm_minutes == rule.calm_minutes
  require could_be_actual(actual, wind)

  claim every minute: Int {
    if known.closes(wind, minute) { rule.closes(actual, minute) }
  }

  claim every minute: Int {
    if rule.closes(actual, minute) { not known.is_surely_open(wind, minute) }
  } by {
    // The latest minute of a real gale up to then wasn't on record as calm.
    prove every gale in actual.readings {
      if rule.limits.is_windy(gale) and gale.from <= minute {
        not known.sees_calm(wind, min(minute, gale.to - 1))
      }
    }
  }
}

// The ferry is open or closed in every minute of its period, and in no other, whatever its log
// lists.
pub proof fn ferry_is_known_just_in_its_period(
  study: Study,
  log: FerryLog,
  outcome: Outcome,
  minute: Int,
) {
  require study.compare() returns outcomes and outcomes.has(outcome)
  require study.ferry == log and outcome.crossing == :ferry
  require study.calendar.period.from <= minute < study.calendar.period.to

  claim (outcome.timeline.state_at(minute) != :unknown) == (log.kept.from <= minute < log.kept.to)
}
