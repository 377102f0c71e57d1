// The spec's three rules, and the way from the records to a minute's state, proved of the real
// functions. The other files of laws are about gaps, short gaps and years. None of this is
// compiled.
import ./calendar { Calendar }
import ./closures { Rule }
import ./losses { Losses, delayed_in }
import ./period { Period }
import ./short_gap_laws { is_in_short_gap, short_gaps_are_the_records }
import ./study { ClosureList, Outcome, Policy, Study }
import ./timeline { Timeline }
import ./traffic { Traffic }
import ./wind { Record, RecordMinutes, Wind }

// A minute has a reading just when its latest record is fresh and has a speed, and then the reading
// is that record's wind.
pub proof fn each_minute_has_its_records_wind(
  records: List<Record>,
  record_minutes: RecordMinutes,
  wind: Wind,
  minute: Int,
) {
  require Wind.new(records, record_minutes) returns made and made == wind

  claim wind.readings.any(reading => reading.from <= minute < reading.to) == records.any(
    record => record.stands(records, record_minutes, minute) and record.speed is not none
  )
  claim every reading in wind.readings {
    every record in records {
      if reading.from <= minute < reading.to and record.stands(records, record_minutes, minute) {
        record.speed == reading.speed and record.direction == reading.direction
      }
    }
  }
}

// The bridge never reopens until the full calm period has passed. For a minute to be open, there
// has to be a reading below the limit for it, so missing weather is never counted as open either.
// Each minute of the calm period before it has to have one too, or be in a short gap.
pub proof fn open_only_after_full_calm(
  rule: Rule,
  wind: Wind,
  period: Period,
  minute: Int,
  earlier: Int,
) {
  require period.from <= minute < period.to
  require minute - rule.calm_minutes <= earlier <= minute
  require rule.apply(wind, period).state_at(minute) == :open

  claim wind.has_reading_at(earlier)
    or (earlier < minute and wind.has_short_gap_at(earlier, rule.short_gap_minutes))
  claim every reading in wind.readings {
    if reading.from <= earlier < reading.to {
      every direction in 0..360 {
        if reading.direction is none or reading.direction == direction {
          reading.speed < rule.limits.by_direction[direction]
        }
      }
    }
  }
}

// Open, closed and unknown minutes add up exactly to the study period, even after they've been cut
// by season and rush hour and put together again.
pub proof fn minutes_add_up(timeline: Timeline, hours: Calendar, traffic: Traffic) {
  require timeline.from == hours.period.from and timeline.to == hours.period.to

  spec total = Losses.new(timeline, hours, traffic).total().minutes
  claim total.open + total.closed + total.unknown == hours.period.to - hours.period.from
}

// Lowering a wind limit never reduces the closed time, in the whole study or in any part of it, and
// never adds to the open time. The same goes for a longer calm period.
pub proof fn stricter_never_closes_less(
  strict: Rule,
  lenient: Rule,
  wind: Wind,
  period: Period,
  part: Period,
) {
  require strict.limits.is_at_most(lenient.limits) and strict.calm_minutes >= lenient.calm_minutes
  require strict.short_gap_minutes <= lenient.short_gap_minutes
  require period.from <= part.from and part.to <= period.to

  claim strict.apply(wind, period).tally(part).closed
    >= lenient.apply(wind, period).tally(part).closed
  claim strict.apply(wind, period).tally(part).open <= lenient.apply(wind, period).tally(part).open

  spec strict_timeline = strict.apply(wind, period)
  spec lenient_timeline = lenient.apply(wind, period)
  stricter_in_each_minute(strict, lenient, wind)
  prove is_no_more_open(strict_timeline, lenient_timeline, part.from, part.to)
}

proof fn stricter_in_each_minute(strict: Rule, lenient: Rule, wind: Wind) {
  require strict.limits.is_at_most(lenient.limits) and strict.calm_minutes >= lenient.calm_minutes
  require strict.short_gap_minutes <= lenient.short_gap_minutes

  claim every minute: Int {
    if lenient.closes(wind, minute) { strict.closes(wind, minute) }
  }

  claim every minute: Int {
    if strict.opens(wind, minute) { lenient.opens(wind, minute) }
  }
}

// In `from..to`, the first is closed wherever the second is, and open only where the second is.
pub spec fn is_no_more_open(a: Timeline, b: Timeline, from: Int, to: Int) -> Bool {
  every minute in from..to {
    (b.state_at(minute) != :closed or a.state_at(minute) == :closed)
      and (a.state_at(minute) != :open or b.state_at(minute) == :open)
  }
}

// The rest are about what the comparison returns, which is what the command prints.

// The outcome is under the name of this policy, which is one of the study's.
pub spec fn is_named_for(outcome: Outcome, policy: Policy, study: Study) -> Bool {
  outcome.crossing == :bridge(policy.name) and any own in study.policies { identical(own, policy) }
}

// From the records to the comparison: an open minute has a fresh record whose speed is below the
// class's limit, so missing weather is never open. So has each minute of the calm period before it,
// unless it's in a short gap.
pub proof fn comparison_is_open_only_after_calm_records(
  records: List<Record>,
  record_minutes: RecordMinutes,
  study: Study,
  policy: Policy,
  outcome: Outcome,
  minute: Int,
  earlier: Int,
) {
  require Wind.new(records, record_minutes) returns wind and study.wind == wind
  require study.compare() returns outcomes and outcomes.has(outcome)
  require is_named_for(outcome, policy, study)
  require study.calendar.period.from <= minute < study.calendar.period.to
  require minute - policy.calm_minutes <= earlier <= minute
  require outcome.timeline.state_at(minute) == :open
  require earlier == minute
    or not is_in_short_gap(records, record_minutes, study.short_gap_minutes, earlier)

  claim policy.limits.get(outcome.vehicle_class) is some(limits) and any record in records {
    record.stands(records, record_minutes, earlier)
      and record.speed is some(speed)
      and every direction in 0..360 {
        if record.direction is none or record.direction == direction {
          speed < limits.by_direction[direction]
        }
      }
  }

  if policy.limits.get(outcome.vehicle_class) is some(limits) {
    // The rule saw a calm reading in that minute.
    short_gaps_are_the_records(
      records, record_minutes, study.wind, study.short_gap_minutes, earlier,
    )
    prove study.rule_for(policy, limits).sees_calm(study.wind, earlier)

    // That reading is a record's.
    each_minute_has_its_records_wind(records, record_minutes, study.wind, earlier)
  }
}

// A logger's code never closes the bridge. For a minute to be closed, a record of less than 99 m/s
// has to have reached the class's limit, less than `record_minutes` and a calm period ago.
pub proof fn comparison_is_closed_only_by_real_wind(
  records: List<Record>,
  record_minutes: RecordMinutes,
  study: Study,
  policy: Policy,
  outcome: Outcome,
  minute: Int,
) {
  require Wind.new(records, record_minutes) returns wind and study.wind == wind
  require study.compare() returns outcomes and outcomes.has(outcome)
  require is_named_for(outcome, policy, study)
  require study.calendar.period.from <= minute < study.calendar.period.to
  require outcome.timeline.state_at(minute) == :closed

  claim policy.limits.get(outcome.vehicle_class) is some(limits) and any record in records {
    record.at <= minute < record.at + record_minutes + policy.calm_minutes
      and record.speed is some(speed)
      and speed < 99
      and every direction in 0..360 {
        if record.direction is none or record.direction == direction {
          speed >= limits.by_direction[direction]
        }
      }
  }

  if policy.limits.get(outcome.vehicle_class) is some(limits) {
    prove study.rule_for(policy, limits).closes(study.wind, minute)
  }
}

// The two outcomes are for one class, in the same wind and hours. The first has no higher a limit,
// no shorter a calm period and no higher a `short_gap_minutes`.
pub spec fn is_stricter(
  study: Study,
  strict: Policy,
  outcome: Outcome,
  other_study: Study,
  lenient: Policy,
  other: Outcome,
) -> Bool {
  is_named_for(outcome, strict, study)
    and is_named_for(other, lenient, other_study)
    and study.wind == other_study.wind
    and study.calendar == other_study.calendar
    and study.short_gap_minutes <= other_study.short_gap_minutes
    and outcome.vehicle_class == other.vehicle_class
    and strict.calm_minutes >= lenient.calm_minutes
    and strict.limits.get(outcome.vehicle_class) is some(low)
    and lenient.limits.get(outcome.vehicle_class) is some(high)
    and low.is_at_most(high)
}

// With lower limits or a longer calm period, a class is closed for no less time, has no fewer
// vehicles delayed and has no shorter a longest closure. The two studies may be the same one.
pub proof fn stricter_never_looks_better(
  study: Study,
  strict: Policy,
  outcome: Outcome,
  other_study: Study,
  lenient: Policy,
  other: Outcome,
) {
  require study.compare() returns outcomes and outcomes.has(outcome)
  require other_study.compare() returns others and others.has(other)
  require is_stricter(study, strict, outcome, other_study, lenient, other)
  require identical(study.traffic, other_study.traffic)

  claim outcome.losses.total().minutes.closed >= other.losses.total().minutes.closed
  claim outcome.losses.total().vehicles_delayed() >= other.losses.total().vehicles_delayed()
  claim if other.timeline.longest_closure() is some(shorter) {
    outcome.timeline.longest_closure() is some(longer) and longer.minutes() >= shorter.minutes()
  }

  prove study.is_under(strict, outcome) and other_study.is_under(lenient, other)
  prove study.has_figures(outcome) and other_study.has_figures(other)

  stricter_timeline(study, strict, outcome, other_study, lenient, other)

  spec period = study.calendar.period
  closed_for_no_less(outcome.timeline, other.timeline, period.from, period.to)
  if study.traffic.get(outcome.vehicle_class) is some(traffic) {
    delays_no_fewer(outcome.timeline, other.timeline, study.calendar, traffic)
  }
}

// The step that the laws of stricter policies share, here and in year_laws.stet.
pub proof fn stricter_timeline(
  study: Study,
  strict: Policy,
  outcome: Outcome,
  other_study: Study,
  lenient: Policy,
  other: Outcome,
) {
  require study.is_under(strict, outcome) and other_study.is_under(lenient, other)
  require is_stricter(study, strict, outcome, other_study, lenient, other)

  spec period = study.calendar.period
  claim is_no_more_open(outcome.timeline, other.timeline, period.from, period.to)

  if strict.limits.get(outcome.vehicle_class) is some(low)
      and lenient.limits.get(outcome.vehicle_class) is some(high) {
    stricter_in_each_minute(
      study.rule_for(strict, low),
      other_study.rule_for(lenient, high),
      study.wind,
    )
  }
}

proof fn closed_for_no_less(a: Timeline, b: Timeline, from: Int, to: Int) {
  require is_no_more_open(a, b, from, to)
  claim a.count(:closed, from, to) >= b.count(:closed, from, to)
}

proof fn delays_no_fewer(a: Timeline, b: Timeline, hours: Calendar, traffic: Traffic) {
  require is_no_more_open(a, b, hours.period.from, hours.period.to)
  claim hours.slots.sum(slot => delayed_in(a, slot, traffic))
    >= hours.slots.sum(slot => delayed_in(b, slot, traffic))
    >= 0
}

// The list has just the minutes that the comparison counts as closed.
pub proof fn list_has_the_comparisons_closed_minutes(
  study: Study,
  outcome: Outcome,
  list: ClosureList,
  minute: Int,
) {
  require study.compare() returns outcomes and outcomes.has(outcome)
  require study.list_closures() returns lists and lists.has(list)
  require list.crossing == outcome.crossing and list.vehicle_class == outcome.vehicle_class
  require study.calendar.period.from <= minute < study.calendar.period.to

  claim (outcome.timeline.state_at(minute) == :closed)
    == any closure in list.closures { closure.period.from <= minute < closure.period.to }
}
