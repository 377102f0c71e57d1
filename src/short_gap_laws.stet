// What the study group can rely on when it sets `short_gap_minutes`. What holds of every gap is in
// gap_laws.stet. None of this is compiled.
import ./closures { Rule }
import ./laws
import ./marks
import ./period { Period }
import ./study { Outcome, Study }
import ./timeline { Timeline }
import ./wind { Record, RecordMinutes, Wind }
import ./year_laws
import ./years { Annual, History, RatedYear }

// The minute lies between two in which a record with a speed stands, with at most `longest` minutes
// between them, and has no such record itself.
pub spec fn is_in_short_gap(
  records: [Record],
  record_minutes: Int,
  longest: Int,
  minute: Int,
) -> Bool {
  not has_speed_at(records, record_minutes, minute) and any before in minute - longest..minute {
    any after in minute + 1..before + longest + 2 {
      has_speed_at(records, record_minutes, before) and has_speed_at(records, record_minutes, after)
    }
  }
}

pub spec fn has_speed_at(records: [Record], record_minutes: Int, minute: Int) -> Bool {
  any record in records {
    record.stands(records, record_minutes, minute) and record.speed is not none
  }
}

// The gaps between readings that a rule takes for short are just the records' short gaps.
pub proof fn short_gaps_are_the_records(
  records: List<Record>,
  record_minutes: RecordMinutes,
  wind: Wind,
  longest: Int,
  minute: Int,
) {
  require Wind.new(records, record_minutes) returns made and made == wind

  claim wind.has_short_gap_at(minute, longest)
    == is_in_short_gap(records, record_minutes, longest, minute)

  // The minutes with a reading are those in which a record with a speed stands.
  prove every at: Int {
    wind.has_reading_at(at) == has_speed_at(records, record_minutes, at)
  } by {
    laws.each_minute_has_its_records_wind(records, record_minutes, wind, at)
  }

  // The readings on each side of a gap give the two minutes that it lies between.
  prove every i in 1..wind.readings.size {
    if wind.readings[i - 1].to <= minute < wind.readings[i].from
        and wind.readings[i].from - wind.readings[i - 1].to <= longest {
      is_in_short_gap(records, record_minutes, longest, minute)
    }
  } by {
    prove has_speed_at(records, record_minutes, wind.readings[i - 1].to - 1)
    prove has_speed_at(records, record_minutes, wind.readings[i].from)
  }
}

// With 0, a minute is open just when it and the whole calm period before it are on record as calm,
// and the longest closure's mark is read from the timeline alone, as the ferry's is.
pub proof fn no_gap_is_short_at_zero(rule: Rule, wind: Wind, period: Period, minute: Int) {
  require rule.short_gap_minutes == 0 and period.from <= minute < period.to

  spec bridge = rule.apply(wind, period)
  claim (bridge.state_at(minute) == :open) == rule.is_surely_open(wind, minute)
  claim marks.longest_may_be_longer(:bridge(rule, wind, period), bridge)
    == marks.longest_may_be_longer(:ferry(bridge), bridge)
}

// The two outcomes are for one class and crossing, in studies that differ only in that the second
// has `short_gap_minutes` no lower.
spec fn is_raised(study: Study, outcome: Outcome, raised: Study, other: Outcome) -> Bool {
  identical(raised, Study { ..study, short_gap_minutes: raised.short_gap_minutes })
    and study.short_gap_minutes <= raised.short_gap_minutes
    and outcome.vehicle_class == other.vehicle_class
    and outcome.crossing == other.crossing
}

// Each minute is as it was, or has gone from unknown to open.
spec fn only_opens_unknown(before: Timeline, after: Timeline, from: Int, to: Int) -> Bool {
  every minute in from..to {
    after.state_at(minute) == before.state_at(minute)
      or (before.state_at(minute) == :unknown and after.state_at(minute) == :open)
  }
}

// Raising `short_gap_minutes` never adds unknown time, and never changes the closed time.
pub proof fn raising_adds_no_unknown_time(
  study: Study,
  outcome: Outcome,
  raised: Study,
  other: Outcome,
) {
  require study.compare() returns outcomes and outcomes.has(outcome)
  require raised.compare() returns others and others.has(other)
  require is_raised(study, outcome, raised, other)

  spec period = study.calendar.period
  claim only_opens_unknown(outcome.timeline, other.timeline, period.from, period.to)
  claim other.losses.total().minutes.unknown <= outcome.losses.total().minutes.unknown
  claim other.losses.total().minutes.closed == outcome.losses.total().minutes.closed

  prove study.has_figures(outcome) and raised.has_figures(other)
  raised_timeline(study, outcome, raised, other)
  raised_counts(outcome.timeline, other.timeline, period.from, period.to)
}

// The same goes for each year, and it never changes a year's cover.
pub proof fn raising_keeps_each_years_cover(
  study: Study,
  history: History,
  raised: Study,
  other: History,
) {
  require years.compare(study) returns histories and histories.has(history)
  require years.compare(raised) returns others and others.has(other)
  require is_raised(study, history.outcome, raised, other.outcome)

  claim are_no_less_known(history.years, other.years)

  raised_timeline(study, history.outcome, raised, other.outcome)
  year_laws.cover_ignores_the_rules(study, raised)
  raised_years(history, other, years.rate(study), study.calendar.period)
}

spec fn are_no_less_known(before: [Annual], after: [Annual]) -> Bool {
  before.size == after.size and every i, year in before {
    after[i].period == year.period
      and after[i].cover == year.cover
      and after[i].losses.minutes_in_all(:unknown) <= year.losses.minutes_in_all(:unknown)
      and after[i].losses.minutes_in_all(:closed) == year.losses.minutes_in_all(:closed)
  }
}

proof fn raised_timeline(study: Study, outcome: Outcome, raised: Study, other: Outcome) {
  require study.is_on_ferry(outcome)
    or any policy in study.policies { study.is_under(policy, outcome) }
  require raised.is_on_ferry(other)
    or any policy in raised.policies { raised.is_under(policy, other) }
  require study.has_distinct_names() and is_raised(study, outcome, raised, other)

  spec period = study.calendar.period
  claim only_opens_unknown(outcome.timeline, other.timeline, period.from, period.to)
}

proof fn raised_counts(before: Timeline, after: Timeline, from: Int, to: Int) {
  require only_opens_unknown(before, after, from, to)
  claim after.count(:unknown, from, to) <= before.count(:unknown, from, to)
  claim after.count(:closed, from, to) == before.count(:closed, from, to)
}

proof fn raised_years(a: History, b: History, chosen: [RatedYear], period: Period) {
  require a.outcome.crossing == b.outcome.crossing
  require only_opens_unknown(a.outcome.timeline, b.outcome.timeline, period.from, period.to)
  require year_laws.lie_within(chosen, period.from, period.to)
  require years.are_of(a.years, chosen, a.outcome) and years.are_of(b.years, chosen, b.outcome)

  claim are_no_less_known(a.years, b.years)
}
