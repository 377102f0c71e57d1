// What the study group can rely on, proved of the real functions. None of this is compiled.
import ./calendar { Calendar }
import ./closures { Rule }
import ./losses { Losses }
import ./period { Period }
import ./timeline { Timeline }
import ./traffic { Traffic }
import ./wind { Record, RecordMinutes, Wind }

// A minute has a reading just when its latest record is fresh and has a speed, and then the reading
// is that record's wind.
pub proof fn each_minute_has_its_records_wind(
  records: List<Record>,
  record_minutes: RecordMinutes,
  wind: Wind,
  minute: Int,
) {
  require Wind.new(records, record_minutes) returns made and made == wind

  claim wind.readings.any(reading => reading.from <= minute < reading.to) == records.any(
    record => record.stands(records, record_minutes, minute) and record.speed is not none
  )
  claim every reading in wind.readings {
    every record in records {
      if reading.from <= minute < reading.to and record.stands(records, record_minutes, minute) {
        record.speed == reading.speed and record.direction == reading.direction
      }
    }
  }
}

// The bridge never reopens until the full calm period has passed. For a minute to be open, there
// has to be a reading below the limit for it and for each minute of the calm period before it, so
// missing weather is never counted as open either.
pub proof fn open_only_after_full_calm(
  rule: Rule,
  wind: Wind,
  period: Period,
  minute: Int,
  earlier: Int,
) {
  require period.from <= minute < period.to
  require minute - rule.calm_minutes <= earlier <= minute
  require rule.apply(wind, period).state_at(minute) == :open

  claim any reading in wind.readings { reading.from <= earlier < reading.to }
  claim every reading in wind.readings {
    if reading.from <= earlier < reading.to {
      every direction in 0..360 {
        if reading.direction is none or reading.direction == direction {
          reading.speed < rule.limits.by_direction[direction]
        }
      }
    }
  }
}

// Open, closed and unknown minutes add up exactly to the study period, even after they've been cut
// by season and rush hour and put together again.
pub proof fn minutes_add_up(timeline: Timeline, hours: Calendar, traffic: Traffic) {
  require timeline.from == hours.period.from and timeline.to == hours.period.to

  spec total = Losses.new(timeline, hours, traffic).total().minutes
  claim total.open + total.closed + total.unknown == hours.period.to - hours.period.from
}

// Lowering a wind limit never reduces the closed time, in the whole study or in any part of it, and
// never adds to the open time. The same goes for a longer calm period.
pub proof fn stricter_never_closes_less(
  strict: Rule,
  lenient: Rule,
  wind: Wind,
  period: Period,
  part: Period,
) {
  require strict.limits.is_at_most(lenient.limits) and strict.calm_minutes >= lenient.calm_minutes
  require period.from <= part.from and part.to <= period.to

  claim strict.apply(wind, period).tally(part).closed
    >= lenient.apply(wind, period).tally(part).closed
  claim strict.apply(wind, period).tally(part).open <= lenient.apply(wind, period).tally(part).open

  spec strict_timeline = strict.apply(wind, period)
  spec lenient_timeline = lenient.apply(wind, period)
  prove every minute in part.from..part.to {
    is_no_more_open(strict_timeline, lenient_timeline, minute)
  } by {
    stricter_in_each_minute(strict, lenient, wind, minute)
  }
}

proof fn stricter_in_each_minute(strict: Rule, lenient: Rule, wind: Wind, minute: Int) {
  require strict.limits.is_at_most(lenient.limits) and strict.calm_minutes >= lenient.calm_minutes

  claim if lenient.closes(wind, minute) { strict.closes(wind, minute) }
  claim if strict.opens(wind, minute) { lenient.opens(wind, minute) }
}

spec fn is_no_more_open(a: Timeline, b: Timeline, minute: Int) -> Bool {
  (b.state_at(minute) != :closed or a.state_at(minute) == :closed)
    and (a.state_at(minute) != :open or b.state_at(minute) == :open)
}
