// Wind records, as readings that each stand for a few minutes.

must only panic explicitly

import ./period { Minute, Period, forever }

// In metres per second. A limit may be any of these.
pub type Speed = Decimal(2) where 0 <= it <= 120

// Loggers write 99 or more for a missing speed, which would otherwise close the bridge.
pub type RecordedSpeed = Speed where it < 99

// Where the wind comes from, in whole degrees clockwise from north.
pub type Direction = Int where 0 <= it < 360

// How long a record stands if no other follows it.
pub type RecordMinutes = Int where 1 <= it <= forever

// One row of the records. An instrument that was out of order leaves its value as none.
pub data Record { at: Minute, speed: RecordedSpeed?, direction: Direction? }

// It may end after the last `Minute`.
pub data Reading { from: Minute, to: Int, speed: RecordedSpeed, direction: Direction? }
  where from < to <= from + forever

// The wind is unknown in any minute that no reading covers.
pub type Wind { pub readonly readings: List<Reading> }
  claim every i in 0..@readings.size {
    every j in 0..i { @readings[j].to <= @readings[i].from }
  }

// Two records give different winds for the same minute.
pub data Conflict { at: Minute }

// This is the latest of the records in this minute, and it's still fresh.
pub spec fn Record.stands(self, records: [Record], record_minutes: Int, minute: Int) -> Bool {
  @at <= minute < @at + record_minutes and every other in records { not (@at < other.at <= minute) }
}

// The reading has the record's wind, from the record's time until it's stale or the next one comes.
pub spec fn Reading.is_of(self, record: Record, records: [Record], record_minutes: Int) -> Bool {
  record.speed == @speed
    and record.direction == @direction
    and record.at == @from
    and record.stands(records, record_minutes, @to - 1)
    and not record.stands(records, record_minutes, @to)
}

// No reading is made up, and no record that has a speed is left out.
pub spec fn Wind.is_of(self, records: [Record], record_minutes: Int) -> Bool {
  every reading in @readings {
    any record in records { reading.is_of(record, records, record_minutes) }
  }
    and every record in records {
      record.speed is none
        or any reading in @readings { reading.is_of(record, records, record_minutes) }
    }
}

spec fn disagree_at(records: [Record], minute: Int) -> Bool {
  any a in records {
    any b in records { a.at == minute and b.at == minute and a != b }
  }
}

// Each record stands from its own time for `record_minutes`, or until the next record if that comes
// sooner. The records may be in any order, and may be repeated.
pub fn Wind.new(take records: List<Record>, record_minutes: RecordMinutes) -> Wind {
  claim if succeeds { result.is_of(old records, record_minutes) }
  claim fails == any record in old records { disagree_at(old records, record.at) }

  records.sort_by_int(record => record.at)

  var readings = List<Reading>()
  for index, record in records {
    invariant index == records.size or every reading in readings { reading.to <= records[index].at }
    invariant every reading in readings {
      any record in records { reading.is_of(record, records, record_minutes) }
    }

    // Of a repeated record, the last copy gives the reading.
    invariant every i in 0..index {
      records[i].speed is none
        or (index < records.size and records[i] == records[index])
        or any reading in readings { reading.is_of(records[i], records, record_minutes) }
    }

    invariant every i in 0..index {
      every j in 0..min(index + 1, records.size) {
        if records[i].at == records[j].at { records[i] == records[j] }
      }
    }

    var to = record.at + record_minutes
    if records.get(index + 1) is some(next) {
      if next == record { continue }
      if next.at == record.at { fail Conflict { at: record.at } }
      to = min(to, next.at)
    }

    if record.speed is some(speed) {
      readings.push(Reading { from: record.at, to, speed, direction: record.direction })
    }
  }

  Wind { readings }
}

pub spec fn Wind.has_reading_at(self, minute: Int) -> Bool {
  any reading in @readings { reading.from <= minute < reading.to }
}

// The minute is in a gap between two readings, and the whole gap lasts at most `longest` minutes.
pub spec fn Wind.has_short_gap_at(self, minute: Int, longest: Int) -> Bool {
  any i in 1..@readings.size {
    @readings[i - 1].to <= minute < @readings[i].from
      and @readings[i].from - @readings[i - 1].to <= longest
  }
}

// How many of the minutes in `from..to` have a reading, counted one at a time.
pub spec fn Wind.count_on_record(self, from: Int, to: Int) -> Int {
  range_list(from, to).count(minute => @has_reading_at(minute))
}

pub fn Wind.minutes_on_record(self, period: Period) -> Int {
  claim result == @count_on_record(period.from, period.to)

  var minutes = 0, now = period.from
  first = @readings.partition_point(reading => reading.to <= period.from)
  for at in first..@readings.size {
    // The readings before this one have been counted, and they reach up to `now`.
    invariant period.from <= now <= period.to and 0 <= minutes <= now - period.from
    invariant minutes == @count_on_record(period.from, now)
    invariant every i in 0..at { min(@readings[i].to, period.to) <= now }
    invariant at == first or now <= @readings[at - 1].to
    invariant at > first or now == period.from

    reading = @readings[at]
    if reading.from >= period.to { break }
    (from, to) = (max(reading.from, now), min(reading.to, period.to))

    // None of the gap before the reading counts, and all of the reading does.
    proof count_in_run(self, period.from, now, from, false)
    proof count_in_run(self, period.from, from, to, true)
    minutes += to - from
    now = to
  }

  proof count_in_run(self, period.from, now, period.to, false)
  minutes
}

// The minutes in `from..to` are all on record, or none of them is.
proof fn count_in_run(wind: Wind, start: Int, from: Int, to: Int, is_on_record: Bool) {
  require start <= from <= to
  require every minute in from..to { wind.has_reading_at(minute) == is_on_record }
  claim wind.count_on_record(start, to) - wind.count_on_record(start, from)
    == if is_on_record { to - from } else { 0 }
  decreases to - from

  if from < to { count_in_run(wind, start, from, to - 1, is_on_record) }
}
