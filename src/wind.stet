// Wind records, as readings that each stand for a few minutes.
import ./period { Minute }

// In metres per second. The strongest gust on record is 113, so a higher number is a logger's code
// for missing data, which would otherwise close the bridge.
pub type Speed = Decimal(2) where 0 <= it <= 120

// Where the wind comes from, in whole degrees clockwise from north.
pub type Direction = Int where 0 <= it < 360

// How long a record stands if no other follows it.
pub type RecordMinutes = Int where it >= 1

// One row of the records. An instrument that was out of order leaves its value as none.
pub data Record { at: Minute, speed: Speed?, direction: Direction? }

pub data Reading { from: Minute, to: Minute, speed: Speed, direction: Direction? } where from < to

// The wind is unknown in any minute that no reading covers.
pub type Wind { pub readonly readings: List<Reading> }
  claim every i in 0..@readings.size {
    every j in 0..i { @readings[j].to <= @readings[i].from }
  }

// Two records give different winds for the same minute.
pub data Conflict { at: Minute }

// Each record stands from its own time for `record_minutes`, or until the next record if that comes
// sooner. The records may be in any order, and may be repeated.
pub fn Wind.new(take records: List<Record>, record_minutes: RecordMinutes) -> Wind {
  records.sort_by_int(record => record.at)

  var readings = List<Reading>()
  for index, record in records {
    invariant index == records.size or every reading in readings { reading.to <= records[index].at }

    var to = record.at + record_minutes
    if records.get(index + 1) is some(next) {
      if next == record { continue }
      if next.at == record.at { fail Conflict { at: record.at } }
      to = min(to, next.at)
    }

    if record.speed is some(speed) {
      readings.push(Reading { from: record.at, to, speed, direction: record.direction })
    }
  }

  Wind { readings }
}
