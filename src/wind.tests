fn record(at: Minute, speed: RecordedSpeed?) -> Record { Record { at, speed, direction: 270 } }

fn covered(records: List<Record>) -> List<(Int, Int)> {
  Wind.new(records, 10).readings.map(reading => (reading.from, reading.to))
}

test "a record stands for its minutes, or until the next one" {
  expect covered([record(0, 5), record(4, 6), record(30, 7)]) == [(0, 4), (4, 14), (30, 40)]
}

test "a record with no speed ends the one before it" {
  expect covered([record(0, 5), record(4, none)]) == [(0, 4)]
}

test "order and repeats don't matter" {
  expect covered([record(10, 6), record(0, 5), record(10, 6)]) == [(0, 10), (10, 20)]
  expect covered([]) == []
}

test "two different records for one minute are refused" {
  expect covered([record(10, 6), record(0, 5), record(10, 7)]) fails Conflict { at: 10 }
  expect covered([record(10, 6), record(10, none)]) fails Conflict { at: 10 }
}

test "no record can hold a logger's code as its speed" {
  expect RecordedSpeed.of(98.99) is not none
  expect RecordedSpeed.of(each(99, 99.9, 120)) is none
}

type SmallMinute = Int where 0 <= it < 30
type ShortRecord = Int where 1 <= it <= 6

test "each minute has the wind of the latest record, while that's fresh" (
  rows: Map<SmallMinute, (RecordedSpeed?, Direction?)>,
  record_minutes: ShortRecord,
) {
  records = rows.map((at, row) => Record { at, speed: row.0, direction: row.1 })
  wind = Wind.new(records + records, record_minutes)
  for minute in -1..40 {
    latest = records.filter(each => each.at <= minute).max_by(each => each.at)
    found = wind.readings.filter(reading => reading.from <= minute < reading.to)
    if latest is some(row) and minute - row.at < record_minutes and row.speed is some(speed) {
      expect found.map(reading => (reading.speed, reading.direction)) == [(speed, row.direction)]
    } else {
      expect found.is_empty()
    }
  }
}

test "a record may stand forever unless another follows, and no longer" {
  expect Wind.new([record(10, 5), record(99, 6)], forever).readings.map(reading => reading.to)
    == [99, 99 + forever]
  expect RecordMinutes.of(each(forever + 1, Int.max_value())) is none
}

test "a minute is on record if it has a speed, with or without a direction" {
  records: List<Record> = [
    record(-5, 5),
    Record { at: 10, speed: 30, direction: none },
    record(14, none),
    record(28, 5),
    record(50, 5),
  ]
  wind = Wind.new(records, 10)
  on_record = List.filled_by(30, at => wind.minutes_on_record(Period { from: at, to: at + 1 }))
  expect on_record.map(count => "{count}").join("") == "111110000011110000000000000011"
  expect wind.minutes_on_record(Period { from: 0, to: 30 }) == 5 + 4 + 2
}
