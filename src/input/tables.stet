// Reads the study's three tables from CSV.
import zone
import ../calendar
import ../period { Period }
import ../traffic { Flow, Traffic }
import ../wind { Direction, Record, RecordMinutes, RecordedSpeed, Speed, Wind }
import ./sheet { Invalid, Row, each_row }

// The columns are time, speed and direction. An empty cell is a value that wasn't measured.
pub fn read_wind(text: Str, record_minutes: RecordMinutes) -> Wind {
  var records = List<Record>()
  each_row(text, ["time", "speed", "direction"], row => {
    records.push(Record { at: row.minute("time"), speed: speed(row), direction: direction(row) })
  })

  Wind.new(records, record_minutes) catch conflict {
    at = zone.format("%FT%H:%MZ", calendar.moment_of(conflict.at))
    fail Invalid { message: "two records for {at} disagree" }
  }
}

// An export may write 20.8 as 20.799999237060547, which has to reach a limit of 20.8.
fn speed(row: Row) -> RecordedSpeed? {
  if row.cell("speed").is_empty() { return none }
  if row.nearest_hundredths("speed") is some(units) and units < 99_00 { return Speed.units(units) }
  fail row.expected(
    "speed",
    "at least 0 and below 99 m/s, even when rounded. Leave a missing speed empty",
  )
}

// Sectors start and end on whole degrees, so dropping a fraction doesn't change the sector.
fn direction(row: Row) -> Direction? {
  if row.cell("direction").is_empty() { return none }
  if row.hundredths("direction") is some(units) and units <= 360_00 { return units / 100 % 360 }
  fail row.expected("direction", "from 0 to 360 degrees, or empty if it's missing")
}

// The columns are class, hour, workday and holiday. Each class needs one row for each hour.
pub fn read_traffic(text: Str) -> Map<Text, Traffic> {
  var rows = Map<Text, Map<Int, (Flow, Flow)>>()
  each_row(text, ["class", "hour", "workday", "holiday"], row => {
    class = row.cell("class")
    if class.is_empty() { fail row.expected("class", "a name") }
    hour = row.cell("hour").to_int() else fail row.expected("hour", "from 0 to 23")
    if hour is not 0..=23 { fail row.expected("hour", "from 0 to 23") }

    edit hours = rows.get_or_insert(class, Map())
    if hours.has(hour) {
      fail row.invalid("'{class}' already has a row for hour {hour}")
    }

    hours[hour] = (flow(row, "workday"), flow(row, "holiday"))
  })

  if rows.is_empty() { fail Invalid { message: "there are no rows of traffic" } }
  var by_class = Map<Text, Traffic>()
  for class, hours in rows {
    var traffic = Traffic { workday: [0; 24], holiday: [0; 24] }
    for hour in 0..24 {
      (workday, holiday) = hours.get(hour)
        else fail Invalid { message: "'{class}' has no row for hour {hour}" }
      traffic.workday[hour] = workday
      traffic.holiday[hour] = holiday
    }

    by_class[class] = traffic
  }

  by_class
}

fn flow(row: Row, column: Str) -> Flow {
  if row.hundredths(column) is some(units) and units <= 1_000_000_00 {
    if not row.may_mark_thousands(column) { return Flow.units(units) }
    fail row.expected(column, "without a mark between its thousands, or have at most two decimals")
  }

  fail row.expected(column, "from 0 to 1000000 vehicles")
}

// The columns are from and to.
pub fn read_cancellations(text: Str) -> List<Period> {
  var cancellations = List<Period>()
  each_row(text, ["from", "to"], row => {
    (from, to) = (row.minute("from"), row.minute("to"))
    if to <= from { fail row.expected("to", "later than from") }
    cancellations.push(Period { from, to })
  })

  cancellations
}
