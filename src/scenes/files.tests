// The one way in which the tests in this folder write a study. Each of them runs the real main on a
// simulated machine, and each file has one subject. Unless a test names a model, its figures were
// worked out by hand.
import server/scenarios { CommandResult }
import ../main { run_main }

// The command's four inputs. Each file is named as its field is. `encoding` is that of the tables.
pub data Files {
  plan: Text = plan(),
  wind: Text,
  traffic: Text = traffic([("car", 600, 300)]),
  ferry: Text = "from,to\n",
  encoding: Encoding = :utf8,
}

pub type Encoding = utf8 | utf8_with_bom | windows_1252 | windows_1252_after_bom

fn Encoding.bytes_of(self, text: Str) -> List<u8> {
  match self {
    :utf8 => copy text.bytes
    :utf8_with_bom => concat(["\u{feff}", text])
    :windows_1252 => text.char_list().map(letter => u8(Int(letter)))
    :windows_1252_after_bom => concat(["\u{feff}", Encoding.windows_1252.bytes_of(text)])
  }
}

// `others` are any more files, each with its name.
pub fn Files.run(self, arguments: Str, others: [(Str, [u8])] = []) -> CommandResult {
  wind = @encoding.bytes_of(@wind)
  flows = @encoding.bytes_of(@traffic)
  ferry = @encoding.bytes_of(@ferry)
  own: List<(Str, [u8])> = [
    ("plan", @plan.bytes),
    ("wind", wind),
    ("traffic", flows),
    ("ferry", ferry),
  ]
  run_main(arguments, own + others)
}

// The lines of a report, for which the command has to succeed.
pub fn Files.lines(self, options: Str) -> List<Text> {
  result = @run("plan wind traffic {options}")
  expect result.exit_code == 0 and result.stderr == ""
  result.stdout.lines().map(line => Text(line))
}

// The lines of a CSV report, after its header.
pub fn Files.rows(self, options: Str = "") -> List<Text> { copy @lines("--csv {options}")[1..] }

// What the command gives for a mistake in a file.
pub fn mistake(message: Str) -> CommandResult {
  CommandResult { exit_code: 1, stderr: "bridge-wind: {message}\n" }
}

// By default, it's a study of Wednesday 10 January 2024. The optional fields are left out unless
// they're given.
pub fn plan(
  period: Str = days("2024-01-10", "2024-01-10"),
  record_minutes: Int = 2000,
  policies: [Text] = [policy()],
  ferry_period: Str? = none,
  year_first_month: Int? = none,
  min_recorded_percent: Int? = none,
  short_gap_minutes: Int? = none,
  extra_holidays: Str? = none,
) -> Text {
  fields: List<Text> = [
    field("period", period),
    field("record_minutes", record_minutes),
    field("rush_hours", "[7, 8]"),
    field("extra_holidays", extra_holidays),
    field("ferry_period", ferry_period),
    field("year_first_month", year_first_month),
    field("min_recorded_percent", min_recorded_percent),
    field("short_gap_minutes", short_gap_minutes),
  ]
  "\{{fields.join("")}\"policies\": [{policies.join(", ")}]}\n"
}

fn field<T: Shown>(name: Str, value: T?) -> Text {
  value.map(given => "\"{name}\": {given},\n") else ""
}

pub fn days(first: Str, last: Str) -> Text {
  "\{\"first_day\": \"{first}\", \"last_day\": \"{last}\"}"
}

pub fn policy(
  name: Str = "a",
  calm_minutes: Int = 0,
  classes: Str = `{"car": {"limit": 20}}`,
) -> Text {
  "\{\"name\": \"{name}\", \"calm_minutes\": {calm_minutes}, \"classes\": {classes}}"
}

// Cars are stopped by 20 m/s from the west, and by 25 m/s from elsewhere.
pub const westerly = `{"car": {"limit": 25, "sectors": [{"from": 225, "to": 315, "limit": 20}]}}`

// Each class has the same vehicles in every hour of a workday, and in every hour of a holiday.
pub fn traffic(classes: [(Str, Int, Int)]) -> Text {
  rows = classes.flat_map(((class, workday, holiday)) => {
    List<Text>.filled_by(24, hour => "{class},{hour},{workday},{holiday}\n")
  })

  "class,hour,workday,holiday\n{rows.join("")}"
}

// Friday 31 May and Saturday 1 June 2024, which are in different seasons. There's a westerly gale
// from 06:00 to 07:00 on Friday, and a storm from 23:00 until the mast fails at 01:00.
pub fn two_days() -> Files {
  flows = List<Text>.filled_by(24, hour => "car,{hour},{if hour is 7 | 8 { 600 } else { 60 }},30\n")
  Files {
    plan: two_day_plan(ferry_period: days("2024-05-31", "2024-05-31")),
    wind: `
      time,speed,direction
      2024-05-30T12:00Z,5,90
      2024-05-31T04:00Z,22,270
      2024-05-31T05:00Z,22,90
      2024-05-31T21:00Z,26,90
      2024-05-31T23:00Z,,
      2024-06-01T01:00Z,5,90
      `,
    traffic: "class,hour,workday,holiday\n{flows.join("")}",
    ferry: "from,to\n2024-05-31T07:10+02:00,2024-05-31T10:10+02:00\n",
  }
}

pub fn two_day_plan(record_minutes: Int = 1440, ferry_period: Str? = none) -> Text {
  policies = [policy("A", 30, westerly), policy("B", 0, `{"car": {"limit": 30}}`)]
  plan(days("2024-05-31", "2024-06-01"), record_minutes, policies, ferry_period)
}

// A time in January 2024, on Norwegian clocks.
pub fn january(day: Int, time: Str) -> Text { "2024-01-{day.zero_pad(2)}T{time}+01:00" }

// Each record is a day of January 2024, a time and the cells of its speed and direction.
pub fn records(rows: [(Int, Str, Str)]) -> Text {
  lines = rows.map(((day, time, cells)) => "{january(day, time)},{cells}\n")
  "time,speed,direction\n{lines.join("")}"
}

pub const light = "5,270"

// Hourly records from the start of Wednesday. Each of the `spells` is a number of them, and their
// speed.
pub fn hourly_records(spells: [(Int, Str)]) -> Text {
  speeds = spells.flat_map(((hours, speed)) => List.filled(hours, Text(speed)))
  lines = List<Text>.filled_by(speeds.size, hour => {
    "{january(10 + hour / 24, "{(hour % 24).zero_pad(2)}:00")},{speeds[hour]},270\n"
  })

  "time,speed,direction\n{lines.join("")}"
}

// Ten-minute records of light wind from 21:00 on the day before, but for these times on Wednesday.
pub fn ten_minute_records(gales: [Text], lost: [Text]) -> Text {
  var wind = "time,speed,direction\n"
  for minute in 21 * 60..48 * 60 by 10 {
    day = 9 + minute / 1440
    time = "{(minute / 60 % 24).zero_pad(2)}:{(minute % 60).zero_pad(2)}"
    if day == 10 and lost.has(time) { continue }
    cells = if day == 10 and gales.has(time) { "25,270" } else { light }
    wind.add("{january(day, time)},{cells}\n")
  }

  wind
}
