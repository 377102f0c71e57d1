// These tests run the real main on a simulated machine. Their figures were worked out by hand.
import server/scenarios { CommandResult, run_command, write_file }

// Runs the real main on a simulated machine that has just these files.
pub fn run_main(arguments: Str, files: [(Str, [u8])]) -> CommandResult {
  var result = CommandResult {}
  scenarios.run(main, autostart: false, files: files, () => result = run_command(arguments))
  result
}

// Friday 31 May and Saturday 1 June 2024, which are in different seasons.
const plan_text = `
  {
    "period": {"first_day": "2024-05-31", "last_day": "2024-06-01"},
    "record_minutes": 1440,
    "rush_hours": [7, 8],
    "ferry_period": {"first_day": "2024-05-31", "last_day": "2024-05-31"},
    "policies": [
      {"name": "A", "calm_minutes": 30, "classes":
        {"car": {"limit": 25, "sectors": [{"from": 225, "to": 315, "limit": 20}]}}},
      {"name": "B", "calm_minutes": 0, "classes": {"car": {"limit": 30}}}
    ]
  }
  `

// A westerly gale from 06:00 to 07:00 on Friday, and a storm from 23:00 until the mast fails at
// 01:00.
const wind_text = `
  time,speed,direction
  2024-05-30T12:00Z,5,90
  2024-05-31T04:00Z,22,270
  2024-05-31T05:00Z,22,90
  2024-05-31T21:00Z,26,90
  2024-05-31T23:00Z,,
  2024-06-01T01:00Z,5,90
  `

const ferry_text = "from,to\n2024-05-31T07:10+02:00,2024-05-31T10:10+02:00\n"

fn traffic_text() -> Text {
  rows = List<Text>.filled_by(24, hour => "car,{hour},{if hour is 7 | 8 { 600 } else { 60 }},30\n")
  "class,hour,workday,holiday\n{rows.join("")}"
}

fn with_tool(scene: fn()) {
  scenarios.run(main, autostart: false, () => {
    write_file("plan", plan_text)
    write_file("wind", wind_text)
    write_file("traffic", traffic_text())
    write_file("ferry", ferry_text)
    scene()
  })
}

// The lines of a CSV report, after its header.
fn rows(options: Str) -> List<Text> {
  result = run_command("plan wind traffic --csv {options}")
  expect result.exit_code == 0 and result.stderr == ""
  result.stdout.lines()[1..].map(line => Text(line))
}

const readme: [u8] = embed "../README.md"
const example = embed "../example/"

test "the example prints the table that README.md shows" with scenarios {
  with_tool(() => {
    for (name, contents) in example { write_file(name, contents) }
    result = run_command("plan.json wind.csv traffic.csv --ferry ferry.csv")
    expect result.exit_code == 0 and result.stderr == ""
    expect readme.contains("```\n{result.stdout}```\n")
  })
}

test "a mistake in a file exits with 1, and a file that can't be read with 2" with scenarios {
  with_tool(() => {
    write_file("bus", traffic_text().replace("car", "bus"))
    expect run_command("plan wind bus") == CommandResult {
      exit_code: 1,
      stderr: "bridge-wind: plan: policy 'A' has the class 'car', which has no traffic\n",
    }

    write_file(
      "both",
      traffic_text() + traffic_text().lines()[1..].join("\n").replace("car", "bus"),
    )
    expect run_command("plan wind both") == CommandResult {
      exit_code: 1,
      stderr: "bridge-wind: plan: policy 'A' has no limits for the class 'bus'\n",
    }

    expect run_command("plan ferry traffic") == CommandResult {
      exit_code: 1,
      stderr: "bridge-wind: ferry: the header has no column 'time'\n",
    }

    expect run_command("plan x traffic")
      == CommandResult { exit_code: 2, stderr: "bridge-wind: x: no such file or folder\n" }
    expect run_command("plan wind").exit_code == 2
  })
}

type Input = plan | wind | traffic | ferry

test "a damaged file is read or refused, and never crashes the reader" (
  input: Input,
  position: u16,
  new_byte: u8?,
) {
  var bytes = copy match input {
    :plan => plan_text.bytes
    :wind => wind_text.bytes
    :traffic => traffic_text().bytes
    :ferry => ferry_text.bytes
  }

  index = Int(position) % bytes.size
  if new_byte is some(byte) { bytes[index] = byte } else { bytes.truncate(index) }
  text = bytes.utf8_lossy()
  {
    match input {
      :plan => _ = plan.read_plan(text).policies.map(entry => entry.policy())
      :wind => _ = tables.read_wind(text, 10)
      :traffic => _ = tables.read_traffic(text)
      :ferry => _ = tables.read_cancellations(text)
    }
  } catch refusal {
    expect not refusal.message.is_empty()
  }
}

fn expect_same_ferry(contents: [u8]) {
  write_file("other", contents)
  expect rows("--ferry other") == rows("--ferry ferry")
}

const cancellation = "2024-05-31T07:10+02:00;2024-05-31T10:10+02:00"

test "other columns may share a name" with scenarios {
  with_tool(() => expect_same_ferry("from;to;quay;quay\n{cancellation};Halhjem;Sandvikvåg\n"))
}

test "commas in another column don't change the separator" with scenarios {
  with_tool(() => {
    expect_same_ferry("from;to;cause, ship, quay, route\n{cancellation};wind, Lysefjord, Halhjem\n")
  })
}

test "a table may be in Windows-1252, as Excel saves it in Norway" with scenarios {
  with_tool(() => {
    expect_same_ferry(concat(["from;to;", [0xe5], "rsak\r\n{cancellation};v", [0xe6], "r\r\n"]))
  })
}

table Mark  | text: Str {
  comma     | ","
  semicolon | ";"
  tab       | "\t"
  bar       | "|"
  quote     | "\""
  newline   | "\n"
  space     | " "
  digit     | "1"
  letter    | "å"
}

type Separator = Mark where it is :comma | :semicolon | :tab | :bar
type Encoding = utf8 | utf8_with_bom | windows_1252 | windows_1252_after_bom
data OtherColumn { position: u8, name: List<Mark>, cell: List<Mark> }

fn OtherColumn.on_one_line(self) -> OtherColumn {
  OtherColumn {
    position: @position,
    name: @name.filter(mark => mark != :newline),
    cell: @cell.filter(mark => mark != :newline),
  }
}

fn in_windows_1252(text: Str) -> List<u8> { text.char_list().map(letter => u8(Int(letter))) }

// Writes the ferry's log as a spreadsheet would, with other columns around its own.
fn ferry_with(others: [OtherColumn], separator: Separator, encoding: Encoding) -> List<u8> {
  var lines = ferry_text.lines().map(line => line.split(',').map(cell => Text(cell)))
  for other in others {
    at = Int(other.position) % (lines[0].size + 1)
    for index, marks in [other.name, other.cell] {
      text = marks.map(mark => mark.text).join("")
      is_quoted = marks.any(mark => mark == separator or mark is :quote | :newline)
      lines[index].insert(at, if is_quoted { "\"{text.replace("\"", "\"\"")}\"" } else { text })
    }
  }

  text = lines.map(cells => cells.join(separator.text) + "\r\n").join("")
  match encoding {
    :utf8 => copy text.bytes
    :utf8_with_bom => concat(["\u{feff}", text])
    :windows_1252 => in_windows_1252(text)
    :windows_1252_after_bom => concat(["\u{feff}", in_windows_1252(text)])
  }
}

test "other columns make no difference, unless they hold a line break" (
  others: List<OtherColumn>,
  separator: Separator,
  encoding: Encoding,
) with scenarios {
  with_tool(() => {
    expect_same_ferry(ferry_with(others.map(other => other.on_one_line()), separator, encoding))
    if others.all(other => other == other.on_one_line()) { return }

    line = if others.any(other => other.name.has(:newline)) { 1 } else { 2 }
    write_file("other", ferry_with(others, separator, encoding))
    expect run_command("plan wind traffic --ferry other")
      == CommandResult { exit_code: 1, stderr: "bridge-wind: other: line {line}: {stray_quote}\n" }
  })
}

test "a class in Windows-1252 is the plan's class in UTF-8" with scenarios {
  with_tool(() => {
    write_file("plan", plan_text.replace("car", "høy bil"))
    write_file("traffic", in_windows_1252(traffic_text().replace("car", "høy bil")))
    expect rows("")[0] == "høy bil,bridge (A),2520,240,120,8.70,465,30,,2,150,yes"
  })
}

test "a second ferry log is refused, since the first one's cancellations would be lost"
    with scenarios {
  with_tool(() => {
    write_file("later", "from,to\n")
    result = run_command("plan wind traffic --ferry ferry --ferry later")
    expect result.exit_code == 2 and result.stdout == ""
    expect result.stderr.contains("--ferry was given twice")
  })
}

// Four storms, of which the second blows into a new year.
const storms_text = `
  time,speed,direction
  2020-12-31T00:00+01:00,5,270
  2021-02-10T06:00+01:00,25,270
  2021-02-10T16:00+01:00,5,270
  2021-12-31T22:00+01:00,25,270
  2022-01-01T03:00+01:00,5,270
  2022-11-09T20:00+01:00,21,270
  2022-11-10T00:00+01:00,5,270
  2023-01-11T07:00+01:00,25,270
  2023-01-11T09:00+01:00,5,270
  `

const plain_policy = `{"name": "a", "calm_minutes": 0, "classes": {"car": {"limit": 20}}}`

const late_ferry = `"ferry_period": {"first_day": "2022-07-01", "last_day": "2023-12-31"},`

fn steady_rows(class: Str, workday: Int, holiday: Int) -> Text {
  List<Text>.filled_by(24, hour => "{class},{hour},{workday},{holiday}\n").join("")
}

// Writes a study from 2021 to 2023, in which each record stands until the next.
fn write_years(wind: Str, policies: Str, fields: Str = "", last_day: Str = "2023-12-31") {
  write_file("wind", wind)
  write_file("traffic", "class,hour,workday,holiday\n{steady_rows("car", 60, 30)}")
  write_file(
    "ferry",
    """
      from,to
      2023-01-11T06:00+01:00,2023-01-11T12:00+01:00
      2023-10-14T23:00+02:00,2023-10-15T01:00+02:00
      """,
  )
  write_file(
    "plan",
    """
      \{"period": \{"first_day": "2021-01-01", "last_day": "{last_day}"}, {fields}
      "record_minutes": 2000000, "rush_hours": [7, 8], "policies": [{policies}]}
      """,
  )
}

test "a wrong first month, share on record or short gap is a mistake under every report"
    with scenarios {
  (field, value) =
    each(("year_first_month", 13), ("min_recorded_percent", 0), ("short_gap_minutes", 181))
  report = each(Report.all)
  with_tool(() => {
    write_years(storms_text, plain_policy, "\"{field}\": {value},")
    result = run_command("plan wind traffic --report {report.name} --csv")
    expect result.exit_code == 1 and result.stdout == "" and result.stderr.contains(field)
  })
}

test "README.md shows the years and the mean of the four storms" with scenarios {
  report = each("years", "mean")
  with_tool(() => {
    write_years(storms_text, plain_policy, late_ferry)
    result = run_command("plan wind traffic --ferry ferry --report {report}")
    expect result.exit_code == 0 and readme.contains("```\n{result.stdout}```\n")
  })
}

const car_limit = `{"car": {"limit": 20}}`

// Writes a study of Wednesday 10 January 2024, with a policy for each calm period. Each of the
// `winds` is a day of that month, a time and a record's two cells.
fn write_wednesday(
  winds: [(Int, Str, Str)],
  short_gap_minutes: Int,
  calm_periods: [Int],
  record_minutes: Int = 2000,
  classes: Str = car_limit,
) {
  records = winds.map(((day, time, cells)) => "2024-01-{day.zero_pad(2)}T{time}+01:00,{cells}\n")
  policies = List<Text>.filled_by(calm_periods.size, index => {
    name = ["a", "b", "c"][index]
    "\{\"name\": \"{name}\", \"calm_minutes\": {calm_periods[index]}, \"classes\": {classes}}"
  })

  write_file("wind", "time,speed,direction\n{records.join("")}")
  write_file("traffic", "class,hour,workday,holiday\n{steady_rows("car", 600, 300)}")
  write_file(
    "plan",
    """
      \{"period": \{"first_day": "2024-01-10", "last_day": "2024-01-10"}, "rush_hours": [7, 8],
      "record_minutes": {record_minutes}, "short_gap_minutes": {short_gap_minutes},
      "policies": [{policies.join(", ")}]}
      """,
  )
}

const light = "5,270"

const stray_quote =
  "a cell holds a line break or has no closing quote. A stray quote may be the cause"

test "ditto marks in a ferry log are refused, and don't swallow a cancellation" with scenarios {
  ferry = `
    from,to,reason
    2024-01-10T01:00+01:00,2024-01-10T02:00+01:00,wind
    2024-01-10T03:00+01:00,2024-01-10T04:00+01:00,"
    2024-01-10T05:00+01:00,2024-01-10T06:00+01:00,"
    `
  with_tool(() => {
    write_wednesday([(9, "23:00", light)], 0, [0])
    write_file("ferry", ferry)
    expect run_command("plan wind traffic --ferry ferry --csv")
      == CommandResult { exit_code: 1, stderr: "bridge-wind: ferry: line 3: {stray_quote}\n" }
  })
}

test "a line break is refused in any table, in its header or in an ignored column" with scenarios {
  (name, text) = each(("wind", wind_text), ("traffic", traffic_text()), ("ferry", ferry_text))
  line = each(1, 2)
  note = each("\"a\nb\"", "\"a\r\nb\"", "\"a\rb\"")
  with_tool(() => {
    var lines = text.lines().map(row => "{row},")
    lines[line - 1].add(note)
    write_file(name, lines.join("\n"))
    expect run_command("plan wind traffic --ferry ferry")
      == CommandResult { exit_code: 1, stderr: "bridge-wind: {name}: line {line}: {stray_quote}\n" }
  })
}
