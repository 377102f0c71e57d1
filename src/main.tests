// These tests run the real main on a simulated machine. Their figures were worked out by hand.
import server/scenarios { CommandResult, run_command, write_file }

// Runs the real main on a simulated machine that has just these files.
pub fn run_main(arguments: Str, files: [(Str, [u8])]) -> CommandResult {
  var result = CommandResult {}
  scenarios.run(main, autostart: false, files: files, () => result = run_command(arguments))
  result
}

// Friday 31 May and Saturday 1 June 2024, which are in different seasons.
const plan_text = `
  {
    "period": {"first_day": "2024-05-31", "last_day": "2024-06-01"},
    "record_minutes": 1440,
    "rush_hours": [7, 8],
    "ferry_period": {"first_day": "2024-05-31", "last_day": "2024-05-31"},
    "policies": [
      {"name": "A", "calm_minutes": 30, "classes":
        {"car": {"limit": 25, "sectors": [{"from": 225, "to": 315, "limit": 20}]}}},
      {"name": "B", "calm_minutes": 0, "classes": {"car": {"limit": 30}}}
    ]
  }
  `

// A westerly gale from 06:00 to 07:00 on Friday, and a storm from 23:00 until the mast fails at
// 01:00.
const wind_text = `
  time,speed,direction
  2024-05-30T12:00Z,5,90
  2024-05-31T04:00Z,22,270
  2024-05-31T05:00Z,22,90
  2024-05-31T21:00Z,26,90
  2024-05-31T23:00Z,,
  2024-06-01T01:00Z,5,90
  `

const ferry_text = "from,to\n2024-05-31T07:10+02:00,2024-05-31T10:10+02:00\n"

fn traffic_text() -> Text {
  rows = List<Text>.filled_by(24, hour => "car,{hour},{if hour is 7 | 8 { 600 } else { 60 }},30\n")
  "class,hour,workday,holiday\n{rows.join("")}"
}

fn with_tool(scene: fn()) {
  scenarios.run(main, autostart: false, () => {
    write_file("plan", plan_text)
    write_file("wind", wind_text)
    write_file("traffic", traffic_text())
    write_file("ferry", ferry_text)
    scene()
  })
}

// The lines of a CSV report, after its header.
fn rows(options: Str) -> List<Text> {
  result = run_command("plan wind traffic --csv {options}")
  expect result.exit_code == 0 and result.stderr == ""
  result.stdout.lines()[1..].map(line => Text(line))
}

test "a mistake in a file exits with 1, and a file that can't be read with 2" with scenarios {
  with_tool(() => {
    write_file("bus", traffic_text().replace("car", "bus"))
    expect run_command("plan wind bus") == CommandResult {
      exit_code: 1,
      stderr: "bridge-wind: plan: policy 'A' has the class 'car', which has no traffic\n",
    }

    write_file(
      "both",
      traffic_text() + traffic_text().lines()[1..].join("\n").replace("car", "bus"),
    )
    expect run_command("plan wind both") == CommandResult {
      exit_code: 1,
      stderr: "bridge-wind: plan: policy 'A' has no limits for the class 'bus'\n",
    }

    expect run_command("plan ferry traffic") == CommandResult {
      exit_code: 1,
      stderr: "bridge-wind: ferry: the header has no column 'time'\n",
    }

    expect run_command("plan x traffic")
      == CommandResult { exit_code: 2, stderr: "bridge-wind: x: no such file or folder\n" }
    expect run_command("plan wind").exit_code == 2
  })
}

type Input = plan | wind | traffic | ferry

test "a damaged file is read or refused, and never crashes the reader" (
  input: Input,
  position: u16,
  new_byte: u8?,
) {
  var bytes = copy match input {
    :plan => plan_text.bytes
    :wind => wind_text.bytes
    :traffic => traffic_text().bytes
    :ferry => ferry_text.bytes
  }

  index = Int(position) % bytes.size
  if new_byte is some(byte) { bytes[index] = byte } else { bytes.truncate(index) }
  text = bytes.utf8_lossy()
  {
    match input {
      :plan => _ = plan.read_plan(text).policies.map(entry => entry.policy())
      :wind => _ = tables.read_wind(text, 10)
      :traffic => _ = tables.read_traffic(text)
      :ferry => _ = tables.read_cancellations(text)
    }
  } catch refusal {
    expect not refusal.message.is_empty()
  }
}

test "a second ferry log is refused, since the first one's cancellations would be lost"
    with scenarios {
  with_tool(() => {
    write_file("later", "from,to\n")
    result = run_command("plan wind traffic --ferry ferry --ferry later")
    expect result.exit_code == 2 and result.stdout == ""
    expect result.stderr.contains("--ferry was given twice")
  })
}

// Four storms, of which the second blows into a new year.
const storms_text = `
  time,speed,direction
  2020-12-31T00:00+01:00,5,270
  2021-02-10T06:00+01:00,25,270
  2021-02-10T16:00+01:00,5,270
  2021-12-31T22:00+01:00,25,270
  2022-01-01T03:00+01:00,5,270
  2022-11-09T20:00+01:00,21,270
  2022-11-10T00:00+01:00,5,270
  2023-01-11T07:00+01:00,25,270
  2023-01-11T09:00+01:00,5,270
  `

const plain_policy = `{"name": "a", "calm_minutes": 0, "classes": {"car": {"limit": 20}}}`

const late_ferry = `"ferry_period": {"first_day": "2022-07-01", "last_day": "2023-12-31"},`

fn steady_rows(class: Str, workday: Int, holiday: Int) -> Text {
  List<Text>.filled_by(24, hour => "{class},{hour},{workday},{holiday}\n").join("")
}

// Writes a study from 2021 to 2023, in which each record stands until the next.
fn write_years(wind: Str, policies: Str, fields: Str = "", last_day: Str = "2023-12-31") {
  write_file("wind", wind)
  write_file("traffic", "class,hour,workday,holiday\n{steady_rows("car", 60, 30)}")
  write_file(
    "ferry",
    """
      from,to
      2023-01-11T06:00+01:00,2023-01-11T12:00+01:00
      2023-10-14T23:00+02:00,2023-10-15T01:00+02:00
      """,
  )
  write_file(
    "plan",
    """
      \{"period": \{"first_day": "2021-01-01", "last_day": "{last_day}"}, {fields}
      "record_minutes": 2000000, "rush_hours": [7, 8], "policies": [{policies}]}
      """,
  )
}

test "a wrong first month, share on record or short gap is a mistake under every report"
    with scenarios {
  (field, value) =
    each(("year_first_month", 13), ("min_recorded_percent", 0), ("short_gap_minutes", 181))
  report = each(Report.all)
  with_tool(() => {
    write_years(storms_text, plain_policy, "\"{field}\": {value},")
    result = run_command("plan wind traffic --report {report.name} --csv")
    expect result.exit_code == 1 and result.stdout == "" and result.stderr.contains(field)
  })
}
