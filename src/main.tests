// The command line and the exit codes. The command's other tests are in scenes/, by subject.
import server/scenarios { CommandResult, run_command }
import ./scenes/files { Files, mistake, policy, traffic, two_days }

with scenarios

// Runs the real main on a simulated machine that has just these files.
pub fn run_main(arguments: Str, files: [(Str, [u8])]) -> CommandResult {
  var result = CommandResult {}
  scenarios.run(main, autostart: false, files: files, () => result = run_command(arguments))
  result
}

test "a mistake in a file exits with 1, and a file that can't be read with 2" {
  study = two_days()
  buses = study.traffic.replace("car", "bus")
  expect Files { ..study, traffic: buses }.run("plan wind traffic")
    == mistake("plan: policy 'A' has the class 'car', which has no traffic")

  both = study.traffic + buses.lines()[1..].join("\n")
  expect Files { ..study, traffic: both }.run("plan wind traffic")
    == mistake("plan: policy 'A' has no limits for the class 'bus'")

  expect study.run("plan ferry traffic") == mistake("ferry: the header has no column 'time'")
  expect study.run("plan x traffic")
    == CommandResult { exit_code: 2, stderr: "bridge-wind: x: no such file or folder\n" }
  expect study.run("plan wind").exit_code == 2
}

test "a class with no limits is a mistake under every report" {
  study = Files { ..two_days(), traffic: traffic([("car", 600, 300), ("bus", 6, 3)]) }
  expect study.run("plan wind traffic --report {each(Report.all).name} --csv")
    == mistake("plan: policy 'A' has no limits for the class 'bus'")
}

test "a repeated policy name is refused, ahead of any mistake in a table" {
  repeated = files.plan(policies: [policy("a", 0), policy("a", 30)])
  study = Files { plan: repeated, wind: each(two_days().wind, "no table") }
  result = study.run("plan wind traffic --csv")
  expect result.exit_code == 1 and result.stdout == ""
  expect result.stderr.contains("two policies have one name")
}

test "a wrong first month, share on record or short gap is a mistake under every report" {
  (field, wrong_plan) = each(
    ("year_first_month", files.plan(year_first_month: 13)),
    ("min_recorded_percent", files.plan(min_recorded_percent: 0)),
    ("short_gap_minutes", files.plan(short_gap_minutes: 181)),
  )
  study = Files { ..two_days(), plan: wrong_plan }
  result = study.run("plan wind traffic --report {each(Report.all).name} --csv")
  expect result.exit_code == 1 and result.stdout == "" and result.stderr.contains(field)
}

test "a second ferry log is refused, since the first one's cancellations would be lost" {
  options = each("--ferry ferry --ferry later", "--ferry ferry --csv --ferry ferry")
  result = two_days().run("plan wind traffic {options}", [("later", "from,to\n")])
  expect result.exit_code == 2 and result.stdout == ""
  expect result.stderr.contains("--ferry was given twice")
}
