// *May be longer*, in the comparison and in the list of closures.
import server/scenarios
import ../closures { ShortGapMinutes }
import ./files { Files, hourly_records, light, plan, policy, records, ten_minute_records }

with scenarios

// The day starts with a whole closure of three hours, which has an open hour on each side.
fn after_early_gale(spells: [(Int, Str)]) -> Files {
  early_gale: List<(Int, Str)> = [(1, "5"), (3, "25"), (1, "5")]
  Files { plan: plan(record_minutes: 60), wind: hourly_records(early_gale + spells) }
}

test "the longest closure isn't certain if a gap could join two shorter ones" {
  study = after_early_gale([(2, "25"), (10, ""), (2, "25"), (5, "5")])
  expect study.rows() == ["car,bridge (a),420,420,600,50.00,4200,0,,3,180,yes"]

  // In the list, each mark is about that closure alone.
  expect study.rows("--report closures") == [
    "car,bridge (a),2024-01-10T01:00+01:00,2024-01-10T04:00+01:00,180,no",
    "car,bridge (a),2024-01-10T05:00+01:00,2024-01-10T07:00+01:00,120,yes",
    "car,bridge (a),2024-01-10T17:00+01:00,2024-01-10T19:00+01:00,120,yes",
  ]
}

test "the longest closure isn't certain if a gap alone is longer" {
  expect after_early_gale([(4, ""), (15, "5")]).rows()
    == ["car,bridge (a),1020,180,240,15.00,1800,0,,1,180,yes"]
}

test "the longest closure is certain if a gap could only hide one as long" {
  expect after_early_gale([(1, "25"), (2, ""), (16, "5")]).rows()
    == ["car,bridge (a),1080,240,120,18.18,2400,0,,2,180,no"]
}

test "a record that's lost after a gale doesn't reopen the bridge, and may hide a longer closure" {
  study = Files {
    plan: plan(policies: [policy("a", 120)], short_gap_minutes: 10),
    wind: records([
      (9, "12:00", light),
      (10, "06:00", "25,270"),
      (10, "07:00", light),
      (10, "07:10", ","),
      (10, "07:20", light),
    ]),
  }

  expect study.rows() == ["car,bridge (a),1260,180,0,12.50,1800,120,,1,180,yes"]
  expect study.rows("--report closures")
    == ["car,bridge (a),2024-01-10T06:00+01:00,2024-01-10T09:00+01:00,180,yes"]
}

test "the list marks a closure that a gale in a short gap would have made longer" {
  study = Files {
    plan: plan(record_minutes: 10, policies: [policy("a", 120)], short_gap_minutes: each(10, 0)),
    wind: ten_minute_records(gales: ["06:50", "15:00"], lost: ["07:10"]),
  }

  expect study.rows("--report closures") == [
    "car,bridge (a),2024-01-10T06:50+01:00,2024-01-10T09:00+01:00,130,yes",
    "car,bridge (a),2024-01-10T15:00+01:00,2024-01-10T17:10+01:00,130,no",
  ]
}

test "a short gap puts a closure in doubt only if a gale there would reach past an end of it" {
  gales: List<Text> = ["03:00", "06:00", "12:00", "12:20", "18:00", "21:00"]
  study = Files {
    plan: plan(record_minutes: 10, policies: [policy("a", 30)], short_gap_minutes: each(10, 0)),
    wind: ten_minute_records(gales, lost: ["02:20", "05:10", "12:10", "18:40", "21:50"]),
  }

  expect study.rows("--report closures") == [
    "car,bridge (a),2024-01-10T03:00+01:00,2024-01-10T03:40+01:00,40,yes",
    "car,bridge (a),2024-01-10T06:00+01:00,2024-01-10T06:40+01:00,40,no",
    "car,bridge (a),2024-01-10T12:00+01:00,2024-01-10T13:00+01:00,60,no",
    "car,bridge (a),2024-01-10T18:00+01:00,2024-01-10T18:40+01:00,40,yes",
    "car,bridge (a),2024-01-10T21:00+01:00,2024-01-10T21:40+01:00,40,no",
  ]
}

// One of the ten-minute records from 06:00 to 09:50.
type Morning = Int where 0 <= it < 24
type UpToAnHour = Int where 0 <= it <= 60

fn times_of(mornings: [Morning]) -> List<Text> {
  mornings.map(record => "0{6 + record / 6}:{record % 6}0")
}

test "the list says no of just the closures that gales in the lost records would leave as they are" (
  gales: List<Morning>,
  lost: List<Morning>,
  calm_minutes: UpToAnHour,
  short_gap_minutes: ShortGapMinutes,
) {
  study = Files {
    plan: plan(
      record_minutes: 10,
      policies: [policy("a", calm_minutes)],
      short_gap_minutes: short_gap_minutes,
    ),
    wind: ten_minute_records(gales: times_of(gales), lost: times_of(lost)),
  }

  worst_wind = ten_minute_records(gales: times_of(gales + lost), lost: [])
  at_worst = Files { ..study, wind: worst_wind }.rows("--report closures")
  for row in study.rows("--report closures") {
    expect row.ends_with(",no") == at_worst.has(row.replace(",yes", ",no"))
  }
}
