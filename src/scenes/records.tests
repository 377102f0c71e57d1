// The speeds, directions and times in the wind records and the ferry's log.
import server/scenarios
import ./files { Files, hourly_records, light, mistake, plan, policy, records, traffic, westerly }

with scenarios

const below_99 = "at least 0 and below 99 m/s, even when rounded. Leave a missing speed empty"

test "a logger's 99 is refused, and doesn't close the bridge" {
  code = each("99", "99.0", "99.9")
  study = Files {
    plan: plan(record_minutes: 60),
    wind: hourly_records([(6, "5"), (10, code), (8, "5")]),
  }

  expect study.run("plan wind traffic --csv")
    == mistake("wind: line 8: speed is '{code}', but has to be {below_99}")
}

test "98.99 m/s is wind, and a limit may be above it" {
  (classes, row) = each(
    (`{"car": {"limit": 20}}`, "car,bridge (a),1320,120,0,8.33,1200,60,,1,120,no"),
    (`{"car": {"limit": 120}}`, "car,bridge (a),1440,0,0,0.00,0,0,,0,,"),
  )
  study = Files {
    plan: plan(record_minutes: 60, policies: [policy("a", 0, classes)]),
    wind: hourly_records([(6, "5"), (2, "98.99"), (16, "5")]),
  }

  expect study.rows() == [row]
}

test "a speed that rounds to 99 is refused" {
  wind = records([(9, "23:00", light), (10, "02:00", "98.994,270"), (10, "03:00", "98.995,270")])
  expect Files { wind }.run("plan wind traffic --csv")
    == mistake("wind: line 4: speed is '98.995', but has to be {below_99}")
}

test "a speed that rounds to the limit closes the bridge" {
  study = Files {
    plan: plan(policies: [policy("a", 0, `{"car": {"limit": 20.8}}`)]),
    wind: records([
      (9, "23:00", light),
      (10, "02:00", "20.799999237060547,270"),
      (10, "03:00", light),
      (10, "05:00", "20.795,270"),
      (10, "06:00", light),
      (10, "08:00", "20.79499,270"),
      (10, "09:00", light),
      (10, "11:00", "20.8,270"),
      (10, "12:00", light),
    ]),
  }

  expect study.rows("--report closures") == [
    "car,bridge (a),2024-01-10T02:00+01:00,2024-01-10T03:00+01:00,60,no",
    "car,bridge (a),2024-01-10T05:00+01:00,2024-01-10T06:00+01:00,60,no",
    "car,bridge (a),2024-01-10T11:00+01:00,2024-01-10T12:00+01:00,60,no",
  ]
}

test "a speed with a decimal comma is rounded, and a direction isn't" {
  study = Files {
    plan: plan(policies: [policy("a", 0, westerly)]),
    wind: `
      time;speed;direction;note
      2024-01-09T23:00+01:00;5;270;
      2024-01-10T01:00-00:00;19,995;225;"gusty; ""steady"" later"
      2024-01-10T03:00+01:00;22;224,999;
      2024-01-10T04:00+01:00;5;270;
      `,
  }

  expect study.rows("--report closures")
    == ["car,bridge (a),2024-01-10T02:00+01:00,2024-01-10T03:00+01:00,60,no"]
}

test "records in any order are judged by sectors that overlap across north" {
  sectors = `[{"from": 270, "to": 90, "limit": 22}, {"from": 330, "to": 30, "limit": 18}]`
  classes = "\{\"car\": \{\"limit\": 25, \"sectors\": {sectors}}}"
  wind = records([
    (10, "12:00", "25,"),
    (10, "02:00", "18,360"),
    (9, "12:00", light),
    (10, "03:00", "21.99,30"),
    (10, "05:00", "22,89"),
    (10, "06:00", "24.99,90"),
    (10, "13:00", "18,"),
    (10, "14:00", "17.99,"),
  ])
  repeat = "2024-01-10T01:00Z,18,360\n"
  study = Files {
    plan: plan(record_minutes: 20_000, policies: [policy("a", 0, classes)]),
    wind: (wind + repeat).replace(",", "\t"),
    traffic: traffic([("car", 600, 300)]).replace(",", "|"),
  }

  expect study.lines("--report closures --csv") == [
    "class,crossing,from,to,closed_minutes,may_be_longer",
    "car,bridge (a),2024-01-10T02:00+01:00,2024-01-10T03:00+01:00,60,no",
    "car,bridge (a),2024-01-10T05:00+01:00,2024-01-10T06:00+01:00,60,no",
    "car,bridge (a),2024-01-10T12:00+01:00,2024-01-10T13:00+01:00,60,yes",
  ]
}

test "two records that disagree about one minute are refused, whatever their offsets" {
  wind = records([(9, "12:00", light), (10, "07:00", light)]) + "2024-01-10T06:00Z,25,270\n"
  expect Files { wind }.run("plan wind traffic --csv")
    == mistake("wind: two records for 2024-01-10T06:00Z disagree")
}

const not_behind_utc = "a single time, with an offset that isn't behind UTC"

test "a stretch of time isn't taken for a time with an offset" {
  wind = "time,speed,direction\n2024-01-09T23:00+01:00,5,270\n2024-01-10 07:00-07:10,25,270\n"
  expect Files { wind }.run("plan wind traffic --csv")
    == mistake("wind: line 3: time is '2024-01-10 07:00-07:10', but has to be {not_behind_utc}")
}

test "neither end of a cancellation may be behind UTC" {
  (row, cell) = each(
    ("2024-01-10T01:00+01:00,2024-01-10T02:00-01:00", "to is '2024-01-10T02:00-01:00'"),
    ("2024-01-10T01:00-01:00,2024-01-10T05:00+01:00", "from is '2024-01-10T01:00-01:00'"),
  )
  study = Files { wind: records([(9, "23:00", light)]), ferry: "from,to\n{row}\n" }
  expect study.run("plan wind traffic --ferry ferry --csv")
    == mistake("ferry: line 2: {cell}, but has to be {not_behind_utc}")
}
