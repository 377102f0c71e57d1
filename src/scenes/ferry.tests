// The ferry, and the period that its log covers.
import server/scenarios
import ./files { Files, days, hourly_records, plan, two_day_plan, two_days }

with scenarios

test "without a ferry period, the ferry's log covers the whole study" {
  study = Files { ..two_days(), plan: two_day_plan(ferry_period: none) }
  expect study.rows("--ferry ferry")[2] == "car,ferry,2700,180,0,6.25,1170,110,180,1,180,no"
}

test "without a ferry log, there's no ferry and no time shared with it" {
  expect two_days().rows() == [
    "car,bridge (A),2520,240,120,8.70,465,30,,2,150,yes",
    "car,bridge (B),2760,0,120,0.00,0,0,,0,,",
  ]
}

const three_days = days("2024-01-10", "2024-01-12")

test "a cancellation outside the ferry's period doesn't count against it" {
  study = Files {
    plan: plan(three_days, record_minutes: 60, ferry_period: days("2024-01-10", "2024-01-10")),
    wind: hourly_records([(72, "5")]),
    ferry: "from,to\n2024-01-11T00:00+01:00,2024-01-11T12:00+01:00\n",
  }

  expect study.rows("--ferry ferry")
    == ["car,bridge (a),4320,0,0,0.00,0,0,0,0,,", "car,ferry,1440,0,2880,0.00,0,0,0,0,,"]
}

test "every report counts just the part of a cancellation inside the ferry's period" {
  study = Files {
    plan: plan(three_days, record_minutes: 60, ferry_period: days("2024-01-11", "2024-01-11")),
    wind: hourly_records([(22, "5"), (3, "25"), (47, "5")]),
    ferry: `
      from,to
      2024-01-10T21:00+01:00,2024-01-11T02:00+01:00
      2024-01-11T23:00+01:00,2024-01-12T06:00+01:00
      `,
  }

  expect study.rows("--ferry ferry") == [
    "car,bridge (a),4140,180,0,4.17,1800,0,60,1,180,no",
    "car,ferry,1260,180,2880,12.50,1800,0,180,2,120,yes",
  ]
  expect study.rows("--ferry ferry --report seasons")[2..]
    == ["car,ferry,winter,yes,120,0,240,0.00,0", "car,ferry,winter,no,1140,180,2640,13.64,1800"]
  expect study.rows("--ferry ferry --report closures")[1..] == [
    "car,ferry,2024-01-11T00:00+01:00,2024-01-11T02:00+01:00,120,yes",
    "car,ferry,2024-01-11T23:00+01:00,2024-01-12T00:00+01:00,60,yes",
  ]
}
