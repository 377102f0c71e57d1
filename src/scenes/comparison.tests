// The comparison, its seasons and its list of closures.
import server/scenarios
import ../model
import ./files { Files, two_day_plan, two_days }

with scenarios

test "policies are compared beside the ferry" {
  expect two_days().rows("--ferry ferry") == [
    "car,bridge (A),2520,240,120,8.70,465,30,20,2,150,yes",
    "car,bridge (B),2760,0,120,0.00,0,0,0,0,,",
    "car,ferry,1260,180,1440,12.50,1170,110,180,1,180,yes",
  ]
}

test "one record may stand for days, and half a hundredth of a percent rounds up" {
  // A closes for 90 of the 2,880 minutes, which is 3.125%.
  wind = two_days().wind.lines()[..4].join("\n")
  study = Files { ..two_days(), plan: two_day_plan(record_minutes: 100_000), wind }
  expect study.rows()[0] == "car,bridge (A),2790,90,0,3.13,360,30,,1,90,no"
}

test "the losses are cut by season and rush hour" {
  expect two_days().rows("--report seasons --ferry ferry") == [
    "car,bridge (A),spring,yes,90,30,0,25.00,300",
    "car,bridge (A),spring,no,1200,120,0,9.09,120",
    "car,bridge (A),summer,no,1230,90,120,6.82,45",
    "car,bridge (B),spring,yes,120,0,0,0.00,0",
    "car,bridge (B),spring,no,1320,0,0,0.00,0",
    "car,bridge (B),summer,no,1320,0,120,0.00,0",
    "car,ferry,spring,yes,10,110,0,91.67,1100",
    "car,ferry,spring,no,1250,70,0,5.30,70",
    "car,ferry,summer,no,0,0,1440,,0",
  ]
}

test "closures are listed in Norwegian time" {
  expect two_days().lines("--report closures") == [
    "class  crossing    from                    to                      closed  may be longer",
    "car    bridge (A)  2024-05-31T06:00+02:00  2024-05-31T07:30+02:00    1:30  no",
    "car    bridge (A)  2024-05-31T23:00+02:00  2024-06-01T01:30+02:00    2:30  yes",
  ]
}

test "every report agrees with a model that counts single minutes" (case: model.Case) {
  set_time_limit(120s)
  study = Files {
    plan: case.plan_text(),
    wind: case.wind_text(),
    traffic: model.varied_traffic_text(),
    ferry: case.ferry_text(),
  }

  expected = case.reports()
  expect study.rows("--ferry ferry") == expected.comparison
  expect study.rows("--ferry ferry --report seasons") == expected.seasons
  expect study.rows("--ferry ferry --report closures") == expected.closures
}
