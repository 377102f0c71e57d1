// The comparison, its seasons and its list of closures.
import server/scenarios
import ../model
import ./files { Files, days, light, plan, policy, records, traffic, two_day_plan, two_days }

with scenarios

test "policies are compared beside the ferry" {
  expect two_days().rows("--ferry ferry") == [
    "car,bridge (A),2520,240,120,8.70,465,30,20,2,150,yes",
    "car,bridge (B),2760,0,120,0.00,0,0,0,0,,",
    "car,ferry,1260,180,1440,12.50,1170,110,180,1,180,yes",
  ]
}

test "one record may stand for days, and half a hundredth of a percent rounds up" {
  // A closes for 90 of the 2,880 minutes, which is 3.125%.
  wind = two_days().wind.lines()[..4].join("\n")
  study = Files { ..two_days(), plan: two_day_plan(record_minutes: 100_000), wind }
  expect study.rows()[0] == "car,bridge (A),2790,90,0,3.13,360,30,,1,90,no"
}

test "the losses are cut by season and rush hour" {
  expect two_days().rows("--report seasons --ferry ferry") == [
    "car,bridge (A),spring,yes,90,30,0,25.00,300",
    "car,bridge (A),spring,no,1200,120,0,9.09,120",
    "car,bridge (A),summer,no,1230,90,120,6.82,45",
    "car,bridge (B),spring,yes,120,0,0,0.00,0",
    "car,bridge (B),spring,no,1320,0,0,0.00,0",
    "car,bridge (B),summer,no,1320,0,120,0.00,0",
    "car,ferry,spring,yes,10,110,0,91.67,1100",
    "car,ferry,spring,no,1250,70,0,5.30,70",
    "car,ferry,summer,no,0,0,1440,,0",
  ]
}

test "closures are listed in Norwegian time" {
  expect two_days().lines("--report closures") == [
    "class  crossing    from                    to                      closed  may be longer",
    "car    bridge (A)  2024-05-31T06:00+02:00  2024-05-31T07:30+02:00    1:30  no",
    "car    bridge (A)  2024-05-31T23:00+02:00  2024-06-01T01:30+02:00    2:30  yes",
  ]
}

test "the table for people lines up Norwegian names, and has the classes in the traffic's order" {
  policies = [
    policy("streng", 60, `{"car": {"limit": 22}, "høy bil": {"limit": 18}}`),
    policy("mild", 0, `{"høy bil": {"limit": 22}, "car": {"limit": 30}}`),
  ]
  study = Files {
    plan: plan(record_minutes: 20_000, policies: policies),
    wind: records([
      (9, "12:00", light),
      (10, "06:00", "19,270"),
      (10, "07:00", "23,270"),
      (10, "07:30", light),
      (10, "20:00", ","),
      (10, "20:20", light),
    ]),
    traffic: traffic([("car", 600, 300), ("høy bil", 60, 30)]),
    ferry: `
      from,to
      2024-01-10T07:15+01:00,2024-01-10T08:00+01:00
      2024-01-10T08:00+01:00,2024-01-10T09:15+01:00
      `,
  }

  expect study.lines("--ferry ferry") == [
    "class    crossing          open  closed  unknown  percent closed  vehicles delayed  in rush  with ferry  closures  longest  may be longer",
    "car      bridge (streng)  21:10    1:30     1:20            6.62               900     1:30        1:15         1     1:30  no",
    "car      bridge (mild)    23:40    0:00     0:20            0.00                 0     0:00        0:00         0        -  -",
    "car      ferry            22:00    2:00     0:00            8.33              1200     1:45        2:00         1     2:00  no",
    "høy bil  bridge (streng)  20:10    2:30     1:20           11.03               150     1:30        1:15         1     2:30  no",
    "høy bil  bridge (mild)    23:10    0:30     0:20            2.11                30     0:30        0:15         1     0:30  no",
    "høy bil  ferry            22:00    2:00     0:00            8.33               120     1:45        2:00         1     2:00  no",
  ]
}

test "the hour that's repeated when the clocks go back has its traffic twice" {
  study = Files {
    plan: plan(days("2024-10-27", "2024-10-27"), 20_000, [policy("a", 30)]),
    wind: `
      time,speed,direction
      2024-10-26T12:00Z,5,270
      2024-10-27T00:30Z,25,270
      2024-10-27T01:15Z,5,270
      `,
    traffic: traffic([("car", 600, 6)]).replace("car,2,600,6", "car,2,600,120"),
  }

  expect study.lines("--csv") == [
    "class,crossing,open_minutes,closed_minutes,unknown_minutes,percent_closed,vehicles_delayed,"
      + "in_rush_minutes,with_ferry_minutes,closures,longest_minutes,may_be_longer",
    "car,bridge (a),1425,75,0,5.00,150,0,,1,75,no",
  ]
}

test "Easter and an extra holiday have holiday traffic, and no rush hour" {
  study = Files {
    plan: plan(days("2024-03-26", "2024-04-02"), 20_000, extra_holidays: `["2024-03-27"]`),
    wind: `
      time,speed,direction
      2024-03-25T12:00Z,5,270
      2024-03-26T06:30+01:00,25,270
      2024-03-26T07:30+01:00,5,270
      2024-03-27T06:30+01:00,25,270
      2024-03-27T07:30+01:00,5,270
      2024-03-28T06:30+01:00,25,270
      2024-03-28T07:30+01:00,5,270
      2024-04-01T06:30+02:00,25,270
      2024-04-01T07:30+02:00,5,270
      2024-04-02T06:30+02:00,25,270
      2024-04-02T07:30+02:00,5,270
      `,
  }

  expect study.lines("--report seasons") == [
    "class  crossing    season  rush hour    open  closed  unknown  percent closed  vehicles delayed",
    "car    bridge (a)  spring  yes          3:00    1:00     0:00           25.00               600",
    "car    bridge (a)  spring  no         183:00    4:00     0:00            2.14              1500",
  ]
}

test "every report agrees with a model that counts single minutes" (case: model.Case) {
  set_time_limit(120s)
  study = Files {
    plan: case.plan_text(),
    wind: case.wind_text(),
    traffic: model.varied_traffic_text(),
    ferry: case.ferry_text(),
  }

  expected = case.reports()
  expect study.rows("--ferry ferry") == expected.comparison
  expect study.rows("--ferry ferry --report seasons") == expected.seasons
  expect study.rows("--ferry ferry --report closures") == expected.closures
}
