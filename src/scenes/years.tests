// The reports of each year and of the mean year.
import server/scenarios
import ../year_model
import ./files { Files, days, plan, policy, traffic }

with scenarios

// Four storms, of which the second blows into a new year.
const storms = `
  time,speed,direction
  2020-12-31T00:00+01:00,5,270
  2021-02-10T06:00+01:00,25,270
  2021-02-10T16:00+01:00,5,270
  2021-12-31T22:00+01:00,25,270
  2022-01-01T03:00+01:00,5,270
  2022-11-09T20:00+01:00,21,270
  2022-11-10T00:00+01:00,5,270
  2023-01-11T07:00+01:00,25,270
  2023-01-11T09:00+01:00,5,270
  `

// The winter of 2021 lacks just a tenth of its minutes, and that of 2022 one minute more. July 2023
// has twenty days with no direction.
const gaps = `
  time,speed,direction
  2020-12-31T00:00+01:00,5,270
  2021-01-10T00:00+01:00,,
  2021-01-19T00:00+01:00,5,270
  2021-02-10T07:00+01:00,25,270
  2021-02-10T08:01+01:00,5,270
  2022-01-10T00:00+01:00,,
  2022-01-15T00:00+01:00,5,270
  2022-02-09T00:00+01:00,25,270
  2022-02-09T19:00+01:00,5,270
  2022-12-10T00:00+01:00,,
  2022-12-14T00:01+01:00,5,270
  2023-02-08T10:00+01:00,25,270
  2023-02-08T12:00+01:00,5,270
  2023-07-01T00:00+02:00,22,
  2023-07-21T00:00+02:00,5,270
  `

const ferry = `
  from,to
  2023-01-11T06:00+01:00,2023-01-11T12:00+01:00
  2023-10-14T23:00+02:00,2023-10-15T01:00+02:00
  `

const three_years = days("2021-01-01", "2023-12-31")
const ferry_period = days("2022-07-01", "2023-12-31")
const cars = traffic([("car", 60, 30)])

const by_sector =
  policy("a", 60, `{"car": {"limit": 24, "sectors": [{"from": 225, "to": 315, "limit": 20}]}}`)

// These are the `record_minutes` that let each record stand until the next.
const until_next = 2_000_000

test "each year is reported on each crossing" {
  study = Files {
    plan: plan(three_years, until_next, ferry_period: ferry_period),
    wind: storms,
    traffic: cars,
    ferry,
  }

  expect study.lines("--ferry ferry --report years --csv") == [
    "class,crossing,year,cover,open_minutes,closed_minutes,unknown_minutes,percent_closed,"
      + "vehicles_delayed,in_rush_minutes,closures,days_hit",
    "car,bridge (a),2021,good,524880,720,0,0.14,720,120,2,2",
    "car,bridge (a),2022,good,525180,420,0,0.08,330,0,1,2",
    "car,bridge (a),2023,good,525480,120,0,0.02,120,120,1,1",
    "car,ferry,2021,thin,0,0,525600,,0,0,0,0",
    "car,ferry,2022,thin,265020,0,260580,0.00,0,0,0,0",
    "car,ferry,2023,good,525120,480,0,0.09,420,120,2,3",
  ]
}

test "years from July keep each winter whole" {
  study = Files {
    plan: plan(three_years, until_next, year_first_month: 7),
    wind: storms,
    traffic: cars,
  }

  expect study.lines("--report years") == [
    "class  crossing    year       cover     open  closed  unknown  percent closed  vehicles delayed  in rush  closures  days hit",
    "car    bridge (a)  2020/2021  part   4333:00   10:00     0:00            0.23               600     2:00         1         1",
    "car    bridge (a)  2021/2022  good   8755:00    5:00     0:00            0.06               210     0:00         1         2",
    "car    bridge (a)  2022/2023  good   8754:00    6:00     0:00            0.07               360     2:00         2         2",
    "car    bridge (a)  2023/2024  part   4417:00    0:00     0:00            0.00                 0     0:00         0         0",
  ]
}

test "a year's cover goes by the wind records, and not by the unknown time" {
  study = Files { plan: plan(three_years, until_next, [by_sector]), wind: gaps, traffic: cars }
  expect study.rows("--report years") == [
    "car,bridge (a),2021,good,512459,121,13020,0.02,121,120,1,1",
    "car,bridge (a),2022,thin,511319,1200,13081,0.23,1200,120,1,1",
    "car,bridge (a),2023,good,496560,180,28860,0.04,180,0,1,1",
  ]
}

test "a short gap still counts against its year's cover" {
  study = Files {
    plan: plan(
      days("2022-01-01", "2023-12-31"),
      until_next,
      [policy("a", 120)],
      min_recorded_percent: 100,
      short_gap_minutes: 180,
    ),
    wind: `
      time,speed,direction
      2021-12-31T00:00+01:00,5,270
      2022-12-31T20:30+01:00,,
      2022-12-31T23:30+01:00,5,270
      2023-02-08T06:00+01:00,25,270
      2023-02-08T12:00+01:00,5,270
      `,
  }

  expect study.rows("--report years") == [
    "car,bridge (a),2022,thin,525420,0,180,0.00,0,0,0,0",
    "car,bridge (a),2023,good,525120,480,0,0.09,4800,120,1,1",
  ]
}

test "the mean year is given over the bridge's years, and over those shared with the ferry" {
  policies = [
    policy("a", 0, `{"car": {"limit": 20}, "truck": {"limit": 15}}`),
    policy("b", 60, `{"car": {"limit": 30}, "truck": {"limit": 24}}`),
  ]
  study = Files {
    plan: plan(three_years, until_next, policies, ferry_period),
    wind: storms,
    traffic: traffic([("car", 60, 30), ("truck", 9, 3)]),
    ferry,
  }

  expect study.lines("--ferry ferry --report mean --csv") == [
    "class,crossing,basis,years,closed_minutes,unknown_minutes,vehicles_delayed,in_rush_minutes,"
      + "closures,days_hit,worst_year,worst_closed_minutes",
    "car,bridge (a),wind,3,420,0,390,80,1.33,1.67,2021,720",
    "car,bridge (b),wind,3,0,0,0,0,0.00,0.00,2021,0",
    "car,bridge (a),shared,1,120,0,120,120,1.00,1.00,2023,120",
    "car,bridge (b),shared,1,0,0,0,0,0.00,0.00,2023,0",
    "car,ferry,shared,1,480,0,420,120,2.00,3.00,2023,480",
    "truck,bridge (a),wind,3,420,0,57,80,1.33,1.67,2021,720",
    "truck,bridge (b),wind,3,400,0,52,80,1.00,1.33,2021,780",
    "truck,bridge (a),shared,1,120,0,18,120,1.00,1.00,2023,120",
    "truck,bridge (b),shared,1,180,0,27,120,1.00,1.00,2023,180",
    "truck,ferry,shared,1,480,0,60,120,2.00,3.00,2023,480",
  ]
}

test "the mean leaves out a thin year, and isn't scaled up for unknown time" {
  study = Files { plan: plan(three_years, until_next, [by_sector]), wind: gaps, traffic: cars }
  expect study.rows("--report mean")
    == ["car,bridge (a),wind,2,151,20940,151,60,1.00,1.00,2023,180"]
}

test "a basis with no year has blanks" {
  period = days("2021-01-01", "2023-12-30")
  study = Files {
    plan: plan(period, until_next, [by_sector], ferry_period, min_recorded_percent: 89),
    wind: gaps,
    traffic: cars,
    ferry,
  }

  expect study.lines("--ferry ferry --report mean") == [
    "class  crossing    basis   years  closed  unknown  vehicles delayed  in rush  closures  days hit  worst year  worst closed",
    "car    bridge (a)  wind        2   11:01   217:31               661     2:00      1.00      1.00  2022               20:00",
    "car    bridge (a)  shared      0       -        -                 -        -         -         -  -                      -",
    "car    ferry       shared      0       -        -                 -        -         -         -  -                      -",
  ]
}

test "the years and their mean agree with a model that counts single hours" (
  case: year_model.Case,
) {
  set_time_limit(120s)
  study = Files {
    plan: case.plan_text(),
    wind: case.wind_text(),
    traffic: year_model.traffic_text(),
    ferry: case.ferry_text(),
  }

  expected = case.reports()
  expect study.rows("--ferry ferry --report years") == expected.years
  expect study.rows("--ferry ferry --report mean") == expected.mean
}
