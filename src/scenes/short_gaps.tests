// What `short_gap_minutes` does to the open and unknown time.
import server/scenarios
import ./files { Files, light, plan, policy, records, ten_minute_records, traffic, westerly }

with scenarios

const three_policies: List<Text> = [policy("a", 0), policy("b", 30), policy("c", 120)]

test "one lost record on a quiet day costs ten minutes, under every policy" {
  study = Files {
    plan: plan(record_minutes: 10, policies: three_policies, short_gap_minutes: 10),
    wind: ten_minute_records(gales: [], lost: ["07:00"]),
  }

  expect study.rows() == [
    "car,bridge (a),1430,0,10,0.00,0,0,,0,,",
    "car,bridge (b),1430,0,10,0.00,0,0,,0,,",
    "car,bridge (c),1430,0,10,0.00,0,0,,0,,",
  ]
}

test "with short gaps of 0 minutes, one lost minute costs a calm period" {
  study = Files {
    plan: plan(policies: three_policies, short_gap_minutes: 0),
    wind: records([(9, "12:00", light), (10, "07:00", ","), (10, "07:01", light)]),
  }

  expect study.rows() == [
    "car,bridge (a),1439,0,1,0.00,0,0,,0,,",
    "car,bridge (b),1409,0,31,0.00,0,0,,0,,",
    "car,bridge (c),1319,0,121,0.00,0,0,,0,,",
  ]
}

test "a gap is short up to the plan's minutes, and not a minute more" {
  study = Files {
    plan: plan(policies: [policy("a", 60)], short_gap_minutes: 20),
    wind: records([
      (9, "12:00", light),
      (10, "03:00", ","),
      (10, "03:20", light),
      (10, "07:00", ","),
      (10, "07:21", light),
      (10, "15:00", ",270"),
      (10, "15:10", light),
      (10, "15:20", ","),
      (10, "15:30", light),
    ]),
  }

  expect study.rows("--report seasons")
    == ["car,bridge (a),winter,yes,39,0,81,0.00,0", "car,bridge (a),winter,no,1280,0,40,0.00,0"]
}

test "the record after a short gap opens the bridge for one class, and closes it for another" {
  classes = `{"car": {"limit": 25}, "truck": {"limit": 20}}`
  study = Files {
    plan: plan(policies: [policy("a", 60, classes)], short_gap_minutes: 10),
    wind: records([
      (9, "12:00", light),
      (10, "06:50", ","),
      (10, "07:00", "20,270"),
      (10, "09:00", light),
    ]),
    traffic: traffic([("car", 600, 300), ("truck", 60, 30)]),
    ferry: "from,to\n2024-01-10T06:00+01:00,2024-01-10T08:00+01:00\n",
  }

  expect study.rows("--ferry ferry") == [
    "car,bridge (a),1430,0,10,0.00,0,0,0,0,,",
    "car,ferry,1320,120,0,8.33,1200,60,120,1,120,no",
    "truck,bridge (a),1250,180,10,12.59,180,120,60,1,180,yes",
    "truck,ferry,1320,120,0,8.33,120,60,120,1,120,no",
  ]
}

test "absent rows and empty speeds join into one gap, even from before the study" {
  study = Files {
    plan: plan(record_minutes: 360, policies: [policy("a", 30)], short_gap_minutes: 60),
    wind: records([
      (9, "17:00", light),
      (10, "00:10", light),
      (10, "06:50", ","),
      (10, "07:30", light),
      (10, "14:00", ","),
      (10, "14:30", light),
      (10, "20:00", light),
    ]),
  }

  expect study.rows("--report seasons")
    == ["car,bridge (a),winter,yes,60,0,60,0.00,0", "car,bridge (a),winter,no,1170,0,150,0.00,0"]
}

test "a short gap comes after a speed, and a record with no direction is no part of one" {
  study = Files {
    plan: plan(policies: [policy("a", 60, westerly)], short_gap_minutes: 30),
    wind: records([
      (10, "00:00", ","),
      (10, "00:10", light),
      (10, "07:00", "22,"),
      (10, "07:10", light),
      (10, "15:00", ","),
      (10, "15:10", "5,"),
    ]),
  }

  expect study.rows("--report seasons")
    == ["car,bridge (a),winter,yes,50,0,70,0.00,0", "car,bridge (a),winter,no,1240,0,80,0.00,0"]
}
