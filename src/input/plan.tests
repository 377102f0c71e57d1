const policy_text = `
  {
    "name": "p",
    "calm_minutes": 30,
    "classes": {"car": {"limit": 25, "sectors": [{"from": 350, "to": 10, "limit": 20.5}]}}
  }
  `

fn plan_text(policies: Str) -> Text {
  `{"period": {"first_day": "2024-12-23", "last_day": "2024-12-24"}, "record_minutes": 10,`
    + ` "rush_hours": [7, 8], "extra_holidays": ["2024-12-24"], "policies": [`
    + policies
    + "]}"
}

fn complaint(text: Str) -> Text {
  _ = read_plan(text) catch e { return e.message }
  "none"
}

test "a plan gives a calendar and policies" {
  plan = read_plan(plan_text(policy_text))
  expect plan.calendar().slots.size == 48
  expect plan.calendar().slots.count(slot => slot.is_rush) == 2

  policy = plan.policies[0].policy()
  expect policy.calm_minutes == 30
  expect policy.limits.get("car").map(car => "{car.by_direction[9..11]}") == "[20.50, 25.00]"
}

test "a long calm period, and every sector of every class, get from the text to the policy" {
  text = `
    {
      "name": "p",
      "calm_minutes": 4321,
      "classes": {
        "car": {"limit": 25, "sectors": [{"from": 0, "to": 90, "limit": 30}]},
        "bus": {"limit": 22, "sectors": [
          {"from": 0, "to": 180, "limit": 21},
          {"from": 180, "to": 270, "limit": 19},
          {"from": 90, "to": 200, "limit": 20}
        ]}
      }
    }
    `
  policy = read_plan(plan_text(text)).policies[0].policy()
  expect policy.calm_minutes == 4321
  expect policy.limits.map((class, limits) => {
    "{class} {[0, 90, 180, 270].map(direction => limits.by_direction[direction])}"
  }) == ["car [30.00, 25.00, 25.00, 25.00]", "bus [21.00, 20.00, 19.00, 22.00]"]
}

test "a mistake in a plan is named" {
  (right, wrong, words) = each(
    ("sectors", "sector", "sector"),
    ("20.5", "-1", "sectors[0].limit"),
    ("20.5", "20.555", "sectors[0].limit"),
    ("350", "10", "a sector can't end where it starts"),
    ("30", "-30", "calm_minutes"),
    ("30", "9223372036854775807", "calm_minutes"),
    ("[7, 8]", "[24]", "rush_hours"),
    ("12-23", "12-25", "the last day is before the first"),
    ("minutes\": 10", "minutes\": 0", "record_minutes"),
  )
  expect complaint(plan_text(policy_text).replace(right, wrong)).contains(words)
}

test "a limit may be up to 120 m/s, in general or in a sector" {
  limit = each("25", "20.5")
  expect complaint(plan_text(policy_text.replace(limit, "120"))) == "none"
  expect complaint(plan_text(policy_text.replace(limit, "120.01"))).contains("limit")
}

test "policies are needed, each with its own name" {
  expect complaint(plan_text("")).contains("there has to be a policy")
  expect complaint(plan_text("{policy_text}, {policy_text}")).contains("two policies have one name")
}

test "a class or a field that's given twice is refused, since one of the two would be lost" {
  (once, twice) = each(
    (`"car": {`, `"car": {"limit": 10}, "car": {`),
    (`"limit": 25`, `"limit": 10, "limit": 25`),
    (`"calm_minutes": 30`, `"calm_minutes": 90, "calm_minutes": 30`),
  )
  expect read_plan(plan_text(policy_text).replace(once, twice)) fails Invalid { .. }
}

fn plan_with(field: Str, value: Str) -> Text {
  plan_text(policy_text).replace(`"policies"`, "\"{field}\": {value}, \"policies\"")
}

test "years start in January and need 90 percent on record, unless the plan says otherwise" {
  plan = read_plan(plan_text(policy_text))
  expect plan.year_first_month == 1 and plan.min_recorded_percent == 90

  (month, percent) = each((1, 1), (12, 100))
  expect read_plan(plan_with("year_first_month", "{month}")).year_first_month == month
  expect read_plan(plan_with("min_recorded_percent", "{percent}")).min_recorded_percent == percent
}

test "a first month or a share on record that isn't a whole number in its range is named" {
  (field, too_high) = each(("year_first_month", "13"), ("min_recorded_percent", "101"))
  for value in [too_high, "0", "-1", "7.5", `"7"`, "null", "true", "[7]"] {
    expect complaint(plan_with(field, value)).contains(field)
  }
}

test "no gap is short, unless the plan gives up to 180 minutes" {
  expect read_plan(plan_text(policy_text)).short_gap_minutes == 0

  minutes = each(0, 1, 180)
  expect read_plan(plan_with("short_gap_minutes", "{minutes}")).short_gap_minutes == minutes
}

test "a short gap that isn't a whole number from 0 to 180 is named" {
  value = each("181", "-1", "7.5", "10.0", `"10"`, "null", "true", "[10]")
  expect complaint(plan_with("short_gap_minutes", value)).contains("short_gap_minutes")
}
