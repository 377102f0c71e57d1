const policy_text = `
  {
    "name": "p",
    "calm_minutes": 30,
    "classes": {"car": {"limit": 25, "sectors": [{"from": 350, "to": 10, "limit": 20.5}]}}
  }
  `

fn plan_text(policies: Str) -> Text {
  `{"period": {"first_day": "2024-12-23", "last_day": "2024-12-24"}, "record_minutes": 10,`
    + ` "rush_hours": [7, 8], "extra_holidays": ["2024-12-24"], "policies": [`
    + policies
    + "]}"
}

fn complaint(text: Str) -> Text {
  _ = read_plan(text) catch e { return e.message }
  "none"
}

test "a plan gives a calendar and policies" {
  plan = read_plan(plan_text(policy_text))
  expect plan.calendar().slots.size == 48
  expect plan.calendar().slots.count(slot => slot.is_rush) == 2

  policy = plan.policies[0].policy()
  expect policy.calm_minutes == 30
  expect policy.limits.get("car").map(car => "{car.by_direction[9..11]}") == "[20.50, 25.00]"
}

test "a mistake in a plan is named" {
  (right, wrong, words) = each(
    ("sectors", "sector", "sector"),
    ("20.5", "-1", "sectors[0].limit"),
    ("20.5", "20.555", "sectors[0].limit"),
    ("350", "10", "a sector can't end where it starts"),
    ("30", "-30", "calm_minutes"),
    ("30", "9223372036854775807", "calm_minutes"),
    ("[7, 8]", "[24]", "rush_hours"),
    ("12-23", "12-25", "the last day is before the first"),
    ("minutes\": 10", "minutes\": 0", "record_minutes"),
  )
  expect complaint(plan_text(policy_text).replace(right, wrong)).contains(words)
}

test "policies are needed, each with its own name" {
  expect complaint(plan_text("")).contains("there has to be a policy")
  expect complaint(plan_text("{policy_text}, {policy_text}")).contains("two policies have one name")
}
