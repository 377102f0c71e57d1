import time { Date }
import ./calendar { Days }
import ./period { Period }
import ./timeline { Tally }
import ./traffic { Flow }
import ./wind { Record, RecordedSpeed, Speed }

fn steady(flow: Flow) -> Traffic { Traffic { workday: [flow; 24], holiday: [flow; 24] } }

fn policy(name: Str, calm_minutes: CalmMinutes, limits: [(Str, Speed)]) -> Policy {
  Policy { name, calm_minutes, limits: Map.of(limits, pair => (Text(pair.0), Limits.new(pair.1))) }
}

// One day, with 22 m/s from 10:00 to 12:00. The ferry is cancelled from 11:00 to 15:00.
fn windy_day(take policies: List<Policy>) -> Study {
  day = Date { year: 2024, month: 1, day: 10 }
  calendar = Calendar.new(Days { first_day: day, last_day: day }, [7])
  midnight = calendar.period.from
  records = List<Record>.filled_by(24, hour => {
    Record { at: midnight + hour * 60, speed: if hour is 10 | 11 { 22 } else { 8 }, direction: 270 }
  })

  cancellation = Period { from: midnight + 11 * 60, to: midnight + 15 * 60 }
  ferry = FerryLog { kept: calendar.period, cancellations: [cancellation] }
  traffic = Map<Text, Traffic>.of_pairs([("car", steady(600)), ("truck", steady(60))])
  Study { calendar, wind: Wind.new(records, 60), traffic, policies, ferry }
}

test "each class is compared under each policy, and on the ferry" {
  outcomes = windy_day([
    policy("strict", 30, [("truck", 15), ("car", 20)]),
    policy("lenient", 0, [("car", 30), ("truck", 20)]),
  ]).compare()
  expect outcomes.map(outcome => {
    total = outcome.losses.total()
    "{outcome.vehicle_class} {outcome.crossing}: {total.minutes.closed} {total.vehicles_delayed()}"
  })
    == [
      "car bridge (strict): 150 1500",
      "car bridge (lenient): 0 0",
      "car ferry: 240 2400",
      "truck bridge (strict): 150 150",
      "truck bridge (lenient): 120 120",
      "truck ferry: 240 240",
    ]
  expect outcomes.map(outcome => outcome.closed_with_ferry) == [90, 0, 240, 90, 60, 240]
  expect outcomes[0].losses.total().minutes == Tally { open: 1260, closed: 150, unknown: 30 }
}

test "a calm period of hours or days is waited out in full" {
  (calm_minutes, closed) = each((61, 120 + 61), (719, 120 + 719), (5000, 14 * 60))
  outcomes = windy_day([policy("p", calm_minutes, [("car", 20), ("truck", 20)])]).compare()
  expect outcomes[0].losses.total().minutes.closed == closed
}

test "a study needs no ferry" {
  study = Study { ..windy_day([policy("p", 0, [("car", 20), ("truck", 20)])]), ferry: none }
  expect study.compare().map(outcome => outcome.closed_with_ferry) == [none, none]
}

test "a class that a policy or the traffic leaves out is refused" {
  expect windy_day([policy("p", 0, [("car", 20)])]).compare() fails :no_limits("p", "truck")
  expect windy_day([policy("p", 0, [("car", 20), ("truck", 20), ("bus", 20)])])
    .compare() fails :no_traffic("p", "bus")
}

test "two policies with one name are refused, since their outcomes couldn't be told apart" {
  study = windy_day([
    policy("p", 30, [("car", 20), ("truck", 20)]),
    policy("q", 30, [("car", 25), ("truck", 25)]),
    policy("p", 0, [("car", 30), ("truck", 30)]),
  ])
  complaint = "{study.compare().size} outcomes" catch e { "{e}" }
  expect complaint == "two policies have the name 'p'"
}

test "of several mistakes in the policies, it's always the same one that's named" {
  right = policy("p", 0, [("car", 20), ("truck", 20)])
  no_truck = policy("p", 0, [("car", 20)])
  no_car = policy("q", 0, [("truck", 20)])
  too_many = policy("p", 0, [("van", 20), ("car", 20), ("truck", 20), ("bus", 20)])
  (policies, first) = each<(List<Policy>, Mismatch)>(
    // Each policy in turn has its name checked, and then its own classes in their order.
    ([right, too_many], :same_name("p")),
    ([too_many, right], :no_traffic("p", "van")),

    // Missing limits come after all of those, by the traffic's class and then by policy.
    ([no_truck, right], :same_name("p")),
    ([no_car, too_many], :no_traffic("p", "van")),
    ([no_truck, no_car], :no_limits("q", "car")),
    ([no_car, policy("r", 0, [])], :no_limits("q", "car")),
  )
  expect windy_day(policies).compare() fails mismatch and mismatch == first
  expect windy_day(policies).list_closures() fails mismatch and mismatch == first
}

// A gale stands from 10:00 to 11:00, and the records are lost for these minutes of the day.
fn day_with_gap(from: Int, to: Int) -> Study {
  study = windy_day([policy("p", 120, [("car", 20), ("truck", 30)])])
  rows: List<(Int, RecordedSpeed?)> = [(-200, 8), (600, 22), (660, 8), (from, none), (to, 8)]
  records = rows.map(((at, speed)) => {
    Record { at: study.calendar.period.from + at, speed, direction: 270 }
  })

  Study { ..study, wind: Wind.new(records, 2000), short_gap_minutes: 90 }
}

test "a study's short gaps apply to each class, and not to the ferry" {
  expect day_with_gap(900, 910).compare().map(outcome => outcome.losses.total().minutes) == [
    Tally { open: 1250, closed: 180, unknown: 10 },
    Tally { open: 1200, closed: 240 },
    Tally { open: 1430, unknown: 10 },
    Tally { open: 1200, closed: 240 },
  ]
}

test "the longest closure isn't certain if a gale in a short gap would have made a longer one" {
  // The closure lasts 180 minutes. A gale in the gap would have closed the gap and 120 more.
  (from, to, is_in_doubt) = each((900, 960, false), (900, 961, true), (670, 680, true))
  outcomes = day_with_gap(from, to).compare()
  bridge = outcomes[0].timeline
  expect bridge.closures().map(closure => closure.minutes()) == [180]
  expect bridge.spans[..3].map(span => span.state) == [:open, :closed, :open]
  expect outcomes.map(outcome => outcome.longest_may_be_longer) == [is_in_doubt, false, none, false]
}

type Breeze = Int where 18 <= it <= 22
type Hour = Int where 0 <= it < 24

fn speed_of(breeze: Breeze) -> Speed { Speed.units(breeze * 100) }

test "a lower limit never looks better in the comparison" (
  hours: Map<Hour, (Breeze, Bool)>,
  a: Breeze,
  b: Breeze,
  calm_minutes: u8,
  short_gap_minutes: ShortGapMinutes,
) {
  var study = windy_day([
    policy("low", calm_minutes, [("car", speed_of(min(a, b))), ("truck", 20)]),
    policy("high", calm_minutes, [("car", speed_of(max(a, b))), ("truck", 20)]),
  ])
  records = hours.map((hour, row) => Record {
    at: study.calendar.period.from + hour * 60,
    speed: speed_of(row.0),
    direction: if row.1 { 270 } else { none },
  })

  study.wind = Wind.new(records, 60)
  study.short_gap_minutes = short_gap_minutes
  [low, high, ..] = study.compare() else panic("each policy has an outcome for cars")
  expect low.losses.total().minutes.closed >= high.losses.total().minutes.closed
  expect low.losses.total().vehicles_delayed() >= high.losses.total().vehicles_delayed()
  expect (low.timeline.longest_closure()?.minutes() else 0)
    >= (high.timeline.longest_closure()?.minutes() else 0)
}
