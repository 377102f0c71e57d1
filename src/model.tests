// A two-day study as text, and its reports worked out a minute at a time from README.md and
// NOTES.md. It must share no code with the program.
import time

// Pairs of days in two seasons. `midnight` is when the first one starts.
table Dates | first: Str   | second: Str  | midnight: Str          | day_off: Int {
  winter    | "2024-02-29" | "2024-03-01" | "2024-02-28T23:00:00Z" | -1
  spring    | "2024-05-31" | "2024-06-01" | "2024-05-30T22:00:00Z" | 1
  summer    | "2023-08-31" | "2023-09-01" | "2023-08-30T22:00:00Z" | -1
  autumn    | "2025-11-30" | "2025-12-01" | "2025-11-29T23:00:00Z" | 0
}

const seasons: List<Text> = ["winter", "spring", "summer", "autumn"]
const classes: List<Text> = ["car", "bus"]
const study_minutes = 2 * 1440

// There are few speeds and directions, so that winds often fall on a limit or a sector's edge.
type Speed = Int where 18 <= it <= 22
type Octant = Int where 0 <= it < 8
type Width = Int where 1 <= it < 8
type Hour = Int where 0 <= it < 24
type Day = Int where 0 <= it < 2

// A time is a number of steps from the first midnight. It may be before or after the study.
type Step = Int where -10 <= it <= 60
const step_minutes = 50

type RecordMinutes = Int where 1 <= it <= 3000
type CalmMinutes = Int where 0 <= it <= 400
type GapMinutes = Int where 0 <= it <= 180
type Sectors = List<(Octant, Width, Speed)> where it.size <= 3

data Policy { calm_minutes: CalmMinutes, by_class: [(Speed, Sectors); 2] }

pub data Case {
  dates: Dates,
  record_minutes: RecordMinutes,
  short_gap_minutes: GapMinutes,
  rush_hours: List<Hour>,
  is_extra_holiday: [Bool; 2],
  policies: [Policy; 2],
  records: Map<Step, (Speed?, Octant?)>,
  // The ferry's period, if it's just one of the days.
  ferry_day: Day?,
  cancellations: List<(Step, Width)>,
}

pub fn Case.plan_text(self) -> Text {
  extra = ["2000-01-03"] + [0, 1].filter(day => @is_extra_holiday[day]).map(day => @date(day))
  ferry = if @ferry_day is some(day) {
    `"ferry_period": ` + days_text(@date(day), @date(day)) + ","
  } else {
    ""
  }

  policies = [0, 1].map(index => policy_text("P{index}", @policies[index]))
  """
    \{"period": {days_text(@date(0), @date(1))}, {ferry} "record_minutes": {@record_minutes},
    "rush_hours": {@rush_hours}, "extra_holidays": ["{extra.join(`", "`)}"],
    "short_gap_minutes": {@short_gap_minutes}, "policies": [{policies.join(", ")}]}
    """
}

fn days_text(first: Str, last: Str) -> Text {
  "\{\"first_day\": \"{first}\", \"last_day\": \"{last}\"}"
}

fn policy_text(name: Str, policy: Policy) -> Text {
  // The classes are in another order than the traffic's.
  by_class = [1, 0].map(class => {
    (general, sectors) = policy.by_class[class]
    listed = sectors.map(((from, width, limit)) => {
      "\{\"from\": {from * 45}, \"to\": {(from + width) % 8 * 45}, \"limit\": {limit}}"
    })

    "\"{classes[class]}\": \{\"limit\": {general}, \"sectors\": [{listed.join(", ")}]}"
  })

  "\{\"name\": \"{name}\", \"calm_minutes\": {policy.calm_minutes}, \"classes\": \{{by_class.join(", ")}}}"
}

pub fn Case.wind_text(self) -> Text {
  rows = @records.map((step, wind) => {
    speed = wind.0.map(known => "{known}") else ""
    direction = wind.1.map(octant => "{octant * 45}") else ""
    "{@moment(step * step_minutes)},{speed},{direction}\n"
  })

  "time,speed,direction\n{rows.join("")}"
}

pub fn Case.ferry_text(self) -> Text {
  rows = @cancellations.map(((step, steps)) => {
    "{@moment(step * step_minutes)},{@moment((step + steps) * step_minutes)}\n"
  })

  "from,to\n{rows.join("")}"
}

pub fn varied_traffic_text() -> Text {
  rows = List<Text>.filled_by(48, row => {
    (class, hour) = (row / 24, row % 24)
    "{classes[class]},{hour},{flow(class, hour, false)},{flow(class, hour, true)}\n"
  })

  "class,hour,workday,holiday\n{rows.join("")}"
}

// Vehicles in an hour. No two are the same.
fn flow(class: Int, hour: Int, is_holiday: Bool) -> Int {
  7 + 1000 * class + 300 * Int(not is_holiday) + 11 * hour
}

fn Case.date(self, day: Int) -> Text {
  if day == 0 { @dates.first } else { @dates.second }
}

fn Case.moment(self, minute: Int) -> Moment {
  (time.parse(@dates.midnight) else panic("that's a time")) + 1m * minute
}

fn Case.is_holiday(self, minute: Int) -> Bool {
  @dates.day_off == minute / 1440 or @is_extra_holiday[minute / 1440]
}

fn Case.is_rush(self, minute: Int) -> Bool {
  not @is_holiday(minute) and @rush_hours.has(minute / 60 % 24)
}

type State = open | closed | unknown

// Two operators keep a countdown. One takes whatever isn't on record for calm, and one for a storm.
// When a gap turns out to be short, the second goes back and counts its minutes as calm.
fn Case.bridge(self, policy: Policy, class: Int, short_gap_minutes: Int) -> List<State> {
  (general, sectors) = policy.by_class[class]
  limits = List<Int>.filled_by(8, octant => {
    covering = sectors.filter(((from, width, _)) => (octant - from + 8) % 8 < width)
    covering.map(sector => sector.2).min() else general
  })

  var states = List<State>(), best_wait = 0, worst_wait = 0
  var stale_at = Int.min_value(), has_speed = false, is_windy = false, is_calm = false

  // The latest minute with a speed, and the second operator's wait then.
  var last_seen: (Int, Int)? = none
  for minute in -1000..study_minutes {
    if minute % step_minutes == 0
        and Step.of(minute / step_minutes) is some(step)
        and @records.get(step) is some((speed, octant)) {
      possible = if octant is some(known) { limits[known..known + 1] } else { limits[..] }
      has_speed = speed is not none
      is_windy = speed is some(known) and possible.all(limit => known >= limit)
      is_calm = speed is some(known) and possible.all(limit => known < limit)
      stale_at = minute + @record_minutes
    }

    is_fresh = minute < stale_at
    if is_fresh and has_speed and last_seen is some((at, wait)) {
      gap = minute - at - 1
      if gap <= short_gap_minutes { worst_wait = wait - gap }
    }

    best_wait = if is_fresh and is_windy { policy.calm_minutes + 1 } else { best_wait - 1 }
    worst_wait = if is_fresh and is_calm { worst_wait - 1 } else { policy.calm_minutes + 1 }
    if is_fresh and has_speed { last_seen = (minute, worst_wait) }
    if minute < 0 { continue }
    states.push(if best_wait > 0 { :closed } else if worst_wait > 0 { :unknown } else { :open })
  }

  states
}

fn Case.ferry(self) -> List<State> {
  var states = List.filled(study_minutes, State.open)
  for (step, steps) in @cancellations {
    for minute in max(step * step_minutes, 0)..min((step + steps) * step_minutes, study_minutes) {
      states[minute] = :closed
    }
  }

  for minute in 0..study_minutes {
    if @ferry_day is some(day) and minute / 1440 != day { states[minute] = :unknown }
  }

  states
}

// The rows of each report as CSV, after its header.
pub data Reports {
  comparison: List<Text> = [],
  seasons: List<Text> = [],
  closures: List<Text> = [],
}

pub fn Case.reports(self) -> Reports {
  var reports = Reports {}
  ferry = @ferry()
  for class, name in classes {
    for index, policy in @policies {
      states = @bridge(policy, class, @short_gap_minutes)
      certain = @bridge(policy, class, 0)
      @add_rows(edit reports, "{name},bridge (P{index})", class, states, certain, ferry)
    }

    @add_rows(edit reports, "{name},ferry", class, ferry, ferry, ferry)
  }

  reports
}

// `sixtieths` are of a delayed vehicle.
data Count { by_state: [Int; 3] = [0; 3], sixtieths: Int = 0 }

fn Count.add(edit self, state: State, flow: Int) {
  @by_state[Int(state)] += 1
  if state == :closed { @sixtieths += flow }
}

fn Count.cells(self) -> Text {
  [open, closed, unknown] = @by_state
  known = open + closed
  percent = if known == 0 {
    ""
  } else {
    hundredths = (20_000 * closed + known) / (2 * known)
    "{hundredths / 100}.{(hundredths % 100).zero_pad(2)}"
  }

  "{open},{closed},{unknown},{percent},{(@sixtieths + 30) / 60}"
}

// `certain` is open just where no wind in any gap could have closed the crossing.
fn Case.add_rows(
  self,
  edit reports: Reports,
  name: Str,
  class: Int,
  states: [State],
  certain: [State],
  ferry: [State],
) {
  var total = Count {}, cuts = [Count {}; 8], in_rush = 0, with_ferry = 0
  var closures = List<(Int, Int)>()
  for minute, state in states {
    vehicles = flow(class, minute / 60 % 24, @is_holiday(minute))
    season = (Int(@dates) + minute / 1440) % 4
    is_rush = @is_rush(minute)
    total.add(state, vehicles)
    cuts[2 * season + Int(not is_rush)].add(state, vehicles)
    if state != :closed { continue }

    in_rush += Int(is_rush)
    with_ferry += Int(ferry[minute] == :closed)
    if states.get(minute - 1) != :closed { closures.push((minute, minute)) }
    closures[closures.size - 1].1 = minute + 1
  }

  for index, cut in cuts {
    if cut == Count {} { continue }
    reports.seasons.push("{name},{seasons[index / 2]},{yes_or_no(index % 2 == 0)},{cut.cells()}")
  }

  var not_open = 0, longest_not_open = 0
  for state in certain {
    not_open = if state == :open { 0 } else { not_open + 1 }
    longest_not_open = max(longest_not_open, not_open)
  }

  var longest = 0, longest_cells = ","
  for (from, to) in closures {
    may_be_longer = certain.get(from - 1) != :open or certain.get(to) != :open
    cells = "{to - from},{yes_or_no(may_be_longer)}"
    reports.closures.push("{name},{@local_time(from)},{@local_time(to)},{cells}")
    if to - from > longest {
      longest = to - from
      longest_cells = "{longest},{yes_or_no(may_be_longer or longest_not_open > longest)}"
    }
  }

  reports.comparison.push(
    "{name},{total.cells()},{in_rush},{with_ferry},{closures.size},{longest_cells}"
  )
}

fn Case.local_time(self, minute: Int) -> Text {
  offset = if @dates is :spring | :summer { 2 } else { 1 }
  "{"{@moment(minute + 60 * offset)}".first_bytes(16)}+0{offset}:00"
}

fn yes_or_no(is_so: Bool) -> Str {
  if is_so { "yes" } else { "no" }
}
