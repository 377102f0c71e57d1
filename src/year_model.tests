// A study of up to four years as text, and its yearly reports worked out an hour at a time from
// README.md and NOTES.md. It must share no code with the program.
import time { Date }

// The first day of a month, counted from January 2021. All times are near one, so that they often
// fall on the edge of a year or a season.
type Month = Int where 0 <= it <= 48
type Months = Int where 0 <= it <= 16
type Days = Int where -1 <= it <= 1
type Offset = Int where -4 <= it <= 2
type Hours = Int where 1 <= it <= 400
type CalmHours = Int where 0 <= it <= 3
type GapHours = Int where 0 <= it <= 3
type Percent = Int where 85 <= it <= 100

// How much each end takes off the four years.
data Ends { start: (Months, Days), end: (Months, Days) }

// `aimless` is a breeze that would stop a bus from one direction, but not from another.
table Weather | cells: Str {
  gale        | "30,90"
  breeze      | "20,90"
  missing     | ","
  aimless     | "20,"
  calm        | "5,90"
}

pub data Case {
  study: Ends,
  ferry: Ends,
  first_month: time.Month,
  min_percent: Percent,
  calm_hours: [CalmHours; 2],
  short_gap_hours: GapHours,
  spells: List<(Month, Offset, Hours, Weather)>,
  cancellations: List<(Month, Offset, Hours)>,
}

const classes: List<Text> = ["car", "bus"]

// Hours are counted in UTC from this day, which is well before any study.
const origin = Date { year: 2020, month: 12, day: 25 }
const hour_count = 1500 * 24

fn day_near(month: Int, days: Int) -> Date {
  Date.of(2021 + month / 12, month % 12 + 1, 1)?.plus_days(days) else panic("that's a date")
}

fn hour_near(month: Month, offset: Offset) -> Int {
  24 * (day_near(month, 0).day_number() - origin.day_number()) + offset
}

fn moment(hour: Int) -> Moment { origin.start_of_day() + 1h * hour }

fn Ends.first(self) -> Date { day_near(@start.0, @start.1) }

fn Ends.last(self) -> Date { day_near(48 - @end.0, @end.1 - 1) }

fn Ends.json(self) -> Text {
  "\{\"first_day\": \"{@first()}\", \"last_day\": \"{@last()}\"}"
}

pub fn Case.plan_text(self) -> Text {
  limits =
    `{"car": {"limit": 25}, "bus": {"limit": 25, "sectors": [{"from": 0, "to": 180, "limit": 20}]}}`
  policies = [0, 1].map(index => {
    "\{\"name\": \"P{index}\", \"calm_minutes\": {60 * @calm_hours[index]}, \"classes\": {limits}}"
  })

  """
    \{"period": {@study.json()}, "ferry_period": {@ferry.json()}, "record_minutes": 9000000,
    "year_first_month": {@first_month}, "min_recorded_percent": {@min_percent},
    "short_gap_minutes": {60 * @short_gap_hours}, "rush_hours": [0, 7],
    "policies": [{policies.join(", ")}]}
    """
}

fn Case.weather(self) -> List<Weather> {
  var hours = List.filled(hour_count, Weather.calm)
  for (month, offset, length, weather) in @spells {
    start = hour_near(month, offset)
    for hour in start..start + length { hours[hour] = weather }
  }

  hours
}

pub fn Case.wind_text(self) -> Text {
  hours = @weather()
  var text = "time,speed,direction\n"
  for hour, weather in hours {
    if hours.get(hour - 1) != weather { text.add("{moment(hour)},{weather.cells}\n") }
  }

  text
}

pub fn Case.ferry_text(self) -> Text {
  rows = @cancellations.map(((month, offset, length)) => {
    "{moment(hour_near(month, offset))},{moment(hour_near(month, offset) + length)}\n"
  })

  "from,to\n{rows.join("")}"
}

pub fn traffic_text() -> Text {
  rows = List<Text>.filled_by(48, row => {
    (class, hour) = (row / 24, row % 24)
    flows = [false, true].map(is_holiday => hundredths(flow(class, hour, is_holiday)))
    "{classes[class]},{hour},{flows.join(",")}\n"
  })

  "class,hour,workday,holiday\n{rows.join("")}"
}

// Hundredths of a vehicle in an hour. No two are the same.
fn flow(class: Int, hour: Int, is_holiday: Bool) -> Int {
  7 + 1000 * class + 300 * Int(not is_holiday) + 11 * hour
}

fn hundredths(count: Int) -> Text { "{count / 100}.{(count % 100).zero_pad(2)}" }

data Local { date: Date, hour: Int, is_holiday: Bool }

// Easter Sunday in each year from 2020, as a day of the year.
const easters: List<Int> = [103, 94, 107, 99, 91, 110]

// The clocks change at 01:00 UTC on the last Sundays of March and October.
fn norwegian_clocks() -> List<Local> {
  var clocks = List<Local>(), ahead = 1
  for hour in 0..hour_count {
    utc = time.date(moment(hour))
    if hour % 24 == 1 and utc.month is 3 | 10 and utc.day >= 25 and utc.weekday() == 7 {
      ahead = if utc.month == 3 { 2 } else { 1 }
    }

    date = time.date(moment(hour + ahead))
    is_holiday = date.weekday() >= 6
      or (date.month, date.day) is (1, 1) | (5, 1) | (5, 17) | (12, 25) | (12, 26)
      or (date.day_of_year() - easters[date.year - 2020]) is -3 | -2 | 1 | 39 | 50
    clocks.push(Local { date, hour: (hour + ahead) % 24, is_holiday })
  }

  clocks
}

type State = open | closed | unknown

// Each hour has its state, and whether it's on record.
type Crossing = List<(State, Bool)>

fn Case.bridge(self, calm_hours: Int, class: Int) -> Crossing {
  hours = @weather()

  // The hours start and end calm, so each gap lies between two records.
  var mended = List<Weather>()
  for run in hours.chunks_by(weather => weather) {
    is_short_gap = run[0] == :missing and run.size <= @short_gap_hours
    mended.grow_by(run.size, if is_short_gap { :calm } else { run[0] })
  }

  List.filled_by(hour_count, hour => {
    recent = mended[max(hour - calm_hours, 0)..hour + 1]
    state: State = if recent.has(:gale) or (class == 1 and recent.has(:breeze)) {
      :closed
    } else if hours[hour] == :missing
        or recent.has(:missing)
        or (class == 1 and recent.has(:aimless)) {
      :unknown
    } else {
      :open
    }

    (state, hours[hour] != :missing)
  })
}

fn Case.sailings(self, clocks: [Local]) -> Crossing {
  var hours = List.filled(hour_count, (State.open, true))
  for (month, offset, length) in @cancellations {
    start = hour_near(month, offset)
    for hour in start..start + length { hours[hour].0 = :closed }
  }

  (first, last) = (@ferry.first(), @ferry.last())
  for hour, clock in clocks {
    if clock.date < first or clock.date > last { hours[hour] = (:unknown, false) }
  }

  hours
}

// Its times are in hours, and `delayed` is in hundredths of a vehicle.
data Year {
  name: Text,
  is_part: Bool = false,
  by_season: [Int; 4] = [0; 4],
  recorded: [Int; 4] = [0; 4],
  by_state: [Int; 3] = [0; 3],
  delayed: Int = 0,
  in_rush: Int = 0,
  closures: Int = 0,
  days_hit: Set<Date> = Set(),
}

fn Case.years(self, clocks: [Local], crossing: Crossing, class: Int) -> List<Year> {
  var years = List.filled_by(6, index => Year {
    name: if @first_month == 1 { "{2020 + index}" } else { "{2020 + index}/{2021 + index}" },
  })

  (first, last) = (@study.first(), @study.last())
  var was_closed = false
  for hour, clock in clocks {
    edit year = years[clock.date.year - 2020 - Int(clock.date.month < @first_month)]
    if clock.date < first or clock.date > last {
      year.is_part = true
      continue
    }

    (state, is_recorded) = crossing[hour]
    year.by_season[clock.date.month % 12 / 3] += 1
    year.recorded[clock.date.month % 12 / 3] += Int(is_recorded)
    year.by_state[Int(state)] += 1
    if state == :closed {
      year.delayed += flow(class, clock.hour, clock.is_holiday)
      year.in_rush += Int(not clock.is_holiday and clock.hour is 0 | 7)
      year.closures += Int(not was_closed)
      year.days_hit.add(clock.date)
    }

    was_closed = state == :closed
  }

  years.filter(year => year.by_state != [0; 3])
}

fn Case.cover(self, year: Year) -> Str {
  if year.is_part { return "part" }
  for season, hours in year.by_season {
    if 100 * year.recorded[season] < @min_percent * hours { return "thin" }
  }

  "good"
}

fn rounded(sum: Int, count: Int) -> Int { sum / count + Int(2 * (sum % count) >= count) }

fn Case.year_cells(self, year: Year) -> Text {
  [open, closed, unknown] = year.by_state
  percent = if open + closed == 0 {
    ""
  } else {
    hundredths(rounded(10_000 * closed, open + closed))
  }

  "{year.name},{@cover(year)},{60 * open},{60 * closed},{60 * unknown},{percent},"
    + "{rounded(year.delayed, 100)},{60 * year.in_rush},{year.closures},{year.days_hit.size}"
}

fn mean_cells(years: [Year]) -> Text {
  count = years.size
  if count == 0 { return "0,,,,,,,," }

  var worst = 0
  for index, year in years {
    if year.by_state[1] > years[worst].by_state[1] { worst = index }
  }

  "{count},{rounded(years.sum(year => 60 * year.by_state[1]), count)},"
    + "{rounded(years.sum(year => 60 * year.by_state[2]), count)},"
    + "{rounded(years.sum(year => year.delayed), 100 * count)},"
    + "{rounded(years.sum(year => 60 * year.in_rush), count)},"
    + "{hundredths(rounded(years.sum(year => 100 * year.closures), count))},"
    + "{hundredths(rounded(years.sum(year => 100 * year.days_hit.size), count))},"
    + "{years[worst].name},{60 * years[worst].by_state[1]}"
}

// The rows of each report as CSV, after its header.
pub data Reports { years: List<Text> = [], mean: List<Text> = [] }

pub fn Case.reports(self) -> Reports {
  var reports = Reports {}
  clocks = norwegian_clocks()
  for class, name in classes {
    bridges = @calm_hours.map(hours => @years(clocks, @bridge(hours, class), class))
    ferry = @years(clocks, @sailings(clocks), class)
    var shared_rows = List<Text>()
    for index, years in bridges + [ferry] {
      crossing = if index < 2 { "bridge (P{index})" } else { "ferry" }
      var good = List<Year>(), shared = List<Year>()
      for at, year in years {
        reports.years.push("{name},{crossing},{@year_cells(year)}")
        if @cover(year) == "good" { good.push(year) }
        if @cover(bridges[0][at]) == "good" and @cover(ferry[at]) == "good" { shared.push(year) }
      }

      if index < 2 {
        reports.mean.push("{name},{crossing},wind,{mean_cells(good)}")
      }

      shared_rows.push("{name},{crossing},shared,{mean_cells(shared)}")
    }

    reports.mean.append(shared_rows)
  }

  reports
}
