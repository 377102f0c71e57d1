import time { Date }
import ./calendar { Days }
import ./traffic { Flow }

// Thursday 29 February to Saturday 2 March 2024, with rush hour from 07:00 to 08:00.
fn three_days() -> Calendar {
  first_day = Date { year: 2024, month: 2, day: 29 }
  Calendar.new(Days { first_day, last_day: Date { year: 2024, month: 3, day: 2 } }, [7])
}

// A workday has 60 vehicles in its first hour, 120 in its second and so on. A holiday has 0.5.
fn rising_traffic() -> Traffic {
  var traffic = Traffic { workday: [0; 24], holiday: [0.5; 24] }
  for hour in 0..24 { traffic.workday[hour] = Flow.units((hour + 1) * 6000) }
  traffic
}

type MinuteOfStudy = Int where 0 <= it <= 3 * 1440

// Each run has the minute at which it ends, counted from the first midnight. The rest is open.
fn losses_of(runs: [(MinuteOfStudy, State)]) -> Losses {
  hours = three_days()
  var timeline = Timeline.new(hours.period.from)
  for (end, state) in runs { timeline.extend(hours.period.from + end, state) }
  timeline.extend(hours.period.to, :open)
  Losses.new(timeline, hours, rising_traffic())
}

test "a closure is split where rush hour starts" {
  losses = losses_of([(6 * 60 + 50, :open), (7 * 60 + 15, :closed)])
  expect losses.during(:winter, is_rush: true).minutes == Tally { open: 45, closed: 15 }
  expect losses.during(:winter, is_rush: true).vehicles_delayed() == 15 * 8
  expect losses.during(:winter, is_rush: false).vehicles_delayed() == 10 * 7
  expect losses.total().vehicles_delayed() == 190
}

test "unknown minutes delay nobody" {
  expect losses_of([(600, :unknown)]).total()
    == Loss { minutes: Tally { open: 3 * 1440 - 600, unknown: 600 } }
}

test "fractions of a vehicle add up before they're rounded" {
  expect losses_of([(2 * 1440, :open), (3 * 1440, :closed)]).total().vehicles_delayed() == 12
  expect losses_of([(2 * 1440, :open), (2 * 1440 + 59, :closed)]).total().vehicles_delayed() == 0
  expect losses_of([(2 * 1440, :open), (2 * 1440 + 60, :closed)]).total().vehicles_delayed() == 1
}

test "each cell agrees with a count of single minutes" (unsorted: List<(MinuteOfStudy, State)>) {
  runs = unsorted.sorted_by(run => run.0)
  losses = losses_of(runs)
  var expected = Map<(Season, Bool), Loss>()
  for minute in 0..3 * 1440 {
    (day, hour) = (minute / 1440, minute % 1440 / 60)
    season: Season = if day == 0 { :winter } else { :spring }
    edit cell = expected.get_or_insert((season, day < 2 and hour == 7), Loss {})
    match runs.first_where(run => minute < run.0)?.1 else :open {
      :open => cell.minutes.open += 1
      :unknown => cell.minutes.unknown += 1
      :closed => {
        cell.minutes.closed += 1
        cell.delayed_parts += if day < 2 { (hour + 1) * 6000 } else { 50 }
      }
    }
  }

  for season in Season.all {
    for is_rush in [false, true] {
      expect losses.during(season, is_rush) == (expected.get((season, is_rush)) else Loss {})
    }
  }
}
