// The traffic calendar: the study period cut into the hours of Norwegian clocks.
import time { Date }
import tzdata
import zone { Zone }
import ./holidays
import ./period { Minute, Period, fill }

pub type Season = winter | spring | summer | autumn

table season_of(month: time.Month) -> Season {
  3..=5  => :spring
  6..=8  => :summer
  9..=11 => :autumn
  else   => :winter
}

pub type DayKind = workday | holiday

// Whole days in Norway, including both ends.
pub data Days { first_day: Date, last_day: Date }
  where first_day <= last_day, "the last day is before the first",
    first_day.year > 0 and last_day.year < 9999, "the years have to be from 1 to 9998"

pub fn norway() -> Zone {
  tzdata.load("Europe/Oslo") else panic("the zone is built in")
}

pub fn moment_of(minute: Minute) -> Moment { Moment.from_seconds(minute * 60) }

// Midnight was between two minutes of UTC until the country took up standard time.
fn first_minute(clocks: Zone, date: Date) -> Minute {
  clocks.start_of_day(date).seconds().ceil_div(60)
}

pub fn Days.period(self) -> Period {
  clocks = norway()
  day_after = @last_day.plus_days(1) else panic("the last year is before 9999")
  Period { from: first_minute(clocks, @first_day), to: first_minute(clocks, day_after) }
}

// One hour on the clock. A day has 23 or 25 of them when the clocks change.
pub data Slot { period: Period, season: Season, day: DayKind, hour: time.Hour, is_rush: Bool }

pub spec fn Slot.is_part_of(self, other: Slot) -> Bool {
  self == Slot { ..other, period: @period }
    and other.period.from <= @period.from
    and @period.to <= other.period.to
}

pub type Calendar { pub readonly period: Period, pub readonly slots: List<Slot> }
  // The slots cover the period in order, with no gap and no overlap.
  claim is_cut_into(@period.from, @period.to, @slots)

pub spec fn is_cut_into(from: Int, to: Int, slots: [Slot]) -> Bool {
  end_of(from, slots) == to and every i, slot in slots {
    slot.period.from == end_of(from, slots[..i])
      and from <= slot.period.from
      and slot.period.to <= to
  }
}

pub spec fn end_of(from: Int, slots: [Slot]) -> Int { slots.last()?.period.to else from }

// `rush_hours` are the hours of a workday that count as rush hour, so 7 is 07:00 to 08:00.
// `extra_holidays` have holiday traffic, as weekends and public holidays do.
pub fn Calendar.new(days: Days, rush_hours: [time.Hour], extra_holidays: [Date] = []) -> Calendar {
  claim result.period == days.period()

  clocks = norway()
  period = days.period()
  extra = Set.of(extra_holidays)
  var slots = List<Slot>(), now = period.from
  while now < period.to {
    invariant period.from <= now <= period.to and is_cut_into(period.from, now, slots)

    local = clocks.to_local(moment_of(now))
    is_holiday = holidays.is_day_off(local.date) or extra.has(local.date)
    next = min(now + 60 - local.time.minute, period.to)
    slots.push(Slot {
      period: Period { from: now, to: next },
      season: season_of(local.date.month),
      day: if is_holiday { :holiday } else { :workday },
      hour: local.time.hour,
      is_rush: not is_holiday and rush_hours.has(local.time.hour),
    })

    now = next
  }

  Calendar { period, slots }
}

// The hours of a part of the study.
pub fn Calendar.during(self, period: Period) -> Calendar {
  require @period.from <= period.from and period.to <= @period.to

  claim result.period == period
  claim every slot in result.slots {
    any own in @slots { slot.is_part_of(own) }
  }

  var slots = List<Slot>(), now = period.from
  var at = @slots.partition_point(slot => slot.period.to <= period.from)
  while now < period.to {
    invariant if now < period.to {
      0 <= at < @slots.size and @slots[at].period.from <= now <= @slots[at].period.to
    }

    next = min(@slots[at].period.to, period.to)
    slots.push(Slot { ..@slots[at], period: Period { from: now, to: next } })
    now = next
    at += 1
  }

  Calendar { period, slots }
}

// As much of a day as is in the study.
pub data Day { period: Period, season: Season }

// As much of a year as is in the study. `is_whole` says that no minute of it is left out.
pub data Year { name: Text, period: Period, is_whole: Bool, days: List<Day> }

// The years that the study touches, in order. Each starts on the first day of `first_month`.
pub fn Calendar.years(self, first_month: time.Month) -> List<Year> {
  claim fill(result.map(year => year.period), @period.from, @period.to)

  // So no day reaches outside the study, wherever that starts and ends.
  claim every year in result {
    fill(year.days.map(day => day.period), year.period.from, year.period.to)
  }

  clocks = norway()
  var years = List<Year>(), now = @period.from
  while now < @period.to {
    // Each year starts where the last one ended, whatever the clocks say.
    invariant fill(years.map(year => year.period), @period.from, now)

    date = clocks.to_local(moment_of(now)).date
    number = if date.month < first_month { date.year - 1 } else { date.year }
    whole = Period {
      from: first_minute(clocks, Date { year: number, month: first_month, day: 1 }),
      to: first_minute(clocks, Date { year: number + 1, month: first_month, day: 1 }),
    }

    period = Period { from: now, to: min(whole.to, @period.to) }
    years.push(Year {
      name: if first_month == 1 { "{number}" } else { "{number}/{number + 1}" },
      period,
      is_whole: period == whole,
      days: days_in(clocks, period),
    })

    now = period.to
  }

  years
}

fn days_in(clocks: Zone, period: Period) -> List<Day> {
  claim fill(result.map(day => day.period), period.from, period.to)

  var days = List<Day>(), now = period.from
  while now < period.to {
    date = clocks.to_local(moment_of(now)).date
    midnight = first_minute(clocks, date.plus_days(1) else panic("the last year is before 9999"))
    next = min(midnight, period.to)
    days.push(Day { period: Period { from: now, to: next }, season: season_of(date.month) })
    now = next
  }

  days
}
