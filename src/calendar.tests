import ./samples { date }

fn slots_on(day: Str, extra_holidays: [Date] = []) -> List<Slot> {
  Calendar.new(Days { first_day: date(day), last_day: date(day) }, [7, 16], extra_holidays).slots
}

fn rush_starts(slots: [Slot]) -> List<Text> {
  slots.filter(slot => slot.is_rush).map(slot => zone.format("%H:%M", moment_of(slot.period.from)))
}

test "rush hour follows Norwegian clocks through summer time" {
  expect rush_starts(slots_on("2024-01-10")) == ["06:00", "15:00"]
  expect rush_starts(slots_on("2024-07-10")) == ["05:00", "14:00"]
}

test "a weekend, a public holiday or an extra holiday has no rush hour" {
  slots = slots_on(each("2024-01-13", "2024-05-17", "2024-12-24"), [date("2024-12-24")])
  expect slots.size == 24 and slots.all(slot => slot.day == :holiday and not slot.is_rush)
  expect slots_on("2024-12-24").all(slot => slot.day == :workday)
}

test "an hour is skipped in spring and repeated in autumn" {
  spring = slots_on("2024-03-31").map(slot => slot.hour)
  autumn = slots_on("2024-10-27").map(slot => slot.hour)
  expect spring.size == 23 and spring[..4] == [0, 1, 3, 4]
  expect autumn.size == 25 and autumn[..5] == [0, 1, 2, 2, 3]
}

test "seasons change at local midnight, every three months from December" {
  slots =
    Calendar.new(Days { first_day: date("2024-01-01"), last_day: date("2024-12-31") }, []).slots
  expect slots.size == 366 * 24 and slots.all(slot => slot.period.minutes() == 60)
  starts = slots.chunks_by(slot => slot.season).map(run => {
    "{run[0].season} {norway().format("%m-%d %H:%M", moment_of(run[0].period.from))}"
  })

  expect starts == [
    "winter 01-01 00:00",
    "spring 03-01 00:00",
    "summer 06-01 00:00",
    "autumn 09-01 00:00",
    "winter 12-01 00:00",
  ]
}

test "the earliest and the latest day have 24 hours" {
  slots = slots_on(each("0001-01-01", "9998-12-31"))
  expect slots.size == 24 and slots[0].hour == 0
}

// Summer time runs from 01:00 UTC on the last Sunday of March to the same time in October.
fn is_summer_time(moment: Moment, year: Int) -> Bool {
  [starts, ends] = ["03", "10"].map(month => {
    last_day = date("{year}-{month}-31")
    time.parse("{year}-{month}-{31 - last_day.weekday() % 7}T01:00:00Z") else panic("that's a time")
  }) else panic("there are two months")

  starts <= moment < ends
}

test "every hour of a year has the clock, season and kind of day that UTC gives it" {
  year = each(1996, 2021, 2037, 2038, 2100, 9998)
  days = Days { first_day: date("{year}-01-01"), last_day: date("{year}-12-31") }
  extra = [date("{year}-12-24"), date("{year}-07-01"), date("{year}-07-02")]
  for slot in Calendar.new(days, [23, 0, 7, 8, 16], extra).slots {
    start = moment_of(slot.period.from)
    local = "{start + if is_summer_time(start, year) { 2h } else { 1h }}"
    day = date(local[..10])
    is_holiday = holidays.is_day_off(day) or extra.has(day)
    expect slot.period.minutes() == 60 and slot.hour == local[11..13].to_int()
    expect slot.season == Season.all[day.month % 12 / 3]
    expect (slot.day == :holiday) == is_holiday
    expect slot.is_rush == (not is_holiday and slot.hour is 0 | 7 | 8 | 16 | 23)
  }
}

test "slots follow the clock's hours after the change to standard time" {
  days = Days { first_day: date("1893-01-01"), last_day: date("1895-12-31") }
  last = Calendar.new(days, []).slots.last() else panic("three years have hours")
  expect last.hour == 23 and last.period.minutes() == 60
}

fn years_of(first_day: Str, last_day: Str, first_month: time.Month) -> List<Year> {
  Calendar.new(Days { first_day: date(first_day), last_day: date(last_day) }, []).years(first_month)
}

fn outline(years: [Year]) -> List<Text> {
  years.map(year => "{year.name} {if year.is_whole { "has all" } else { "has" }} {year.days.size}")
}

test "a year is whole only if its first and last days are in the study" {
  expect outline(years_of("2023-01-01", "2024-12-31", 1))
    == ["2023 has all 365", "2024 has all 366"]
  expect outline(years_of("2023-01-02", "2024-12-30", 1)) == ["2023 has 364", "2024 has 365"]
  expect outline(years_of("2023-06-30", "2024-07-01", 7))
    == ["2022/2023 has 1", "2023/2024 has all 366", "2024/2025 has 1"]
}

test "a year starts at Norwegian midnight, in any month" {
  month = each(1..=12)
  year = years_of("2022-12-31", "2023-12-31", month)[1]
  expect norway().format("%F %H:%M", moment_of(year.period.from))
    == "2023-{month.zero_pad(2)}-01 00:00"
}

test "a year may reach outside the dates that a study can have" {
  expect outline(years_of("0001-01-01", "0001-02-01", 2)) == ["0/1 has 31", "1/2 has 1"]
  expect outline(years_of("9998-12-01", "9998-12-31", 12)) == ["9998/9999 has 31"]
}

test "a year's days are the calendar's, however the clocks changed" {
  number = each(1893, 1894, 1895, 1916, 1940, 1945, 1960, 2024)
  days = Days { first_day: date("{number}-01-01"), last_day: date("{number}-12-31") }
  hours = Calendar.new(days, [])
  clocks = norway()
  by_date = hours.slots.chunks_by(slot => clocks.to_local(moment_of(slot.period.from)).date)
  expected = by_date.map(slots => Day {
    period: Period { from: slots[0].period.from, to: slots[slots.size - 1].period.to },
    season: slots[0].season,
  })

  expect hours.years(each(1, 4, 5, 10)).flat_map(year => year.days) == expected
}
