fn date(text: Str) -> Date { Date.parse(text) else panic("that's a date") }

fn slots_on(day: Str, extra_holidays: [Date] = []) -> List<Slot> {
  Calendar.new(Days { first_day: date(day), last_day: date(day) }, [7, 16], extra_holidays).slots
}

fn rush_starts(slots: [Slot]) -> List<Text> {
  slots.filter(slot => slot.is_rush).map(slot => zone.format("%H:%M", moment_of(slot.period.from)))
}

test "rush hour follows Norwegian clocks through summer time" {
  expect rush_starts(slots_on("2024-01-10")) == ["06:00", "15:00"]
  expect rush_starts(slots_on("2024-07-10")) == ["05:00", "14:00"]
}

test "a weekend, a public holiday or an extra holiday has no rush hour" {
  slots = slots_on(each("2024-01-13", "2024-05-17", "2024-12-24"), [date("2024-12-24")])
  expect slots.size == 24 and slots.all(slot => slot.day == :holiday and not slot.is_rush)
  expect slots_on("2024-12-24").all(slot => slot.day == :workday)
}

test "an hour is skipped in spring and repeated in autumn" {
  spring = slots_on("2024-03-31").map(slot => slot.hour)
  autumn = slots_on("2024-10-27").map(slot => slot.hour)
  expect spring.size == 23 and spring[..4] == [0, 1, 3, 4]
  expect autumn.size == 25 and autumn[..5] == [0, 1, 2, 2, 3]
}

test "seasons change at local midnight, every three months from December" {
  slots =
    Calendar.new(Days { first_day: date("2024-01-01"), last_day: date("2024-12-31") }, []).slots
  expect slots.size == 366 * 24 and slots.all(slot => slot.period.minutes() == 60)
  starts = slots.chunks_by(slot => slot.season).map(run => {
    "{run[0].season} {norway().format("%m-%d %H:%M", moment_of(run[0].period.from))}"
  })

  expect starts == [
    "winter 01-01 00:00",
    "spring 03-01 00:00",
    "summer 06-01 00:00",
    "autumn 09-01 00:00",
    "winter 12-01 00:00",
  ]
}

test "the earliest and the latest day have 24 hours" {
  slots = slots_on(each("0001-01-01", "9998-12-31"))
  expect slots.size == 24 and slots[0].hour == 0
}
