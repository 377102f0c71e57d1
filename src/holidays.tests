test "Easter falls on its published dates, including the earliest and the latest" {
  date = each("1818-03-22", "1954-04-18", "1981-04-19", "2000-04-23", "2008-03-23", "2038-04-25")
  year = date.first_bytes(4).to_int() else panic("that's a year")
  expect "{easter_sunday(year)}" == date
}

test "Easter is a Sunday in every year" {
  for year in 0..=9999 { expect easter_sunday(year).weekday() == 7 }
}

test "the days off in 2024 are its weekends and ten public holidays" {
  first = Date { year: 2024, month: 1, day: 1 }
  days_off = first.through(Date { year: 2024, month: 12, day: 31 }).filter(is_day_off)
  expect days_off.size == 104 + 10
  expect days_off.filter(day => day.weekday() <= 5).map(day => "{day.day}.{day.month}").join(" ")
    == "1.1 28.3 29.3 1.4 1.5 9.5 17.5 20.5 25.12 26.12"
}
