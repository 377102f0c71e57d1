test "Easter falls on its published dates, including the earliest and the latest" {
  date = each("1818-03-22", "1954-04-18", "1981-04-19", "2000-04-23", "2008-03-23", "2038-04-25")
  year = date.first_bytes(4).to_int() else panic("that's a year")
  expect "{easter_sunday(year)}" == date
}

test "Easter is a Sunday in every year" {
  for year in 0..=9999 { expect easter_sunday(year).weekday() == 7 }
}

test "the days off in 2024 are its weekends and ten public holidays" {
  first = Date { year: 2024, month: 1, day: 1 }
  days_off = first.through(Date { year: 2024, month: 12, day: 31 }).filter(is_day_off)
  expect days_off.size == 104 + 10
  expect days_off.filter(day => day.weekday() <= 5).map(day => "{day.day}.{day.month}").join(" ")
    == "1.1 28.3 29.3 1.4 1.5 9.5 17.5 20.5 25.12 26.12"
}

test "the moving holidays follow each year's own Easter" {
  (year, expected) = each(
    // Ascension Day fell on Labour Day in 2008, and Whit Monday on Constitution Day in 2027.
    (2008, "1.1 20.3 21.3 24.3 1.5 12.5 25.12 26.12"),
    (2027, "1.1 25.3 26.3 29.3 6.5 17.5"),
    (2038, "1.1 22.4 23.4 26.4 17.5 3.6 14.6"),
  )
  days = Date { year, month: 1, day: 1 }.through(Date { year, month: 12, day: 31 })
  days_off = days.filter(day => day.weekday() <= 5 and is_day_off(day))
  expect days_off.map(day => "{day.day}.{day.month}").join(" ") == expected
}
