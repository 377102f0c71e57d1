// Norway's days off.
import time { Date }

// The anonymous Gregorian algorithm, as Meeus gives it.
fn easter_sunday(year: time.Year) -> Date {
  (cycle, century, rest) = (year % 19, year / 100, year % 100)
  moon_shift = (century - (century + 8) / 25 + 1) / 3
  to_full_moon = (19 * cycle + century - century / 4 - moon_shift + 15) % 30
  to_sunday = (32 + 2 * (century % 4) + 2 * (rest / 4) - to_full_moon - rest % 4) % 7
  late_weeks = (cycle + 11 * to_full_moon + 22 * to_sunday) / 451
  days = to_full_moon + to_sunday - 7 * late_weeks + 114
  Date.of(year, days / 31, days % 31 + 1) else panic("Easter is in March or April")
}

// Whether this is a Saturday, a Sunday or a public holiday.
pub fn is_day_off(date: Date) -> Bool {
  if date.weekday() >= 6 { return true }

  // New Year's Day, Labour Day, Constitution Day and the two days of Christmas.
  if (date.month, date.day) is (1, 1) | (5, 1) | (5, 17) | (12, 25) | (12, 26) { return true }

  // Maundy Thursday, Good Friday, Easter Monday, Ascension Day and Whit Monday.
  time.days_between(easter_sunday(date.year), date) is -3 | -2 | 1 | 39 | 50
}
