// Dates, periods and studies that the library's tests share.
import time { Date }
import ./calendar { Calendar, Days }
import ./ferry { FerryLog }
import ./limits { Limits }
import ./period { Minute, Period, forever }
import ./study { Policy, Study }
import ./traffic { Traffic }
import ./wind { Record, RecordedSpeed, Wind }

pub fn date(text: Str) -> Date { Date.parse(text) else panic("that's a date") }

// Takes a time with no seconds.
fn minute(text: Str) -> Minute {
  (time.parse("{text[..16]}:00{text[16..]}") else panic("that's a time")).seconds() / 60
}

pub fn days(first: Str, last: Str) -> Days { Days { first_day: date(first), last_day: date(last) } }

// The period between two minutes, in either order. They're counted from `start`.
pub fn between(ends: (Minute, Minute), start: Minute = 0) -> Period {
  Period { from: start + min(ends.0, ends.1), to: start + max(ends.0, ends.1) }
}

// A car comes each minute, and is stopped by 20 m/s. It's calm until the first of the `winds`, and
// each of them stands until the next.
pub fn study_of(first_day: Str, last_day: Str, winds: [(Str, RecordedSpeed?)] = []) -> Study {
  var records: List<Record> = [Record { at: 0, speed: 5, direction: 270 }]
  for (at, speed) in winds {
    records.push(Record { at: minute(at), speed, direction: 270 })
  }

  Study {
    calendar: Calendar.new(days(first_day, last_day), [7]),
    wind: Wind.new(records, forever),
    traffic: Map.of_pairs([("car", Traffic { workday: [60; 24], holiday: [60; 24] })]),
    policies: [
      Policy { name: "a", calm_minutes: 0, limits: Map.of_pairs([("car", Limits.new(20))]) },
    ],
  }
}

pub fn cancelled(kept: Days, times: [(Str, Str)] = []) -> FerryLog {
  cancellations = times.map(((from, to)) => Period { from: minute(from), to: minute(to) })
  FerryLog { kept: kept.period(), cancellations }
}
