# Bridge Wind Closure Hours

A library and a command that apply proposed wind closure rules to years of weather records. They
count the lost crossing hours by vehicle class, season and rush hour, and compare policies with each
other and with the existing ferry. Fifty years of ten-minute records under ten policies take about a
second and 270 MB.

## Running it
example/ has a made-up week with one storm.

    stet build
    tmp/main example/plan.json example/wind.csv example/traffic.csv --ferry example/ferry.csv

```
class  crossing             open  closed  unknown  percent closed  vehicles delayed  in rush  with ferry  closures  longest  may be longer
car    bridge (cautious)  156:00    8:00     4:00            4.88              1705     2:00        5:00         1     8:00  no
car    bridge (relaxed)   162:20    2:20     3:20            1.42               777     2:00        2:20         1     2:20  yes
car    ferry              161:00    7:00     0:00            4.17              1223     2:00        7:00         2     5:30  no
truck  bridge (cautious)  146:00   19:00     3:00           11.52               568     4:00        5:30         2    13:00  no
truck  bridge (relaxed)   157:20    7:20     3:20            4.45               219     2:00        5:00         1     7:20  no
truck  ferry              161:00    7:00     0:00            4.17               162     2:00        7:00         2     5:30  no
```

Times are hours and minutes. *Unknown* is time that gaps in the records leave undecided, and *percent
closed* is a share of the rest. *In rush* is the closed time in rush hour, and *with ferry* is the
closed time when the ferry was cancelled too. Many short gaps make *percent closed* too high, since
each turns a whole calm period of open time unknown, but hardly any closed time.

**A ferry log that's shorter than the study isn't scaled.** The ferry's hours and vehicles delayed,
and *with ferry*, then cover less time than the bridge's figures, so the ferry looks better than it was.

The *longest* is the longest closure on record. It *may be longer* if it borders on unknown time or on
an end of the study, or if any stretch of the study with no open minute is longer, even a wholly
unknown one. In the list of closures, the mark only says what that one closure borders on.

`--report seasons` cuts the totals by season and rush hour, `--report closures` lists every closure,
and `--csv` prints any report as CSV, with times in minutes. The exit code is 1 for a mistake in a
file, 2 for a wrong command line or a file that can't be read, and 3 if output was lost. A pipe
that's closed early, as by `head`, ends it quietly with 141.

## The inputs
**The plan** is JSON, as in [example/plan.json](example/plan.json).

| Field | Meaning |
|-|-|
| `period` | The study's `first_day` and `last_day`, both included, in Norwegian time |
| `record_minutes` | How long a wind record stands, unless the next comes sooner |
| `rush_hours` | The rush hours of a workday, where 7 is 07:00 to 08:00 |
| `extra_holidays` | Optional dates with holiday traffic, besides weekends and Norway's public holidays |
| `ferry_period` | Optional days that the ferry's log covers, if they aren't the study's. Nothing outside them counts |
| `policies` | Each has a `name`, the `calm_minutes` needed before reopening, and limits for all `classes` |

A class has a `limit` in m/s, and may have `sectors` whose own limits replace it. A sector runs
clockwise from `from` degrees up to but not including `to`. Where sectors overlap, the lowest applies.
Edges are whole degrees. Round one such as 22.5 up, which gives the same answer for records in whole
degrees. If `from` comes to 360, write 0.

**The tables** are CSV with a header, separated by commas, semicolons, tabs or bars. Other columns
are ignored. A file that isn't UTF-8 is read as Latin-1, which gets Excel's æ, ø and å right.
Times need an offset, as in `2024-01-31T07:10Z` or `2024-01-31T08:10+01:00`.

| Table | Columns |
|-|-|
| Wind | `time`, `speed` in m/s, and the `direction` that it blows from. Leave a missing value empty |
| Traffic | `class`, `hour` from 0 to 23, and that hour's vehicles on a `workday` and a `holiday` |
| Ferry | `from` and `to` of each cancellation |

A speed of 99 m/s or more is refused, since loggers write 99 or 99.9 for a missing one.

## The library
Only src/main.stet reads or prints. Build a `Study` and call `compare` (src/study.stet), or use the
steps by themselves, from a file in src/:

```stet
import ./closures { Rule }
import ./limits { Limits, Sector }
import ./period { Period }
import ./wind { Record, Wind }

test "ten minutes of westerly gale close the bridge for forty" {
  records: List<Record> = [Record { at: 0, speed: 21.5, direction: 270 }]
  limits = Limits.new(25, [Sector { from: 225, to: 315, limit: 20 }])
  hour = Period { from: 0, to: 60 }
  bridge = Rule { limits, calm_minutes: 30 }.apply(Wind.new(records, 10), hour)
  expect bridge.tally(hour).closed == 40
}
```

## What's proved
The proofs start from the plan, records, traffic and cancellations as they were read, and end at the
outcomes that `compare` returns. They're in src/laws.stet and in the claims beside the code.

**The spec's three rules** hold of those outcomes, for any records, limits and calm period:
- The bridge never reopens until the full calm period has passed. A minute is open exactly when it
  and the whole calm period before it have fresh records below the class's limit, so missing weather
  never counts as open.
- Open, closed and unknown minutes add up exactly to the study period. Each minute is counted once,
  under the season and kind of hour that the calendar gives it.
- Lowering a wind limit, general or in a sector, never reduces a class's closed time, its vehicles
  delayed or its longest closure. Nor does a longer calm period.

**Where records are missing:**
- A speed of 99 m/s or more never closes the bridge. No `Record` can hold one, and every closed
  minute goes back to a record below 99 m/s that reached the class's limit.
- If `may_have_longer_than` says no of the longest closure, nothing in the unknown time could have
  made a longer one within the study, on the bridge or the ferry. That includes any wind in the
  gaps, with the calm period after it. That the comparison prints this answer is only tested.
- The ferry is unknown in exactly those minutes of the study that are outside its period, whatever
  its log lists.

**Each step on the way:**
- Every policy in the plan reaches the study with its own calm period, classes and sectors. The
  ferry's log covers `ferry_period`, or else the whole study.
- A minute has the wind of its latest record while that's fresh, and otherwise none. Records that
  have been read are refused exactly when two disagree about one minute.
- A minute is closed exactly when the wind reached the limit in it, or within the calm period before.
- Within its period, the ferry is closed in a cancellation and otherwise open.
- Each class gets an outcome under each policy and on any ferry, with its own limits and traffic,
  and there are no others. `compare` refuses a study exactly when two policies have one name, or a
  policy's classes aren't the traffic's.

**The figures:**
- Vehicles delayed are a sixtieth of the hour's traffic for each closed minute, by the hour and kind
  of day that the calendar gives it. The sum is exact, and is then rounded to the nearest vehicle.
- The closures are the unbroken runs of closed minutes, each listed once and in order. One may be
  longer exactly when it borders on unknown time or an end of the study. The longest closure is the
  first of the longest runs. It's called uncertain exactly when it may be longer itself, or a stretch
  with no open minute is longer.
- The time with the ferry is the number of minutes in which both were closed.

## What's only tested
- Reading the files, and main's passing them and `record_minutes` on to the library.
- When the study's days start and end, and which clock hour, season, kind of day and rush hour each
  minute has. That includes the plan's `rush_hours` and `extra_holidays`. Of the calendar, it's only
  proved that its hours cover the study with no gap or overlap.
- The order of the outcomes, and which record or class a refusal names.
- The printed reports, including *percent closed* and *in rush*, which are worked out there.

All three reports are compared with a minute-by-minute model (src/model.tests), by running the
command on generated two-day studies. Closures, readings, delays and the ferry have such models of
their own. A test checks the table above against example/, and test/run.sh puts fifty years of
records through the built program.

## What's checked at run time
The ranges of speeds, limits, directions, traffic and dates are checked as they're read. A caller of
the library that puts 99 m/s in a `Record` gets a panic, and can ask `RecordedSpeed.of` first.

From the records to a crossing's timeline and its tallies, it's proved that no sum overflows and no
index is out of range, for any values that the types accept. Elsewhere (the readers, the calendar,
the losses and the reports) those are checked where they aren't proved, and so is each `require`,
such as that a tally stays inside its timeline. The proofs don't rule out a panic from those checks.
