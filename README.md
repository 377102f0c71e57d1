# Bridge Wind Closure Hours

A library and a command that apply proposed wind closure rules to years of weather records. They
count the lost crossing hours by vehicle class, season and rush hour, and compare policies with each
other and with the existing ferry. Fifty years of ten-minute records under ten policies take about a
second and 270 MB.

## Running it
example/ has a made-up week with one storm.

    stet build
    tmp/main example/plan.json example/wind.csv example/traffic.csv --ferry example/ferry.csv

```
class  crossing             open  closed  unknown  percent closed  vehicles delayed  in rush  with ferry  closures  longest  may be longer
car    bridge (cautious)  156:00    8:00     4:00            4.88              1705     2:00        5:00         1     8:00  no
car    bridge (relaxed)   162:20    2:20     3:20            1.42               777     2:00        2:20         1     2:20  no
car    ferry              161:00    7:00     0:00            4.17              1223     2:00        7:00         2     5:30  no
truck  bridge (cautious)  146:00   19:00     3:00           11.52               568     4:00        5:30         2    13:00  no
truck  bridge (relaxed)   157:20    7:20     3:20            4.45               219     2:00        5:00         1     7:20  no
truck  ferry              161:00    7:00     0:00            4.17               162     2:00        7:00         2     5:30  no
```

Times are hours and minutes. *Unknown* is time that gaps in the records leave undecided, and *percent
closed* is a share of the rest. *In rush* is the closed time in rush hour, and *with ferry* is the
closed time when the ferry was cancelled too. A closure *may be longer* if it borders on unknown time
or on an end of the study.

`--report seasons` cuts the totals by season and rush hour, `--report closures` lists every closure,
and `--csv` prints any report as CSV, with times in minutes. The exit code is 1 for a mistake in a
file, 2 for a wrong command line or a file that can't be read, and 3 if output was lost.

## The inputs
**The plan** is JSON, as in [example/plan.json](example/plan.json).

| Field | Meaning |
|-|-|
| `period` | The study's `first_day` and `last_day`, both included, in Norwegian time |
| `record_minutes` | How long a wind record stands, unless the next comes sooner |
| `rush_hours` | The rush hours of a workday, where 7 is 07:00 to 08:00 |
| `extra_holidays` | Optional dates with holiday traffic, besides weekends and Norway's public holidays |
| `ferry_period` | Optional days that the ferry's log covers, if they aren't the study's |
| `policies` | Each has a `name`, the `calm_minutes` needed before reopening, and limits for all `classes` |

A class has a `limit` in m/s, and may have `sectors` whose own limits replace it. A sector runs
clockwise from `from` degrees up to but not including `to`. Where sectors overlap, the lowest applies.

**The tables** are CSV with a header, separated by commas or semicolons. Other columns are ignored.
Times need an offset, as in `2024-01-31T07:10Z` or `2024-01-31T08:10+01:00`.

| Table | Columns |
|-|-|
| Wind | `time`, `speed` in m/s, and the `direction` that it blows from. Leave a missing value empty |
| Traffic | `class`, `hour` from 0 to 23, and that hour's vehicles on a `workday` and a `holiday` |
| Ferry | `from` and `to` of each cancellation |

## The library
Only src/main.stet reads or prints. Build a `Study` and call `compare` (src/study.stet), or use the
steps by themselves, from a file in src/:

```stet
import ./closures { Rule }
import ./limits { Limits, Sector }
import ./period { Period }
import ./wind { Record, Wind }

test "ten minutes of westerly gale close the bridge for forty" {
  records: List<Record> = [Record { at: 0, speed: 21.5, direction: 270 }]
  limits = Limits.new(25, [Sector { from: 225, to: 315, limit: 20 }])
  hour = Period { from: 0, to: 60 }
  bridge = Rule { limits, calm_minutes: 30 }.apply(Wind.new(records, 10), hour)
  expect bridge.tally(hour).closed == 40
}
```

## What's proved
For any wind readings, limits and calm period (src/laws.stet, and the claims beside the code):
- The bridge never reopens until the full calm period has passed. A minute is open exactly when it
  and the whole calm period before it have readings below the limit, so a gap never counts as open.
- A minute is closed exactly when a reading reached the limit in it, or within the calm period before.
- Open, closed and unknown minutes add up exactly to the study period in each outcome that the
  comparison returns. Each minute is counted once, under the season and kind of hour that the
  calendar gives it.
- Lowering a wind limit, general or in a sector, never reduces the closed time that a rule gives, in
  the whole study or any part of it. Nor does a longer calm period.

## What's only tested
- Reading the files, and turning records into readings.
- The calendar's clock changes, holidays, seasons and rush hours.
- Vehicles delayed, the list of closures and the longest one, and the ferry's figures.
- That the comparison gives each class its own limits and traffic, and the printed reports.

Closures, readings, delays and the ferry are also compared with minute-by-minute models on generated
input, and test/run.sh puts fifty years of records through the built program. Overflow and indexes
are checked at run time where they aren't proved.
