# Bridge Wind Closure Hours

A library and a command that apply proposed wind closure rules to years of weather records. They
count the lost crossing hours by vehicle class, season and rush hour, and compare policies with each
other and with the existing ferry. Fifty years of ten-minute records under ten policies take about a
second and 270 MB, or two seconds for the years or their mean.

## Running it
example/ has a made-up week with one storm.

    stet build
    tmp/main example/plan.json example/wind.csv example/traffic.csv --ferry example/ferry.csv

```
class  crossing             open  closed  unknown  percent closed  vehicles delayed  in rush  with ferry  closures  longest  may be longer
car    bridge (cautious)  156:00    8:00     4:00            4.88              1705     2:00        5:00         1     8:00  no
car    bridge (relaxed)   162:20    2:20     3:20            1.42               777     2:00        2:20         1     2:20  yes
car    ferry              161:00    7:00     0:00            4.17              1223     2:00        7:00         2     5:30  no
truck  bridge (cautious)  146:00   19:00     3:00           11.52               568     4:00        5:30         2    13:00  no
truck  bridge (relaxed)   157:20    7:20     3:20            4.45               219     2:00        5:00         1     7:20  no
truck  ferry              161:00    7:00     0:00            4.17               162     2:00        7:00         2     5:30  no
```

Times are hours and minutes. *Unknown* is time that gaps in the records leave undecided, and *percent
closed* is a share of the rest. *In rush* is the closed time in rush hour, and *with ferry* is the
time that's known to be closed on both the bridge and the ferry.

**Many short gaps make *percent closed* too high,** since each turns a whole calm period of open time
unknown, but hardly any closed time. To avoid that, set the plan's `short_gap_minutes`. A gap that
lasts at most that long then counts towards the calm period, and doesn't start it again. At 10, one
lost ten-minute record on a quiet day costs ten unknown minutes, and not 130 with a two-hour calm period.
- A gap is an unbroken run of minutes in which no record with a speed stands, whether rows are absent
  or their speed is empty. It's measured whole, even outside the study, and is only short if it lies
  between two records with a speed. A record that just lacks a direction is no part of one.
- The gap's own minutes are never open, and they still count against a year's cover.
- A wait that began before the gap runs to its end, whether it's for a gale, a longer gap or an
  undecided record. So the field only turns unknown time into open time, and closed time stays as it is.
- A short gap may fill a whole calm period.

**A ferry log that's shorter than the study isn't scaled.** The ferry's hours and vehicles delayed,
and *with ferry*, then cover less time than the bridge's figures, so the ferry looks better than it was.
For a fair comparison, use the `shared` rows of [`--report mean`](#the-mean-year).

The *longest* is the longest closure on record. It *may be longer* if it borders on unknown time or on
an end of the study, or if any stretch of the study with no open minute is longer, even a wholly
unknown one. In the list of closures, the mark only says what that one closure borders on. Both marks
are as they would be with `short_gap_minutes` at 0, since a gale in a short gap would have closed the
bridge for a calm period too.

`--report seasons` cuts the totals by season and rush hour, `--report closures` lists every closure,
and `--csv` prints any report as CSV, with times in minutes. The exit code is 1 for a mistake in a
file, 2 for a wrong command line or a file that can't be read, and 3 if output was lost. A pipe
that's closed early, as by `head`, ends it quietly with 141.

### Each year
`--report years` has a row for each class, crossing and year that the study touches. example/years/ has
three made-up years with four storms, and a ferry log that starts in July 2022.

    tmp/main example/years/plan.json example/years/wind.csv example/years/traffic.csv --ferry example/years/ferry.csv --report years

```
class  crossing    year  cover     open  closed  unknown  percent closed  vehicles delayed  in rush  closures  days hit
car    bridge (a)  2021  good   8748:00   12:00     0:00            0.14               720     2:00         2         2
car    bridge (a)  2022  good   8753:00    7:00     0:00            0.08               330     0:00         1         2
car    bridge (a)  2023  good   8758:00    2:00     0:00            0.02               120     2:00         1         1
car    ferry       2021  thin      0:00    0:00  8760:00               -                 0     0:00         0         0
car    ferry       2022  thin   4417:00    0:00  4343:00            0.00                 0     0:00         0         0
car    ferry       2023  good   8752:00    8:00     0:00            0.09               420     2:00         2         3
```

A year starts at midnight, Norwegian time, on the first day of the plan's `year_first_month`. Set that
to 7 to keep each winter whole, in a year that's named like `2023/2024`.

The familiar figures are for the study's minutes in that year. Wind records and calm periods run on
into the next year. A closure's minutes go to the years that they fall in, but it's counted among
*closures* once, in the year of its first minute in the study. *Days hit* are the Norwegian calendar
days with at least one closed minute. A caller of the library can start or end a study at any minute,
with `Calendar.during`, and a day that's cut then counts only its minutes within the study.

*Cover* says whether a year can be trusted:
- `part` if any minute of it is outside the study.
- Otherwise `thin` if any season has less than `min_recorded_percent` of its minutes on record. A
  season is its months within that year, so 2023's winter is January, February and December 2023.
- Otherwise `good`.

For the bridge, a minute is on record when a wind record with a speed stands in it, with or without a
direction. So a good year can still have much *unknown* time. For the ferry, a minute is on record
within the ferry's period.

### The mean year
`--report mean` averages the good years. This is the same study:

    tmp/main example/years/plan.json example/years/wind.csv example/years/traffic.csv --ferry example/years/ferry.csv --report mean

```
class  crossing    basis   years  closed  unknown  vehicles delayed  in rush  closures  days hit  worst year  worst closed
car    bridge (a)  wind        3    7:00     0:00               390     1:20      1.33      1.67  2021               12:00
car    bridge (a)  shared      1    2:00     0:00               120     2:00      1.00      1.00  2023                2:00
car    ferry       shared      1    8:00     0:00               420     2:00      2.00      3.00  2023                8:00
```

The basis `wind` is the bridge's good years. With a ferry log, `shared` is the years that are good for
both, so compare the ferry with the bridge's `shared` rows. *Years* is how many there are. If there
are none, the rest of the row is blank.

Each mean is an exact sum, divided by that number and rounded once, a half up. Nothing is scaled up
for unknown time, so look at that column too. The *worst year* is the one with the most closed time,
or the earliest of those, and *worst closed* is that time.

## The inputs
**The plan** is JSON, as in [example/plan.json](example/plan.json).

| Field | Meaning |
|-|-|
| `period` | The study's `first_day` and `last_day`, both included, in Norwegian time |
| `record_minutes` | How long a wind record stands, unless the next comes sooner |
| `rush_hours` | The rush hours of a workday, where 7 is 07:00 to 08:00 |
| `extra_holidays` | Optional dates with holiday traffic, besides weekends and Norway's public holidays |
| `ferry_period` | Optional days that the ferry's log covers, if they aren't the study's. Nothing outside them counts |
| `year_first_month` | Optional month in which a year starts, as a whole number from 1 to 12. The default is 1 |
| `min_recorded_percent` | Optional share of each season that a good year has on record, as a whole number from 1 to 100. The default is 90 |
| `short_gap_minutes` | Optional length of the longest gap in the wind records that doesn't start the calm period again, under any policy. It's a whole number from 0 to 180, and the default is 0 |
| `policies` | Each has a `name`, the `calm_minutes` needed before reopening, and limits for all `classes` |

A class has a `limit` in m/s, and may have `sectors` whose own limits replace it. A sector runs
clockwise from `from` degrees up to but not including `to`. Where sectors overlap, the lowest applies.
Edges are whole degrees. Round one such as 22.5 up, which gives the same answer for records in whole
degrees. If `from` comes to 360, write 0.

**The tables** are CSV with a header, separated by commas, semicolons, tabs or bars. Other columns
are ignored. A file that isn't UTF-8 is read as Latin-1, which gets Excel's æ, ø and å right.

Each line that isn't blank is a row of its own. A cell may be quoted, but one that holds a line break
is refused, even in the header or an ignored column. The refusal names the line on which its row
starts. The usual cause is a stray quote, such as a ditto mark, which would swallow the rows below it.

Times need an offset, as in `2024-01-31T07:10Z` or `2024-01-31T08:10+01:00`. An offset behind UTC is
refused, since a stretch of time such as `07:00-07:10` looks like one. `-00:00` is UTC, so a stretch
that ends at midnight, such as `23:50-00:00`, is still read as a time.

| Table | Columns |
|-|-|
| Wind | `time`, `speed` in m/s, and the `direction` that it blows from. Leave a missing value empty |
| Traffic | `class`, `hour` from 0 to 23, and that hour's vehicles on a `workday` and a `holiday` |
| Ferry | `from` and `to` of each cancellation |

Each recorded speed is rounded once, to the nearest hundredth and a half up, so `20.799999237060547`
and `20.795` both reach a limit of 20.8, and `20.79499` doesn't. A speed that rounds to 99 m/s or more
is refused, since loggers write 99 or 99.9 for a missing one.

### What to watch for
- **Without `ferry_period`, years that were never logged count as free of cancellations.** Set it
  whenever the log covers less than the study.
- **Records whose interval changed are best studied one period at a time.** The plan has one
  `record_minutes`. If it's too short, the older records leave gaps, and if it's too long, lost rows
  among the newer ones go unnoticed.
- **Traffic of `1.200` between commas, or `1,200` between semicolons, is 1.2.** Write 1200 with no mark.
- **A file that's cut off in its last cell may go unnoticed,** as when a direction of 270 becomes 27.

## The library
Only src/main.stet reads or prints. Build a `Study` and call `compare` or `list_closures`
(src/study.stet), or pass it to `years.compare` or `means.compare`. You can also use the
steps by themselves, from a file in src/:

```stet
import ./closures { Rule }
import ./limits { Limits, Sector }
import ./period { Period }
import ./wind { Record, Wind }

test "ten minutes of westerly gale close the bridge for forty" {
  records: List<Record> = [Record { at: 0, speed: 21.5, direction: 270 }]
  limits = Limits.new(25, [Sector { from: 225, to: 315, limit: 20 }])
  hour = Period { from: 0, to: 60 }
  bridge = Rule { limits, calm_minutes: 30 }.apply(Wind.new(records, 10), hour)
  expect bridge.tally(hour).closed == 40
}
```

## What's proved
The proofs start from the plan, records, traffic and cancellations as they were read, and end at the
outcomes, lists, years and means that the library returns. They're in src/laws.stet,
src/gap_laws.stet, src/short_gap_laws.stet, src/year_laws.stet and the claims beside the code. They take the calendar's days,
hours, seasons and years as given, since those are [only tested](#whats-only-tested), as are reading
and printing.

**The spec's three rules** hold of those outcomes, for any records, limits and calm period:
- The bridge never reopens until the full calm period has passed. A minute is open exactly when its
  recorded wind is below the class's limit, and so was the wind in each minute of the calm period
  before it, apart from short gaps. A minute with no recorded wind is never open. But a short gap
  counts towards the calm period, and can fill all of it.
- Open, closed and unknown minutes add up exactly to the study period. Each minute is counted once,
  under the season and kind of hour that the calendar gives it.
- Lowering a wind limit, general or in a sector, never reduces a class's closed time, its vehicles
  delayed or its longest closure. Nor does a longer calm period.

**Where records are missing:**
- A speed of 99 m/s or more never closes the bridge. No `Record` can hold one, and every closed
  minute goes back to a record below 99 m/s that reached the class's limit.
- If the comparison's *may be longer* (`longest_may_be_longer` in the library) says no, the missing records
  can't hide a longer closure within the study, on the bridge or the ferry. That allows for a gale in
  any gap, short or long, and the calm period after it.
- If the list says no of one of the bridge's closures, it starts and ends in the same minutes whatever
  the wind did in any gap.
- The ferry is unknown in exactly those minutes of the study that are outside its period, whatever
  its log lists.

**Short gaps:**
- The gaps that count as short are exactly those described above, and with 0 there are none.
- No gap reopens the bridge within the calm period after a recorded wind at the limit.
- Raising `short_gap_minutes` only turns unknown minutes into open ones. It never adds unknown time or
  changes the closed time, in the study or in any year, and it never changes a year's cover.

**Each step on the way:**
- Every policy in the plan reaches the study with its own calm period, classes and sectors, and so
  does `short_gap_minutes`. The ferry's log covers `ferry_period`, or else the whole study.
- A minute has the wind of its latest record, if that's less than `record_minutes` old, and otherwise
  none. Records that have been read are refused exactly when two disagree about one minute.
- A minute is closed exactly when the recorded wind reached the limit in it, or within the calm period
  before. Wind with no direction has to reach every direction's limit to close the bridge, and be
  below them all to count as calm.
- Within its period, the ferry is closed in a cancellation and otherwise open.
- Each class gets an outcome under each policy and on any ferry, with its own limits and traffic,
  and there are no others. `compare` refuses a study exactly when two policies have one name, or a
  policy's classes aren't the traffic's.

**The figures:**
- Vehicles delayed are a sixtieth of the hour's traffic for each closed minute, by the hour and kind
  of day that the calendar gives it. The sum is exact, and is then rounded to the nearest vehicle.
- The closures are the unbroken runs of the comparison's closed minutes, each listed once and in order.
- The list marks a closure *may be longer* exactly when it borders on unknown time or an end of the
  study, with `short_gap_minutes` taken as 0.
- The *longest* is the longest of the closures, or the first if several tie. The comparison marks it
  *may be longer* exactly when it borders on unknown time or an end of the study, or when there's a
  longer stretch with no open minute. Those stretches are measured as if `short_gap_minutes` were 0.
- The time with the ferry is the number of minutes in which both were closed.

**The years and their mean:**
- The years' open, closed and unknown minutes, and their closures, add up exactly to the comparison's.
  Each year has just the minutes that fall in it, and the closures that start in it.
- All rows on one basis average the very same years, and never a part or thin one. Those are all of
  the bridge's good years, or for `shared` all that are good for the ferry too.
- Lowering a wind limit never reduces the closed time of any year or of the mean year, and never
  changes a year's cover. Nor does a longer calm period.
- Cover and days hit follow the rules under [Each year](#each-year).
- Each mean is the exact sum of its years' figures, divided and rounded once. That it starts from the
  right figures is proved for closed time, unknown time, closures and days hit, and only tested for the rest.
- The worst year is the first of those with the most closed time.

## What's only tested
- Reading the files, and main's passing them and `record_minutes` on to the library. That includes
  rounding speeds, refusing offsets behind UTC, and that each line of a table is a row of its own.
- That the years answer, and don't panic, wherever a study starts and ends.
- When the study's days start and end, and which clock hour, season, kind of day and rush hour each
  minute has. That includes the plan's `rush_hours` and `extra_holidays`. Of the calendar, it's only
  proved that its hours, its days and its years each cover the study with no gap or overlap.
- When a year starts, its name and whether it's whole.
- A single year's vehicles delayed and time in rush, and so their means too.
- That the mean has every row, in order.
- The order of the outcomes, and which record or class a refusal names.
- The printed reports, including *percent closed*, and adding up the seasons for *in rush*.

The comparison, the seasons and the closures are compared with a minute-by-minute model
(src/model.tests), by running the command on generated two-day studies. The years and their mean are
compared with an hourly one (src/year_model.tests), on studies of up to four years. Closures,
readings, delays and the ferry have models of their own. Tests check the three tables above, and
test/run.sh puts fifty years of records through the built program.

## What's checked at run time
The ranges of speeds, limits, directions, traffic and dates are checked as they're read. A caller of
the library that puts 99 m/s in a `Record` gets a panic, and can ask `RecordedSpeed.of` first.

From the records to a crossing's timeline and its tallies, it's proved that no sum overflows and no
index is out of range, for any values that the types accept. Elsewhere (the readers, the calendar,
the losses, the years, the means and the reports) those are checked where they aren't proved, and so
is each `require`, such as that a tally stays inside its timeline. The proofs don't rule out a panic
from those checks.
