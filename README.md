# Bridge Wind Closure Hours

This program estimates how often wind would shut a planned floating bridge in Norway. You give it
years of wind records, the hourly traffic and one or more closure policies. A policy sets a wind limit
for each class of vehicle, and a calm period that has to pass before the bridge reopens. The program
counts the hours and the vehicles that each policy would have cost, and sets them beside the
cancellations of the existing ferry. It's a library, with a small command that drives it.

For fifty years of ten-minute records, with three classes and ten policies, the comparison takes a
little over a second and 270 MB. The report of each year takes about two seconds, and that of the mean
year up to three.

## Running it
The folder example/ has a made-up week of windy weather. These commands build the program, and compare
two policies and the ferry over that week:

    stet build
    tmp/main example/plan.json example/wind.csv example/traffic.csv --ferry example/ferry.csv

```
class  crossing             open  closed  unknown  percent closed  vehicles delayed  in rush  with ferry  closures  longest  may be longer
car    bridge (cautious)  156:00    8:00     4:00            4.88              1705     2:00        5:00         1     8:00  no
car    bridge (relaxed)   162:20    2:20     3:20            1.42               777     2:00        2:20         1     2:20  yes
car    ferry              161:00    7:00     0:00            4.17              1223     2:00        7:00         2     5:30  no
truck  bridge (cautious)  146:00   19:00     3:00           11.52               568     4:00        5:30         2    13:00  no
truck  bridge (relaxed)   157:20    7:20     3:20            4.45               219     2:00        5:00         1     7:20  no
truck  ferry              161:00    7:00     0:00            4.17               162     2:00        7:00         2     5:30  no
```

Each row is for one vehicle class on one crossing, and times are in hours and minutes.
- *Open*, *closed* and *unknown* add up to the whole study. Time is unknown where gaps in the records
  leave it undecided.
- *Percent closed* is a share of the known time, and not of the whole study.
- *Vehicles delayed* are those that would have arrived in a closed minute, with each hour's traffic
  spread evenly. Unknown time delays none.
- *In rush* is the closed time in rush hour.
- *With ferry* is the time that's known to be closed on both the bridge and the ferry.
- *Closures* counts the unbroken stretches of closed time, so unknown time splits one in two. The
  *longest* is the longest of them, or the first if several tie.
- *May be longer* warns that missing records [could hide a longer one](#may-be-longer).

You can leave out `--ferry`, and choose [another report](#the-other-reports) with `--report`. With
`--csv`, any report is printed as CSV, with times in minutes.

The exit code is 1 for a mistake in a file, 2 for a wrong command line or a file that can't be read,
and 3 if output was lost. A pipe that's closed early, as by `head`, ends the command quietly with 141.

## The inputs
### The plan
The plan is a JSON file, such as [example/plan.json](example/plan.json).

| Field | Meaning |
|-|-|
| `period` | The study's `first_day` and `last_day`, both included, in Norwegian time |
| `record_minutes` | How long a wind record stands, unless the next comes sooner |
| `rush_hours` | The rush hours of a workday, where 7 is 07:00 to 08:00 |
| `extra_holidays` | Optional dates with holiday traffic, besides weekends and Norway's public holidays |
| `ferry_period` | Optional days that the ferry's log covers, if they aren't the study's. Nothing outside them counts |
| `year_first_month` | Optional month in which a year starts, as a whole number from 1 to 12. The default is 1 |
| `min_recorded_percent` | Optional share of each season that a good year has on record, as a whole number from 1 to 100. The default is 90 |
| `short_gap_minutes` | Optional length of the longest gap in the wind records that doesn't start the calm period again, under any policy. It's a whole number from 0 to 180, and the default is 0. See [Short gaps](#short-gaps) |
| `policies` | Each has a `name`, the `calm_minutes` needed before reopening, and limits for all `classes` |

Each policy needs a name of its own, and has to list just the classes that the traffic has.

A class has a `limit` in m/s, and may have `sectors` whose own limits replace it. A sector runs
clockwise from `from` degrees up to but not including `to`. Where sectors overlap, the lowest applies.
Edges are whole degrees. Round one such as 22.5 up, which gives the same answer for records in whole
degrees. If `from` comes to 360, write 0.

### The tables
The wind, the traffic and the ferry's log are CSV files with a header.

| Table | Columns |
|-|-|
| Wind | `time`, `speed` in m/s, and the `direction` that it blows from. Leave a missing value empty |
| Traffic | `class`, `hour` from 0 to 23, and that hour's vehicles on a `workday` and a `holiday` |
| Ferry | `from` and `to` of each cancellation |

Cells may be separated by commas, semicolons, tabs or bars, and other columns are ignored. A file that
isn't UTF-8 is read as Latin-1, which gets Excel's æ, ø and å right.

Each line that isn't blank is a row of its own. A cell may be quoted, but one that holds a line break
is refused, even in the header or an ignored column. The refusal names the line on which its row
starts. The usual cause is a stray quote, such as a ditto mark, which would swallow the rows below it.

Times need an offset, as in `2024-01-31T07:10Z` or `2024-01-31T08:10+01:00`. An offset behind UTC is
refused, since a stretch of time such as `07:00-07:10` looks like one.

Each recorded speed is rounded once, to the nearest hundredth and a half up, so `20.799999237060547`
and `20.795` both reach a limit of 20.8, and `20.79499` doesn't. A speed that rounds to 99 m/s or more
is refused, since loggers write 99 or 99.9 for a missing one.

## When a crossing is closed
A wind record stands from its own time for `record_minutes`, or until the next record if that comes
sooner. A *gap* is an unbroken run of minutes in which no record with a speed stands, whether rows are
absent or their speed is empty.

- The bridge is **closed** while the recorded wind is at or above the class's limit, and for the calm
  period after that, even if a gap begins meanwhile.
- It's **open** when the recorded wind is below the limit, and has been so for the whole calm period,
  apart from any [short gaps](#short-gaps).
- Otherwise it's **unknown**. So after a longer gap, it isn't open until a full calm period has passed.

A record with no direction closes the bridge if it reaches every direction's limit, and is calm if
it's below them all. Otherwise it's undecided, and has the same effect as a gap that isn't short.

Within its period, the ferry is closed during a cancellation and otherwise open. Outside that period
it's unknown, even in a listed cancellation.

## The other reports
`--report seasons` cuts the totals by season and rush hour. Winter is December to February, and each
later season is the next three months. `--report closures` lists every closure.

### Each year
`--report years` has a row for each class, crossing and year that the study touches. The folder
example/years/ has three made-up years with four storms, and a ferry log that starts in July 2022. To
keep it small, its plan lets each wind record stand until the next.

    tmp/main example/years/plan.json example/years/wind.csv example/years/traffic.csv --ferry example/years/ferry.csv --report years

```
class  crossing    year  cover     open  closed  unknown  percent closed  vehicles delayed  in rush  closures  days hit
car    bridge (a)  2021  good   8748:00   12:00     0:00            0.14               720     2:00         2         2
car    bridge (a)  2022  good   8753:00    7:00     0:00            0.08               330     0:00         1         2
car    bridge (a)  2023  good   8758:00    2:00     0:00            0.02               120     2:00         1         1
car    ferry       2021  thin      0:00    0:00  8760:00               -                 0     0:00         0         0
car    ferry       2022  thin   4417:00    0:00  4343:00            0.00                 0     0:00         0         0
car    ferry       2023  good   8752:00    8:00     0:00            0.09               420     2:00         2         3
```

A year starts at midnight, Norwegian time, on the first day of the plan's `year_first_month`. Set that
to 7 to keep each winter whole, in a year that's named like `2023/2024`.

The figures are for the study's minutes in that year. Wind records and calm periods run on into the
next year. A closure's minutes go to the years that they fall in, but it's counted among *closures*
once, in the year of its first minute in the study. So a year can have closed time and no closures.
*Days hit* are the Norwegian calendar days with at least one closed minute.

*Cover* says whether a year can be trusted:
- It's `part` if any minute of the year is outside the study.
- Otherwise it's `thin` if any season has less than `min_recorded_percent` of its minutes on record. A
  season is its months within that year, so 2023's winter is January, February and December 2023.
- Otherwise it's `good`.

For the bridge, a minute is on record when a wind record with a speed stands in it, with or without a
direction, and whatever the policy or the class. So a good year can still have much *unknown* time.
For the ferry, a minute is on record within the ferry's period.

### The mean year
`--report mean` averages the good years.

    tmp/main example/years/plan.json example/years/wind.csv example/years/traffic.csv --ferry example/years/ferry.csv --report mean

```
class  crossing    basis   years  closed  unknown  vehicles delayed  in rush  closures  days hit  worst year  worst closed
car    bridge (a)  wind        3    7:00     0:00               390     1:20      1.33      1.67  2021               12:00
car    bridge (a)  shared      1    2:00     0:00               120     2:00      1.00      1.00  2023                2:00
car    ferry       shared      1    8:00     0:00               420     2:00      2.00      3.00  2023                8:00
```

The basis `wind` is the bridge's good years. With a ferry log, `shared` is the years that are good for
both, so compare the ferry with the bridge's `shared` rows. *Years* is how many there are. If there
are none, as in a study of one week, the rest of the row is blank.

Each mean is an exact sum, divided by that number and rounded once, a half up. Nothing is scaled up
for unknown time, so look at that column too. The *worst year* is the one with the most closed time,
or the earliest of those, and *worst closed* is that time.

## Missing records
### Short gaps
**Many short gaps make *percent closed* too high,** since each turns a whole calm period of open time
unknown, but hardly any closed time. To avoid that, set the plan's `short_gap_minutes`. A gap that
lasts at most that long then counts towards the calm period, and doesn't start it again. At 10, one
lost ten-minute record on a quiet day costs ten unknown minutes, and not 130 with a two-hour calm period.
- A gap is measured whole, even outside the study, and is only short if it lies between two records
  with a speed. A record that just lacks a direction is no part of one.
- The gap's own minutes are never open, and they still count against a year's cover.
- A wait that began before the gap runs to its end, whether it's for a gale, a longer gap or an
  undecided record. So the field only turns unknown time into open time, and closed time stays as it is.
- A short gap may fill a whole calm period.

### May be longer
Two reports have a column with this name.
- In the list of closures, it's about that one closure. It says yes if the closure borders on unknown
  time or on an end of the study.
- In the comparison, it's about the longest. It says yes in the same cases, and also if any stretch of
  the study with no open minute is longer, even a wholly unknown one.

Both are as they would be with `short_gap_minutes` at 0, since a gale in a short gap would have closed
the bridge for a calm period too.

## What to watch for
- **A ferry log that's shorter than the study isn't scaled.** The ferry's hours and vehicles delayed,
  and *with ferry*, then cover less time than the bridge's figures, so the ferry looks better than it
  was. For a fair comparison, use the `shared` rows of [the mean year](#the-mean-year).
- **Without `ferry_period`, years that were never logged count as free of cancellations.** Set it
  whenever the log covers less than the study.
- **Records whose interval changed are best studied one period at a time.** The plan has one
  `record_minutes`. If it's too short, the older records leave gaps, and if it's too long, lost rows
  among the newer ones go unnoticed.
- **Traffic of `1.200` between commas, or `1,200` between semicolons, is 1.2.** Write 1200 with no mark.
- **A file that's cut off in its last cell may go unnoticed,** as when a direction of 270 becomes 27.
- **A stretch of time that ends at midnight, such as `23:50-00:00`, is read as one time,** since
  `-00:00` is UTC.

## What's proved
A proof holds for every input, where a test tries only some. These proofs start once the files have
been read, and end at the figures before they're printed. They take the calendar's days, hours,
seasons and years as given. Reading, printing and the calendar are [only tested](#whats-only-tested).

**The study group's three rules hold for any records, limits and calm period.**
- The bridge never reopens until the full calm period has passed. A short gap counts towards that
  period and can fill all of it, but no gap reopens the bridge within the calm period after a recorded
  wind at the limit.
- Open, closed and unknown minutes add up exactly to the study period. Each minute is counted once,
  under its own season, and in rush hour or outside it.
- Lowering a wind limit, general or in a sector, never reduces a class's closed time, its vehicles
  delayed or its longest closure. It never reduces the closed time of any year or of the mean year
  either. The same goes for a longer calm period.

**Each minute is judged as this page says.**
- The bridge and the ferry are closed, open or unknown exactly as under
  [When a crossing is closed](#when-a-crossing-is-closed). So a minute with no recorded wind is never
  open, and a speed of 99 m/s or more never closes the bridge.
- Every class is measured under every policy and on any ferry, and there are no other results. Each
  uses the plan's own limits, calm period, short gaps and ferry period, and the class's own traffic.
- Once the files are read, a study is refused in just three cases: two wind records disagree about one
  minute, two policies have one name, or a policy's classes aren't the traffic's.

**Missing records don't mislead.**
- If the comparison's *may be longer* says no, nothing that happened in the gaps could have made a
  longer closure within the study, on the bridge or the ferry. That allows for a gale in any gap, short
  or long, and the calm period after it.
- If the list says no of one of the bridge's closures, it starts and ends in the same minutes whatever
  the wind did in any gap.
- Both say yes in just the cases under [May be longer](#may-be-longer).
- The gaps that count as short are just those under [Short gaps](#short-gaps), and with 0 there are none.
- Raising `short_gap_minutes` only turns unknown minutes into open ones. It never adds unknown time or
  changes the closed time, in the study or in any year.

**The comparison's figures follow from its minutes.**
- Each closed minute delays a sixtieth of that hour's traffic, for that kind of day. The sum is exact,
  and is then rounded to the nearest vehicle.
- The list has every closure once and in order, and the *longest* is the first of the longest.
- *With ferry* is the number of minutes in which both crossings were closed.

**The years agree with the comparison, and their mean is fair.**
- The years' open, closed and unknown minutes, and their closures, add up exactly to the comparison's.
  Each year has just the minutes that fall in it, and the closures that start in it.
- Cover and days hit follow the rules under [Each year](#each-year). Neither a policy nor
  `short_gap_minutes` changes a year's cover.
- All rows on one basis average the very same years, and never a part or thin one. Those are all of
  the bridge's good years, or for `shared` all that are good for the ferry too.
- Each mean is the exact sum of its years' figures, divided and rounded once. That those are the right
  figures is proved for closed time, unknown time, closures and days hit.
- The worst year is the first of those with the most closed time.

## What's only tested
- Reading the files is only tested, as is passing them and `record_minutes` on to the library. That
  includes rounding speeds, refusing offsets behind UTC, and that each line of a table is a row.
- So is the calendar: when the study's days start and end, which clock hour, season, kind of day and
  rush hour each minute has, and each year's start, its name and whether it's whole. That includes the
  plan's `rush_hours` and `extra_holidays`. It's only proved that the hours, the days and the years
  each cover the study with no gap or overlap.
- So are a single year's vehicles delayed and time in rush, and therefore their means.
- So are the printed reports, including *percent closed*, adding up the seasons for *in rush*, and the
  order of the rows.
- Only tests show that the mean has every row, which record or class a refusal names, and that the
  years don't crash wherever a study starts and ends.

The tests run the command on generated studies, and compare all five reports with slow models that
count a minute or an hour at a time. Those studies last two days, or up to four years for the years
and their mean. Other tests run the commands shown on this page, and a script puts fifty years of
records through the built program.

## What's checked at run time
The ranges of speeds, limits, directions, traffic and dates are checked as they're read.

From the records to a crossing's minutes and their counts, it's proved that no sum overflows and no
index is out of range. Elsewhere, the program checks those as it runs wherever they aren't proved, and
it also checks what each function requires of its caller. If such a check fails, the program stops
with a panic in place of giving a wrong answer. The proofs don't rule that out.

## For programmers
Only src/main.stet reads or prints. The library is called from this project only, so it isn't a
package. Build a `Study` and call `compare` or `list_closures` (src/study.stet), or pass it to
`years.compare` or `means.compare`. You can also use the steps by themselves, from a file in src/:

```stet
import ./closures { Rule }
import ./limits { Limits, Sector }
import ./period { Period }
import ./wind { Record, Wind }

test "ten minutes of westerly gale close the bridge for forty" {
  records: List<Record> = [Record { at: 0, speed: 21.5, direction: 270 }]
  limits = Limits.new(25, [Sector { from: 225, to: 315, limit: 20 }])
  hour = Period { from: 0, to: 60 }
  bridge = Rule { limits, calm_minutes: 30 }.apply(Wind.new(records, 10), hour)
  expect bridge.tally(hour).closed == 40
}
```

A caller can start or end a study at any minute, with `Calendar.during`, and a day that's cut then
counts only its minutes within the study. Putting 99 m/s in a `Record` panics, so ask
`RecordedSpeed.of` first.

| For | Read |
|-|-|
| When the bridge closes and reopens | src/closures.stet |
| Both kinds of *may be longer* | src/marks.stet |
| The proofs | src/laws.stet, src/gap_laws.stet, src/short_gap_laws.stet, src/year_laws.stet and the claims beside the code |
| The command's tests | src/main.tests, src/scenes/ and test/run.sh |
| The slow models | src/model.tests and src/year_model.tests |
| The rules that this page leaves out | [NOTES.md](NOTES.md) |

`stet prove` checks the proofs, and `stet test --scripts` runs the tests.
