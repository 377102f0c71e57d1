# Reviews

## 2027-01-07, after `short_gap_minutes`
**No bug found.**

### What was tried
- All five reports against a separate minute-by-minute model, on 1,500 random studies of up to a week
  and 40 of two to three years. They had gaps at and just past the short limit, missing directions,
  overlapping sectors, shuffled and repeated records, ferry periods, Easter, clock changes from 1945 to
  2100, and years starting in various months. Every figure agreed.
- Odd times, speeds, limits, class names and values of `short_gap_minutes`. Files that were empty, cut
  short, joined together, in UTF-16, behind a link or piped in, and the list of closures as a ferry
  log. The years 1 and 9998 with the longest calm period. Nothing panicked.
- Three classes under ten policies, with 1% of the records lost and the rest shuffled. Fifty years of
  ten-minute records took up to 4 s and 245 MB, and twenty years of one-minute records 11 s and 1 GB.

### For the owner to decide
Each of these follows README.md or NOTES.md, but could mislead. The wind in 1 to 3 is ten-minute
records of 5 m/s, but for one of 25 m/s at 06:50. The limit is 20 m/s and the calm period 120 minutes.

1. **The list of closures can say "no" of a closure that may have been longer.** With
   `short_gap_minutes` at 10 and the 07:10 record lost, it lists 06:50 to 09:00 with *may be longer*
   "no". Had that record been a gale, the closure would have lasted to 09:20. The comparison says
   "yes" of the same closure, and so does the list without the field. Should the list say "yes" too?
2. **A whole calm period can pass with no record.** With `short_gap_minutes` at 120 and nothing from
   07:00 to 09:00, the bridge opens on the first calm record, at 09:00, and the day has no unknown
   time. Is that "the full calm period"? Or should a gap be short only if it's shorter than that period?
3. **The ticket's "no calm period to wait out" isn't followed just after a gale.** In case 1 the
   ticket's words would open the bridge at 07:20, and the program waits until 09:00, as SPEC.md's rule
   asks. The same goes for a gap just after an undecided record. NOTES.md has these as open questions.
4. **A broken wind vane lowers the mean year.** With a limit of 25 m/s, or 20 from the west, give 2022
   and 2023 each two days of 22 m/s from the west, but leave out 2023's direction. Both years are
   `good`, and the mean has 25:00 closed and 25:00 unknown, where 50:00 was closed. Should undecided
   wind count against a year's cover?
5. **Forgetting `ferry_period` flatters the ferry, with no warning.** In a study of 2022 and 2023, a log
   kept only in 2023 makes 2022 a `good` year with no cancellations. That halves the ferry's `shared`
   mean, from 10:00 to 5:00. Should `--ferry` require the field?
6. **A mark between thousands can still be read as a decimal mark.** Traffic of `1.200` between commas,
   or `1,200` between semicolons, is 1.2 vehicles an hour. Should three decimals always be refused?
7. **Two kinds of damage are still valid CSV, and so go unnoticed.** A wind file cut off inside its last
   cell reads the direction 270 as 27. And a bare `"` as a ditto mark in an ignored column, on two rows
   running, makes the second row part of the first one's cell: a ferry log of three one-hour
   cancellations gave 2:00 closed. Should a cell that spans lines be refused?

## 2027-01-07, a second review
**One bug, which only a caller of the library can meet.** None was found in the command.

### The bug
**`years.compare` panics on a study that doesn't end at midnight.** Say the logger was taken down at
noon on the last day, and the caller ends the study there. `Calendar.during` is public, and takes any
part of the study. This goes in src/years.tests:

```stet
test "a study may end at noon" {
  whole = study_of("2023-01-01", "2024-12-31", [
    ("2023-01-10T06:00+01:00", 25),
    ("2023-01-10T08:00+01:00", 5),
  ])
  all = whole.calendar.period
  cut = whole.calendar.during(Period { from: all.from, to: all.to - 720 })
  expect compare(Study { ..whole, calendar: cut })[0].years.map(year => year.cover) == [:good, :part]
}
```

- **The right answer** is a `good` 2023 with 2:00 closed, and a `part` 2024. README.md says to build a
  `Study` and pass it to `years.compare`, and rule 10 has the years add up to the comparison.
  `Study.compare` and `means.compare` both answer for this study, and `years.compare` does for one that
  *starts* in the middle of a day.
- **The program** panics at src/years.stet:148, with
  `Timeline.tally: require @from <= part.from and part.to <= @to`.

### What was tried
- The library, with calendars cut at odd minutes, an empty one, and no policies or classes.
- Norwegian time on each day from 1890 to 2040, against another copy of the zone, and the days off from
  1900 to 2400, against another formula for Easter. All agreed.
- 300 random studies across clock changes and the new year. Cutting one in two kept its minutes, and
  turning the compass or writing its times with other offsets changed nothing.
- Other forms of time, line endings, rows of units or comments, odd policy names, limits such as `2e1`,
  sectors that end at north, and wrong command lines. A pipe that stalled for 75 s, and a wind file
  that was replaced during 300 runs, gave only whole answers.
- Twenty years of ten-minute records, with 200,000 cancellations. 200 policies for three classes took
  up to 25 s and 1 GB, and a list of 2.7 million closures 3 s and 1.9 GB. A study of all the years from
  1 to 9998 took 21 s and 2.9 GB. Repeated records, 100 classes and 360 sectors were no trouble.

### For the owner to decide
These go on from the seven above, which are still open. Each follows README.md or NOTES.md.

8. **No `record_minutes` suits a station that went from hourly to ten-minute records.** Take hourly
   records in 2022 and ten-minute ones in 2023, an hour of gale in each year, and a calm period of 60
   minutes. At 10, 2022 is `thin`, has no open minute and is 100.00 percent closed. At 60 both years
   are right, but five absent ten-minute rows in a run then count as 50 open minutes, with no warning.
   Should the plan be able to give `record_minutes` by period?
9. **Rounding noise can hide a wind that's exactly at the limit.** A tool that keeps speeds as 32-bit
   floats may write 20.8 as `20.799999237060547`, which is read as 20.79. With a limit of 20.8, an
   hour of it gives 0:00 closed, where `20.8` gives 1:00. Should speeds be rounded, and not cut?
10. ***With ferry* is 0:00 when nothing is known of the ferry.** With a `ferry_period` wholly outside
    the study, a bridge that closed has 0:00 there, as if the ferry had sailed through every closure.
    Should it be blank, as it is without a log?
11. **A stretch of local time is read as a time with an offset.** `2024-01-10 07:00-07:10` is taken to
    be 7:10 behind UTC, so its gale closes the bridge at 15:10. Should offsets behind UTC, which
    Norway never has, be refused?

## Since those reviews
The owner has settled all eleven questions. The panic is fixed, and so are 1, 9, 11 and the ditto marks
in 7. The rest stay as built, and README.md gives their rules and limits.
