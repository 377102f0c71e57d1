# Reviews

## 2027-01-07, after `short_gap_minutes`
**No bug found.**

### What was tried
- All five reports against a separate minute-by-minute model, on 1,500 random studies of up to a week
  and 40 of two to three years. They had gaps at and just past the short limit, missing directions,
  overlapping sectors, shuffled and repeated records, ferry periods, Easter, clock changes from 1945 to
  2100, and years starting in various months. Every figure agreed.
- Odd times, speeds, limits, class names and values of `short_gap_minutes`. Files that were empty, cut
  short, joined together, in UTF-16, behind a link or piped in, and the list of closures as a ferry
  log. The years 1 and 9998 with the longest calm period. Nothing panicked.
- Three classes under ten policies, with 1% of the records lost and the rest shuffled. Fifty years of
  ten-minute records took up to 4 s and 245 MB, and twenty years of one-minute records 11 s and 1 GB.

### For the owner to decide
Each of these follows README.md or NOTES.md, but could mislead. The wind in 1 to 3 is ten-minute
records of 5 m/s, but for one of 25 m/s at 06:50. The limit is 20 m/s and the calm period 120 minutes.

1. **The list of closures can say "no" of a closure that may have been longer.** With
   `short_gap_minutes` at 10 and the 07:10 record lost, it lists 06:50 to 09:00 with *may be longer*
   "no". Had that record been a gale, the closure would have lasted to 09:20. The comparison says
   "yes" of the same closure, and so does the list without the field. Should the list say "yes" too?
2. **A whole calm period can pass with no record.** With `short_gap_minutes` at 120 and nothing from
   07:00 to 09:00, the bridge opens on the first calm record, at 09:00, and the day has no unknown
   time. Is that "the full calm period"? Or should a gap be short only if it's shorter than that period?
3. **The ticket's "no calm period to wait out" isn't followed just after a gale.** In case 1 the
   ticket's words would open the bridge at 07:20, and the program waits until 09:00, as SPEC.md's rule
   asks. The same goes for a gap just after an undecided record. NOTES.md has these as open questions.
4. **A broken wind vane lowers the mean year.** With a limit of 25 m/s, or 20 from the west, give 2022
   and 2023 each two days of 22 m/s from the west, but leave out 2023's direction. Both years are
   `good`, and the mean has 25:00 closed and 25:00 unknown, where 50:00 was closed. Should undecided
   wind count against a year's cover?
5. **Forgetting `ferry_period` flatters the ferry, with no warning.** In a study of 2022 and 2023, a log
   kept only in 2023 makes 2022 a `good` year with no cancellations. That halves the ferry's `shared`
   mean, from 10:00 to 5:00. Should `--ferry` require the field?
6. **A mark between thousands can still be read as a decimal mark.** Traffic of `1.200` between commas,
   or `1,200` between semicolons, is 1.2 vehicles an hour. Should three decimals always be refused?
7. **Two kinds of damage are still valid CSV, and so go unnoticed.** A wind file cut off inside its last
   cell reads the direction 270 as 27. And a bare `"` as a ditto mark in an ignored column, on two rows
   running, makes the second row part of the first one's cell: a ferry log of three one-hour
   cancellations gave 2:00 closed. Should a cell that spans lines be refused?
