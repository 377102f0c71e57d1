# Notes

## Open questions
None.

## Rules that must always hold
1. The bridge never reopens until the full calm period has passed. A short gap counts towards that
   period, but never cuts it short.
2. Open, closed and unknown minutes add up exactly to the study period for each vehicle class.
3. Lowering a wind limit never reduces the closed time.
4. The bridge is closed whenever the wind is at the limit, and never without such a wind.
5. Missing weather is never counted as an open bridge, even in a short gap.
6. Cutting by season and rush hour loses no closed minute and counts none twice.
7. A recorded speed of 99 m/s or more never closes the bridge.
8. When the comparison says that the longest closure can't be longer, nothing that happened in the
   unknown time could have made a longer one within the study.
9. No minute outside the ferry's period counts as open or closed for the ferry.
10. Wherever a study starts and ends, its years' open, closed and unknown minutes, and their
    closures, add up exactly to the comparison's.
11. All rows on one basis average the very same years, and never a part or thin one.
12. Lowering a wind limit never reduces the closed time of any year, or of the mean year.
13. With `short_gap_minutes` at 0, or without it, no gap is short.
14. Raising `short_gap_minutes` never adds unknown time.
15. `short_gap_minutes` never changes a year's cover.
16. When the list says that a closure can't be longer, no wind in any gap could have made it longer.
17. Each line of a table is a row of its own, unless it's blank or the file is refused.

## Other rules
- Wind exactly at the limit closes the bridge.
- Around a gap in the records, a minute is closed or open only if it would be so whatever the wind did
  in the gap. Otherwise it's unknown. So a calm period that's running stays closed into a gap, and
  after a gap the bridge is unknown until a full calm period is on record. The one exception is that
  a short gap starts no wait of its own.
- A short gap is an unbroken run of minutes in which no record with a speed stands, that lies between
  two records with a speed, and that lasts at most `short_gap_minutes`. It's measured whole, even
  outside the study. Its own minutes are closed or unknown, as in any gap.
- So a minute is open when it has a calm record, and each minute of the calm period before it has one
  too or is in a short gap.
- A record has one speed, either mean wind or gusts, whichever the limits are set for.
- A wind record applies from its time onward, as it would for an operator who has just received it.
- Records may be in any order or repeated, but two that disagree about one minute are refused.
  Their speeds are compared after rounding.
- Records from before the study decide how it starts. Without them, its first calm period is unknown
  unless the wind closes the bridge.
- A record with no direction closes the bridge if it reaches every direction's limit, is calm if it's
  below them all, and is otherwise a gap, but never a short one. A record with no speed is a gap.
- A recorded speed that's negative, however slightly, is refused, and so is a direction outside 0 to
  360, since those are loggers' codes for missing data. 360 degrees is north.
- A sector's edges are whole degrees, and one such as 22.5 is refused.
- A limit outside 0 to 120 m/s is refused. So is traffic above a million vehicles an hour.
- Times have to be on whole minutes, and a study's years from 1 to 9998. A calm period or a record
  lasts at most 10,000 years, which is `period.forever` in the library.
- In a direction or in traffic, digits after the second decimal are dropped. In a table, a point is
  always a decimal mark, and so is a comma unless commas separate the cells. A limit with more than
  two decimals is refused.
- A line break in a cell is an LF or a CR, even a CR by itself.
- Traffic that could have a mark between its thousands is refused: `1.200` unless commas separate the
  cells, and `1,200` unless semicolons do.
- Winter is December to February, and each later season is the next three months.
- Public holidays are today's, in every year. Christmas Eve and New Year's Eve aren't among them.
- The hour that's repeated when the clocks go back has its traffic twice.
- The vehicles delayed are those that would have arrived in a closed minute, with each hour's traffic
  spread evenly. Nobody stays at home or drives around, and queues clear at once.
- *Percent closed* is a share of the known time, and not of the whole study.
- Unknown time delays no vehicles, and it splits a closure in two.
- Vehicles delayed are rounded only in each printed figure, so the seasons' may not add up exactly to
  the total.
- A cancellation is a stretch of time without service, from the cancelled departure to the next one
  that sailed.
- A ferry log that's shorter than the study isn't scaled in any report.
- The ferry has the bridge's traffic, and its cancellations stop every class. Those that overlap or
  touch are one closure. Outside `ferry_period` it's unknown, even in a listed cancellation, so one
  that crosses an end of that period counts only for the part inside. Such a log isn't refused.
- Every policy has to name just the classes that the traffic has.
- A plan that gives a class or a field twice is refused.
- Of several closures that are equally long, the first is reported as the longest.
- With no closure on record, *longest* and *may be longer* are blank, however much time is unknown.
- Vehicles delayed and percent closed round a half up.
- A year starts at midnight, Norwegian time, on the first day of `year_first_month`. Its name has no
  leading zeros, so a study from the year 1 may start in `0/1`.
- A closure's minutes go to the years that they fall in, but it's counted once, in the year of its
  first minute in the study. So a year can have closed time and no closures.
- A year is `part` if any minute of it is outside the study, and otherwise `thin` if any season's
  months in it have less than `min_recorded_percent` of their minutes on record. Those are the minutes
  that really passed, so summer time takes an hour from spring and gives it to autumn.
- The bridge's cover depends on the wind records alone, and never on a policy or a class.
- A mean is the exact sum over its years, divided by their number and rounded once, a half up. So the
  mean of vehicles delayed may differ from the mean of the years' printed figures.
- A ferry log with no cancellations still gives `shared` rows.
- An option that's given twice is refused, so the ferry's cancellations have to be in one file.
- The library is called from this project only, so it isn't a package.
