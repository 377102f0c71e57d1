# Notes

## Open questions
None.

## Rules that must always hold
1. The bridge never reopens until the full calm period has passed. A short gap counts towards that
   period, but never cuts it short.
2. Open, closed and unknown minutes add up exactly to the study period for each vehicle class. Cutting
   them by season and rush hour, or by year, loses no minute and counts none twice, wherever the study
   starts and ends. The years' closures add up to the comparison's too.
3. Lowering a wind limit never reduces the closed time of the study, of any year or of the mean year.
4. The bridge is closed whenever the wind is at or above the limit, and never without such a wind. A
   recorded speed of 99 m/s or more never closes it.
5. Missing weather is never counted as an open bridge, even in a short gap. No minute outside the
   ferry's period counts as open or closed for the ferry.
6. When *may be longer* says no, nothing that happened in any gap could make that untrue. In the list
   of closures, that closure couldn't have been longer. In the comparison, no closure within the study
   could have been longer than the longest.
7. All rows on one basis average the very same years, and never a part or thin one.
8. With `short_gap_minutes` at 0, or without it, no gap is short. Raising it never adds unknown time,
   and never changes a year's cover.
9. Each line of a table is a row of its own, unless it's blank or the file is refused.

## Other rules
These are the ones that neither SPEC.md nor README.md gives.

### Wind
- A record has one speed, either mean wind or gusts, whichever the limits are set for.
- Records may be in any order or repeated. Two for one minute are compared after their speeds are
  rounded.
- Records from before the study decide how it starts. Without them, its first calm period is unknown
  unless the wind closes the bridge.
- A recorded speed that's negative, however slightly, is refused, and so is a direction outside 0 to
  360, since those are loggers' codes for missing data. 360 degrees is north.

### Reading the inputs
- A limit outside 0 to 120 m/s or with more than two decimals is refused. So is a sector's edge that
  isn't a whole degree, and traffic above a million vehicles an hour.
- Times have to be on whole minutes, and a study's years from 1 to 9998. A calm period or a record
  lasts at most 10,000 years, which is `period.forever` in the library.
- In a table, a point is always a decimal mark, and so is a comma unless commas separate the cells. In
  a direction or in traffic, digits after the second decimal are dropped.
- Traffic that could have a mark between its thousands is refused: `1.200` unless commas separate the
  cells, and `1,200` unless semicolons do.
- A line break in a cell is an LF or a CR, even a CR by itself.
- A plan that gives a class or a field twice is refused. So is an option that's given twice, which
  means that the ferry's cancellations have to be in one file.

### The calendar
- Public holidays are today's, in every year. Christmas Eve and New Year's Eve aren't among them.
- The hour that's repeated when the clocks go back has its traffic twice. A season's share on record
  also goes by the minutes that really passed, so summer time takes an hour from spring and gives it
  to autumn.
- A year's name has no leading zeros, so a study from the year 1 may start in `0/1`.

### The ferry
- A cancellation is a stretch of time without service, from the cancelled departure to the next one
  that sailed. Those that overlap or touch are one closure.
- The ferry has the bridge's traffic, and its cancellations stop every class.
- A cancellation that reaches outside `ferry_period` isn't refused.
- A ferry log with no cancellations still gives `shared` rows.

### The figures
- Nobody stays at home or drives around a closure, and queues clear at once.
- Vehicles delayed and percent closed round a half up, and only in each printed figure. So the
  seasons' vehicles may not add up exactly to the total, and their mean may differ from the mean of
  the years' printed figures.
- With no closure on record, *longest* and *may be longer* are blank, however much time is unknown.
