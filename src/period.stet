// The study counts time in whole minutes, so that every total is exact.

must only panic explicitly

// A point in time, as the number of minutes since the start of 1970 in UTC.
pub type Minute = Int

// The minutes from `from` up to, but not including, `to`.
pub data Period { from: Minute, to: Minute } where from <= to

pub fn Period.minutes(self) -> Int { @to - @from }
