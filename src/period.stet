// The study counts time in whole minutes, so that every total is exact.

must only panic explicitly

// A point in time, as the number of minutes since the start of 1970 in UTC. It's between the
// start of the year 0 and the end of 9999, as dates are.
pub type Minute = Int where -719_528 * 1440 <= it <= 2_932_897 * 1440

// A length of time. No two dates are further apart than `forever`.
pub const forever = 10_000 * 366 * 1440
pub type Minutes = Int where 0 <= it <= forever

// The minutes from `from` up to, but not including, `to`.
pub data Period { from: Minute, to: Minute } where from <= to

pub fn Period.minutes(self) -> Int { @to - @from }
