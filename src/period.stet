// The study counts time in whole minutes, so that every total is exact.

must only panic explicitly

// A point in time, as the number of minutes since the start of 1970 in UTC. It's between the
// start of the year 0 and the end of 9999, as dates are.
pub type Minute = Int where -719_528 * 1440 <= it <= 2_932_897 * 1440

// A length of time. No two dates are further apart than `forever`.
pub const forever = 10_000 * 366 * 1440
pub type Minutes = Int where 0 <= it <= forever

// The minutes from `from` up to, but not including, `to`.
pub data Period { from: Minute, to: Minute } where from <= to

pub fn Period.minutes(self) -> Int { @to - @from }

// The parts cover `from..to` in order, with no gap and no overlap.
pub spec fn fill(parts: [Period], from: Int, to: Int) -> Bool {
  (parts.last()?.to else from) == to and every i, each in parts {
    each.from == (parts.get(i - 1)?.to else from) and from <= each.from and each.to <= to
  }
}
