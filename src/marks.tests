// These take any timeline for the ferry's. The marks on a bridge are tested beside its rule, in
// closures.tests, and in scenes/marks.tests.
import ./timeline { State, timeline_of }

test "a closure may be longer unless the crossing is open on both sides of it" {
  timeline = timeline_of([
    (1, :closed),
    (2, :open),
    (5, :closed),
    (6, :open),
    (7, :closed),
    (8, :unknown),
    (9, :closed),
    (10, :open),
    (11, :closed),
  ])
  expect closures(:ferry(timeline)).map(closure => (closure.period.from, closure.may_be_longer))
    == [(0, true), (2, false), (6, true), (8, true), (10, true)]
}

// Takes the first letter of each minute's state.
fn mark_of_longest(letters: Str) -> Bool? {
  timeline = timeline_of(List<(Int, State)>.filled_by(letters.size, at => {
    (
      at + 1,
      State.all.first_where(state => state.name[0] == letters[at]) else panic("no such state"),
    )
  }))

  longest_may_be_longer(:ferry(timeline), timeline)
}

test "a longer stretch with no open minute counts, wherever it is" {
  expect mark_of_longest(each("uuuocco", "occouuu", "occocuco", "oucuocco")) == true
}

test "a stretch that's only as long doesn't count, and one open minute breaks it" {
  expect mark_of_longest(each("uuocco", "occocu", "occouuouu", "occocc")) == false
}

test "the longest closure may be longer at an end of the study, with no unknown minute" {
  expect mark_of_longest(each("cco", "occ", "cc", "ccocco")) == true
}
