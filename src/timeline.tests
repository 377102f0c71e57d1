type Length = Int where 0 <= it <= 5

test "runs in the same state join, and an end in the past adds nothing" {
  var timeline = Timeline.new(10)
  timeline.extend(12, :closed)
  timeline.extend(11, :open)
  timeline.extend(15, :closed)
  timeline.extend(20, :open)
  expect timeline.spans
    == [Span { from: 10, to: 15, state: :closed }, Span { from: 15, to: 20, state: :open }]
}

test "a tally of any part agrees with a list of minutes" (
  runs: List<(Length, State)>,
  a: u8,
  b: u8,
) {
  var timeline = Timeline.new(0), minutes = List<State>()
  for (length, state) in runs {
    timeline.extend(timeline.to + length, state)
    minutes.grow_by(length, state)
  }

  (x, y) = (Int(a) % (minutes.size + 1), Int(b) % (minutes.size + 1))
  part = Period { from: min(x, y), to: max(x, y) }
  tally = timeline.tally(part)
  for state in State.all {
    expect tally.minutes(state) == minutes[part.from..part.to].count(each => each == state)
  }
}

fn timeline_of(runs: [(Int, State)]) -> Timeline {
  var timeline = Timeline.new(0)
  for (end, state) in runs { timeline.extend(end, state) }
  timeline
}

test "a closure may be longer unless the crossing is open on both sides of it" {
  timeline = timeline_of([
    (1, :closed),
    (2, :open),
    (5, :closed),
    (6, :open),
    (7, :closed),
    (8, :unknown),
    (9, :closed),
    (10, :open),
    (11, :closed),
  ])
  expect timeline.closures().map(closure => (closure.period.from, closure.may_be_longer))
    == [(0, true), (2, false), (6, true), (8, true), (10, true)]
}

test "the longest closure is the first of the longest, and doesn't reach over unknown time" {
  timeline = timeline_of([(2, :closed), (3, :unknown), (6, :closed), (7, :open), (10, :closed)])
  expect timeline.longest_closure()?.period == Period { from: 3, to: 6 }
  expect timeline_of([(5, :open), (9, :unknown)]).longest_closure() is none
}

// Takes the first letter of each minute's state.
fn longest_may_be_longer(letters: Str) -> Bool? {
  timeline = timeline_of(List<(Int, State)>.filled_by(letters.size, at => {
    (
      at + 1,
      State.all.first_where(state => state.name[0] == letters[at]) else panic("no such state"),
    )
  }))

  timeline.longest_closure().map(longest => timeline.may_have_longer_than(longest))
}

test "a longer stretch with no open minute counts, wherever it is" {
  expect longest_may_be_longer(each("uuuocco", "occouuu", "occocuco", "oucuocco")) == true
}

test "a stretch that's only as long doesn't count, and one open minute breaks it" {
  expect longest_may_be_longer(each("uuocco", "occocu", "occouuouu", "occocc")) == false
}

test "the longest closure may be longer at an end of the study, with no unknown minute" {
  expect longest_may_be_longer(each("cco", "occ", "cc", "ccocco")) == true
}
