type Length = Int where 0 <= it <= 5

test "runs in the same state join, and an end in the past adds nothing" {
  var timeline = Timeline.new(10)
  timeline.extend(12, :closed)
  timeline.extend(11, :open)
  timeline.extend(15, :closed)
  timeline.extend(20, :open)
  expect timeline.spans
    == [Span { from: 10, to: 15, state: :closed }, Span { from: 15, to: 20, state: :open }]
}

test "a tally of any part agrees with a list of minutes" (
  runs: List<(Length, State)>,
  a: u8,
  b: u8,
) {
  var timeline = Timeline.new(0), minutes = List<State>()
  for (length, state) in runs {
    timeline.extend(timeline.to + length, state)
    minutes.grow_by(length, state)
  }

  (x, y) = (Int(a) % (minutes.size + 1), Int(b) % (minutes.size + 1))
  part = Period { from: min(x, y), to: max(x, y) }
  tally = timeline.tally(part)
  for state in State.all {
    expect tally.minutes(state) == minutes[part.from..part.to].count(each => each == state)
  }
}

pub fn timeline_of(runs: [(Int, State)]) -> Timeline {
  var timeline = Timeline.new(0)
  for (end, state) in runs { timeline.extend(end, state) }
  timeline
}

test "the longest closure is the first of the longest, and doesn't reach over unknown time" {
  timeline = timeline_of([(2, :closed), (3, :unknown), (6, :closed), (7, :open), (10, :closed)])
  expect timeline.longest_closure() == Period { from: 3, to: 6 }
  expect timeline_of([(5, :open), (9, :unknown)]).longest_closure() is none
}
