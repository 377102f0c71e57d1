type Length = Int where 0 <= it <= 5

test "runs in the same state join, and an end in the past adds nothing" {
  var timeline = Timeline.new(10)
  timeline.extend(12, :closed)
  timeline.extend(11, :open)
  timeline.extend(15, :closed)
  timeline.extend(20, :open)
  expect timeline.spans
    == [Span { from: 10, to: 15, state: :closed }, Span { from: 15, to: 20, state: :open }]
}

test "a tally of any part agrees with a list of minutes" (
  runs: List<(Length, State)>,
  a: u8,
  b: u8,
) {
  var timeline = Timeline.new(0), minutes = List<State>()
  for (length, state) in runs {
    timeline.extend(timeline.to + length, state)
    minutes.grow_by(length, state)
  }

  (x, y) = (Int(a) % (minutes.size + 1), Int(b) % (minutes.size + 1))
  part = Period { from: min(x, y), to: max(x, y) }
  tally = timeline.tally(part)
  for state in State.all {
    expect tally.minutes(state) == minutes[part.from..part.to].count(each => each == state)
  }
}
