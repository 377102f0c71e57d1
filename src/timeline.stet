// The state of a crossing in every minute of a period, kept as runs of equal minutes.

must only panic explicitly

import ./period { Minute, Period }

part proofs/timeline

pub type State = open | closed | unknown

pub data Span { from: Minute, to: Minute, state: State } where from < to

pub type Timeline {
  pub readonly from: Minute,
  pub readonly to: Minute,
  pub readonly spans: List<Span>,
}
  // The spans cover the period in order, with no gap and no overlap.
  claim if @spans.is_empty() {
    @from == @to
  } else {
    @spans[0].from == @from and @spans[@spans.size - 1].to == @to
  }
  claim @from <= @to and every span in @spans { @from <= span.from and span.to <= @to }
  claim every i in 1..@spans.size { @spans[i - 1].to == @spans[i].from }
  claim every i in 0..@spans.size {
    every j in 0..i { @spans[j].to <= @spans[i].from }
  }

  // One closure is one span, so closures can be counted and measured.
  claim every i in 1..@spans.size { @spans[i - 1].state != @spans[i].state }

pub spec fn Timeline.state_at(self, minute: Int) -> State { state_in(@spans, minute) }

spec fn state_in(spans: [Span], minute: Int) -> State {
  last = spans.last() else return :unknown
  if last.from <= minute < last.to { last.state } else { state_in(spans[..spans.size - 1], minute) }
}

// How many of the minutes in `from..to` are in this state, counted one at a time.
pub spec fn Timeline.count(self, state: State, from: Int, to: Int) -> Int {
  claim result >= 0
  decreases max(to - from, 0)

  if to <= from {
    0
  } else {
    @count(state, from, to - 1) + Int(@state_at(to - 1) == state)
  }
}

pub fn Timeline.new(start: Minute) -> Timeline {
  claim result.from == start and result.to == start

  Timeline { from: start, to: start, spans: [] }
}

// Gives this state to the minutes from the timeline's end up to `until`, if there are any.
pub fn Timeline.extend(edit self, until: Minute, state: State) {
  claim @from == old @from and @to == max(old @to, until)
  claim every minute in @from..@to {
    @state_at(minute) == if minute < old @to { (old self).state_at(minute) } else { state }
  }

  if until <= @to { return }
  if @spans.last() is some(last) and last.state == state {
    @spans[@spans.size - 1].to = until
  } else {
    @spans.push(Span { from: @to, to: until, state })
  }

  @to = until
}

pub data Tally { open: Int = 0, closed: Int = 0, unknown: Int = 0 }

pub fn Tally.minutes(self, state: State) -> Int {
  match state {
    :open => @open
    :closed => @closed
    :unknown => @unknown
  }
}

// Counts the minutes in each state during a part of the timeline.
pub fn Timeline.tally(self, part: Period) -> Tally {
  require @from <= part.from and part.to <= @to

  claim every state: State { result.minutes(state) == @count(state, part.from, part.to) }
  claim result.open + result.closed + result.unknown == part.to - part.from

  var tally = Tally {}, now = part.from
  var at = @spans.partition_point(span => span.to <= part.from)
  while now < part.to {
    // `at` is the span that `now` is in.
    invariant if now < part.to {
      0 <= at < @spans.size and @spans[at].from <= now < @spans[at].to
    }

    // Adding a span at a time gives the same as counting single minutes.
    invariant every state: State { tally.minutes(state) == @count(state, part.from, now) }

    span = @spans[at]
    until = min(span.to, part.to)
    proof count_in_span(self, at, part.from, now, until)
    match span.state {
      :open => tally.open += until - now
      :closed => tally.closed += until - now
      :unknown => tally.unknown += until - now
    }

    now = until
    at += 1
  }

  tally
}

pub spec fn Timeline.is_closed_throughout(self, from: Int, to: Int) -> Bool {
  from < to and every minute in from..to { @state_at(minute) == :closed }
}

// A closure is an unbroken run of closed minutes that can't be made longer at either end.
pub spec fn Timeline.has_closure(self, closure: Period) -> Bool {
  @from <= closure.from
    and closure.to <= @to
    and @is_closed_throughout(closure.from, closure.to)
    and @state_at(closure.from - 1) != :closed
    and @state_at(closure.to) != :closed
}

pub fn Timeline.closures(self) -> List<Period> {
  claim every closure in result { @has_closure(closure) }

  // Each closed minute is in just one of them, and they're in order.
  claim every minute: Int {
    if @state_at(minute) == :closed {
      any closure in result { closure.from <= minute < closure.to }
    }
  }

  claim every i in 0..result.size {
    every j in 0..i { result[j].to <= result[i].from }
  }

  var closures = List<Period>()
  for index, span in @spans {
    invariant index == @spans.size or every closure in closures { closure.to <= @spans[index].from }

    if span.state != :closed { continue }
    proof states_around_span(self, index)
    closures.push(Period { from: span.from, to: span.to })
  }

  // Each closed minute is in a closed span, and the loop listed all of those.
  proof @closed_minutes_have_spans()

  closures
}

// The longest on record. Of several that are equally long, this is the first.
pub fn Timeline.longest_closure(self) -> Period? {
  claim (result is none) == every minute in @from..@to { @state_at(minute) != :closed }
  claim if result is some(longest) { @has_closure(longest) }

  // No run of closed minutes is longer, and none that's as long starts sooner.
  claim if result is some(longest) {
    every run: Period {
      if @is_closed_throughout(run.from, run.to) {
        run.to - run.from < longest.to - longest.from
          or (run.to - run.from == longest.to - longest.from and longest.from <= run.from)
      }
    }
  }

  closures = @closures()

  // Any run of closed minutes lies within one closure.
  prove every run: Period {
    if @is_closed_throughout(run.from, run.to) {
      any closure in closures { closure.from <= run.from and run.to <= closure.to }
    }
  }

  closures.min_by(closure => -closure.minutes())
}

pub spec fn Timeline.is_never_open(self, from: Int, to: Int) -> Bool {
  @from <= from and to <= @to and every minute in from..to { @state_at(minute) != :open }
}

// Whether more than this many minutes in a row are closed or unknown.
pub fn Timeline.has_stretch_not_open(self, longer_than: Size) -> Bool {
  claim result == any run: Period {
    @is_never_open(run.from, run.to) and run.to - run.from > longer_than
  }

  // The start of the latest stretch with no open minute.
  var since = @from
  for index, span in @spans {
    invariant @from <= since <= (@spans.get(index)?.from else @to)
    invariant since == @from or @state_at(since - 1) == :open
    invariant @is_never_open(since, @spans.get(index)?.from else @to)
    invariant every run: Period {
      if @is_never_open(run.from, run.to) and run.to <= (@spans.get(index)?.from else @to) {
        run.to - run.from <= longer_than
      }
    }

    proof states_around_span(self, index)
    if span.state == :open {
      since = span.to
    } else {
      stretch = Period { from: since, to: span.to }
      if stretch.minutes() > longer_than { return true }
    }
  }

  false
}

// How many of the minutes in `from..to` are closed in both timelines, counted one at a time.
pub spec fn Timeline.count_closed_with(self, other: Timeline, from: Int, to: Int) -> Int {
  range_list(from, to)
    .count(minute => @state_at(minute) == :closed and other.state_at(minute) == :closed)
}

// The number of minutes in which both crossings are closed.
pub fn Timeline.closed_with(self, other: Timeline) -> Int {
  require other.from == @from and other.to == @to

  claim result == @count_closed_with(other, @from, @to)

  var minutes = 0
  for index, span in @spans {
    invariant minutes == @count_closed_with(other, @from, @spans.get(index)?.from else @to)

    proof count_closed_with_in_span(self, other, index, span.to)
    if span.state == :closed {
      minutes += other.tally(Period { from: span.from, to: span.to }).closed
    }
  }

  minutes
}

pub proof fn Timeline.counts_fill(self, from: Int, to: Int) {
  require from <= to
  claim @count(:open, from, to) + @count(:closed, from, to) + @count(:unknown, from, to)
    == to - from
  decreases to - from

  if from < to { @counts_fill(from, to - 1) }
}

pub proof fn Timeline.unknown_outside(self, minute: Int) {
  claim @from <= minute < @to or @state_at(minute) == :unknown
}
