// Lemmas that tie a timeline's spans to its single minutes.
part of timeline

proof fn state_in_span(spans: [Span], at: Int, minute: Int) {
  require 0 <= at < spans.size and spans[at].from <= minute < spans[at].to
  require every later in at + 1..spans.size { spans[at].to <= spans[later].from }
  claim state_in(spans, minute) == spans[at].state

  if at < spans.size - 1 { state_in_span(spans[..spans.size - 1], at, minute) }
}

proof fn span_of_state(spans: [Span], minute: Int) {
  claim state_in(spans, minute) == :unknown or any span in spans {
    span.from <= minute < span.to and span.state == state_in(spans, minute)
  }

  if not spans.is_empty() { span_of_state(spans[..spans.size - 1], minute) }
}

pub proof fn Timeline.closed_minutes_have_spans(self) {
  claim every minute: Int {
    if @state_at(minute) == :closed {
      any span in @spans { span.from <= minute < span.to and span.state == :closed }
    }
  } by {
    span_of_state(@spans, minute)
  }
}

pub proof fn states_around_span(timeline: Timeline, at: Int) {
  require 0 <= at < timeline.spans.size

  spec span = timeline.spans[at]
  claim every minute in span.from..span.to { timeline.state_at(minute) == span.state } by {
    state_in_span(timeline.spans, at, minute)
  }

  claim timeline.state_at(span.from - 1)
    == if at == 0 { :unknown } else { timeline.spans[at - 1].state }
  claim timeline.state_at(span.to)
    == if at + 1 == timeline.spans.size { :unknown } else { timeline.spans[at + 1].state }

  if at == 0 {
    span_of_state(timeline.spans, span.from - 1)
  } else {
    state_in_span(timeline.spans, at - 1, span.from - 1)
  }

  if at + 1 < timeline.spans.size { state_in_span(timeline.spans, at + 1, span.to) }
}

proof fn count_in_span(timeline: Timeline, at: Int, from: Int, now: Int, until: Int) {
  require 0 <= at < timeline.spans.size and from <= now
  require timeline.spans[at].from <= now <= until <= timeline.spans[at].to
  claim every state: State {
    timeline.count(state, from, until) - timeline.count(state, from, now)
      == if state == timeline.spans[at].state { until - now } else { 0 }
  }

  decreases until - now

  if now < until {
    count_in_span(timeline, at, from, now, until - 1)
    state_in_span(timeline.spans, at, until - 1)
  }
}

proof fn count_closed_with_in_span(timeline: Timeline, other: Timeline, at: Int, until: Int) {
  require 0 <= at < timeline.spans.size
  require timeline.spans[at].from <= until <= timeline.spans[at].to

  spec span = timeline.spans[at]
  claim timeline.count_closed_with(other, timeline.from, until)
      - timeline.count_closed_with(other, timeline.from, span.from)
    == if span.state == :closed { other.count(:closed, span.from, until) } else { 0 }

  decreases until - timeline.spans[at].from

  if span.from < until {
    count_closed_with_in_span(timeline, other, at, until - 1)
    state_in_span(timeline.spans, at, until - 1)
  }
}
