// The two marks that the reports call *may be longer*, which warn that missing records could hide
// closed time. `closures` marks each closure by itself, and `longest_may_be_longer` marks the
// longest of a whole study.
//
// Both go by the minutes that are surely open, which no wind in any gap could have closed. Those
// aren't all of a bridge's open minutes: a short gap counts as calm there, but a gale in it would
// have closed the bridge for a whole calm period. So the marks are as if no gap were short, and a
// `Timeline`, which doesn't know of short gaps, has no marks of its own.

must only panic explicitly

import ./closures { Rule }
import ./period { Period }
import ./source { Source }
import ./timeline { Timeline, states_around_span }

pub data Closure { period: Period, may_be_longer: Bool }

// Nothing outside the study is sure.
pub spec fn is_surely_open(source: Source, minute: Int) -> Bool {
  source.covers(minute) and match source {
    :bridge(rule, wind, _) => rule.is_surely_open(wind, minute)
    :ferry(ferry) => ferry.state_at(minute) == :open
  }
}

// One closure may be longer unless there's a surely open minute on each side of it.
pub spec fn closure_is_in_doubt(source: Source, closure: Period) -> Bool {
  not (is_surely_open(source, closure.from - 1) and is_surely_open(source, closure.to))
}

// The longest may also be beaten by any longer stretch of the study with no surely open minute.
pub spec fn longest_is_in_doubt(source: Source, longest: Period) -> Bool {
  closure_is_in_doubt(source, longest) or any run: Period {
    run.to - run.from > longest.to - longest.from and every minute in run.from..run.to {
      source.covers(minute) and not is_surely_open(source, minute)
    }
  }
}

// These are all of the source's closures, in order, and each has its own mark.
pub spec fn are_closures_of(source: Source, listed: [Closure]) -> Bool {
  are_whole = every closure in listed { source.has_closure(closure.period) }
  are_marked = every closure in listed {
    closure.may_be_longer == closure_is_in_doubt(source, closure.period)
  }

  are_all = every minute: Int {
    if source.closes(minute) {
      any closure in listed { closure.period.from <= minute < closure.period.to }
    }
  }

  are_in_order = every i in 0..listed.size {
    every j in 0..i { listed[j].period.to <= listed[i].period.from }
  }

  are_whole and are_marked and are_all and are_in_order
}

pub fn closures(source: Source) -> List<Closure> {
  claim are_closures_of(source, result)

  sure = sure_timeline(source)
  var listed = List<Closure>()
  for index, span in sure.spans {
    invariant index == sure.spans.size
      or every closure in listed { closure.period.to <= sure.spans[index].from }
    invariant every i in 0..index {
      sure.spans[i].state != :closed or any closure in listed {
        closure.period.from == sure.spans[i].from and closure.period.to == sure.spans[i].to
      }
    }

    if span.state != :closed { continue }
    proof states_around_span(sure, index)
    period = Period { from: span.from, to: span.to }
    listed.push(Closure { period, may_be_longer: not is_open_around(sure, index) })
  }

  proof sure.closed_minutes_have_spans()
  listed
}

// `timeline` is the source's own. The answer is none if it has no closure.
pub fn longest_may_be_longer(source: Source, timeline: Timeline) -> Bool? {
  proved require source.gives(timeline)

  claim result == timeline.longest_closure().map(longest => longest_is_in_doubt(source, longest))

  longest = try timeline.longest_closure()

  // With no short gaps the timeline is already the sure one, which saves working it out again.
  has_short_gaps = source is :bridge(rule, _, _) and rule.short_gap_minutes > 0
  if not has_short_gaps { return has_room_for_longer(timeline, longest) }
  has_room_for_longer(sure_timeline(source), longest)
}

// It's closed just where the source's own timeline is, but open only where that's sure.
fn sure_timeline(source: Source) -> Timeline {
  claim is_sure_timeline(source, result)

  match source {
    :bridge(rule, wind, period) => Rule { ..rule, short_gap_minutes: 0 }.apply(wind, period)
    :ferry(ferry) => ferry
  }
}

spec fn is_sure_timeline(source: Source, timeline: Timeline) -> Bool {
  every minute: Int {
    source.covers(minute) == (timeline.from <= minute < timeline.to)
      and source.closes(minute) == (timeline.state_at(minute) == :closed)
      and is_surely_open(source, minute) == (timeline.state_at(minute) == :open)
  }
}

// Whether the spans on each side of this one are open.
fn is_open_around(sure: Timeline, index: Size) -> Bool {
  sure.spans.get(index - 1)?.state == :open and sure.spans.get(index + 1)?.state == :open
}

fn has_room_for_longer(sure: Timeline, longest: Period) -> Bool {
  proved require sure.has_closure(longest)
  claim result
    == (sure.state_at(longest.from - 1) != :open
      or sure.state_at(longest.to) != :open
      or any run: Period {
        sure.is_never_open(run.from, run.to) and run.to - run.from > longest.to - longest.from
      })

  index = sure.spans.partition_point(span => span.to <= longest.from)
  proof states_around_span(sure, index)
  not is_open_around(sure, index) or sure.has_stretch_not_open(longer_than: longest.minutes())
}
