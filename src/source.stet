// What decides whether a crossing is open, for one vehicle class, in each minute of a period.

must only panic explicitly

import ./closures { Rule }
import ./period { Period }
import ./timeline { Timeline }
import ./wind { Wind }

// The ferry's timeline is the same for every class, so it's worked out once and shared.
pub type Source = bridge(Rule, read Wind, Period) | ferry(read Timeline)

pub spec fn Source.covers(self, minute: Int) -> Bool {
  match self {
    :bridge(_, _, period) => period.from <= minute < period.to
    :ferry(ferry) => ferry.from <= minute < ferry.to
  }
}

pub spec fn Source.closes(self, minute: Int) -> Bool {
  @covers(minute) and match self {
    :bridge(rule, wind, _) => rule.closes(wind, minute)
    :ferry(ferry) => ferry.state_at(minute) == :closed
  }
}

// It's an unbroken run of closed minutes that can't be made longer at either end.
pub spec fn Source.has_closure(self, closure: Period) -> Bool {
  closure.from < closure.to
    and every minute in closure.from..closure.to { @closes(minute) }
    and not @closes(closure.from - 1)
    and not @closes(closure.to)
}

pub spec fn Source.gives(self, timeline: Timeline) -> Bool {
  match self {
    :bridge(rule, wind, period) => timeline.from == period.from
      and timeline.to == period.to
      and every minute in period.from..period.to {
        rule.agrees(wind, minute, timeline.state_at(minute))
      }
    :ferry(ferry) => timeline == ferry
  }
}

pub fn Source.timeline(self) -> Timeline {
  claim @gives(result)

  match self {
    :bridge(rule, wind, period) => rule.apply(wind, period)
    :ferry(ferry) => ferry
  }
}
