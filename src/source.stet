// What decides whether a crossing is open, for one vehicle class, in each minute of a period.

must only panic explicitly

import ./closures { Rule }
import ./period { Period }
import ./timeline { Timeline }
import ./wind { Wind }

// The ferry's timeline is the same for every class, so it's worked out once and shared.
pub type Source = bridge(Rule, read Wind, Period) | ferry(read Timeline)

pub spec fn Source.gives(self, timeline: Timeline) -> Bool {
  match self {
    :bridge(rule, wind, period) => timeline.from == period.from
      and timeline.to == period.to
      and every minute in period.from..period.to {
        rule.agrees(wind, minute, timeline.state_at(minute))
      }
    :ferry(ferry) => timeline == ferry
  }
}

pub fn Source.timeline(self) -> Timeline {
  claim @gives(result)

  match self {
    :bridge(rule, wind, period) => rule.apply(wind, period)
    :ferry(ferry) => ferry
  }
}
