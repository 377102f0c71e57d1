// The existing ferry, as a timeline that can be measured just as the bridge's is.

must only panic explicitly

import ./period { Minute, Period }
import ./timeline { State, Timeline }

// `kept` is the period for which cancellations were recorded. They may overlap, in any order.
pub data FerryLog { kept: Period, cancellations: List<Period> }

// The ferry is closed during a cancellation, open at any other time that the log covers, and
// unknown outside it.
pub spec fn FerryLog.state_at(self, minute: Int) -> State {
  if @cancellations.any(each => each.from <= minute < each.to) { return :closed }
  if @kept.from <= minute < @kept.to { :open } else { :unknown }
}

pub fn FerryLog.timeline(self, period: Period) -> Timeline {
  claim result.from == period.from and result.to == period.to
  claim every minute in period.from..period.to { result.state_at(minute) == @state_at(minute) }

  var timeline = Timeline.new(period.from)
  sorted = @cancellations.sorted_by(each => each.from)
  for index, cancellation in sorted {
    invariant every minute in period.from..timeline.to {
      timeline.state_at(minute) == @state_at(minute)
    }

    invariant every i in 0..index { min(sorted[i].to, period.to) <= timeline.to }

    @extend_without_cancellation(edit timeline, min(cancellation.from, period.to))
    timeline.extend(min(cancellation.to, period.to), :closed)
  }

  @extend_without_cancellation(edit timeline, period.to)
  timeline
}

fn FerryLog.extend_without_cancellation(self, edit timeline: Timeline, until: Minute) {
  timeline.extend(min(@kept.from, until), :unknown)
  timeline.extend(min(@kept.to, until), :open)
  timeline.extend(until, :unknown)
}
