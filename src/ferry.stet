// The existing ferry, as a timeline that can be measured just as the bridge's is.
import ./period { Period }
import ./timeline { Timeline }

// `kept` is the period for which cancellations were recorded. They may overlap, in any order.
pub data FerryLog { kept: Period, cancellations: List<Period> }

// The ferry is closed during a cancellation, open at any other time that the log covers, and
// unknown outside it.
pub fn FerryLog.timeline(self, period: Period) -> Timeline {
  claim result.from == period.from and result.to == period.to

  var timeline = Timeline.new(period.from)
  for cancellation in @cancellations.sorted_by(each => each.from) {
    @extend_without_cancellation(edit timeline, min(cancellation.from, period.to))
    timeline.extend(min(cancellation.to, period.to), :closed)
  }

  @extend_without_cancellation(edit timeline, period.to)
  timeline
}

fn FerryLog.extend_without_cancellation(self, edit timeline: Timeline, until: Int) {
  timeline.extend(min(@kept.from, until), :unknown)
  timeline.extend(min(@kept.to, until), :open)
  timeline.extend(until, :unknown)
}
