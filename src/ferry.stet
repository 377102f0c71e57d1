// The existing ferry, as a timeline that can be measured just as the bridge's is.

must only panic explicitly

import ./period { Minute, Period }
import ./timeline { State, Timeline }

// `kept` is the period for which cancellations were recorded. They may overlap, in any order.
pub data FerryLog { kept: Period, cancellations: List<Period> }

// Outside the time that the log covers, the ferry is unknown, even in a listed cancellation, since
// the sailings around that aren't on record.
pub spec fn FerryLog.state_at(self, minute: Int) -> State {
  if not (@kept.from <= minute < @kept.to) { return :unknown }
  if @cancellations.any(each => each.from <= minute < each.to) { :closed } else { :open }
}

// How many of the minutes in `from..to` the log knows of, counted one at a time.
pub spec fn FerryLog.count_on_record(self, from: Int, to: Int) -> Int {
  range_list(from, to).count(minute => @state_at(minute) != :unknown)
}

pub fn FerryLog.minutes_on_record(self, period: Period) -> Int {
  claim result == @count_on_record(period.from, period.to)

  proof count_is_overlap(self, period.from, period.to)
  max(min(@kept.to, period.to) - max(@kept.from, period.from), 0)
}

proof fn count_is_overlap(log: FerryLog, from: Int, to: Int) {
  require from <= to
  claim log.count_on_record(from, to) == max(min(log.kept.to, to) - max(log.kept.from, from), 0)
  decreases to - from

  if from < to { count_is_overlap(log, from, to - 1) }
}

pub fn FerryLog.timeline(self, period: Period) -> Timeline {
  claim result.from == period.from and result.to == period.to
  claim every minute in period.from..period.to { result.state_at(minute) == @state_at(minute) }

  var timeline = Timeline.new(period.from)
  sorted = @cancellations.sorted_by(each => each.from)
  for index, cancellation in sorted {
    invariant every minute in period.from..timeline.to {
      timeline.state_at(minute) == @state_at(minute)
    }

    invariant every i in 0..index { min(sorted[i].to, period.to) <= timeline.to }

    @extend_where_kept(edit timeline, min(cancellation.from, period.to), :open)
    @extend_where_kept(edit timeline, min(cancellation.to, period.to), :closed)
  }

  @extend_where_kept(edit timeline, period.to, :open)
  timeline
}

// The new minutes get this state where the log covers them, and are unknown elsewhere.
fn FerryLog.extend_where_kept(self, edit timeline: Timeline, until: Minute, state: State) {
  timeline.extend(min(@kept.from, until), :unknown)
  timeline.extend(min(@kept.to, until), state)
  timeline.extend(until, :unknown)
}
