// Applies a closure rule to the wind.

must only panic explicitly

import ./limits { Limits }
import ./period { Minutes, Period }
import ./timeline { State, Timeline }
import ./wind { Reading, Wind }

// How long the wind has to stay below the limit before the bridge reopens.
pub type CalmMinutes = Minutes

// The longest gap in the records that doesn't start the calm period again.
pub type ShortGapMinutes = Int where 0 <= it <= 180

pub data Rule { limits: Limits, calm_minutes: CalmMinutes, short_gap_minutes: ShortGapMinutes = 0 }

// The wind is at the limit in this minute, or was so less than a calm period ago.
pub spec fn Rule.closes(self, wind: Wind, minute: Int) -> Bool {
  any reading in wind.readings {
    @limits.is_windy(reading) and reading.from <= minute < reading.to + @calm_minutes
  }
}

// The records show that the wind was below the limit in this minute.
pub spec fn Rule.sees_calm(self, wind: Wind, minute: Int) -> Bool {
  any reading in wind.readings {
    @limits.is_calm(reading) and reading.from <= minute < reading.to
  }
}

// The minute counts towards a calm period.
pub spec fn Rule.takes_for_calm(self, wind: Wind, minute: Int) -> Bool {
  @sees_calm(wind, minute) or wind.has_short_gap_at(minute, @short_gap_minutes)
}

// This minute is on record as calm, and so is the whole calm period before it, but for short gaps.
pub spec fn Rule.opens(self, wind: Wind, minute: Int) -> Bool {
  @sees_calm(wind, minute)
    and every earlier in minute - @calm_minutes..minute + 1 { @takes_for_calm(wind, earlier) }
}

// No wind in any gap could have closed this minute.
pub spec fn Rule.is_surely_open(self, wind: Wind, minute: Int) -> Bool {
  every earlier in minute - @calm_minutes..minute + 1 { @sees_calm(wind, earlier) }
}

pub spec fn Rule.agrees(self, wind: Wind, minute: Int, state: State) -> Bool {
  (state == :closed) == @closes(wind, minute) and (state == :open) == @opens(wind, minute)
}

// Returns the state of the bridge through the period. Readings from before the period count too,
// since they decide how it starts.
pub fn Rule.apply(self, wind: Wind, period: Period) -> Timeline {
  claim result.from == period.from and result.to == period.to
  claim every minute in period.from..period.to { @agrees(wind, minute, result.state_at(minute)) }

  var timeline = Timeline.new(period.from)

  // The run of calm readings and short gaps that ends where the latest reading does. It may be
  // empty.
  var calm_from = wind.readings.first()?.from else period.from
  var calm_to = calm_from

  // A reading only adds the minutes that it settles. Any that were passed over are unknown.
  for index, reading in wind.readings {
    invariant every minute in period.from..timeline.to {
      @agrees(wind, minute, timeline.state_at(minute))
    }

    invariant every i in 0..index {
      if @limits.is_windy(wind.readings[i]) {
        min(wind.readings[i].to + @calm_minutes, period.to) <= timeline.to
      }
    }

    invariant index == 0 or calm_to == wind.readings[index - 1].to
    invariant index > 0 or calm_to == (wind.readings.first()?.from else period.from)
    invariant calm_from <= calm_to and not @takes_for_calm(wind, calm_from - 1)
    invariant every minute in calm_from..calm_to { @takes_for_calm(wind, minute) }
    invariant every minute in timeline.to..min(calm_to, period.to) { not @opens(wind, minute) }

    proof closed_is_never_open(self, wind)
    prove every minute in calm_to..reading.from { not @sees_calm(wind, minute) }

    // A long gap starts the calm period again. A short one counts towards it, so the run goes on
    // across the gap, as it does when there's none. That can't cut short the wait after a gale,
    // since the run starts no sooner than the gale's end.
    gap_minutes = reading.from - calm_to
    is_long_gap = gap_minutes > @short_gap_minutes
    if is_long_gap { calm_from = reading.from }
    calm_to = reading.to
    match @limits.judge(reading) {
      :windy => {
        calm_from = calm_to
        settle(edit timeline, period, reading.from, reading.to + @calm_minutes, :closed)
      }
      :calm => {
        // A short gap counts towards the calm period, but its own minutes are never open.
        open_from = max(calm_from + @calm_minutes, reading.from)
        prove every minute in reading.from..calm_to {
          @opens(wind, minute) == (open_from <= minute)
        }

        if open_from < calm_to { settle(edit timeline, period, open_from, calm_to, :open) }
      }
      :unclear => calm_from = calm_to
    }
  }

  timeline.extend(period.to, :unknown)
  timeline
}

// A short gap never cuts short the calm period after a wind at the limit.
proof fn closed_is_never_open(rule: Rule, wind: Wind) {
  claim every minute: Int { not (rule.closes(wind, minute) and rule.opens(wind, minute)) } by {
    prove every reading in wind.readings {
      if rule.limits.is_windy(reading) {
        not rule.takes_for_calm(wind, min(max(minute, reading.from), reading.to - 1))
      }
    }
  }
}

fn settle(edit timeline: Timeline, period: Period, from: Int, to: Int, state: State) {
  timeline.extend(from.clamp(period.from, period.to), :unknown)
  timeline.extend(to.clamp(period.from, period.to), state)
}
