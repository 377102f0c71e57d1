// Applies a closure rule to the wind.

must only panic explicitly

import ./limits { Limits }
import ./period { Minutes, Period }
import ./timeline { State, Timeline }
import ./wind { Reading, Wind }

// How long the wind has to stay below the limit before the bridge reopens.
pub type CalmMinutes = Minutes

pub data Rule { limits: Limits, calm_minutes: CalmMinutes }

// The wind is at the limit in this minute, or was so less than a calm period ago.
pub spec fn Rule.closes(self, wind: Wind, minute: Int) -> Bool {
  any reading in wind.readings {
    @limits.is_windy(reading) and reading.from <= minute < reading.to + @calm_minutes
  }
}

// The records show that the wind was below the limit in this minute.
pub spec fn Rule.sees_calm(self, wind: Wind, minute: Int) -> Bool {
  any reading in wind.readings {
    @limits.is_calm(reading) and reading.from <= minute < reading.to
  }
}

// This minute and the whole calm period before it are on record as calm.
pub spec fn Rule.opens(self, wind: Wind, minute: Int) -> Bool {
  every earlier in minute - @calm_minutes..minute + 1 { @sees_calm(wind, earlier) }
}

pub spec fn Rule.agrees(self, wind: Wind, minute: Int, state: State) -> Bool {
  (state == :closed) == @closes(wind, minute) and (state == :open) == @opens(wind, minute)
}

// Returns the state of the bridge through the period. Readings from before the period count too,
// since they decide how it starts.
pub fn Rule.apply(self, wind: Wind, period: Period) -> Timeline {
  claim result.from == period.from and result.to == period.to
  claim every minute in period.from..period.to { @agrees(wind, minute, result.state_at(minute)) }

  var timeline = Timeline.new(period.from)

  // The latest unbroken run of calm readings.
  var calm_from = wind.readings.first()?.from else period.from
  var calm_to = calm_from

  // A reading only adds the minutes that it settles. Any that were passed over are unknown.
  for index, reading in wind.readings {
    invariant timeline.from == period.from and timeline.to <= period.to
    invariant every minute in period.from..timeline.to {
      @agrees(wind, minute, timeline.state_at(minute))
    }

    invariant every i in 0..index {
      if @limits.is_windy(wind.readings[i]) {
        min(wind.readings[i].to + @calm_minutes, period.to) <= timeline.to
      }
    }

    invariant every i in 0..index {
      if @limits.is_calm(wind.readings[i]) { wind.readings[i].to <= calm_to }
    }

    invariant every i in index..wind.readings.size { calm_to <= wind.readings[i].from }
    invariant calm_from <= calm_to and not @sees_calm(wind, calm_from - 1)
    invariant every minute in calm_from..calm_to { @sees_calm(wind, minute) }
    invariant every minute in timeline.to..min(calm_to, period.to) { not @opens(wind, minute) }

    match @limits.judge(reading) {
      :windy => settle(edit timeline, period, reading.from, reading.to + @calm_minutes, :closed)
      :calm => {
        if reading.from != calm_to { calm_from = reading.from }
        calm_to = reading.to
        if calm_from + @calm_minutes < calm_to {
          settle(edit timeline, period, calm_from + @calm_minutes, calm_to, :open)
        }
      }
      :unclear => {}
    }
  }

  timeline.extend(period.to, :unknown)
  timeline
}

fn settle(edit timeline: Timeline, period: Period, from: Int, to: Int, state: State) {
  timeline.extend(from.clamp(period.from, period.to), :unknown)
  timeline.extend(to.clamp(period.from, period.to), state)
}
