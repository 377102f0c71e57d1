// Cuts a timeline against the traffic calendar.
import ./calendar { Calendar, Season, Slot }
import ./timeline { State, Tally, Timeline }
import ./traffic { Traffic }

// A flow of 0.01 vehicles an hour, held up for one minute, is the smallest amount of delayed
// traffic. Counting in those parts keeps sums exact.
pub const parts_per_vehicle = 100 * 60

pub data Loss { minutes: Tally = Tally {}, delayed_parts: Int = 0 }

// The vehicles that arrive while the crossing is closed, to the nearest whole one.
pub fn Loss.vehicles_delayed(self) -> Int {
  // The numbers are written out, so that a slip in `parts_per_vehicle` is caught.
  claim if @delayed_parts >= 0 { -3000 < 6000 * result - @delayed_parts <= 3000 }

  (@delayed_parts + parts_per_vehicle / 2) / parts_per_vehicle
}

fn Loss.plus(self, other: Loss) -> Loss {
  minutes = Tally {
    open: @minutes.open + other.minutes.open,
    closed: @minutes.closed + other.minutes.closed,
    unknown: @minutes.unknown + other.minutes.unknown,
  }

  Loss { minutes, delayed_parts: @delayed_parts + other.delayed_parts }
}

// The loss in each season, within rush hour and outside it.
pub type Losses { cells: [Loss; 8] }

fn cell_of(season: Season, is_rush: Bool) -> Int { 2 * Int(season) + Int(is_rush) }

pub fn Losses.during(self, season: Season, is_rush: Bool) -> Loss {
  @cells[cell_of(season, is_rush)]
}

pub fn Losses.closed_in_rush(self) -> Int {
  Season.all.sum(season => @during(season, is_rush: true).minutes.closed)
}

pub fn Losses.total(self) -> Loss {
  claim every state: State { result.minutes.minutes(state) == @minutes_in_all(state) }
  claim result.delayed_parts == @delayed_in_all()

  var total = Loss {}
  for cell in @cells { total = total.plus(cell) }
  total
}

pub spec fn Losses.minutes_in_all(self, state: State) -> Int {
  @cells[..].sum(cell => cell.minutes.minutes(state))
}

pub spec fn Losses.delayed_in_all(self) -> Int { @cells[..].sum(cell => cell.delayed_parts) }

// The minutes in this state, over those of the slots that have this season and kind of hour.
pub spec fn minutes_during(
  timeline: Timeline,
  slots: [Slot],
  season: Season,
  is_rush: Bool,
  state: State,
) -> Int {
  slot = slots.last() else return 0
  earlier = minutes_during(timeline, slots[..slots.size - 1], season, is_rush, state)
  if slot.season != season or slot.is_rush != is_rush { return earlier }
  earlier + timeline.count(state, slot.period.from, slot.period.to)
}

// The parts of a vehicle that arrive in a slot's closed minutes. Each such minute has a sixtieth of
// the traffic for that hour of the clock and that kind of day.
pub spec fn delayed_in(timeline: Timeline, slot: Slot, traffic: Traffic) -> Int {
  by_hour = if slot.day == :holiday { traffic.holiday } else { traffic.workday }
  timeline.count(:closed, slot.period.from, slot.period.to) * by_hour[slot.hour].units
}

// The same, over those of the slots that have this season and kind of hour.
pub spec fn delayed_during(
  timeline: Timeline,
  slots: [Slot],
  traffic: Traffic,
  season: Season,
  is_rush: Bool,
) -> Int {
  slots.sum(slot => {
    if slot.season == season and slot.is_rush == is_rush {
      delayed_in(timeline, slot, traffic)
    } else {
      0
    }
  })
}

// No minute is lost or counted twice, and each is counted under its own season and kind of hour.
pub spec fn Losses.has_minutes_of(self, timeline: Timeline, hours: Calendar) -> Bool {
  in_all = every state: State {
    @minutes_in_all(state) == timeline.count(state, hours.period.from, hours.period.to)
  }

  in_all and every season: Season, is_rush: Bool, state: State {
    @during(season, is_rush).minutes.minutes(state)
      == minutes_during(timeline, hours.slots, season, is_rush, state)
  }
}

// The vehicles delayed are just those that arrive in a closed minute.
pub spec fn Losses.has_delays_of(
  self,
  timeline: Timeline,
  hours: Calendar,
  traffic: Traffic,
) -> Bool {
  in_all = @delayed_in_all() == hours.slots.sum(slot => delayed_in(timeline, slot, traffic))
  in_all and every season: Season, is_rush: Bool {
    @during(season, is_rush).delayed_parts
      == delayed_during(timeline, hours.slots, traffic, season, is_rush)
  }
}

// `hours` may be just a part of the timeline, such as one year.
pub fn Losses.new(timeline: Timeline, hours: Calendar, traffic: Traffic) -> Losses {
  require timeline.from <= hours.period.from and hours.period.to <= timeline.to

  claim result.has_minutes_of(timeline, hours)
  claim result.has_delays_of(timeline, hours, traffic)

  var losses = Losses { cells: [Loss {}; 8] }
  for index, slot in hours.slots {
    invariant every state: State {
      losses.minutes_in_all(state) == timeline.count(
        state,
        hours.period.from,
        calendar.end_of(hours.period.from, hours.slots[..index]),
      )
    }

    invariant every season: Season, is_rush: Bool, state: State {
      losses.during(season, is_rush).minutes.minutes(state)
        == minutes_during(timeline, hours.slots[..index], season, is_rush, state)
    }

    invariant losses.delayed_in_all()
      == hours.slots[..index].sum(each => delayed_in(timeline, each, traffic))
    invariant every season: Season, is_rush: Bool {
      losses.during(season, is_rush).delayed_parts
        == delayed_during(timeline, hours.slots[..index], traffic, season, is_rush)
    }

    minutes = timeline.tally(slot.period)
    delayed_parts = minutes.closed * traffic.flow(slot).units
    prove delayed_parts == delayed_in(timeline, slot, traffic)
    edit cell = losses.cells[cell_of(slot.season, slot.is_rush)]
    cell = cell.plus(Loss { minutes, delayed_parts })
  }

  losses
}
