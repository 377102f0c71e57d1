// One vehicle class's traffic over the bridge.
import ./calendar { Slot }

// Vehicles in an hour, both ways together. It's an average, so it can have a fraction.
pub type Flow = Decimal(2) where 0 <= it <= 1_000_000

// Each list has the hours of the clock, from midnight on.
pub data Traffic { workday: [Flow; 24], holiday: [Flow; 24] }

pub fn Traffic.flow(self, slot: Slot) -> Flow {
  match slot.day {
    :workday => @workday[slot.hour]
    :holiday => @holiday[slot.hour]
  }
}
