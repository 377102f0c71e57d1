// One vehicle class's wind limits, by the direction that the wind comes from.

must only panic explicitly

import ./wind { Direction, Reading, Speed }

pub type SectorEnd = Int where 0 <= it <= 360

// The directions clockwise from `from` up to, but not including, `to`. They may pass north.
pub data Sector { from: Direction, to: SectorEnd, limit: Speed }
  where from != to, "a sector can't end where it starts"

pub fn Sector.covers(self, direction: Direction) -> Bool {
  claim result == ((direction - @from).floor_mod(360) <= (@to - 1 - @from).floor_mod(360))

  if @from < @to { @from <= direction < @to } else { direction >= @from or direction < @to }
}

// Where sectors overlap the lowest limit applies, and where there's none `general` does.
pub fn limit_for(direction: Direction, general: Speed, sectors: [Sector]) -> Speed {
  claim every sector in sectors {
    if sector.covers(direction) { result <= sector.limit }
  }

  claim if sectors.any(sector => sector.covers(direction)) {
    any sector in sectors { sector.covers(direction) and result == sector.limit }
  } else {
    result == general
  }

  covering = sectors.filter(sector => sector.covers(direction))
  covering.min_by(sector => sector.limit)?.limit else general
}

pub type Limits { pub readonly by_direction: List<Speed>, lowest: Speed, highest: Speed }
  claim @by_direction.size == 360
  claim every limit in @by_direction { @lowest <= limit <= @highest }
  claim @by_direction.has(@lowest) and @by_direction.has(@highest)

pub fn Limits.new(general: Speed, sectors: [Sector] = []) -> Limits {
  claim every direction in 0..360 {
    result.by_direction[direction] == limit_for(direction, general, sectors)
  }

  by_direction = List<Speed>.filled_by(360, direction => limit_for(direction, general, sectors))
  lowest = by_direction.min() else panic("there are 360 limits")
  highest = by_direction.max() else panic("there are 360 limits")
  Limits { by_direction, lowest, highest }
}

// Whether the wind reached the limit, whichever way it may have blown.
pub spec fn Limits.is_windy(self, reading: Reading) -> Bool {
  if reading.direction is some(direction) {
    reading.speed >= @by_direction[direction]
  } else {
    every limit in @by_direction { reading.speed >= limit }
  }
}

// Whether the wind stayed below the limit, whichever way it may have blown.
pub spec fn Limits.is_calm(self, reading: Reading) -> Bool {
  if reading.direction is some(direction) {
    reading.speed < @by_direction[direction]
  } else {
    every limit in @by_direction { reading.speed < limit }
  }
}

// A reading is unclear if it has no direction, and the direction would have decided it.
pub type Verdict = calm | windy | unclear

pub fn Limits.judge(self, reading: Reading) -> Verdict {
  claim (result == :windy) == @is_windy(reading)
  claim (result == :calm) == @is_calm(reading)

  if reading.direction is some(direction) {
    return if reading.speed >= @by_direction[direction] { :windy } else { :calm }
  }

  if reading.speed >= @highest {
    :windy
  } else if reading.speed < @lowest {
    :calm
  } else {
    :unclear
  }
}

pub spec fn Limits.is_at_most(self, other: Limits) -> Bool {
  every direction in 0..360 { @by_direction[direction] <= other.by_direction[direction] }
}

// Lowering the general limit or any sector's limit raises the limit in no direction.
pub proof fn lower_numbers_give_lower_limits(
  low_general: Speed,
  low_sectors: [Sector],
  general: Speed,
  sectors: [Sector],
) {
  require low_general <= general and low_sectors.size == sectors.size
  require every i, low in low_sectors {
    low.from == sectors[i].from and low.to == sectors[i].to and low.limit <= sectors[i].limit
  }

  claim Limits.new(low_general, low_sectors).is_at_most(Limits.new(general, sectors))
}
