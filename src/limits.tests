fn judge(sectors: [Sector], speed: Speed, direction: Direction?) -> Verdict {
  Limits.new(25, sectors).judge(Reading { from: 0, to: 10, speed, direction })
}

const northerly = Sector { from: 330, to: 30, limit: 18 }

test "wind at the limit is too much" {
  expect judge([], 24.99, 90) == :calm
  expect judge([], 25, 90) == :windy
}

test "a sector has its start but not its end, and may pass north" {
  expect judge([northerly], 20, each(330, 359, 0, 29)) == :windy
  expect judge([northerly], 20, each(329, 30, 180)) == :calm
}

test "a sector may be the whole circle, or allow more than the general limit" {
  expect judge([Sector { from: 0, to: 360, limit: 30 }], 29, each(0, 359)) == :calm
}

test "the lower of two overlapping sectors applies" {
  wide = Sector { from: 270, to: 90, limit: 22 }
  expect judge([wide, northerly], 20, 0) == :windy
  expect judge([northerly, wide], 20, 0) == :windy
  expect judge([northerly, wide], 20, 300) == :calm
}

test "a missing direction only matters between the lowest and the highest limit" {
  expect judge([northerly], 17.99, none) == :calm
  expect judge([northerly], each(18, 24.99), none) == :unclear
  expect judge([northerly], 25, none) == :windy
}
