// Other modules' tests use these too.
pub const calm = Wind { from: :n, speed: 0 }
pub const still_air = Air { from_ahead: 0, from_right: 0 }

fn at(distance: Size) -> Body { Body { distance, lane: 4, speed: 0 } }

test "riders on different laps are near each other if they're near on the circuit" {
  expect at(lap - 100).offset_to(at(lap + 100)) == 200
  expect at(3 * lap + 500).offset_to(at(300)) == -200
}

test "a north wind is in turn a headwind, from the left, a tailwind and from the right" {
  wind = Wind { from: :n, speed: 500 }
  expect wind.at(0) == Air { from_ahead: 500, from_right: 0 }
  expect wind.at(side_length) == Air { from_ahead: 0, from_right: -500 }
  expect wind.at(2 * side_length) == Air { from_ahead: -500, from_right: 0 }
  expect wind.at(lap - 1) == Air { from_ahead: 0, from_right: 500 }
}

expect Wind { from: :e, speed: 500 }.at(0) == Air { from_ahead: 0, from_right: 500 }
expect still_air.drag(1000) == 180
expect Air { from_ahead: -800, from_right: 0 }.drag(500) == 0

// This works in meters and floats. The code rounds the air's speed down, and then the joules.
test "drag is the air's force along the road, times the distance ridden" (
  from_ahead: WindPart,
  from_right: WindPart,
  speed: Speed,
) {
  along = max(F64(from_ahead + speed), 0.0) / 100.0
  joules = 0.18 * along * along.hypot(F64(from_right) / 100.0) * F64(speed) / 100.0
  drag = F64(Air { from_ahead, from_right }.drag(speed))
  expect joules - 2.5 < drag <= joules + 0.001
}

test "the points of the compass go clockwise from north, an eighth of a turn apart" {
  for point in Compass.all {
    angle = F64(45 * Int(point)).to_radians()
    expect F64(point.north) == (1000.0 * angle.cos()).round()
    expect F64(point.east) == (1000.0 * angle.sin()).round()
  }
}
