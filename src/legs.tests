import ./road { still_air }

// Any test can tire a rider with these, without riding. A second of sprinting spends 650 joules.
pub fn tire_by(edit legs: Legs, joules: Size) { legs.strength -= joules }

pub fn tire_to(edit legs: Legs, joules: Size) { legs.strength = min(legs.strength, joules) }

// Rides alone from `start`, and returns the final speed.
fn ride_for(edit legs: Legs, seconds: Int, effort: Effort, start: Speed = 1000) -> Speed {
  var speed = start
  for _ in 0..seconds {
    resistance = still_air.drag(speed) + rolling_resistance(speed)
    speed = legs.ride(speed, resistance, effort, road.top_speed).speed
  }

  speed
}

test "effort 5 gets going from a stop, and holds about 38 km/h for ever" {
  var legs = Legs()
  expect 1030 <= ride_for(edit legs, 3600, 5, start: 0) <= 1060
  expect legs.percent() == 100
}

test "a sprint empties the legs in 24 seconds, and then they can only manage effort 5" {
  var legs = Legs()
  expect ride_for(edit legs, 23, 10) > 1500
  expect legs.strength == 50
  expect ride_for(edit legs, 120, 10) <= 1060
  expect legs.strength == 0
}

test "a rider who stops pedaling rolls to a halt, and recovers" {
  var legs = Legs { strength: 0 }
  expect ride_for(edit legs, 200, 0) == 0
  expect legs.percent() == 100
}

test "a rider who is held to a speed only pays for that speed" {
  var legs = Legs { strength: 1000 }
  expect legs.ride(1000, 200, 10, 1000) == Stroke { speed: 1000, watts: 200 }
  expect legs.strength == 1050
}
