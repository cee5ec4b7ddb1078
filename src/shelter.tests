import ./road { Lane, Speed, calm }

const from_the_left = Wind { from: :w, speed: 700 }  // The first side runs north.

fn at(distance: Size, lane: Lane) -> Body { Body { distance, lane, speed: 1200 } }

fn saved(receiver: Body, bodies: [Body], wind: Wind) -> Int {
  gifts_to(receiver, bodies, wind).sum(gift => gift.joules)
}

test "a wheel saves over a third of the drag, and less as the gap opens" {
  expect calm.at(0).drag(1200) == 311
  expect [200, 600, 950, 1001].map(gap => saved(at(0, 4), [at(gap, 4)], calm)) == [119, 63, 7, 0]
}

test "there's no shelter from yourself, or from a rider behind, alongside or far across the road" {
  other = each(at(5000, 4), at(4800, 4), at(5000, 5), at(5200, 6))
  expect gifts_to(at(5000, 4), [other], calm) == []
}

test "a crosswind moves the shelter sideways, until there's no road left for it" {
  expect saved(at(0, 4), [at(200, 4)], from_the_left) == 0
  expect saved(at(0, 3), [at(200, 4)], from_the_left) == 0
  expect saved(at(0, 5), [at(200, 4)], from_the_left) > 100
  for lane in 1..=road.lanes { expect saved(at(0, lane), [at(200, 7)], from_the_left) == 0 }
}

test "the nearer of two riders gets most of the credit" {
  gifts = gifts_to(at(0, 4), [at(400, 4), at(200, 4)], calm)
  expect gifts == [Gift { from: 1, joules: 119 }, Gift { from: 0, joules: 19 }]
}

test "shelter carries across the line, and between laps" {
  expect saved(at(road.lap - 100, 4), [at(5 * road.lap + 100, 4)], calm) == 119
}

type Nearby = Int where 0 <= it <= 2_500

// This uses angles, where the code uses products.
test "a giver is within ten meters upwind, and within 90 cm of the line that the air comes along" (
  spots: List<(Nearby, Lane)>,
  lane: Lane,
  speed: Speed,
  wind: Wind,
) {
  receiver = Body { distance: 1_200, lane, speed }
  air = wind.at(receiver.distance)
  upwind = F64(air.from_right).atan2(F64(air.from_ahead + speed))
  for gift in gifts_to(receiver, spots.map(spot => at(spot.0, spot.1)), wind) {
    ahead = F64(spots[gift.from].0 - 1_200)
    right = F64((spots[gift.from].1 - lane) * 80)
    expect ahead.hypot(right) <= 1000.0
    expect (right.atan2(ahead) - upwind).cos() > 0.0
    expect (right.atan2(ahead) - upwind).sin().abs() * ahead.hypot(right) < 90.0
  }
}

test "in any wind, on any side, a rider who sits straight downwind of a wheel is well sheltered" {
  for from in road.Compass.all {
    for side in 0..4 {
      wind = Wind { from, speed: 600 }
      receiver = at(side * road.side_length + 1_000, 4)
      air = wind.at(receiver.distance)
      ahead = if air.from_right == 0 {
        200
      } else {
        80 * (air.from_ahead + 1200) / air.from_right.abs()
      }

      wheel = at(receiver.distance + ahead, 4 + air.from_right.sign())
      expect 3 * saved(receiver, [wheel], wind) > air.drag(1200)
    }
  }
}
