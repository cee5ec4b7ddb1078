import ./road { Speed }

fn past_the_line(name: Text, past: Int, speed: Speed) -> Contender {
  Contender { name, body: Body { distance: road.lap + past, lane: 4, speed } }
}

test "the winner reached the line first, even if someone faster has since gone by" {
  var sprint = first()
  sprint.place([past_the_line("fast", 900, 1800), past_the_line("first", 800, 1000)])
  expect sprint.finishers == ["first", "fast"]
  expect ["first", "fast", "nobody"].map(name => sprint.points_of(name)) == [10, 7, 0]
}

test "a rider is placed once, even after stopping exactly on the line" {
  var sprint = first()
  for (past, speed) in [(-1, 900), (0, 1), (0, 0), (500, 500)] {
    sprint.place([past_the_line("ann", past, speed)])
    expect sprint.finishers.size == if past < 0 { 0 } else { 1 }
  }
}

type Past = Int where -500 <= it <= 3_000

test "the order agrees with exact fractions" (riders: List<(Past, Speed)>) {
  order = finishing_order(riders.map(rider => past_the_line("", rider.0, rider.1)), road.lap)
  expect order.size == riders.count(rider => 0 <= rider.0 < rider.1)
  for at in 1..order.size {
    (earlier, later) = (order[at - 1].body, order[at].body)
    expect (earlier.distance - road.lap) * later.speed
      >= (later.distance - road.lap) * earlier.speed
  }
}

test "the three distances agree before the line, and differ past it and for a late rider" {
  (sprint, past, distances) = each(
    (first(), -100, (100, 100, 100)),
    (first(), 0, (0, 240_000, 240_000)),
    (first(), 100, (-100, 239_900, 239_900)),
    (first().next(), -100, (240_100, 240_100, 100)),
  )
  body = past_the_line("ann", past, 1000).body
  expect (sprint.to_scoring_line(body), sprint.distance_to_go(body), rest_of_lap(body)) == distances
}
