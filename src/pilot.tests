import ./road { still_air }

fn rider_at(ahead: Offset, speed: Speed = 1200) -> Sighting { Sighting { ahead, lane: 4, speed } }

fn view_of(others: List<Sighting>) -> View { View { lane: 4, speed: 1200, air: still_air, others } }

test "a follower matches the wheel's speed, and closes a gap" {
  expect Orders {}.action(view_of([rider_at(200)])).speed_limit == 1200
  expect Orders {}.action(view_of([rider_at(400)])).speed_limit == 1300
  expect Orders { pace: :steady }.action(view_of([rider_at(200)])).speed_limit == road.top_speed
}

test "a follower passes a rider who has stopped, is swinging off or is losing the wheel" {
  passed = each(
    rider_at(200, speed: 0),
    Sighting { ..rider_at(200), is_swinging: true },
    rider_at(200, speed: 1100),
  )
  expect view_of([passed, rider_at(900)]).wheel() == rider_at(900)
}

test "a follower steers downwind of the wheel as far as the road goes, unless told a lane" {
  view = View { ..view_of([rider_at(200)]), air: Air { from_ahead: 0, from_right: -600 } }
  expect Orders {}.action(view).lane == 5
  expect Orders { lane: 1 }.action(view).lane == 3
  expect view.lane_behind(Sighting { ..rider_at(200), lane: 7 }) == 7
}

test "a follower who is left in front soft-pedals, swings off, and follows again at the back" {
  in_front = view_of([rider_at(-200)])
  expect Orders {}.updated(in_front).action(in_front).effort == 4

  swinging = Orders {}.updated(View { ..in_front, seconds_in_front: turn_grace })
  expect swinging.pace is :swing and swinging.action(in_front).speed_limit == 1080
  expect swinging.updated(view_of([rider_at(100)])).pace is :follow
}
