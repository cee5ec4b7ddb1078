import ./bots
import ./road

fn rider_at(distance: Size, bot: bots.Bot? = none) -> Rider {
  Rider { name: "{distance}", bot, body: road.Body { distance, lane: 4, speed: 0 } }
}

fn names(group: Group) -> List<Text> { group.riders.map(rider => rider.name) }

test "a gap of over 30 meters splits the riders into groups" {
  groups = of([rider_at(3_000), rider_at(6_001), rider_at(0)])
  expect groups.map(group => names(group)) == [["6001"], ["3000", "0"]]
}

test "the bunch is where the computer riders are, however many players are elsewhere" {
  expect names(bunch([rider_at(0), rider_at(1), rider_at(9_000, :ines)])) == ["9000"]
}
