import random
import ./groups
import ./legs { Effort, tire_by }
import ./opinion { Opinion }
import ./pilot { Orders }
import ./road { calm }
import ./testing/games { run }

const far_sprint = Sprint { number: 1, line: 100 * road.lap }

// A tight line at the start of the first side. Its leader rides steadily, and the rest follow.
fn line_of(count: Size, wind: Wind, effort: Effort, lane: Lane = 4) -> Race {
  var riders = List.filled_by(count, at => {
    Rider { name: "r{at}", body: Body { distance: (count - at) * 200, lane, speed: 1150 } }
  })

  riders[0].orders = Orders { pace: :steady, effort }
  Race { wind, riders }
}

test "a line holds together, and only its leader tires" {
  var race = line_of(10, calm, 7)
  run(edit race, 60)
  expect race.riders[0].legs.percent() == 48
  for at in 1..10 {
    expect 190 <= race.riders[at].body.offset_to(race.riders[at - 1].body) <= 210
    expect race.riders[at].legs.percent() >= 95
  }

  expect race.riders[0].account.received == 0 and race.riders[9].account.given == 0
}

test "in a crosswind, the leader's lane decides how many riders get shelter" {
  (lane, sheltered) = each((1, 6), (4, 3), (7, 0))
  var race = line_of(10, Wind { from: :w, speed: 700 }, 6, lane)
  run(edit race, 20)
  expect race.riders.count(rider => rider.shelter > 50) == sheltered
}

test "a faster rider goes around a slower one" {
  var race = line_of(2, calm, 3)
  race.riders[1].orders = Orders { pace: :steady, effort: 6, lane: 4 }
  for _ in 0..15 {
    run(edit race, 1)
    [slow, fast] = race.riders.map(rider => rider.body) else panic("there are two riders")
    expect slow.lane != fast.lane or slow.offset_to(fast).abs() >= bike_length
  }

  expect race.riders[1].body.distance > race.riders[0].body.distance
}

type Nearby = Int where 0 <= it <= 1_500

test "whatever the riders do, all the shelter received was given" (
  starts: List<(Nearby, Lane, road.Speed, Orders)>,
  wind: Wind,
) {
  var race = Race { wind, riders: [] }
  for at, (distance, lane, speed, orders) in starts {
    race.riders.push(Rider { name: "r{at}", body: Body { distance, lane, speed }, orders })
  }

  run(edit race, 10)
  expect race.riders.sum(rider => rider.account.given - rider.account.received) == 0
}

test "with no sprint near, the computer riders stay together in calm air, and all but two take turns" {
  var race = Race { ..Race(), wind: calm, sprint: far_sprint }
  var leaders = Set<Text>()
  for _ in 0..200 {
    run(edit race, 1)
    leaders.add(groups.bunch(race.riders).head().name)
    expect groups.of(race.riders).size == 1
  }

  expect leaders == Set.of(Bot.all.filter(bot => not bot.is_lazy).map(bot => copy bot.title))
}

test "the computer riders go around a player who blocks the front" {
  var race = Race { ..Race(), wind: calm, sprint: far_sprint }
  body = Body { distance: 2_600, lane: 4, speed: 1000 }
  race.riders.push(Rider { name: "ann", body, orders: Orders { pace: :steady, effort: 3 } })
  run(edit race, 90)
  expect groups.of(race.riders).map(group => group.riders.size) == [Bot.all.size, 1]
}

test "a turn is remembered by those who saw it, and by nobody else" {
  var race = line_of(4, calm, 7)
  race.riders[1].bot = :ines
  race.riders[2].bot = :marco
  far_away = Body { distance: 50_000, lane: 4, speed: 1000 }
  race.riders.push(Rider { name: "Greta", bot: :greta, body: far_away })
  run(edit race, 20)

  leader = race.riders[0]
  expect leader.judged_by(:ines).verdict() is :friend
  expect leader.judged_by(:ines).seconds_owed() == -19
  expect leader.judged_by(:marco).seconds_owed() == -19
  expect race.riders[3].judged_by(:ines).seconds_owed() == 5
  for rider in race.riders[..4] { expect rider.judged_by(:greta) == Opinion {} }
}

test "riding in front isn't a turn if it's soft, or leaves everyone in the gutter" {
  var race = each(line_of(2, calm, 4), line_of(2, Wind { from: :w, speed: 800 }, 7, lane: 7))
  race.riders[1].bot = :ines
  run(edit race, 6)
  expect race.riders[0].judged_by(:ines).turn_credit == 0
}

fn rider_at(name: Text, distance: Size) -> Rider {
  Rider { name, body: Body { distance, lane: 4, speed: 1150 } }
}

// One who was taking a turn in the last second.
fn leader_at(name: Text, distance: Size) -> Rider {
  orders = Orders { pace: :steady, effort: 6 }
  Rider { ..rider_at(name, distance), orders, watts: 310, seconds_in_front: 1 }
}

fn ines_at(distance: Size) -> Rider { Rider { ..rider_at("Ines", distance), bot: :ines } }

fn watched(rider: Rider) -> Rider { Rider { ..rider, seconds_watched: [1; bots.count] } }

test "a turn only counts with a judge who can see the rider that it shelters" {
  (follower, credit) = each((5_000, 1_000), (4_999, 0))
  riders = [watched(leader_at("ann", 5_200)), rider_at("bob", follower), ines_at(10_000)]
  var race = Race { wind: calm, riders }
  run(edit race, 1)
  expect race.riders[1].shelter > 0 and race.riders[0].judged_by(:ines).turn_credit == credit
}

test "sitting in only counts with a judge who can see whose wheel it is" {
  (wheel, credit) = each((10_000, -250), (10_001, 0))
  cy = watched(leader_at("cy", 5_200))
  riders = [rider_at("ann", 9_800), rider_at("bob", wheel), cy, ines_at(5_000)]
  var race = Race { wind: calm, riders }
  run(edit race, 1)
  expect race.riders[0].shelter > 0 and race.riders[0].judged_by(:ines).turn_credit == credit
}

test "a computer rider only runs out of patience with a leader that it has watched for that long" {
  riders = [rider_at("ann", 5_200), ines_at(5_000)]
  var race = Race { wind: calm, riders, sprint: far_sprint }
  race.riders[0].orders = Orders { pace: :steady, effort: 5 }
  race.riders[0].seconds_in_front = each(0, 100)
  run(edit race, 20)
  expect race.riders[1].orders.pace is :follow
  run(edit race, 1)
  expect race.riders[1].orders.pace is :steady
}

test "riding in front from before a lift isn't a turn to those who only see the rider set down" {
  var race = bunch_at(100_000, sprint.first())
  race.riders += [leader_at("ann", 1_000), rider_at("bob", 800)]
  run(edit race, 2)
  ann = race.riders[Bot.all.size]
  expect groups.of(race.riders).size == 1 and ann.account.given > 0
  expect ann.reputation.all(opinion => opinion.turn_credit <= 0)
}

type WithinSight = Int where -5_000 <= it <= 5_000
type Brief = Int where 0 <= it <= 30

// What a judge can see of a player, and what it can't.
data Shown { ahead: WithinSight, lane: Lane, effort: Effort, in_front: Brief, opinion: Opinion }
data Hidden { unwatched: Brief, points: Brief, with_others: Opinion, far_lane: Lane, far: Orders }

// Ines is among the players, and there's a pair of riders 90 m either side of her.
fn world(wind: Wind, players: [Shown], hidden: Hidden) -> Race {
  var riders: List<Rider> = [ines_at(100_000)]
  for at, shown in players {
    var player = leader_at("r{at}", 100_000 + shown.ahead)
    player.body.lane = shown.lane
    player.orders.effort = shown.effort
    player.seconds_watched = [shown.in_front; bots.count]
    player.seconds_in_front = shown.in_front + hidden.unwatched
    player.reputation = [hidden.with_others; bots.count]
    player.reputation[Int(Bot.ines)] = Opinion { turn_credit: shown.opinion.turn_credit }
    player.points = hidden.points
    riders.push(player)
  }

  for distance in [90_800, 91_000, 109_000, 109_200] {
    var stranger = Rider { ..watched(leader_at("s{distance}", distance)), orders: hidden.far }
    stranger.body.lane = hidden.far_lane
    riders.push(stranger)
  }

  Race { wind, riders, sprint: far_sprint }
}

test "what a computer rider can't see changes neither its opinions nor its riding" (
  wind: Wind,
  players: List<Shown>,
  first: Hidden,
  second: Hidden,
) {
  var one = world(wind, players, first), other = world(wind, players, second)
  run(edit one, 1)
  run(edit other, 1)
  expect one.riders[0] == other.riders[0]
  expect one.riders.map(rider => rider.judged_by(:ines))[..=players.size]
    == other.riders.map(rider => rider.judged_by(:ines))[..=players.size]
  for stranger in one.riders.last_items(4) { expect stranger.judged_by(:ines) == Opinion {} }
}

test "each lap has a sprint, whose points go to the first six" {
  var race = Race()
  while race.results.size < 3 { run(edit race, 1) }
  expect race.results.map(result => result.number) == [1, 2, 3]
  expect race.riders.sum(rider => rider.wins) == 3
  for rider in race.riders {
    expect rider.points == race.results.sum(result => result.points_of(rider.name))
  }
}

test "an exact tie goes to whoever has been on the road longer" {
  names = each(["ann", "bob"], ["bob", "ann"])
  var race = Race { wind: calm, riders: names.map(name => rider_at(name, road.lap - 500)) }
  race.riders[0].body.lane = 1
  run(edit race, 1)
  expect race.riders[0].body.distance == race.riders[1].body.distance
  expect race.riders.map(rider => (rider.points, rider.wins)) == [(10, 1), (7, 0)]
}

test "a rider can be second for 20 seconds after the winner, and a second later gets nothing" {
  (delay, points) = each((20, 7), (21, 0))
  riders = [rider_at("ann", road.lap - 500), rider_at("bob", road.lap - 30_000)]
  var race = Race { wind: calm, riders }
  run(edit race, delay)
  expect race.riders[1].body.distance < road.lap
  race.riders[1].body.distance = road.lap - 500
  run(edit race, 1)
  expect race.riders[1].body.distance > road.lap and race.riders[1].points == points
  expect race.results.map(result => result.finishers.has("bob")) == [points > 0]
}

// Ann follows the bunch for up to 15 minutes, with no sprints. Returns whether she was dropped.
fn is_dropped(wind: Wind, takes_turns: Bool) -> Bool {
  var race = Race { ..Race(), wind, sprint: far_sprint }
  race.riders.push(Rider { name: "ann", body: Body { distance: 0, lane: 4, speed: 1000 } })
  for _ in 0..900 {
    edit ann = race.riders[Bot.all.size]
    if takes_turns and ann.seconds_in_front == 2 {
      ann.orders = Orders { pace: :steady, effort: 6 }
    }

    if takes_turns and ann.seconds_in_front == 16 { ann.orders = Orders { pace: :swing } }
    run(edit race, 1)
    gap = groups.bunch(race.riders).tail().body.distance - race.riders[Bot.all.size].body.distance
    if gap > 10_000 { return true }
  }

  false
}

test "a habitual passenger is dropped, and a rider who takes turns isn't" {
  wind = each(calm, Wind { from: :w, speed: 400 }, Wind { from: :ne, speed: 600 })
  expect is_dropped(wind, takes_turns: false)
  expect not is_dropped(wind, takes_turns: true)
}

test "the broom wagon brings a rider back, no fresher, and out of the next sprint" {
  var race = Race()
  run(edit race, 60)
  var ann = race.newcomer("ann")
  ann.body.distance = 0
  tire_by(edit ann.legs, joules: 650)
  ann.orders = Orders { effort: 5 }
  race.riders.push(ann)
  run(edit race, 1)
  expect groups.bunch(race.riders).tail().name == "ann"
  expect race.riders[Bot.all.size].legs == ann.legs

  // She would have won it.
  race.riders[Bot.all.size].body.distance = road.lap - 100
  run(edit race, 1)
  expect race.sprint.closes_at is not none and race.sprint.finishers == []
}

test "the broom wagon takes a rider who ends a second over 400 m behind, and nobody nearer" {
  (gap, is_lifted) = each((40_000, false), (40_001, true))
  var alone = bunch_at(100_000, sprint.first()), race = copy alone
  run(edit alone, 1)
  distance = groups.bunch(alone.riders).tail().body.distance - gap
  body = Body { distance, lane: 4, speed: 0 }
  race.riders.push(Rider { name: "ann", body, orders: Orders { pace: :steady, effort: 0 } })
  run(edit race, 1)
  ann = race.riders[Bot.all.size]
  expect (ann.body != body) == is_lifted and (ann.contests_from > race.sprint.line) == is_lifted
}

test "a newcomer contests the next sprint only if it's at least half a lap away" {
  var race = Race()
  expect race.newcomer("ann").contests_from <= race.sprint.line
  while race.riders.any(rider => rider.body.distance < road.lap / 2 + 1_000) { run(edit race, 1) }
  expect race.newcomer("ann").contests_from > race.sprint.line
}

test "a rider who laps the bunch becomes part of it again" {
  var race = Race { ..Race(), sprint: far_sprint }
  race.riders[0].body.distance += road.lap + 500
  run(edit race, 1)
  expect groups.of(race.riders).size == 1
}

test "a sprinter goes back to following at the line" {
  var race = line_of(1, calm, 10)
  race.riders[0].body.distance = road.lap - 100
  run(edit race, 1)
  expect race.riders[0].orders == Orders {} and race.riders[0].points == 10
}

const sprinting = Orders { pace: :steady, effort: 10, lane: 7 }

// The computer riders are in a line, whose last rider is at `tail`.
fn bunch_at(tail: Size, sprint: Sprint) -> Race {
  var race = Race { ..Race(), wind: calm, sprint }
  for edit rider in race.riders { rider.body.distance += tail - pilot.wheel_gap }
  race
}

// Adds a player who has spent some of her strength, and returns her as she is a second later. Her
// strength has to have changed by just what she pedaled.
fn Race.second_of(edit self, distance: Size, orders: Orders) -> Rider {
  var ann = Rider { name: "ann", body: Body { distance, lane: 7, speed: 1000 }, orders }
  tire_by(edit ann.legs, joules: 6_500)
  @riders.push(ann)
  run(edit self, 1)

  after = @riders[Bot.all.size]
  expect after.legs.strength == ann.legs.strength + legs.sustainable_watts - after.watts
  after
}

test "a lift over the line ends a sprint, and no other order" {
  easy = Orders { pace: :steady, effort: 3 }
  (before, after) = each((sprinting, Orders {}), (easy, easy))
  var race = bunch_at(road.lap + 32_000, sprint.first().next())
  ann = race.second_of(road.lap - 10_000, before)
  expect groups.bunch(race.riders).tail().name == "ann"
  expect ann.contests_from > race.sprint.line
  expect ann.orders == after
}

test "a lifted rider sits out the next sprint, even if the bunch was too late for the last one" {
  var race = bunch_at(road.lap - 10_000, sprint.first().next())
  ann = race.second_of(road.lap - 60_000, Orders {})
  expect groups.bunch(race.riders).tail().name == "ann"

  // A lap later, she's first to the line.
  for edit rider in race.riders { rider.body.distance += road.lap }
  race.riders[Bot.all.size].body.distance = race.sprint.line - 100
  run(edit race, 1)
  expect race.sprint.closes_at is not none and race.sprint.finishers == []
  expect race.riders[Bot.all.size].points == ann.points
}

test "a lift that stops short of the line ends a sprint too" {
  var race = bunch_at(road.lap - 50_000, sprint.first())
  ann = race.second_of(road.lap - 92_000, sprinting)
  expect groups.bunch(race.riders).tail().name == "ann"
  expect ann.orders == Orders {}
}

test "a rider who is a lap ahead of the open sprint stops sprinting at the line too" {
  var race = bunch_at(road.lap, sprint.first())
  ann = race.second_of(2 * road.lap - 1, sprinting)
  expect ann.orders == Orders {} and ann.points == 0
}

test "in an hour's racing, no computer rider is still sprinting as it passes the line" {
  set_time_limit(120s)
  var race = Race(), dice = random.new(1), late_sprints = 0
  for _ in 0..3_600 {
    before = copy race
    _ = race.advance(edit dice)
    for at, rider in race.riders {
      lap = rider.body.distance / road.lap
      if lap <= before.riders[at].body.distance / road.lap { continue }
      expect (rider.orders.pace, rider.orders.effort) != (:steady, 10)
      was = before.riders[at].orders
      if lap < before.sprint.number and was.pace is :steady and was.effort == 10 {
        late_sprints += 1
      }
    }
  }

  expect late_sprints > 0  // Otherwise this hour would show nothing.
}

// Places on three laps, of which many are within a second's ride of a line.
type Lap = Int where 1 <= it <= 3
type Past = Int where -1_500 <= it <= 500
type Twelfths = Int where 0 <= it < 12
type Place = near_line(Lap, Past) | along(Lap, Twelfths)

fn Place.distance(self) -> Size {
  match self {
    :near_line(lap, past) => lap * road.lap + past
    :along(lap, twelfths) => lap * road.lap + twelfths * road.lap / 12
  }
}

type Plan = sprint(Lane?) | other(Orders)

test "wherever the riders are, the line or a lift ends a sprint, and only the open line scores" (
  tail: Place,
  number: Lap,
  starts: List<(Place, road.Speed, Plan)>,
) {
  var race = bunch_at(tail.distance(), Sprint { number, line: number * road.lap })
  for at, (place, speed, plan) in starts {
    orders = match plan {
      :sprint(lane) => Orders { pace: :steady, effort: 10, lane }
      :other(orders) => orders
    }

    body = Body { distance: place.distance(), lane: 4, speed }
    var rider = Rider { name: "r{at}", body, orders }
    tire_by(edit rider.legs, joules: 650)
    race.riders.push(rider)
  }

  before = copy race
  run(edit race, 1)
  for at in Bot.all.size..race.riders.size {
    (was, now) = (before.riders[at], race.riders[at])
    expect now.legs.strength == was.legs.strength + legs.sustainable_watts - now.watts

    was_lifted = now.contests_from != was.contests_from
    reached = was.body.distance + now.body.speed
    has_crossed = reached / road.lap > was.body.distance / road.lap
    was_sprinting = was.orders.pace is :steady and was.orders.effort == 10
    if was_sprinting and (was_lifted or has_crossed) {
      expect now.orders == Orders {}
    } else {
      // A swing ends by itself, once nobody is behind.
      is_swing_over = was.orders.pace is :swing and now.orders.pace is :follow
      pace = if is_swing_over { now.orders.pace } else { was.orders.pace }

      // A lift ends a chosen wheel, and so does its not being within 50 m ahead.
      is_held = not was_lifted and race.riders.any(other => {
        other.name == was.orders.chosen_wheel and 0 < now.body.offset_to(other.body) <= 5_000
      })

      chosen_wheel = if is_held { was.orders.chosen_wheel } else { none }
      expect now.orders == Orders { ..was.orders, pace, chosen_wheel }
    }

    // A lift changes the rider's speed, which hides how far they rode before it.
    furthest = if was_lifted { was.body.distance + road.top_speed } else { reached }
    could_be_placed = was.body.distance < before.sprint.line <= furthest
    is_placed = race.sprint.finishers.has(now.name)
    expect is_placed == could_be_placed or (was_lifted and not is_placed)
    expect is_placed or (now.points == 0 and now.wins == 0)
  }
}

// ## A chosen wheel

fn on_the_wheel_of(name: Text, effort: Effort = 8) -> Orders {
  Orders { effort, chosen_wheel: name }
}

test "a rider passes three others to reach a chosen wheel, and gets its shelter" {
  (wind, lane) = each((calm, 1), (Wind { from: :w, speed: 600 }, 2))
  var race = line_of(7, wind, 6, lane: 1)
  race.riders[4].orders = on_the_wheel_of("r0", 10)
  run(edit race, 15)
  (wheel, ann) = (race.riders[0], race.riders[4])
  expect groups.of(race.riders)[0].riders[1].name == ann.name and ann.body.lane == lane
  expect ann.body.offset_to(wheel.body) <= 200

  // One rider's wake saves at most 38% of the drag.
  expect 100 * ann.shelter / wind.at(ann.body.distance).drag(ann.body.speed) >= 37
  expect ann.orders == on_the_wheel_of("r0", 10) and race.messages == []
  for other in race.riders.filter(other => other.name != ann.name) {
    expect other.body.lane != ann.body.lane or ann.body.offset_to(other.body).abs() >= bike_length
  }
}

test "a chosen wheel doesn't get a passenger into the line" {
  (turn_credit, is_let_in) = each((0, true), (-30_000, false))
  var race = line_of(3, calm, 6)
  race.riders[1].bot = :ines
  race.riders[1].reputation[Int(Bot.ines)].turn_credit = 30_000
  race.riders[2].reputation[Int(Bot.ines)].turn_credit = turn_credit
  race.riders[2].orders = on_the_wheel_of("r0")
  race.sprint = far_sprint
  run(edit race, 15)
  expect (race.riders[2].body.lane == race.riders[0].body.lane) == is_let_in
}

test "a rider who leads a group across to a chosen wheel doesn't swing off" {
  var race = line_of(2, calm, 5)
  race.riders[0].orders = on_the_wheel_of("bob", 6)
  race.riders.push(leader_at("bob", 5_000))
  run(edit race, 20)
  expect race.riders[0].seconds_in_front == 20
    and race.riders[0].orders == on_the_wheel_of("bob", 6)
}

test "a chosen wheel is lost once it's out of sight, off the road or no longer ahead" {
  (ahead, is_held) = each((5_000, true), (5_001, false), (1, true), (0, false), (-200, false))
  is_on_the_road = each(true, false)
  orders = on_the_wheel_of("bob", 9)
  var race = Race { wind: calm, riders: [Rider { ..rider_at("ann", 1_000), orders }] }
  if is_on_the_road {
    race.riders.push(rider_at("bob", 1_000 + ahead + each(0, road.lap)))
  }

  race.drop_lost_wheels()
  if is_held and is_on_the_road {
    expect race.riders[0].orders == orders and race.messages == []
  } else {
    expect race.riders[0].orders == Orders { effort: 9 }
    expect race.messages == [Message { to: "ann", second: 0, event: :lost_wheel("bob") }]
  }
}

test "a lift ends a chosen wheel, even if it sets the rider down just behind it" {
  var race = bunch_at(100_000, sprint.first())
  expect race.second_of(1_000, on_the_wheel_of("Felix", 9)).orders == Orders { effort: 9 }
}

test "any rider up to 50 m ahead can be chosen, in any case, and nobody else" {
  ann = rider_at("ann", 1_000)
  others = [rider_at("Greta", 1_800), rider_at("Piet", 600), rider_at("bob", 6_000)]
  race = Race { wind: calm, riders: [ann] + others + [rider_at("cy", 6_001)] }
  expect race.wheel_named("GRETA", ann)?.name == "Greta"
    and race.wheel_named("bob", ann) is not none
  expect race.wheel_named(each("piet", "ann", "nobody", "cy"), ann) is none
}
