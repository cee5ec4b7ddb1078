// The riders who are on the road, and one second of their race. Nothing here waits or uses a port.
import random
import ./bots { Bot }
import ./groups
import ./pilot
import ./rider { Rider }
import ./road { Body, Lane, Wind }
import ./shelter { Gift, given_by }
import ./sprint { Contender, Sprint }
import ./witness

const bike_length = 150

// The broom wagon takes a rider who is this far behind the bunch back up to it.
pub const broom_gap = 40_000

pub const remembered_sprints = 10

pub data Race {
  second: Size = 0,
  wind: Wind,
  riders: List<Rider>,
  sprint: Sprint = sprint.first(),
  results: List<Sprint> = [],  // the latest sprints, with the newest last
}

// The computer riders roll out in a line.
pub fn Race.new() -> Race {
  riders = Bot.all.map(bot => {
    body = Body { distance: (Bot.all.size - Int(bot)) * pilot.wheel_gap, lane: 4, speed: 1000 }
    Rider { name: bot.title, bot, body }
  })

  Race { wind: Wind { from: :w, speed: 400 }, riders }
}

pub fn Race.rider(self, name: Str) -> read Rider? {
  @riders.first_where(rider => rider.name == name)
}

pub fn Race.has(self, name: Str) -> Bool { @riders.any(rider => rider.name == name) }

spec fn is_sprinting(rider: Rider) -> Bool {
  rider.orders.pace is :steady and rider.orders.effort == 10
}

// The rider is further round the circuit by just what they rode, and still short of the line.
spec fn rode_short_of_the_line(before: Body, after: Body) -> Bool {
  after.distance % road.lap == before.distance % road.lap + after.speed
}

// Returns the gifts that each rider received, in the order of `riders`.
pub fn Race.advance(edit self, edit dice: random.Rng) -> List<List<Gift>> {
  // Nobody is still sprinting once they've passed the line, or been carried anywhere.
  claim @riders.size == old @riders.size
  claim every at in 0..@riders.size {
    if is_sprinting(@riders[at]) {
      rode_short_of_the_line(old @riders[at].body, @riders[at].body)
    }
  }

  gifts = share_shelter(edit @riders, @wind)
  witness.watch(edit @riders, gifts)
  lanes = pedal(edit @riders, @wind, @second, @sprint.line)
  roll(edit @riders, lanes)
  @second += 1
  @watch_the_line()
  if @sprint.is_over(@second) { @close_sprint(edit dice) }
  sweep(edit @riders)
  gifts
}

fn Race.watch_the_line(edit self) {
  // Anyone who is still sprinting is at least a second's ride past the last line.
  claim every at in 0..@riders.size {
    @riders[at].body == old @riders[at].body
      and if is_sprinting(@riders[at]) {
        @riders[at].body.distance % road.lap >= @riders[at].body.speed
      }
  }

  if @riders.any(rider => rider.body.distance >= @sprint.line) { @sprint.open(@second) }
  contenders = @riders.filter(rider => rider.contests_from <= @sprint.line)
  @sprint.place(contenders.map(rider => Contender { name: rider.name, body: rider.body }))
  for edit rider in @riders {
    if sprint.has_just_crossed(rider.body, @sprint.line) {
      rider.points += @sprint.points_of(rider.name)
      if @sprint.finishers.first() == rider.name { rider.wins += 1 }
    }

    // A late rider's line isn't `@sprint.line`, which has moved on by a lap.
    if sprint.has_just_ended_a_lap(rider.body) { rider.end_sprint() }
  }
}

// The wind shifts after each sprint, so that no two laps are alike.
fn Race.close_sprint(edit self, edit dice: random.Rng) {
  @results.push(@sprint)
  if @results.size > remembered_sprints { _ = @results.remove(0) }
  @sprint = @sprint.next()
  @wind = road.random_wind(edit dice)
}

// A first-time player starts at the back of the bunch. Fresh legs can't go straight into a sprint.
pub fn Race.newcomer(self, name: Str) -> Rider {
  body = behind(groups.bunch(@riders).tail().body)
  Rider { name, body, contests_from: body.distance + road.lap / 2 }
}

// The next spot in the line, unless that would be before the start of the race.
fn behind(tail: Body) -> Body {
  Body { ..tail, distance: max(tail.distance - pilot.wheel_gap, 0) }
}

// Keeps everyone in one race. A rider who is far behind gets a lift, and misses the next sprint for
// it. One who laps the bunch gives up that lap, or nobody else could ever score again.
fn sweep(edit riders: [Rider]) {
  // Anyone who is still sprinting was left where they were on the circuit.
  claim every at in 0..riders.size {
    if is_sprinting(riders[at]) {
      is_sprinting(old riders[at])
        and riders[at].body.distance % road.lap == old riders[at].body.distance % road.lap
        and riders[at].body.speed == old riders[at].body.speed
    }
  }

  if riders.is_empty() { return }
  bunch = groups.bunch(riders)
  var tail = bunch.tail().body
  for edit rider in riders {
    if rider.body.distance < bunch.tail().body.distance - broom_gap {
      tail = behind(tail)
      rider.body = tail
      rider.contests_from = tail.distance + road.lap
      rider.end_sprint()
    } else if rider.body.distance >= bunch.head().body.distance + road.lap {
      rider.body.distance -= road.lap
    }
  }
}

// Gives each rider their shelter for the coming second, and enters it in everyone's accounts.
fn share_shelter(edit riders: [Rider], wind: Wind) -> List<List<Gift>> {
  claim result.size == riders.size
  claim every at in 0..riders.size {
    every gift in result[at] {
      gift.from < riders.size
        and shelter.is_close_upwind(old riders[gift.from].body, old riders[at].body, wind)
    }
  }

  // A rider's shelter is exactly those gifts, and each of them is credited to its giver.
  claim every at in 0..riders.size {
    riders[at].shelter == result[at].sum(gift => gift.joules)
      and riders[at].account.received == old riders[at].account.received + riders[at].shelter
      and riders[at].account.given
        == old riders[at].account.given + result.sum(received => given_by(at, received))
  }

  bodies = riders.map(rider => rider.body)
  gifts = bodies.map(body => shelter.gifts_to(body, bodies, wind))
  for receiver, received in gifts {
    invariant every at in 0..riders.size {
      riders[at].account.given
        == old riders[at].account.given + gifts[..receiver].sum(earlier => given_by(at, earlier))
    }

    invariant every at in 0..receiver {
      riders[at].shelter == gifts[at].sum(gift => gift.joules)
        and riders[at].account.received == old riders[at].account.received + riders[at].shelter
    }

    invariant every at in receiver..riders.size {
      riders[at].account.received == old riders[at].account.received
    }

    credit(edit riders, receiver, received)
  }

  gifts
}

fn credit(edit riders: [Rider], receiver: Size, gifts: [Gift]) {
  claim every at in 0..riders.size {
    riders[at].account.given == old riders[at].account.given + given_by(at, gifts)
  }

  claim riders[receiver].shelter == gifts.sum(gift => gift.joules)
  claim every at in 0..riders.size {
    riders[at].account.received
      == old riders[at].account.received + if at == receiver { riders[at].shelter } else { 0 }
  }

  claim every at in 0..riders.size {
    at == receiver or riders[at].shelter == old riders[at].shelter
  }

  for done, gift in gifts {
    invariant every at in 0..riders.size {
      riders[at].account.given == old riders[at].account.given + given_by(at, gifts[..done])
    }

    riders[gift.from].account.given += gift.joules
  }

  riders[receiver].shelter = gifts.sum(gift => gift.joules)
  riders[receiver].account.received += riders[receiver].shelter
}

// Returns the riders' positions in the list, with the race leader's first.
fn front_to_back(riders: [Rider]) -> List<Int> {
  List.filled_by(riders.size, at => at).sorted_by(at => -riders[at].body.distance)
}

// Returns the lane that each rider wants. They go from the front to the back, so that each reacts
// to the speed that the wheel ahead has just chosen. Otherwise a long line would surge and bunch.
fn pedal(edit riders: [Rider], wind: Wind, second: Size, line: Size) -> List<Lane> {
  // Each rider chooses from their own view, and from boards that give away nothing else.
  claim before Rider.pedal(me, view, board) {
    last Rider.look(viewer, _, _) returned shown
      and identical(viewer, me)
      and identical(shown, view)
      and board.second == second
      and board.to_line == line - me.body.distance
  }

  var lanes = riders.map(rider => rider.body.lane)
  for at in front_to_back(riders) {
    view = riders[at].look(riders, wind)
    distance = riders[at].body.distance
    is_chasing = riders.any(other => other.body.distance > distance + pilot.group_gap)
    board = bots.Board { second, to_line: line - distance, is_chasing }
    lanes[at] = riders[at].pedal(view, board)
  }

  lanes
}

// Moves everyone. If two want the same spot, the one behind has to go around, though a rider who
// is swinging off makes way for everyone.
fn roll(edit riders: [Rider], lanes: [Lane]) {
  claim every at in 0..riders.size {
    riders[at].body.distance == old riders[at].body.distance + riders[at].body.speed
  }

  for edit rider in riders { rider.body.distance += rider.body.speed }

  var placed = List<Body>()
  for at in front_to_back(riders).sorted_by(at => riders[at].orders.pace is :swing) {
    riders[at].body.lane = free_lane(riders[at].body, lanes[at], placed)
    placed.push(riders[at].body)
  }
}

// The free lane that's nearest to the one wanted. If there's none, the rider squeezes in, so that
// a row of stopped riders can't close the road.
fn free_lane(body: Body, wanted: Lane, placed: [Body]) -> Lane {
  alongside = placed.filter(other => body.offset_to(other).abs() < bike_length)
  free = road.all_lanes.filter(lane => not alongside.any(other => other.lane == lane))
  free.min_by(lane => ((lane - wanted).abs(), (lane - body.lane).abs())) else wanted
}
