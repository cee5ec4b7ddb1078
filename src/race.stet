// The riders who are on the road, and one second of their race. Nothing here waits or uses a port.
part finish_line, lead_out_endings, lead_out_requests, wheels
part proofs/between_seconds, proofs/refunds

import random
import ./bots { Bot }
import ./fair_play
import ./groups
import ./lead_outs { Ask, Ending, LeadOut, LeadOuts, rider_of }
import ./messages { Event, Message }
import ./pilot { Orders }
import ./rider { Rider }
import ./road { Body, Lane, Wind }
import ./seats { Arrival, Request }
import ./shelter { Gift, given_by }
import ./sprint { Contender, Sprint }
import ./witness

const bike_length = 150

// The broom wagon takes a rider who is this far behind the bunch back up to it.
pub const broom_gap = 40_000

pub const remembered_sprints = 10

pub data Race {
  second: Size = 0,
  wind: Wind,
  riders: List<Rider>,
  sprint: Sprint = sprint.first(),
  results: List<Sprint> = [],  // the latest sprints, with the newest last
  lead_outs: LeadOuts = LeadOuts(),
  messages: List<Message> = [],  // for the players who are on the road
}

// The computer riders roll out in a line.
pub fn Race.new() -> Race {
  riders = Bot.all.map(bot => {
    body = Body { distance: (Bot.all.size - Int(bot)) * pilot.wheel_gap, lane: 4, speed: 1000 }
    Rider { name: bot.title, bot, body }
  })

  Race { wind: Wind { from: :w, speed: 400 }, riders }
}

pub fn Race.rider(self, name: Str) -> read Rider? {
  @riders.first_where(rider => rider.name == name)
}

pub fn Race.has(self, name: Str) -> Bool { @riders.any(rider => rider.name == name) }

pub fn Race.messages_to(self, player: Rider) -> List<Message> {
  @messages.filter(message => message.to == player.name)
}

fn Race.tell(edit self, player: Str, take event: Event) {
  messages.post(edit @messages, Message { to: player, second: @second, event })
}

spec fn is_sprinting(rider: Rider) -> Bool {
  rider.orders.pace is :steady and rider.orders.effort == 10
}

// A computer rider gives itself new orders each second.
spec fn keeps_sprinting(was: Rider, now: Rider) -> Bool {
  if was.bot is none and is_sprinting(was) { is_sprinting(now) }
}

// A computer rider never chooses effort 0.
spec fn keeps_moving(was: Rider, now: Rider) -> Bool {
  if was.bot is not none and was.orders.effort > 0 { now.body.speed > 0 }
}

// The rider is further round the circuit by just what they rode, and still short of the line.
spec fn rode_short_of_the_line(before: Body, after: Body) -> Bool {
  after.distance % road.lap == before.distance % road.lap + after.speed
}

// The sprint that was open before the last second, which may have closed in it.
pub spec fn Race.since(self, earlier: Sprint) -> Sprint {
  if @sprint.number == earlier.number { @sprint } else { @results.last() else @sprint }
}

// Returns the gifts that each rider received, in the order of `riders`.
pub fn Race.advance(edit self, edit dice: random.Rng) -> List<List<Gift>> {
  claim @riders.size == old @riders.size and @second == old @second + 1
  claim every at in 0..@riders.size {
    @riders[at].name == old @riders[at].name and @riders[at].bot == old @riders[at].bot
  }

  // Shelter only comes from close upwind, and all of it is credited to those who gave it.
  claim fair_play.is_from_upwind(result, old @riders, old @wind)
  claim fair_play.is_credited(result, old @riders, @riders)
  claim fair_play.balance_of(@riders) == fair_play.balance_of(old @riders)

  // Each computer rider's opinion of everyone moves by just what it saw, and by the refund for a
  // lead-out of its own that falls through.
  claim every at in 0..@riders.size {
    every bot: Bot {
      refund = fair_play.refund_due(bot, @riders[at].name, old @lead_outs, @lead_outs)
      witness.is_remembered(bot, at, @riders[at], old @riders, result, old @lead_outs, refund)
    }
  }

  // What a lead-out has taken is just the credit that it has cost the player.
  claim witness.are_prices_counted(old @lead_outs, @lead_outs, old @riders, result)

  // Nobody gets back more than a lead-out took, or gets it twice, or has one delivered for less.
  claim every at in 0..@riders.size {
    every bot: Bot {
      if fair_play.has_distinct_names(old @riders) {
        fair_play.gets_nothing_free(bot, old @riders[at], @riders[at], old @lead_outs, @lead_outs)
      }
    }
  } by {
    nothing_is_free(bot, at, old self, self, result)
  }

  // Nobody rides harder than their strength can pay for.
  claim every at in 0..@riders.size {
    fair_play.is_paid_for(old @riders[at], @riders[at], old @wind)
  }

  // Time in front is one unbroken run, which a lift ends.
  claim every at in 0..@riders.size {
    fair_play.is_in_front_without_a_break(old @riders[at], @riders[at])
  }

  // A rider who is carried anywhere can't score in the open sprint, or at the next line ahead.
  claim every at in 0..@riders.size {
    now = @riders[at]
    fair_play.has_ridden(old @riders[at], now)
      or (now.contests_from > @sprint.line and now.contests_from > now.body.distance + road.lap)
  }

  // A sprint's places are only added to, and they alone decide the points and the wins.
  claim fair_play.are_points_by_place(old @sprint, @since(old @sprint), old @riders, @riders)

  // They go to those who reach the open sprint's line, in the order that they reach it.
  claim if fair_play.has_distinct_names(old @riders) {
    fair_play.are_places_by_arrival(old @sprint, @since(old @sprint), old @riders, @riders)
  }

  // A sprint closes 20 seconds after the first rider arrives, and then the line moves on a lap.
  claim fair_play.is_timed(old @sprint, @since(old @sprint), @second, old @riders, @riders)
  claim if @since(old @sprint).closes_at is some(end) and @second >= end {
    @sprint.number == old @sprint.number + 1
      and @sprint.line == old @sprint.line + road.lap
      and @sprint.finishers.is_empty()
      and @sprint.closes_at is none
      and not @results.is_empty()
  } else {
    @sprint.number == old @sprint.number
  }

  // Nobody is still sprinting once they've passed the line, or been carried anywhere.
  claim every at in 0..@riders.size {
    if is_sprinting(@riders[at]) {
      rode_short_of_the_line(old @riders[at].body, @riders[at].body)
    }
  }

  // A player's sprint ends with the line or a lift, and not before.
  claim every at in 0..@riders.size {
    (was, now) = (old @riders[at], @riders[at])
    if was.bot is none and is_sprinting(was) {
      is_sprinting(now)
        == (not fair_play.is_set_down(was, now)
          and was.body.distance % road.lap + now.body.speed < road.lap)
    }
  }

  // A lead-out only goes on for a friend in sight, and having had one isn't forgotten.
  claim fair_play.are_for_friends_in_sight(@lead_outs.granted, @riders)
  claim fair_play.are_remembered(old @lead_outs.granted, @lead_outs.granted, @sprint.line)

  // Whatever the players do, no computer rider stands still.
  claim every at in 0..@riders.size { keeps_moving(old @riders[at], @riders[at]) }

  gifts = find_shelter(@riders, @wind)
  prices = witness.watch(edit @riders, gifts, @lead_outs)
  @lead_outs.record(prices)
  spec judged = @riders
  enter_in_accounts(edit @riders, gifts)
  lanes = pedal(edit @riders, @wind, @second, @sprint, @lead_outs)
  roll(edit @riders, lanes)
  @second += 1
  spec rolled = @riders
  @watch_the_line()
  spec placed = @sprint.finishers[old @sprint.finishers.size..]
  spec contested = @sprint
  if @sprint.is_over(@second) { @close_sprint(edit dice) }
  lifted = sweep(edit @riders, @sprint.line)
  prove every at in 0..@riders.size {
    identical(@riders[at].reputation, judged[at].reputation)
      and identical(@riders[at].seconds_watched, judged[at].seconds_watched)
  }

  // Counting the prices and forgetting old lead-outs ended none, so every refund is the review's.
  spec unreviewed = @lead_outs
  prove are_on_in(old @lead_outs, unreviewed) and are_on_in(unreviewed, old @lead_outs)
  prove witness.are_prices_counted(old @lead_outs, unreviewed, old @riders, gifts)
  prove fair_play.are_remembered(old @lead_outs.granted, unreviewed.granted, @sprint.line)
  @review(lifted)
  prove every at in 0..@riders.size {
    every bot: Bot {
      fair_play.refund_due(bot, @riders[at].name, old @lead_outs, @lead_outs)
        == fair_play.refund_due(bot, @riders[at].name, unreviewed, @lead_outs)
    }
  }

  prove identical(@since(old @sprint), contested)
  prove fair_play.is_timed(old @sprint, contested, @second, old @riders, @riders) by {
    clock_follows_the_arrivals(old @sprint, contested, @second, old @riders, rolled, @riders)
  }

  prove if fair_play.has_distinct_names(old @riders) {
    fair_play.are_those_who_finished(placed, old @sprint.line, old @riders, @riders)
      and fair_play.is_in_order_of_arrival(placed, old @sprint.line, old @riders, @riders)
  } by {
    photo_shows_the_arrivals(placed, old @sprint.line, old @riders, rolled, @riders)
  }

  gifts
}

// This comes after each second. `lifted` has the names of those whom the broom wagon has just
// moved.
fn Race.review(edit self, lifted: [Text]) {
  claim differ_only_in_orders_and_refunds(old self, self)
  claim fair_play.are_for_friends_in_sight(@lead_outs.granted, @riders)
  claim are_kept(old @lead_outs.granted, @lead_outs.granted)

  @drop_lost_wheels()
  @review_lead_outs(lifted)
  @take_friends_wheels()
}

// The wind shifts after each sprint, so that no two laps are alike.
fn Race.close_sprint(edit self, edit dice: random.Rng) {
  @results.push(@sprint)
  if @results.size > remembered_sprints { _ = @results.remove(0) }
  @sprint = @sprint.next()
  @lead_outs.forget_before(@sprint.line)
  @wind = road.random_wind(edit dice)
}

// A first-time player starts at the back of the bunch. Fresh legs can't go straight into a sprint.
pub fn Race.newcomer(self, name: Str) -> Rider {
  claim result.body.distance == max(groups.bunch(@riders).tail().body.distance - 200, 0)
  claim result.body.speed == groups.bunch(@riders).tail().body.speed

  body = behind(groups.bunch(@riders).tail().body)
  Rider { name, body, contests_from: body.distance + road.lap / 2 }
}

// The next spot in the line, unless that would be before the start of the race.
fn behind(tail: Body) -> Body {
  Body { ..tail, distance: max(tail.distance - pilot.wheel_gap, 0) }
}

// A lift is the exception to several claims, so it's only for those 400 m behind the bunch. It
// leaves them in a line behind the bunch, at its speed or at least a crawl. Anyone else stays put,
// unless they've lapped it. The bunch runs from `first` to `last`, and `at` is the rider's position
// in the list.
spec fn is_swept(was: Rider, now: Rider, at: Int, first: Body, last: Body, line: Int) -> Bool {
  if was.body.distance < last.distance - 40_000 {
    fair_play.is_set_down(was, now)
      and last.distance - 200 * (at + 1) <= now.body.distance < last.distance
      and now.body.speed == max(last.speed, 300)
      and not is_sprinting(now)
      and now.orders.chosen_wheel is none
      and now.contests_from > line
      and now.seconds_in_front == 0
  } else {
    given_up = if was.body.distance >= first.distance + road.lap { road.lap } else { 0 }
    now.body.distance == was.body.distance - given_up
      and now.body.speed == was.body.speed
      and now.orders == was.orders
      and now.contests_from == was.contests_from
      and now.seconds_in_front == was.seconds_in_front
  }
}

// Keeps everyone in one race. A rider who is far behind gets a lift, and misses the next sprint for
// it. One who laps the bunch gives up that lap, or nobody else could ever score again. Returns
// the names of those who were lifted.
fn sweep(edit riders: [Rider], line: Size) -> List<Text> {
  // Anyone who is still sprinting was left where they were on the circuit.
  claim every at in 0..riders.size {
    if is_sprinting(riders[at]) {
      is_sprinting(old riders[at])
        and riders[at].body.distance % road.lap == old riders[at].body.distance % road.lap
        and riders[at].body.speed == old riders[at].body.speed
    }
  }

  claim every at in 0..riders.size {
    (first, last) = (groups.bunch(old riders).head().body, groups.bunch(old riders).tail().body)
    is_swept(old riders[at], riders[at], at, first, last, line)
  }

  if riders.is_empty() { return [] }
  bunch = groups.bunch(riders)

  // The last of the bunch may be a player who has stopped, and whom the others have just passed.
  var tail = Body { ..bunch.tail().body, speed: max(bunch.tail().body.speed, pilot.crawl) }
  var lifted = List<Text>()
  for done, edit rider in riders {
    invariant bunch.tail().body.distance - 200 * done <= tail.distance <= bunch.tail().body.distance
    invariant every at in 0..done {
      is_swept(old riders[at], riders[at], at, bunch.head().body, bunch.tail().body, line)
    }

    if rider.body.distance < bunch.tail().body.distance - broom_gap {
      tail = behind(tail)
      rider.body = tail

      // The open sprint's line may be over a lap away. This always grows, for `was_lifted_since`.
      rider.contests_from = max(max(tail.distance + road.lap, line), rider.contests_from) + 1
      rider.seconds_in_front = 0
      rider.end_sprint()
      rider.orders.chosen_wheel = none
      lifted.push(rider.name)
    } else if rider.body.distance >= bunch.head().body.distance + road.lap {
      rider.body.distance -= road.lap
    }
  }

  lifted
}

// Returns the shelter that each rider gets in the coming second.
fn find_shelter(riders: [Rider], wind: Wind) -> List<List<Gift>> {
  claim fair_play.is_from_upwind(result, riders, wind)

  bodies = riders.map(rider => rider.body)
  bodies.map(body => shelter.gifts_to(body, bodies, wind))
}

fn enter_in_accounts(edit riders: [Rider], gifts: [List<Gift>]) {
  require gifts.size == riders.size
  claim fair_play.is_credited(gifts, old riders, riders)
  claim fair_play.balance_of(riders) == fair_play.balance_of(old riders)

  for receiver, received in gifts {
    invariant every at in 0..riders.size {
      riders[at].account.given
        == old riders[at].account.given + gifts[..receiver].sum(earlier => given_by(at, earlier))
    }

    invariant every at in receiver..riders.size {
      riders[at].account.received == old riders[at].account.received
    }

    credit(edit riders, receiver, received)
  }
}

fn credit(edit riders: [Rider], receiver: Size, gifts: [Gift]) {
  claim every at in 0..riders.size {
    riders[at].account.given == old riders[at].account.given + given_by(at, gifts)
  }

  claim fair_play.balance_of(riders) == fair_play.balance_of(old riders)
  claim riders[receiver].shelter == gifts.sum(gift => gift.joules)
  claim every at in 0..riders.size {
    riders[at].account.received
      == old riders[at].account.received + if at == receiver { riders[at].shelter } else { 0 }
  }

  claim every at in 0..riders.size {
    at == receiver or riders[at].shelter == old riders[at].shelter
  }

  for done, gift in gifts {
    invariant every at in 0..riders.size {
      riders[at].account.given == old riders[at].account.given + given_by(at, gifts[..done])
    }

    invariant fair_play.balance_of(riders)
      == fair_play.balance_of(old riders) + gifts[..done].sum(earlier => earlier.joules)

    riders[gift.from].account.given += gift.joules
  }

  riders[receiver].shelter = gifts.sum(gift => gift.joules)
  riders[receiver].account.received += riders[receiver].shelter
}

// Returns the riders' positions in the list, with the race leader's first.
fn front_to_back(riders: [Rider]) -> List<Int> {
  // Each rider comes exactly once.
  claim every at in result { 0 <= at < riders.size }
  claim every at in 0..riders.size { result.has(at) }
  claim every first in 0..result.size {
    every second in first + 1..result.size { result[first] != result[second] }
  }

  List.filled_by(riders.size, at => at).sorted_by(at => -riders[at].body.distance)
}

// Returns the lane that each rider wants. They go from the front to the back, so that each reacts
// to the speed that the wheel ahead has just chosen. Otherwise a long line would surge and bunch.
fn pedal(
  edit riders: [Rider],
  wind: Wind,
  second: Size,
  open_sprint: Sprint,
  lead_outs: LeadOuts,
) -> List<Lane> {
  // Each rider chooses from their own view, the roadside boards and what they have promised.
  claim before Rider.pedal(me, view, board, duty) {
    last Rider.look(viewer, _, _) returned shown
      and identical(viewer, me)
      and identical(shown, view)
      and last LeadOuts.duty_of(_, promiser, _, _) returned promised
      and identical(promiser, me)
      and identical(promised, duty)
      and board.second == second
      and board.to_scoring_line == open_sprint.line - me.body.distance
      and board.is_chasing
        == (old riders).any(other => other.body.distance > me.body.distance + 3_000)
  }

  claim every at in 0..riders.size {
    fair_play.has_paid_for_watts(old riders[at], riders[at])
      and fair_play.has_pedaled_for_speed(old riders[at], riders[at], wind)
      and fair_play.is_in_front_without_a_break(old riders[at], riders[at])
      and keeps_sprinting(old riders[at], riders[at])
      and keeps_moving(old riders[at], riders[at])
  }

  var lanes = riders.map(rider => rider.body.lane)
  order = front_to_back(riders)
  for done, at in order {
    invariant every later in done..order.size {
      identical(riders[order[later]], old riders[order[later]])
    }

    invariant every earlier in order[..done] {
      fair_play.has_paid_for_watts(old riders[earlier], riders[earlier])
        and fair_play.has_pedaled_for_speed(old riders[earlier], riders[earlier], wind)
        and fair_play.is_in_front_without_a_break(old riders[earlier], riders[earlier])
        and keeps_sprinting(old riders[earlier], riders[earlier])
        and keeps_moving(old riders[earlier], riders[earlier])
    }

    view = riders[at].look(riders, wind)
    distance = riders[at].body.distance
    is_chasing = riders.any(other => other.body.distance > distance + pilot.group_gap)
    to_scoring_line = open_sprint.to_scoring_line(riders[at].body)
    board = bots.Board { second, to_scoring_line, is_chasing }
    duty = lead_outs.duty_of(riders[at], riders, open_sprint.line)
    lanes[at] = riders[at].pedal(view, board, duty)
  }

  lanes
}

// Moves everyone. If two want the same spot, the one behind has to go around, though a rider who
// has left the line makes way for everyone.
fn roll(edit riders: [Rider], lanes: [Lane]) {
  claim every at in 0..riders.size {
    riders[at].body.distance == old riders[at].body.distance + riders[at].body.speed
  }

  for edit rider in riders { rider.body.distance += rider.body.speed }

  var placed = List<Body>()
  for at in front_to_back(riders).sorted_by(at => riders[at].is_making_way()) {
    riders[at].body.lane = free_lane(riders[at].body, lanes[at], placed)
    placed.push(riders[at].body)
  }
}

// The free lane that's nearest to the one wanted. If there's none, the rider squeezes in, so that
// a row of stopped riders can't close the road.
fn free_lane(body: Body, wanted: Lane, placed: [Body]) -> Lane {
  alongside = placed.filter(other => body.offset_to(other).abs() < bike_length)
  free = road.all_lanes.filter(lane => not alongside.any(other => other.lane == lane))
  free.min_by(lane => ((lane - wanted).abs(), (lane - body.lane).abs())) else wanted
}
