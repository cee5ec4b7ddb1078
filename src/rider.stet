// One rider, whether a player or the computer rides it.
import ./bots { Bot }
import ./legs { Legs, Watts }
import ./opinion { Opinion }
import ./pilot { Orders, Sighting, View }
import ./road { Body, Wind }
import ./ties { Tie }

pub const sight = 5_000

// All the shelter that a rider has ever given and received, in joules.
pub data Account { given: Size = 0, received: Size = 0 }

pub fn Account.balance(self) -> Int { @given - @received }

pub data Rider {
  name: Text,
  bot: Bot? = none,
  body: Body,
  legs: Legs = Legs(),
  orders: Orders = Orders {},
  account: Account = Account {},
  contests_from: Size = 0,  // The rider is left out of any sprint before this race distance.
  points: Size = 0,
  wins: Size = 0,
  watts: Watts = 0,            // in the last second
  shelter: Size = 0,           // joules saved in the last second
  seconds_in_front: Size = 0,  // how long the rider has had no wheel to follow
  tie: Tie = :free,            // in the last second

  // Each computer rider's memory of this one, in the order of `Bot.all`. It's kept here so that it
  // leaves the road and comes back with the rider, but each only ever reads its own.
  reputation: [Opinion; bots.count] = [Opinion {}; bots.count],

  // How many of this rider's latest seconds each of them has watched, without a break.
  seconds_watched: [Size; bots.count] = [0; bots.count],
}

pub fn Rider.judged_by(self, bot: Bot) -> Opinion { @reputation[Int(bot)] }

// Whether the rider can't score at the line at this race distance, having just joined or been
// lifted.
pub fn Rider.is_sitting_out(self, line: Size) -> Bool { @contests_from > line }

// Every lift changes `contests_from` and nothing else does, so an earlier value of it shows one.
pub fn Rider.was_lifted_since(self, earlier_contests_from: Size) -> Bool {
  @contests_from != earlier_contests_from
}

pub fn Rider.can_see(self, other: Rider) -> Bool { @body.offset_to(other.body).abs() <= sight }

// Whether the other rider's wheel can be chosen.
pub fn Rider.can_follow(self, other: Rider) -> Bool { 0 < @body.offset_to(other.body) <= sight }

// Whether the rider has left the line, by swinging off or by being tied to someone who has.
pub fn Rider.is_making_way(self) -> Bool { @orders.pace is :swing or @tie.is_out_of_line() }

// A computer rider can't tell how long someone had been in front before it came upon them.
pub fn Rider.seconds_seen_in_front(self, bot: Bot) -> Size {
  min(@seconds_in_front, @seconds_watched[Int(bot)])
}

pub fn Rider.sighting_of(self, other: Rider) -> Sighting {
  Sighting {
    ahead: @body.offset_to(other.body),
    lane: other.body.lane,
    speed: other.body.speed,
    watts: other.watts,
    is_player: other.bot is none,
    is_swinging: other.orders.pace is :swing,
    tie: other.tie,
    is_chosen: @orders.chosen_wheel == other.name,
    seconds_in_front: @bot.map(bot => other.seconds_seen_in_front(bot)) else other.seconds_in_front,
    verdict: if @bot is some(bot) { other.judged_by(bot).verdict() } else { :neutral },
    calls_me_a_passenger: @bot is none
      and other.bot is some(judge)
      and @judged_by(judge).verdict() is :passenger,
  }
}

fn Rider.sightings(self, riders: [Rider]) -> List<Sighting> {
  riders.filter(other => other.name != @name and @can_see(other)).map(other => @sighting_of(other))
}

// A sighting has only what shows from the saddle, and what the viewer itself remembers.
pub spec fn is_own_sighting(sighting: Sighting, viewer: Rider, other: Rider) -> Bool {
  sighting.ahead == viewer.body.offset_to(other.body)
    and sighting.ahead.abs() <= 5_000
    and (sighting.lane, sighting.speed) == (other.body.lane, other.body.speed)
    and (sighting.watts, sighting.is_swinging) == (other.watts, other.orders.pace is :swing)
    and (sighting.is_player, sighting.tie) == (other.bot is none, other.tie)
    and if viewer.bot is some(bot) {
      not sighting.calls_me_a_passenger
        and sighting.verdict == other.judged_by(bot).verdict()
        and sighting.seconds_in_front
          == min(other.seconds_in_front, other.seconds_watched[Int(bot)])
    }
}

pub fn Rider.look(self, riders: [Rider], wind: Wind) -> View {
  // A computer rider is shown only those within 50 meters, and only what it has seen of each.
  claim every sighting in result.others {
    any other in riders { is_own_sighting(sighting, self, other) }
  }

  // Nobody who is that near is left out.
  claim every other in riders {
    if other.name != @name and @body.offset_to(other.body).abs() <= 5_000 {
      any sighting in result.others { is_own_sighting(sighting, self, other) }
    }
  }

  others = @sightings(riders).sorted_by(other => other.ahead)
  View {
    lane: @body.lane,
    speed: @body.speed,
    air: wind.at(@body.distance),
    seconds_in_front: @seconds_in_front,
    is_player: @bot is none,
    others,
  }
}

spec fn looks_the_same(bot: Bot, one: Rider, other: Rider) -> Bool {
  (one.name, one.body, one.watts, one.tie) == (other.name, other.body, other.watts, other.tie)
    and one.bot == other.bot
    and (one.orders.pace is :swing) == (other.orders.pace is :swing)
    and one.judged_by(bot) == other.judged_by(bot)
    and min(one.seconds_in_front, one.seconds_watched[Int(bot)])
      == min(other.seconds_in_front, other.seconds_watched[Int(bot)])
}

spec fn is_all_alike_to(viewer: Rider, one: [Rider], other: [Rider]) -> Bool {
  bot = viewer.bot else return false
  one.size == other.size and every at in 0..one.size {
    is_out_of_sight = viewer.body.offset_to(one[at].body).abs() > 5_000
      and viewer.body.offset_to(other[at].body).abs() > 5_000
    is_out_of_sight or looks_the_same(bot, one[at], other[at])
  }
}

// A computer rider chooses from its view. That's the same whatever happens out of its sight, and
// whatever anyone's strength, account, points, unwatched riding or name with the other judges.
pub proof fn unseen_riding_is_not_shown(viewer: Rider, one: [Rider], other: [Rider], wind: Wind) {
  require is_all_alike_to(viewer, one, other)
  claim viewer.look(one, wind) == viewer.look(other, wind)

  sightings_agree(viewer, one, other)
}

proof fn sightings_agree(viewer: Rider, one: [Rider], other: [Rider]) {
  require is_all_alike_to(viewer, one, other)
  claim viewer.sightings(one) == viewer.sightings(other)

  if one.size > 0 {
    sightings_agree(viewer, one[..one.size - 1], other[..one.size - 1])
  }
}

// A sprinter goes back to following, or one who was slow to type would never get any strength back.
pub fn Rider.end_sprint(edit self) {
  // Only a sprinter's orders change, so this gives back no strength.
  claim identical(self, Rider { ..old self, orders: @orders })
  claim if old @orders.pace is :steady and old @orders.effort == 10 {
    @orders == Orders { pace: :follow, effort: 8, lane: none }
  } else {
    @orders == old @orders
  }

  if @orders.is_sprint() { @orders = Orders {} }
}

// Carries out the rider's orders for a second. This sets the speed, and returns the lane that the
// rider wants, but doesn't move them yet.
pub fn Rider.pedal(edit self, view: View, board: bots.Board, duty: bots.Duty) -> road.Lane {
  require view.is_player == (@bot is none)

  // Nobody stops but at effort 0, or as a player who is following behind someone who has.
  claim @body.speed > 0
    or old @orders.effort == 0
    or (@bot is none
      and @orders.pace is :follow
      and view.others.any(other => other.ahead > 0 and other.speed == 0))

  if @bot is some(bot) {
    situation = bots.Situation {
      bot,
      orders: @orders,
      strength_percent: @legs.percent(),
      seconds_owed: @judged_by(bot).seconds_owed(),
      board,
      duty,
    }

    @orders = situation.decide(view)
  }

  @orders = @orders.updated(view)
  @tie = ties.of(@orders, view, duty)
  var action = @orders.action(view)
  if duty.player() is some(player) {
    action.speed_limit = min(action.speed_limit, pilot.speed_just_ahead_of(player))
  }

  resistance = view.air.drag(@body.speed) - @shelter + legs.rolling_resistance(@body.speed)
  proof no_wind_stops_a_rider(view.air, @body.speed)
  stroke = @legs.ride(@body.speed, resistance, action.effort, action.speed_limit)
  @body.speed = stroke.speed
  @watts = stroke.watts
  is_in_front = view.wheel() is none and not @is_making_way()
  @seconds_in_front = if is_in_front { @seconds_in_front + 1 } else { 0 }
  action.lane
}

// Effort 1 makes 80 W, which with a rider's momentum is more than the air and the tires ever take.
proof fn no_wind_stops_a_rider(air: road.Air, speed: road.Speed) {
  claim 250 * (air.drag(speed) + legs.rolling_resistance(speed)) < speed * speed + 20_000

  // Drag is small at a low speed, and at a high one the speed's square outgrows it.
  flow = air.felt_at(speed)
  if speed <= 600 {
    prove flow.speed() <= 1_700
    prove air.drag(speed) <= speed / 2
  } else {
    prove flow.speed() <= 3_400
    prove air.drag(speed) <= 21 * speed / 10
  }
}
