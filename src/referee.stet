// Looks over each change to the race before it's saved. It goes by what became of the riders, and
// calls none of the code that runs the race, so that a slip there isn't repeated here.
import ./bots { Bot }
import ./legs
import ./race { Race }
import ./rider { Rider }
import ./road { Wind }
import ./sprint

// A rider who is on the road after the change, and the same rider before it. `was` is none for a
// player's first second.
pub data Ride { was: Rider?, now: Rider }

// The broom wagon sets a rider down at the bunch's speed, which hides how they had ridden.
fn has_had_a_lift(was: Rider, now: Rider) -> Bool {
  now.contests_from > was.contests_from and now.contests_from > now.body.distance + road.lap
}

// ## Strength

pub fn is_strength_earned(before: Race, after: Race, rides: [Ride]) -> Bool {
  rides.all(ride => {
    was = ride.was else return true
    if after.second == before.second { return ride.now.legs == was.legs }
    after.second == before.second + 1 and could_pay_for(was, ride.now, before.wind)
  })
}

// The rider's strength shows the most that they can have pedaled. That has to cover the watts that
// they record, and also how they really moved.
fn could_pay_for(was: Rider, now: Rider, wind: Wind) -> Bool {
  paid = legs.sustainable_watts + was.legs.strength - now.legs.strength
  if paid < now.watts { return false }

  if has_had_a_lift(was, now) { return true }

  (from, to) = (was.body.speed, now.body.speed)
  drag = wind.at(was.body.distance).drag(from)
  spare = paid - (drag - now.shelter) - legs.rolling_resistance(from)
  now.shelter == now.account.received - was.account.received
    and now.shelter <= drag / 2
    and now.body.distance <= was.body.distance + to
    and (to == 0 or to * to <= from * from + 250 * spare)
}

// ## Opinions

pub fn are_opinions_witnessed(before: Race, after: Race, rides: [Ride]) -> Bool {
  rides.all(ride => {
    now = ride.now
    was = ride.was else return Bot.all.all(bot => {
      now.judged_by(bot).turn_credit <= refundable(bot, now.name, before, after)
    })

    if after.second == before.second { return now.reputation == was.reputation }
    Bot.all.all(bot => {
      if now.judged_by(bot) == was.judged_by(bot) { return true }
      refund = refundable(bot, now.name, before, after)
      is_just_a_refund(bot, was, now, refund)
        or (is_near(bot, was, rides) and is_credit_deserved(bot, was, now, refund))
    })
  })
}

// What the judge had taken for a lead-out of this player, unless the race still lists it as on,
// delivered or ended by the player.
pub fn refundable(bot: Bot, player: Str, before: Race, after: Race) -> Size {
  was = before.lead_outs.granted.first_where(
    one => one.friend == bot and one.ending is none and one.player == player
  ) else return 0
  is_kept = after.lead_outs.granted.any(now => {
    now.player == player
      and now.line == was.line
      and now.ending is none | some(:pulled_off | :canceled(_) | :left)
  })

  if is_kept { 0 } else { was.taken }
}

// This needn't be in the judge's sight, since losing sight of the player is a reason for one.
pub fn is_just_a_refund(bot: Bot, was: Rider, now: Rider, refund: Size) -> Bool {
  gained = now.judged_by(bot).turn_credit - was.judged_by(bot).turn_credit
  0 <= gained <= refund and now.judged_by(bot).sheltered_me == was.judged_by(bot).sheltered_me
}

pub fn is_near(bot: Bot, rider: Rider, rides: [Ride]) -> Bool {
  rides.any(ride => {
    ride.was is some(judge) and judge.bot == bot and judge.body.offset_to(rider.body).abs() <= 5_000
  })
}

// Beyond a refund, credit takes work in front that the judge watched. Only a sheltered rider can
// fall into debt.
pub fn is_credit_deserved(bot: Bot, was: Rider, now: Rider, refund: Size) -> Bool {
  has_worked = was.seconds_in_front > 0
    and was.seconds_watched[Int(bot)] > 0
    and was.watts >= legs.sustainable_watts
  gained = now.judged_by(bot).turn_credit - was.judged_by(bot).turn_credit
  earned = if has_worked { 1_000 } else { 0 }
  0 <= gained <= refund + earned or (-1_000 <= gained < 0 and now.shelter > 0)
}

// ## Sprints

pub fn are_points_earned(before: Race, after: Race, rides: [Ride]) -> Bool {
  has_closed = after.sprint.number != before.sprint.number
  contested = if has_closed { after.results.last() else return false } else { after.sprint }
  (earlier, finishers) = (before.sprint.finishers, contested.finishers)
  if finishers.first_items(earlier.size) != earlier { return false }

  placed = finishers[earlier.size..]
  if not rides.all(ride => is_paid_by_place(ride, earlier, finishers)) { return false }
  if after.second == before.second { return placed.is_empty() }
  placed.all(name => rides.any(ride => ride.now.name == name))
    and rides.all(ride => is_placed_rightly(ride, placed, before.sprint.line))
    and every at in 1..placed.size {
      not was_sooner(placed[at], placed[at - 1], before.sprint.line, rides)
    }
}

fn is_paid_by_place(ride: Ride, earlier: [Text], finishers: [Text]) -> Bool {
  now = ride.now
  points = now.points - (ride.was?.points else 0)
  wins = now.wins - (ride.was?.wins else 0)
  if not earlier.has(now.name) and finishers.find_where(name => name == now.name) is some(place) {
    points == (sprint.points_by_place.get(place) else 0) and wins == if place == 0 { 1 } else { 0 }
  } else {
    points == 0 and wins == 0
  }
}

// Only the open sprint's line gives a place, so a late rider gets none.
fn is_placed_rightly(ride: Ride, placed: [Text], line: Size) -> Bool {
  is_placed = placed.has(ride.now.name)
  was = ride.was else return not is_placed
  could_score = was.contests_from <= line and was.body.distance < line
  if has_had_a_lift(was, ride.now) { return could_score or not is_placed }
  is_placed == (could_score and line <= was.body.distance + ride.now.body.speed)
}

fn was_sooner(name: Str, rival: Str, line: Size, rides: [Ride]) -> Bool {
  one = rides.first_where(ride => ride.now.name == name) else return false
  other = rides.first_where(ride => ride.now.name == rival) else return false
  one_was = one.was else return false
  other_was = other.was else return false
  if has_had_a_lift(one_was, one.now) or has_had_a_lift(other_was, other.now) { return false }

  // The time to the line is the distance over the speed. This compares two without dividing.
  ones_way = line - one_was.body.distance
  others_way = line - other_was.body.distance
  ones_way * other.now.body.speed < others_way * one.now.body.speed
}
