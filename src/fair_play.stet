// The rules that a second of the race has to keep, for `Race.advance` to claim. None of this runs.
// `before` and `after` have the same riders in the same order, and `gifts` has what each received.
import ./bots { Bot }
import ./lead_outs { LeadOut, LeadOuts }
import ./legs
import ./rider { Rider }
import ./road { Wind }
import ./shelter { Gift, given_by }
import ./sprint { Sprint }

// ## Shelter

// Each gift is from a rider whose wake the receiver is in, and they save at most half the drag.
pub spec fn is_from_upwind(gifts: [List<Gift>], before: [Rider], wind: Wind) -> Bool {
  gifts.size == before.size and every at in 0..before.size {
    body = before[at].body
    gifts[at].sum(gift => gift.joules) <= wind.at(body.distance).drag(body.speed) / 2
      and every gift in gifts[at] {
        gift.joules > 0
          and gift.from < before.size
          and shelter.is_close_upwind(before[gift.from].body, body, wind)
      }
  }
}

// A rider's shelter is exactly those gifts, and each of them is credited to its giver.
pub spec fn is_credited(gifts: [List<Gift>], before: [Rider], after: [Rider]) -> Bool {
  gifts.size == before.size == after.size and every at in 0..after.size {
    after[at].shelter == gifts[at].sum(gift => gift.joules)
      and after[at].account.received == before[at].account.received + after[at].shelter
      and after[at].account.given
        == before[at].account.given + gifts.sum(received => given_by(at, received))
  }
}

// What these riders have given, less what they've received.
pub spec fn balance_of(riders: [Rider]) -> Int { riders.sum(rider => rider.account.balance()) }

// ## Strength

// Every watt above effort 5 comes out of the rider's strength, and every watt below goes back in.
pub spec fn has_paid_for_watts(was: Rider, now: Rider) -> Bool {
  now.legs.strength == min(was.legs.strength + 250 - now.watts, 15_000)
}

// The watts are enough for the speed, against the tires and all the air that shelter didn't save.
pub spec fn has_pedaled_for_speed(was: Rider, now: Rider, wind: Wind) -> Bool {
  air = wind.at(was.body.distance).drag(was.body.speed) - now.shelter
  spare = now.watts - air - legs.rolling_resistance(was.body.speed)
  now.body.speed == 0
    or now.body.speed * now.body.speed <= was.body.speed * was.body.speed + 250 * spare
}

// The broom wagon has just set the rider down, and they can't score for at least a lap.
pub spec fn is_set_down(was: Rider, now: Rider) -> Bool {
  now.contests_from > was.contests_from and now.contests_from > now.body.distance + road.lap
}

// The rider went as far as their speed takes them, and may have given up a lap.
pub spec fn has_ridden(was: Rider, now: Rider) -> Bool {
  reached = was.body.distance + now.body.speed
  now.contests_from == was.contests_from
    and (now.body.distance == reached or now.body.distance == reached - road.lap)
}

pub spec fn is_paid_for(was: Rider, now: Rider, wind: Wind) -> Bool {
  has_paid_for_watts(was, now)
    and (is_set_down(was, now) or (has_ridden(was, now) and has_pedaled_for_speed(was, now, wind)))
}

// ## Turns

// Only a lift changes `contests_from`.
pub spec fn is_in_front_without_a_break(was: Rider, now: Rider) -> Bool {
  now.seconds_in_front == 0
    or (now.seconds_in_front == was.seconds_in_front + 1 and now.contests_from == was.contests_from)
}

// ## Lead-outs

// The player is on the road, and the computer rider can see them and counts them a friend.
pub spec fn is_for_a_friend_in_sight(lead_out: LeadOut, riders: [Rider]) -> Bool {
  any player in 0..riders.size {
    opinion = riders[player].judged_by(lead_out.friend)
    riders[player].name == lead_out.player
      and opinion.sheltered_me >= 1_500
      and opinion.turn_credit >= -12_000
      and any friend in 0..riders.size {
        riders[friend].bot == lead_out.friend
          and riders[friend].body.offset_to(riders[player].body).abs() <= 5_000
      }
  }
}

pub spec fn are_for_friends_in_sight(lead_outs: [LeadOut], riders: [Rider]) -> Bool {
  every lead_out in lead_outs {
    lead_out.ending is not none or is_for_a_friend_in_sight(lead_out, riders)
  }
}

// No lead-out for the open sprint's `line` is forgotten, and none that has ended starts again.
pub spec fn are_remembered(before: [LeadOut], after: [LeadOut], line: Int) -> Bool {
  every was in before {
    was.line < line or any now in after {
      (now.player, now.friend, now.line) == (was.player, was.friend, was.line)
        and (was.ending is none or now.ending == was.ending)
    }
  }
}

// It wasn't delivered, and the player didn't end it by calling it off, leaving or resuming.
pub spec fn has_fallen_through(lead_out: LeadOut) -> Bool {
  lead_out.ending is not none | some(:pulled_off | :canceled(_) | :left)
}

// All that the computer rider has taken for a lead-out of this player, if that was on `before` and
// has fallen through `after`.
pub spec fn refund_due(bot: Bot, player: Str, before: LeadOuts, after: LeadOuts) -> Int {
  claim result >= 0

  was = before.granted.first_where(one => {
    one.ending is none and one.friend == bot and one.player == player
  }) else return 0

  now = after.granted.first_where(one => one.player == player and one.line == was.line)
    else return 0
  if has_fallen_through(now) { now.taken } else { 0 }
}

// The computer rider's opinion has gained that much credit, up to the limit, and nothing else.
pub spec fn is_refunded(bot: Bot, was: Rider, now: Rider, refund: Int) -> Bool {
  now.judged_by(bot).turn_credit == min(was.judged_by(bot).turn_credit + refund, 30_000)
    and now.judged_by(bot).sheltered_me == was.judged_by(bot).sheltered_me
}

// The player's credit with the computer rider, and all that they could yet get back from it.
spec fn prospects(bot: Bot, player: Rider, lead_outs: LeadOuts) -> Int {
  on = lead_outs.granted.first_where(one => {
    one.ending is none and one.friend == bot and one.player == player.name
  })

  player.judged_by(bot).turn_credit + (on?.taken else 0)
}

// Those only grow by work in front, so nothing can come back that wasn't taken, or come twice. And
// they lose the whole price of a lead-out that's delivered.
pub spec fn gets_nothing_free(
  bot: Bot,
  was: Rider,
  now: Rider,
  before: LeadOuts,
  after: LeadOuts,
) -> Bool {
  earned = if was.seconds_in_front > 0 and was.watts >= 250 { 1_000 } else { 0 }
  gain = prospects(bot, now, after) - prospects(bot, was, before)
  gain <= earned and every one in after.granted {
    was_on = any earlier in before.granted {
      earlier.ending is none and earlier.player == one.player and earlier.line == one.line
    }

    if one.friend == bot and one.player == now.name and was_on and one.ending == :pulled_off {
      gain <= earned - one.taken
    }
  }
}

// ## Sprints

pub spec fn has_distinct_names(riders: [Rider]) -> Bool {
  every first in 0..riders.size {
    every second in first + 1..riders.size { riders[first].name != riders[second].name }
  }
}

spec fn points_for(place: Int) -> Int {
  match place {
    0 => 10
    1 => 7
    2 => 5
    3 => 3
    4 => 2
    5 => 1
    else => 0
  }
}

// `earlier` and `finishers` are the sprint's places at the start and the end of the second. Points
// and wins only come from a place that was taken in that second.
spec fn is_scored_by_place(was: Rider, now: Rider, earlier: [Text], finishers: [Text]) -> Bool {
  place = if earlier.has(was.name) { none } else { finishers.find_where(name => name == was.name) }
  if place is some(at) {
    now.points == was.points + points_for(at) and now.wins == was.wins + if at == 0 { 1 } else { 0 }
  } else {
    now.points == was.points and now.wins == was.wins
  }
}

pub spec fn are_points_by_place(was: Sprint, now: Sprint, before: [Rider], after: [Rider]) -> Bool {
  was.finishers.is_prefix_of(now.finishers)
    and before.size == after.size
    and every at in 0..after.size {
      is_scored_by_place(before[at], after[at], was.finishers, now.finishers)
    }
}

// Whether a rider who isn't sitting out gets from short of the line to it, in a second at `speed`.
spec fn can_finish(was: Rider, speed: Int, line: Int) -> Bool {
  was.contests_from <= line and was.body.distance < line <= was.body.distance + speed
}

// `placed` has the names that were added to the sprint's places in this second. A lift changes a
// rider's speed, which hides how far they had ridden.
pub spec fn are_those_who_finished(
  placed: [Text],
  line: Int,
  before: [Rider],
  after: [Rider],
) -> Bool {
  placed.all(name => before.any(rider => rider.name == name)) and every at in 0..before.size {
    if is_set_down(before[at], after[at]) {
      can_finish(before[at], road.top_speed, line) or not placed.has(before[at].name)
    } else {
      can_finish(before[at], after[at].body.speed, line) == placed.has(before[at].name)
    }
  }
}

// The time to the line is the distance over the speed, so this compares two times exactly. A tie
// goes to whoever has been on the road longer, who is earlier in the list.
spec fn is_first_to(line: Int, one: Int, other: Int, before: [Rider], after: [Rider]) -> Bool {
  ones_time = (line - before[one].body.distance) * after[other].body.speed
  others_time = (line - before[other].body.distance) * after[one].body.speed
  ones_time < others_time or (ones_time == others_time and one < other)
}

pub spec fn is_in_order_of_arrival(
  placed: [Text],
  line: Int,
  before: [Rider],
  after: [Rider],
) -> Bool {
  every place in 0..placed.size {
    every later in place + 1..placed.size {
      every one in 0..before.size {
        every other in 0..before.size {
          if before[one].name == placed[place] and before[other].name == placed[later] {
            is_set_down(before[one], after[one])
              or is_set_down(before[other], after[other])
              or is_first_to(line, one, other, before, after)
          }
        }
      }
    }
  }
}

pub spec fn are_places_by_arrival(
  was: Sprint,
  now: Sprint,
  before: [Rider],
  after: [Rider],
) -> Bool {
  if not was.finishers.is_prefix_of(now.finishers) or before.size != after.size { return false }
  placed = now.finishers[was.finishers.size..]
  are_those_who_finished(placed, was.line, before, after)
    and is_in_order_of_arrival(placed, was.line, before, after)
}

// The clock starts in the second that the first rider reaches the line. A lift hides how far a
// rider had ridden, so one who is lifted may or may not have started it.
pub spec fn is_timed(
  was: Sprint,
  now: Sprint,
  second: Int,
  before: [Rider],
  after: [Rider],
) -> Bool {
  now.line == was.line and before.size == after.size and match (was.closes_at, now.closes_at) {
    (some(_), _) => now.closes_at == was.closes_at
    (none, none) => now.finishers.size == was.finishers.size and every at in 0..before.size {
      is_set_down(before[at], after[at])
        or before[at].body.distance + after[at].body.speed < was.line
    }
    (none, some(end)) => end == second + 20 and any at in 0..before.size {
      speed = if is_set_down(before[at], after[at]) { road.top_speed } else { after[at].body.speed }
      before[at].body.distance + speed >= was.line
    }
  }
}
