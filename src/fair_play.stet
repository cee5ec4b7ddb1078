// The rules that a second of the race has to keep, for `Race.advance` to claim. None of this runs.
// `before` and `after` have the same riders in the same order, and `gifts` has what each received.
import ./legs
import ./rider { Rider }
import ./road { Wind }
import ./shelter { Gift, given_by }

// ## Shelter

// Each gift is from a rider whose wake the receiver is in, and they save at most half the drag.
pub spec fn is_from_upwind(gifts: [List<Gift>], before: [Rider], wind: Wind) -> Bool {
  gifts.size == before.size and every at in 0..before.size {
    body = before[at].body
    gifts[at].sum(gift => gift.joules) <= wind.at(body.distance).drag(body.speed) / 2
      and every gift in gifts[at] {
        gift.from < before.size and shelter.is_close_upwind(before[gift.from].body, body, wind)
      }
  }
}

// A rider's shelter is exactly those gifts, and each of them is credited to its giver.
pub spec fn is_credited(gifts: [List<Gift>], before: [Rider], after: [Rider]) -> Bool {
  gifts.size == before.size == after.size and every at in 0..after.size {
    after[at].shelter == gifts[at].sum(gift => gift.joules)
      and after[at].account.received == before[at].account.received + after[at].shelter
      and after[at].account.given
        == before[at].account.given + gifts.sum(received => given_by(at, received))
  }
}

// ## Strength

// Every watt above effort 5 comes out of the rider's strength, and only easier riding restores any.
pub spec fn has_paid_for_watts(was: Rider, now: Rider) -> Bool {
  gained = now.legs.strength - was.legs.strength
  if now.watts >= 250 { gained == 250 - now.watts } else { 0 <= gained <= 250 - now.watts }
}

// The watts are enough for the speed, against the tires and all the air that shelter didn't save.
pub spec fn has_pedaled_for_speed(was: Rider, now: Rider, wind: Wind) -> Bool {
  air = wind.at(was.body.distance).drag(was.body.speed) - now.shelter
  spare = now.watts - air - legs.rolling_resistance(was.body.speed)
  now.body.speed == 0
    or now.body.speed * now.body.speed <= was.body.speed * was.body.speed + 250 * spare
}

// The broom wagon has just set the rider down, and they can't score for a lap.
pub spec fn is_set_down(now: Rider) -> Bool { now.contests_from == now.body.distance + road.lap }

// The rider went as far as their speed takes them, and may have given up a lap.
pub spec fn has_ridden(was: Rider, now: Rider) -> Bool {
  reached = was.body.distance + now.body.speed
  now.contests_from == was.contests_from
    and (now.body.distance == reached or now.body.distance == reached - road.lap)
}

pub spec fn is_paid_for(was: Rider, now: Rider, wind: Wind) -> Bool {
  has_paid_for_watts(was, now)
    and (is_set_down(now) or (has_ridden(was, now) and has_pedaled_for_speed(was, now, wind)))
}
