// Looks over each change to the race before it's saved. It goes by what became of the riders, and
// calls none of the code that runs the race, so that a slip there isn't repeated here.
import ./legs
import ./race { Race }
import ./rider { Rider }
import ./road { Wind }

// A rider who is on the road after the change, and the same rider before it. `was` is none for a
// player's first second.
pub data Ride { was: Rider?, now: Rider }

// ## Strength

pub fn is_strength_earned(before: Race, after: Race, rides: [Ride]) -> Bool {
  rides.all(ride => {
    was = ride.was else return true
    if after.second == before.second { return ride.now.legs == was.legs }
    after.second == before.second + 1 and could_pay_for(was, ride.now, before.wind)
  })
}

// The rider's strength shows the most that they can have pedaled. That has to cover the watts that
// they record, and also how they really moved.
fn could_pay_for(was: Rider, now: Rider, wind: Wind) -> Bool {
  paid = legs.sustainable_watts + was.legs.strength - now.legs.strength
  if paid < now.watts { return false }

  // The broom wagon sets a rider down at the bunch's speed, and they can't score for a lap.
  if now.contests_from == now.body.distance + road.lap { return true }

  (from, to) = (was.body.speed, now.body.speed)
  drag = wind.at(was.body.distance).drag(from)
  spare = paid - (drag - now.shelter) - legs.rolling_resistance(from)
  now.shelter == now.account.received - was.account.received
    and now.shelter <= drag / 2
    and now.body.distance <= was.body.distance + to
    and (to == 0 or to * to <= from * from + 250 * spare)
}
