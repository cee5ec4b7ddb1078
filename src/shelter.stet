// Who shelters whom, and how much work that saves.
import ./road { Body, Flow, Offset, Wind }

// A wake is at full strength close behind a rider and near its center line, and then fades out.
const full_length = 250
const reach = 1_000
const full_width = 40
const edge_width = 90

// In thousandths: how much of the drag the best shelter saves, and how much of that one rider can.
const most_saved = 480
const one_riders_part = 800

type Thousandths = Int where 0 <= it <= 1000
type Sideways = Int where -road.lanes * road.lane_width < it < road.lanes * road.lane_width

fn fade(length: Int, full_until: Int, gone_at: Int) -> Thousandths {
  require full_until < gone_at

  if length <= full_until { return 1000 }
  if length >= gone_at { return 0 }
  1000 * (gone_at - length) / (gone_at - full_until)
}

// Whether a spot is less than `width` from the line along which the air comes to a rider. Both
// sides are multiplied by the air's speed and then squared, so that nothing is rounded.
spec fn is_near_the_line(flow: Flow, ahead: Int, right: Int, width: Int) -> Bool {
  across = ahead * flow.from_right - right * flow.from_ahead
  across * across
    < width * width * (flow.from_ahead * flow.from_ahead + flow.from_right * flow.from_right)
}

// Whether the air passes within 90 cm of a spot, in the last ten meters before it reaches a rider.
spec fn is_in_the_airs_path(flow: Flow, ahead: Int, right: Int) -> Bool {
  ahead * flow.from_ahead + right * flow.from_right > 0
    and ahead * ahead + right * right <= 1_000 * 1_000
    and is_near_the_line(flow, ahead, right, 90)
}

// How well a rider is covered by another who is this far ahead and to the right. The wake trails
// along the air that the rider feels, so a crosswind swings it sideways.
pub fn cover(flow: Flow, ahead: Offset, right: Sideways) -> Thousandths {
  claim if result > 0 { is_in_the_airs_path(flow, ahead, right) }

  // Full cover takes a rider near the middle of the wake, and its edge gives less than half.
  claim if result == 1000 { is_near_the_line(flow, ahead, right, 41) }
  claim if result >= 500 { is_near_the_line(flow, ahead, right, 66) }

  // A close wheel that's straight into the air covers a rider fully.
  claim if flow.from_ahead > 0 and flow.from_right == 0 and 0 < ahead <= 250 and right == 0 {
    result == 1000
  }

  if ahead * ahead + right * right > reach * reach { return 0 }
  upwind = ahead * flow.from_ahead + right * flow.from_right
  speed = flow.speed()
  if upwind <= 0 or speed == 0 { return 0 }

  off_center = (ahead * flow.from_right - right * flow.from_ahead).abs() / speed

  // One step for each width that's claimed above.
  proof {
    rounding_only_narrows(flow, ahead, right, 41)
    rounding_only_narrows(flow, ahead, right, 66)
    rounding_only_narrows(flow, ahead, right, 90)
  }

  fade(upwind / speed, full_length, reach) * fade(off_center, full_width, edge_width) / 1000
}

proof fn rounding_only_narrows(flow: Flow, ahead: Int, right: Int, width: Int) {
  require flow.speed() > 0
  claim if (ahead * flow.from_right - right * flow.from_ahead).abs() / flow.speed() < width {
    is_near_the_line(flow, ahead, right, width)
  }

  speed = flow.speed()
  across = (ahead * flow.from_right - right * flow.from_ahead).abs()
  if across / speed < width {
    prove across < width * speed
    prove across * across < (width * speed) * (width * speed)
    prove speed * speed <= flow.from_ahead * flow.from_ahead + flow.from_right * flow.from_right
  }
}

// One second of shelter. `from` is the giver's position in the list of riders.
pub data Gift { from: Size, joules: Size }

pub spec fn given_by(giver: Int, gifts: [Gift]) -> Int {
  gifts.sum(gift => if gift.from == giver { gift.joules } else { 0 })
}

spec fn felt_by(rider: Body, wind: Wind) -> Flow {
  air = wind.at(rider.distance)
  Flow { from_ahead: air.from_ahead + rider.speed, from_right: air.from_right }
}

// Whether the receiver is in the giver's wake.
pub spec fn is_close_upwind(giver: Body, receiver: Body, wind: Wind) -> Bool {
  right = (giver.lane - receiver.lane) * 80
  is_in_the_airs_path(felt_by(receiver, wind), receiver.offset_to(giver), right)
}

// Returns the shelter that a rider gets in the coming second. There's no total apart from these
// gifts, so no shelter can go uncredited.
pub fn gifts_to(receiver: Body, bodies: [Body], wind: Wind) -> List<Gift> {
  claim every gift in result {
    gift.joules > 0
      and gift.from < bodies.size
      and is_close_upwind(bodies[gift.from], receiver, wind)
  }

  // Nobody is pushed along by shelter.
  claim result.sum(gift => gift.joules) <= wind.at(receiver.distance).drag(receiver.speed) / 2

  air = wind.at(receiver.distance)
  flow = air.felt_at(receiver.speed)
  var covers = List<(Size, Thousandths)>()
  for from, giver in bodies {
    invariant every (at, _) in covers {
      at < bodies.size and is_close_upwind(bodies[at], receiver, wind)
    }

    part = cover(flow, receiver.offset_to(giver), (giver.lane - receiver.lane) * road.lane_width)
    if part > 0 { covers.push((from, part)) }
  }

  // The best cover counts first, and each of the others takes its part of the drag that's left.
  covers.sort_by(((_, part)) => -part)
  var gifts = List<Gift>(), unsaved = air.drag(receiver.speed) * most_saved / 1000
  for (from, part) in covers {
    invariant unsaved >= 0
    invariant gifts.sum(gift => gift.joules) + unsaved <= air.drag(receiver.speed) / 2

    joules = unsaved * part / 1000 * one_riders_part / 1000
    if joules > 0 { gifts.push(Gift { from, joules }) }
    unsaved -= joules
  }

  gifts
}
