// Whom a rider's speed is tied to, if that isn't just the wheel ahead. A swinger goes by the line
// behind, and a friend by its player. The line mustn't follow anyone who is waiting for it, or each
// would slow down for the other. So a rider's tie shows to everyone in sight.
import ./bots { Duty, LedPlayer }
import ./pilot { Orders, Sighting, View }

// Saved races have these names.
pub type Tie =
  | free
  | wheel      // on a chosen wheel that's in the line
  | swinger    // on a chosen wheel that's swinging off, or is going back with someone who is
  | player     // a friend whose player is close behind, or ahead
  | returning  // a friend who is coming back from up the road for its player
  | escort     // a friend whose player is swinging off or has another wheel, or anyone tied to one

pub fn Tie.is_out_of_line(self) -> Bool { self is :swinger | :returning | :escort }

// The tie of a rider who has these orders and this duty.
pub fn of(orders: Orders, view: View, duty: Duty) -> Tie {
  if duty is :positioning(player) | :leading(player) { return to_led_player(player) }
  if orders.chosen_wheel is not none and orders.wheel(view) is some(wheel) {
    return to_chosen_wheel(wheel)
  }

  :free
}

fn to_led_player(player: LedPlayer) -> Tie {
  if player.sighting.is_swinging or player.has_another_wheel { return :escort }
  if player.sighting.ahead < -pilot.lost_wheel_gap { :returning } else { :player }
}

// Going back with a swinger or an escort passes down a chain of chosen wheels.
fn to_chosen_wheel(wheel: Sighting) -> Tie {
  if wheel.is_swinging { return :swinger }
  match wheel.tie {
    :swinger | :escort => wheel.tie
    :free | :wheel | :player | :returning => :wheel
  }
}
