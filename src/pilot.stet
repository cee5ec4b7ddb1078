// Turns a rider's orders into the next second's pedaling and steering. Nobody could hold a wheel by
// typing, so players and computer riders both give orders, and this carries them out for both.
import ./legs { Effort, Watts }
import ./opinion { Verdict }
import ./road { Air, Lane, Offset, Speed }
import ./shelter
import ./ties { Tie }

pub const wheel_gap = 200    // From one front wheel to the next, in a tight line.
pub const group_gap = 3_000  // Riders further apart than this are in different groups.
pub const lost_wheel_gap = 500
const half_a_wheel = 20
const much_slower = 300
const fastest_closing = 300
const drift_back_speed = 120

// Nobody eases off to less than this, except a player whose wheel is slower still.
pub const crawl = 300

// A friend may go this much faster than the player on its wheel, or neither could ever speed up.
const stretch = 50

// It won't wait at less than this speed, so players can't park the bunch by asking for lead-outs.
const slowest_friend = 400

// How many seconds a follower who reaches the front has to start a turn, before swinging off.
pub const turn_grace = 8

pub type Pace =
  | steady  // Ride at the effort, and pass anyone slower.
  | follow  // Hold the wheel ahead, at no more than the effort.
  | swing   // Drift to the back of the line, and then follow.

// With no lane, a rider steers for the shelter of the wheel ahead, or else holds their line.
pub data Orders {
  pace: Pace = :follow,
  effort: Effort = 8,
  lane: Lane? = none,
  chosen_wheel: Text? = none,  // whom to follow, in place of the wheel ahead
}

pub fn Orders.is_sprint(self) -> Bool { @pace is :steady and @effort == 10 }

pub data Sighting {
  ahead: Offset,
  lane: Lane,
  speed: Speed,
  watts: Watts = 0,
  is_player: Bool = false,
  is_swinging: Bool = false,
  tie: Tie = :free,
  is_chosen: Bool = false,  // This is the viewer's chosen wheel.
  seconds_in_front: Size = 0,  // as many as the viewer has watched, if that's a computer rider
  verdict: Verdict = :neutral,  // the viewer's own, if that's a computer rider
  calls_me_a_passenger: Bool = false,  // Only a player is told this.
}

// A player, or a friend who goes no faster than one.
pub fn Sighting.has_a_players_pace(self) -> Bool { @is_player or @tie is :player }

// A player who has a wheel of their own, and so may not be the one who sets the pace.
pub fn Sighting.is_a_following_player(self) -> Bool { @is_player and @seconds_in_front == 0 }

// What a rider can see from the saddle. `others` are in order from the back to the front.
pub data View {
  lane: Lane,
  speed: Speed,
  air: Air,
  seconds_in_front: Size = 0,
  is_player: Bool = false,
  others: List<Sighting>,
}

// Nobody makes room in the line for a passenger, who is only followed when leading. So passengers
// end up at the back.
pub fn View.is_in_line(self, other: Sighting) -> Bool {
  is_leading = other.ahead > 0 and other.seconds_in_front > 0
  is_welcome = other.verdict is not :passenger or is_leading
  is_going_our_way =
    not other.is_swinging and not other.tie.is_out_of_line() and other.speed > @speed - much_slower
  is_welcome and is_going_our_way and other.ahead.abs() <= group_gap
}

// The nearest comes first.
pub fn View.line_ahead(self) -> List<Sighting> {
  @others.filter(other => other.ahead > 0 and @is_in_line(other))
}

fn is_losing_ground(line: [Sighting], at: Size) -> Bool {
  line.get(at + 1) is some(next)
    and next.ahead - line[at].ahead > lost_wheel_gap
    and next.speed > line[at].speed
}

// Players may mean to stay behind a slow player or friend. So where the line begins with such
// riders, and one of them is losing ground, this counts that one and all who are behind it.
fn count_left_behind(line: [Sighting]) -> Size {
  players = line.find_where(other => not other.has_a_players_pace()) else line.size
  for at in reverse 0..players {
    if is_losing_ground(line, at) { return at + 1 }
  }

  0
}

// The rider to follow: the nearest one ahead who isn't letting the line ride away. A computer rider
// also passes any players who are staying behind one who is.
pub fn View.wheel(self) -> Sighting? {
  line = @line_ahead()
  passed = if @is_player { 0 } else { count_left_behind(line) }
  for at in passed..line.size {
    if not is_losing_ground(line, at) { return line[at] }
  }

  none
}

// The nearest rider in the line behind, unless the line is broken there.
pub fn View.follower(self) -> Sighting? {
  @others.last_where(other => -2 * lost_wheel_gap < other.ahead <= 0 and @is_in_line(other))
}

// The follower who would come past if this rider swung off. Those who would go back too are passed
// over, as is anyone on a chosen wheel when there's no line ahead for it to be in.
pub fn View.relief(self) -> Sighting? {
  is_leading = @wheel() is none
  var last = 0
  for other in reverse @others {
    if other.ahead > 0 { continue }
    if other.ahead <= last - 2 * lost_wheel_gap { return none }
    if other.tie.is_out_of_line() or (is_leading and other.tie is :wheel) {
      last = other.ahead
    } else if @is_in_line(other) {
      return other
    }
  }

  none
}

// How many lanes to the right each rider should sit of the one ahead, to be in the wake. A smaller
// step is worth a little shelter, since it leaves room for more riders.
pub fn View.echelon_step(self, gap: Offset = wheel_gap) -> Int {
  flow = @air.felt_at(@speed)
  worth = [-2, -1, 0, 1, 2].map(step => {
    (step, shelter.cover(flow, gap, -step * road.lane_width) - 100 * step.abs())
  })

  best = worth.max_by(((_, value)) => value) else panic("there are five steps")
  best.0
}

// The best lane behind `wheel`. If its wake is off the road, that's the gutter.
pub fn View.lane_behind(self, wheel: Sighting, gap: Offset = wheel_gap) -> Lane {
  (wheel.lane + @echelon_step(gap)).clamp(1, road.lanes)
}

// Returns the orders after the changes that a rider makes without being told.
pub fn Orders.updated(self, view: View) -> Orders {
  has_relief = view.relief() is not none
  match @pace {
    :swing if not has_relief => Orders { ..self, pace: :follow }
    :follow if has_relief and view.seconds_in_front >= turn_grace and @chosen_wheel is none => {
      Orders { ..self, pace: :swing }
    }
    else => self
  }
}

// The rider whom these orders follow, if any.
pub fn Orders.wheel(self, view: View) -> Sighting? {
  if @pace is not :follow { return none }
  view.others.first_where(other => other.is_chosen and other.ahead > 0) else view.wheel()
}

// Of two riders who want one spot, the one behind is moved. So getting past whoever is already on a
// wheel takes sitting a little closer than they do, and nobody lets a passenger do that.
fn View.gap_to_chosen(self, wheel: Sighting) -> Int {
  is_shut_out = @others.any(other => {
    other.calls_me_a_passenger and 0 < wheel.ahead - other.ahead <= lost_wheel_gap
  })

  if is_shut_out { wheel_gap + half_a_wheel } else { wheel_gap - half_a_wheel }
}

// A lead-out stretches the gap, and in a crosswind that puts the wake further to the side.
fn Orders.lane_for(self, wheel: Sighting, view: View) -> Lane {
  if @chosen_wheel is none { return view.lane_behind(wheel) }
  view.lane_behind(wheel, gap: wheel.ahead.clamp(wheel_gap, wheel_gap + 2 * stretch))
}

pub data Action { effort: Effort, speed_limit: Speed = road.top_speed, lane: Lane }

pub fn Orders.action(self, view: View) -> Action {
  claim min(@effort, 4) <= result.effort <= @effort
  claim (result.lane - view.lane).abs() <= 1

  // Only a wheel that's slower still can hold anyone below a crawl, and then only a player.
  claim result.speed_limit >= crawl
    or (view.is_player and @wheel(view) is some(rider) and result.speed_limit >= rider.speed)

  wheel = @wheel(view)
  target = @lane else wheel.map(rider => @lane_for(rider, view)) else view.lane
  lane = view.lane + (target - view.lane).sign()
  if wheel is some(rider) {
    gap = if @chosen_wheel is none { wheel_gap } else { view.gap_to_chosen(rider) }
    closing = min((rider.ahead - gap) / 2, fastest_closing)
    slowest = if view.is_player { min(rider.speed, crawl) } else { crawl }
    speed = max(rider.speed + closing, slowest)
    return Action { effort: @effort, speed_limit: possible_speed(speed), lane }
  }

  if @pace is :steady { return Action { effort: @effort, lane } }
  if @pace is :swing and view.relief() is some(rider) {
    return Action { effort: @effort, speed_limit: max(rider.speed - drift_back_speed, crawl), lane }
  }

  // Taking a turn is a choice, so a follower who is left in front rides too softly for one.
  Action { effort: min(@effort, if view.follower() is none { 5 } else { 4 }), lane }
}

// The fastest that a rider may go, to come to just ahead of `player` and not ride away from them.
pub fn speed_just_ahead_of(player: Sighting) -> Speed {
  closing = ((wheel_gap + player.ahead) / 2 + stretch).clamp(-fastest_closing, fastest_closing)

  // This player's own speed comes from a friend's, so dropping back would only slow them both.
  gain = if player.tie is :escort { max(closing, stretch) } else { closing }
  possible_speed(max(player.speed + gain, slowest_friend))
}

fn possible_speed(speed: Int) -> Speed { speed.clamp(0, road.top_speed) }
