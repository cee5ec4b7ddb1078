// The computer riders, and how they choose their orders. A choice depends only on its arguments.
import ./legs { Effort }
import ./pilot { Orders, Sighting, View }
import ./road { Lane }

// `turn` is how many seconds a rider stays in front. `kick` is how many meters from the line it
// starts to sprint, on full strength. One with an `attack` tries to get away from that far out.
// A lazy one skips its turns until the others are sick of it.
pub table Bot | title: Str | turn: Int | kick: Int | attack: Int | is_lazy: Bool {
  ines        | "Ines"     | 14        | 300       | 0           | false
  marco       | "Marco"    | 10        | 260       | 0           | false
  greta       | "Greta"    | 16        | 340       | 900         | false
  tomas       | "Tomas"    | 12        | 320       | 0           | false
  yuki        | "Yuki"     | 12        | 280       | 550         | false
  rocco       | "Rocco"    | 10        | 290       | 0           | true
  amara       | "Amara"    | 15        | 330       | 0           | false
  piet        | "Piet"     | 16        | 360       | 700         | false
  sofia       | "Sofia"    | 11        | 270       | 0           | false
  dario       | "Dario"    | 13        | 310       | 0           | false
  lena        | "Lena"     | 12        | 350       | 0           | false
  felix       | "Felix"    | 10        | 300       | 0           | true
}

pub const count = Bot.all.size

// How long a rider who pulls more gently than the others is left in front.
const gentle_turn = 20
const extra_for_a_friend = 3
const longest_turn = 30

const pulling_away = 100  // A rider who is this much faster than a line isn't setting its pace.

const just_ahead = 170  // A friend who is any nearer than this leaves no wheel to sit on.

// What the roadside boards tell every rider. They say nothing of how anyone has ridden.
pub data Board {
  second: Size,
  to_scoring_line: Int,  // This is negative from the line until that sprint closes.
  is_chasing: Bool,      // Someone is more than a group's gap up the road.
}

// What a friend knows of the player whom it's leading out.
pub data LedPlayer {
  sighting: Sighting,
  has_another_wheel: Bool,  // They have chosen a wheel, and it isn't the friend's.
}

// What a computer rider has promised for this sprint.
pub type Duty =
  | free
  | positioning(LedPlayer)  // It keeps just ahead of them, until it's time to lead them out.
  | leading(LedPlayer)
  | done  // It has pulled off, and leaves the sprint to others.

pub fn Duty.player(self) -> Sighting? {
  match self {
    :positioning(player) | :leading(player) => player.sighting
    :free | :done => none
  }
}

pub data Situation {
  bot: Bot,
  orders: Orders,
  strength_percent: Int,
  seconds_owed: Int,  // by its own count
  board: Board,
  duty: Duty = :free,
}

pub fn Situation.decide(self, view: View) -> Orders {
  // A computer rider never decides to stop pedaling.
  claim result.effort > 0 or result == @orders

  if @duty.player() is some(player) { return @lead_out(player, view) }
  if @duty is :free and @is_sprinting() { return Orders { pace: :steady, effort: 10 } }
  if @duty is :free and @is_attacking() { return Orders { pace: :steady, effort: 9 } }
  if @orders.pace is :swing and not @is_swinging_into_a_queue(view) { return @orders }
  match view.wheel() {
    some(wheel) if @is_held_up_by(wheel, view) => {
      Orders { pace: :steady, effort: @turn_effort() + 1 }
    }
    some(_) if @is_making_amends() and not @is_truce() => Orders { pace: :steady, effort: 8 }
    some(_) => Orders { effort: @chase_effort(), lane: @weave(view) }
    none => @lead(view)
  }
}

// A tired rider leaves it later. Once a sprint has begun, it goes on to the line.
fn Situation.is_sprinting(self) -> Bool {
  has_begun = @orders.is_sprint()
  @board.to_scoring_line > 0
    and (has_begun or @board.to_scoring_line <= @bot.kick * (25 + @strength_percent))
}

// An attack is a 200 meter jump, and takes fresh legs to start.
fn Situation.is_attacking(self) -> Bool {
  has_begun = @orders.pace is :steady and @orders.effort == 9
  is_the_place = max(@bot.attack - 200, 0) * 100 < @board.to_scoring_line <= @bot.attack * 100
  is_the_place and (has_begun or @strength_percent > 80)
}

// The leaders catch their breath on the side after the line, which lets other groups come back.
fn Situation.is_truce(self) -> Bool {
  is_after_line =
    @board.to_scoring_line <= 0 or road.lap - road.side_length < @board.to_scoring_line <= road.lap
  is_after_line and not @board.is_chasing
}

fn Situation.turn_effort(self) -> Effort {
  if @is_truce() { return 2 }
  fresh = if @board.is_chasing { 45 } else { 75 }
  if @strength_percent > fresh { 7 } else if @strength_percent > fresh - 25 { 6 } else { 5 }
}

fn Situation.chase_effort(self) -> Effort {
  if @strength_percent > 50 { 9 } else { 8 }
}

// ## Slow wheels

// Whether this wheel has led for too long, and more softly than this rider would.
fn Situation.should_take_over_from(self, wheel: Sighting) -> Bool {
  patience = if wheel.watts < legs.sustainable_watts { pilot.turn_grace } else { gentle_turn }
  wheel.seconds_in_front > patience and wheel.watts < legs.effort_watts[@turn_effort()]
}

fn Situation.is_held_up_by(self, wheel: Sighting, view: View) -> Bool {
  if wheel.is_a_following_player() { return @is_a_slow_queue(wheel, view) }
  @should_take_over_from(wheel)
}

// A player needn't go around a slow leader, so this looks past `player` to whoever sets their pace.
// A computer rider who is riding for itself will swing off or go around, so it holds nobody up.
fn Situation.is_a_slow_queue(self, player: Sighting, view: View) -> Bool {
  pacemaker = pacemaker_of(player, view) else return @is_slow_with_no_leader_in_sight(player, view)
  pacemaker.has_a_players_pace() and @should_take_over_from(pacemaker)
}

// The nearest leader or computer rider ahead of the player, unless it's riding away from them.
fn pacemaker_of(player: Sighting, view: View) -> Sighting? {
  rider = try view.line_ahead().first_where(other => {
    other.ahead > player.ahead and not other.is_a_following_player()
  })

  if rider.speed < player.speed + pulling_away { rider } else { none }
}

// A line of two or more players shows by its speed how softly its leader is riding.
fn Situation.is_slow_with_no_leader_in_sight(self, player: Sighting, view: View) -> Bool {
  watts = view.air.drag(player.speed) + legs.rolling_resistance(player.speed)
  watts < legs.effort_watts[min(@turn_effort(), 5)]
    and view.others.count(other => other.is_player) > 1
}

// A swing would otherwise go on to the back of the players whom the others are passing.
fn Situation.is_swinging_into_a_queue(self, view: View) -> Bool {
  view.wheel() is some(wheel) and wheel.is_a_following_player() and @is_a_slow_queue(wheel, view)
}

// ## Friends and passengers

// A rider who is deep in debt goes to the front, and stays there until most of it is paid.
fn Situation.is_making_amends(self) -> Bool {
  has_begun = @orders.pace is :steady
  if has_begun { @seconds_owed > 5 } else { @seconds_owed > 20 and @strength_percent > 40 }
}

fn Situation.turn_length(self, view: View) -> Int {
  if @is_making_amends() { return longest_turn }
  if @bot.is_lazy { return 0 }
  if view.follower()?.verdict == :friend { @bot.turn + extra_for_a_friend } else { @bot.turn }
}

// Swinging off takes relief, and not just a follower, who might go back with the swinger and leave
// nobody to lead.
fn Situation.should_swing_off(self, view: View) -> Bool {
  view.relief() is not none and view.seconds_in_front >= @turn_length(view)
}

// A spent rider who has been dropped sits up, and recovers until the broom wagon comes. Any
// follower is a reason to keep going, even one on a chosen wheel, who would be no relief.
fn Situation.should_sit_up(self, view: View) -> Bool {
  @board.is_chasing and view.follower() is none and @strength_percent < 30
}

fn Situation.lead(self, view: View) -> Orders {
  if @should_swing_off(view) { return Orders { pace: :swing } }
  if @should_sit_up(view) { return Orders { pace: :steady, effort: 3 } }

  behind = view.others.filter(other => -pilot.group_gap <= other.ahead <= 0)
  has_passenger = behind.any(other => other.verdict is :passenger)
  effort = if @should_wait(view) {
    min(@turn_effort(), 4)
  } else if has_passenger and @strength_percent > 35 and not @is_truce() {
    @turn_effort() + 1
  } else {
    @turn_effort()
  }

  // In a crosswind, the leader decides who gets shelter. Strangers get half the road, friends get
  // all of it, and if there's a passenger, there's room for just the others.
  room = if has_passenger {
    behind.count(other => view.is_in_line(other))
  } else if behind.any(other => other.verdict is :friend) {
    road.lanes
  } else {
    road.lanes / 2
  }

  Orders { pace: :steady, effort, lane: @weave(view) else lane_with_room_for(room, view) }
}

// In the first half of a lap, a leader eases off for a friend who has lost the wheel.
fn Situation.should_wait(self, view: View) -> Bool {
  if 0 < @board.to_scoring_line < road.lap / 2 { return false }
  for at, other in view.others {
    next = view.others.get(at + 1)?.ahead else 0
    is_adrift = other.ahead < 0 and min(next, 0) - other.ahead > 2 * pilot.lost_wheel_gap
    if is_adrift and other.verdict is :friend { return true }
  }

  false
}

// The lane to lead in, so that this many riders fit in the echelon. It's none with no crosswind.
fn lane_with_room_for(riders: Size, view: View) -> Lane? {
  step = view.echelon_step()
  if step == 0 { return none }
  gutter = if step > 0 { road.lanes } else { 1 }
  (gutter - step * riders).clamp(1, road.lanes)
}

// The last rider in the line swerves across the road, to shake a passenger off its wheel. That puts
// them both in the wind, but the others take this job in turn, and the passenger gets no rest.
fn Situation.weave(self, view: View) -> Lane? {
  is_towing = view.others.any(other => {
    other.verdict is :passenger and -pilot.lost_wheel_gap < other.ahead < 0
  })

  if not is_towing or view.follower() is not none or @strength_percent < 20 { return none }
  if @board.second / 4 % 2 == 0 { 1 } else { road.lanes }
}

// ## Lead-outs

// These orders are only ridden as fast as the player keeps up (`pilot.speed_just_ahead_of`).
fn Situation.lead_out(self, player: Sighting, view: View) -> Orders {
  lane = lane_with_room_for(road.lanes, view)
  if @duty is :leading(_) {
    return Orders { pace: :steady, effort: @lead_out_effort(), lane }
  }

  if player.ahead > -just_ahead { return Orders { pace: :steady, effort: 9 } }

  // Until then it saves its legs, but doesn't swing off, which would take the player to the back.
  if view.wheel() is some(wheel) and not @is_held_up_by(wheel, view) { return Orders {} }
  Orders { pace: :steady, effort: 5, lane }
}

// It eases off as it tires, so as to last until it pulls off.
fn Situation.lead_out_effort(self) -> Effort {
  if @strength_percent > 40 { 9 } else if @strength_percent > 10 { 8 } else { 7 }
}
