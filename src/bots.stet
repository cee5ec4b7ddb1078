// The computer riders, and how they choose their orders. A choice depends only on its arguments.
import ./legs { Effort }
import ./pilot { Orders, Sighting, View }
import ./road { Lane }

// `turn` is how many seconds a rider stays in front. `kick` is how many meters from the line it
// starts to sprint, on full strength. One with an `attack` tries to get away from that far out.
pub table Bot | title: Str | turn: Int | kick: Int | attack: Int {
  ines        | "Ines"     | 14        | 300       | 0
  marco       | "Marco"    | 10        | 260       | 0
  greta       | "Greta"    | 16        | 340       | 900
  tomas       | "Tomas"    | 12        | 320       | 0
  yuki        | "Yuki"     | 12        | 280       | 550
  rocco       | "Rocco"    | 10        | 290       | 0
  amara       | "Amara"    | 15        | 330       | 0
  piet        | "Piet"     | 16        | 360       | 700
  sofia       | "Sofia"    | 11        | 270       | 0
  dario       | "Dario"    | 13        | 310       | 0
  lena        | "Lena"     | 12        | 350       | 0
  felix       | "Felix"    | 10        | 300       | 0
}

pub const count = Bot.all.size

// How long a rider who pulls more gently than the others is left in front.
const gentle_turn = 20

// What the roadside boards tell every rider. They say nothing of how anyone has ridden.
pub data Board {
  second: Size,
  to_line: Int,      // This is negative from the line until that sprint closes.
  is_chasing: Bool,  // Someone is more than a group's gap up the road.
}

pub data Situation { bot: Bot, orders: Orders, strength_percent: Int, board: Board }

pub fn Situation.decide(self, view: View) -> Orders {
  if @is_sprinting() { return Orders { pace: :steady, effort: 10 } }
  if @is_attacking() { return Orders { pace: :steady, effort: 9 } }
  if @orders.pace is :swing { return @orders }
  match view.wheel() {
    some(wheel) if @should_take_over_from(wheel) => {
      Orders { pace: :steady, effort: @turn_effort() + 1 }
    }
    some(_) => Orders { effort: @chase_effort() }
    none => @lead(view)
  }
}

// A tired rider leaves it later. Once a sprint has begun, it goes on to the line.
fn Situation.is_sprinting(self) -> Bool {
  has_begun = @orders.pace is :steady and @orders.effort == 10
  @board.to_line > 0 and (has_begun or @board.to_line <= @bot.kick * (25 + @strength_percent))
}

// An attack is a 200 meter jump, and takes fresh legs to start.
fn Situation.is_attacking(self) -> Bool {
  has_begun = @orders.pace is :steady and @orders.effort == 9
  is_the_place = max(@bot.attack - 200, 0) * 100 < @board.to_line <= @bot.attack * 100
  is_the_place and (has_begun or @strength_percent > 80)
}

// The leaders catch their breath on the side after the line, which lets other groups come back.
fn Situation.is_truce(self) -> Bool {
  is_after_line = @board.to_line <= 0 or road.lap - road.side_length < @board.to_line <= road.lap
  is_after_line and not @board.is_chasing
}

fn Situation.turn_effort(self) -> Effort {
  if @is_truce() { return 2 }
  fresh = if @board.is_chasing { 45 } else { 75 }
  if @strength_percent > fresh { 7 } else if @strength_percent > fresh - 25 { 6 } else { 5 }
}

fn Situation.chase_effort(self) -> Effort {
  if @strength_percent > 50 { 9 } else { 8 }
}

fn Situation.should_take_over_from(self, wheel: Sighting) -> Bool {
  patience = if wheel.watts < legs.sustainable_watts { pilot.turn_grace } else { gentle_turn }
  wheel.seconds_in_front > patience and wheel.watts < legs.effort_watts[@turn_effort()]
}

fn Situation.lead(self, view: View) -> Orders {
  if view.follower() is not none and view.seconds_in_front >= @bot.turn {
    return Orders { pace: :swing }
  }

  Orders { pace: :steady, effort: @turn_effort(), lane: generous_lane(view) }
}

// The lane that leaves the most room for an echelon.
fn generous_lane(view: View) -> Lane? {
  step = view.echelon_step()
  if step > 0 { 1 } else if step < 0 { road.lanes } else { none }
}
