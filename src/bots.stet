// The computer riders, and how they choose their orders. A choice depends only on its arguments.
import ./legs { Effort }
import ./pilot { Orders, Sighting, View }
import ./road { Lane }

// `turn` is how many seconds a rider stays in front.
pub table Bot | title: Str | turn: Int {
  ines        | "Ines"     | 14
  marco       | "Marco"    | 10
  greta       | "Greta"    | 18
  tomas       | "Tomas"    | 12
  yuki        | "Yuki"     | 12
  rocco       | "Rocco"    | 10
  amara       | "Amara"    | 15
  piet        | "Piet"     | 16
  sofia       | "Sofia"    | 11
  dario       | "Dario"    | 13
  lena        | "Lena"     | 12
  felix       | "Felix"    | 10
}

pub const count = Bot.all.size

// How long a rider who pulls more gently than the others is left in front.
const gentle_turn = 20

// What a computer rider knows about itself.
pub data Situation { bot: Bot, orders: Orders, strength_percent: Int }

pub fn Situation.decide(self, view: View) -> Orders {
  if @orders.pace is :swing { return @orders }
  match view.wheel() {
    some(wheel) if @should_take_over_from(wheel) => {
      Orders { pace: :steady, effort: @turn_effort() + 1 }
    }
    some(_) => Orders { effort: @chase_effort() }
    none => @lead(view)
  }
}

fn Situation.turn_effort(self) -> Effort {
  if @strength_percent > 75 { 7 } else if @strength_percent > 20 { 6 } else { 5 }
}

fn Situation.chase_effort(self) -> Effort {
  if @strength_percent > 50 { 9 } else { 8 }
}

fn Situation.should_take_over_from(self, wheel: Sighting) -> Bool {
  patience = if wheel.watts < legs.sustainable_watts { pilot.turn_grace } else { gentle_turn }
  wheel.seconds_in_front > patience and wheel.watts < legs.effort_watts[@turn_effort()]
}

fn Situation.lead(self, view: View) -> Orders {
  if view.follower() is not none and view.seconds_in_front >= @bot.turn {
    return Orders { pace: :swing }
  }

  Orders { pace: :steady, effort: @turn_effort(), lane: generous_lane(view) }
}

// The lane that leaves the most room for an echelon.
fn generous_lane(view: View) -> Lane? {
  step = view.echelon_step()
  if step > 0 { 1 } else if step < 0 { road.lanes } else { none }
}
