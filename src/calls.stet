// The calls, which tell a player that something needs doing: their words, when each is true, and
// when one is held back.
import ./legs
import ./pilot { Sighting, View }
import ./race { Race }
import ./rider { Rider }
import ./road
import ./screens
import ./spells { Spell }

// A call isn't repeated until it has been untrue for this many seconds.
const quiet_seconds = 10

// A fair turn takes this many seconds in front, of which this many have to have been a turn.
const fair_spell = 12
const fair_turn = 10

const poor_shelter = 15  // percent of the drag
const low_strength = 15  // percent
const chasing_gap = 3 * pilot.lost_wheel_gap

// The player's distances from the line. Each call has a stretch of road, so that a client that
// skips seconds still hears it, but not once it's too late to act on.
const approach = 60_000
const end_of_approach = 40_000
const run_in = 25_000  // It's time to sprint.
const too_late_to_call = 10_000

// ## The words

pub table Call   | words: Str {
  second_wheel   | "You're second wheel. Your turn is next."
  your_turn      | "YOUR TURN IN FRONT. `pull` to take it, or `swing` to pass it up."
  turn_done      | "That's a fair turn. `swing` when you like."
  giving_nothing | "There's no road left in your wake, so this isn't a turn. Move toward the wind."
  in_the_gutter  | "You're in the gutter: the shelter is off the edge of the road."
  being_shaken   | "The rider ahead is swerving to shake you off."
  losing_wheel   | "You're losing the wheel. `follow 10` chases harder."
  nearly_spent   | "Your legs are nearly gone. With no strength, effort 5 is all you have."
  sitting_out    | "You can't score in this sprint, since you joined the bunch too late."
  sprint_near    | "600 m to the sprint. Move up, if you want it."
  sprint_now     | "250 m to go!"
}

// The usual words would lose some players their wheel. In either wording, it's the same call.
pub fn Call.words_for(self, race: Race, me: Rider) -> Text {
  match self {
    :losing_wheel if me.orders.chosen_wheel is some(name) => {
      "You're losing the wheel. `follow {name} 10` chases harder."
    }
    :sprint_near if race.lead_outs.ridden_for(me) is some(lead_out) => {
      "600 m to the sprint. Follow {lead_out.friend.title}."
    }
    else => @words
  }
}

// ## When each is true

// The second that a player has just ridden. `wheel` is the rider whom their orders follow.
data Facts { race: read Race, me: read Rider, view: View, wheel: Sighting?, spell: Spell }

fn Facts.new(race: Race, me: Rider, spell: Spell) -> Facts {
  view = me.look(race.riders, race.wind)
  wheel = me.orders.wheel(view)
  Facts { race, me, view, wheel, spell }
}

fn Call.applies(self, facts: Facts) -> Bool {
  match self {
    :second_wheel => facts.is_second_wheel()
    :your_turn => facts.takes_turns() and facts.leads_others()
    :turn_done => facts.has_taken_a_fair_turn()
    :giving_nothing => facts.is_giving_nothing()
    :in_the_gutter => facts.is_in_the_gutter()
    :being_shaken => facts.is_being_shaken()
    :losing_wheel => facts.should_chase()
    :nearly_spent => facts.is_nearly_spent()
    :sitting_out => not facts.can_score() and facts.is_on_the_approach()
    :sprint_near => facts.can_score() and facts.is_on_the_approach()
    :sprint_now => facts.can_score() and too_late_to_call < facts.to_scoring_line() <= run_in
  }
}

fn Facts.takes_turns(self) -> Bool {
  @me.orders.pace is :follow and @me.orders.chosen_wheel is none
}

fn Facts.leads_others(self) -> Bool { @me.seconds_in_front > 0 and @view.follower() is not none }

fn Facts.is_pulling(self) -> Bool {
  @leads_others() and @me.orders.pace is not :follow and @me.watts >= legs.sustainable_watts
}

fn Facts.is_second_wheel(self) -> Bool {
  wheel = @wheel else return false
  @takes_turns() and wheel.seconds_in_front > 0 and @view.follower() is not none
}

fn Facts.has_taken_a_fair_turn(self) -> Bool {
  @is_pulling()
    and @me.seconds_in_front >= fair_spell
    and @spell.turn_seconds >= fair_turn
    and not is_in_debt(@race, @me)
}

fn is_in_debt(race: Race, me: Rider) -> Bool {
  race.riders.any(other => {
    other.bot is some(bot) and other.can_see(me) and me.judged_by(bot).seconds_owed() > 0
  })
}

fn Facts.is_giving_nothing(self) -> Bool {
  @is_pulling()
    and @spell.sheltered_nobody
    and @me.shelter == 0
    and is_wake_off_the_road(@view.lane, @view)
}

fn Facts.is_in_the_gutter(self) -> Bool {
  wheel = @wheel else return false
  is_wake_off_the_road(wheel.lane, @view)
    and screens.shelter_in_lane(@race, @me, @view.lane) < poor_shelter
}

fn is_wake_off_the_road(lane: road.Lane, view: View) -> Bool {
  road.Lane.of(lane + view.echelon_step()) is none
}

fn Facts.is_being_shaken(self) -> Bool {
  wheel = @wheel else return false
  wheel.ahead < pilot.lost_wheel_gap
    and @race.riders.any(other => is_swerving_ahead_of(other, @me, wheel.ahead))
}

// A computer rider who is following only chooses a lane in order to swerve.
fn is_swerving_ahead_of(other: Rider, me: Rider, ahead: road.Offset) -> Bool {
  other.bot is some(bot)
    and me.judged_by(bot).verdict() is :passenger
    and me.body.offset_to(other.body) == ahead
    and other.orders.pace is :follow
    and other.orders.lane is not none
}

// The wheel is getting away, and the player could do something about it.
fn Facts.should_chase(self) -> Bool {
  wheel = @wheel else return false
  wheel.ahead > chasing_gap
    and wheel.speed > @view.speed
    and @me.orders.effort < 10
    and not @is_nearly_spent()
}

fn Facts.is_nearly_spent(self) -> Bool { @me.legs.percent() < low_strength }

fn Facts.can_score(self) -> Bool { not @me.is_sitting_out(@race.sprint.line) }

fn Facts.to_scoring_line(self) -> Int { @race.sprint.to_scoring_line(@me.body) }

fn Facts.is_on_the_approach(self) -> Bool { end_of_approach < @to_scoring_line() <= approach }

// ## When one is made

fn Call.is_turn_call(self) -> Bool {
  self is :second_wheel | :your_turn | :turn_done | :giving_nothing
}

// A sprint that has closed doesn't count, since the open one's line is a lap further on.
fn Facts.is_racing_for_the_line(self) -> Bool {
  @me.orders.is_sprint() or (@can_score() and 0 < @to_scoring_line() <= run_in)
}

// The calls that one connection has heard, and the last second in which each was still true.
pub type Calls { last_applied: Map<Call, Size> = Map() }

pub fn Calls.new() -> Calls { Calls {} }

fn Calls.is_recent(self, call: Call, race: Race) -> Bool {
  @last_applied.get(call) is some(second) and race.second - second <= quiet_seconds
}

// Taking a turn, or swinging off, would throw the player's sprint away.
spec fn would_spoil_a_sprint(call: Call, race: Race, me: Rider) -> Bool {
  line = race.sprint.line
  is_sprinting = me.orders.pace is :steady and me.orders.effort == 10
  is_in_the_run_in = me.contests_from <= line and line - 25_000 <= me.body.distance < line
  call is :second_wheel | :your_turn | :turn_done | :giving_nothing
    and (is_sprinting or is_in_the_run_in)
}

// Returns the calls to make now, and remembers them.
pub fn Calls.make(edit self, race: Race, me: Rider, spell: Spell) -> List<Call> {
  claim every call in result { not would_spoil_a_sprint(call, race, me) }

  // A fair turn takes 10 seconds of one, and a second that gave shelter is never said not to be.
  claim if result.has(:turn_done) { spell.turn_seconds >= 10 }
  claim if result.has(:giving_nothing) { spell.sheltered_nobody }

  // Any other call is made if it's true, and isn't a repeat.
  claim every call: Call {
    if not would_spoil_a_sprint(call, race, me) {
      result.has(call)
        == (call.applies(Facts(race, me, spell)) and not (old self).is_recent(call, race))
    }
  }

  // One that's held back doesn't count as made, so it won't be a repeat later.
  claim every call: Call {
    result.has(call)
      or (old self).is_recent(call, race)
      or @last_applied.get(call) == (old @last_applied).get(call)
  }

  facts = Facts(race, me, spell)
  var due = List<Call>()
  for done, call in Call.all {
    invariant every other: Call {
      if Int(other) < done {
        due.has(other)
          == (other.applies(facts)
            and not (old self).is_recent(other, race)
            and not would_spoil_a_sprint(other, race, me))
      } else {
        not due.has(other) and @last_applied.get(other) == (old @last_applied).get(other)
      }
    }

    if not call.applies(facts) { continue }
    if not @is_recent(call, race) {
      if call.is_turn_call() and facts.is_racing_for_the_line() { continue }
      due.push(call)
    }

    @last_applied[call] = race.second
  }

  due
}
