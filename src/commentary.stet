// What a player is told without asking. It's worked out by comparing each second with the last one
// that they were told about, so the server keeps no queue for a connection.
import ./bots { Bot }
import ./legs
import ./message_words { describe }
import ./messages { Message }
import ./opinion { Verdict }
import ./pilot { View }
import ./race { Race }
import ./rider { Rider }
import ./road
import ./screens
import ./spells { Spell }

// A notice isn't repeated until it has been untrue for this many seconds.
const quiet_seconds = 10

// A fair turn takes this many seconds in front, of which this many have to have been a turn.
const fair_spell = 12
const fair_turn = 10

const run_in = 25_000  // The player's distance from the line when it's time to sprint.

table Notice     | words: Str {
  second_wheel   | "You're second wheel. Your turn is next."
  your_turn      | "YOUR TURN IN FRONT. `pull` to take it, or `swing` to pass it up."
  turn_done      | "That's a fair turn. `swing` when you like."
  giving_nothing | "There's no road left in your wake, so this isn't a turn. Move toward the wind."
  in_the_gutter  | "You're in the gutter: the shelter is off the edge of the road."
  being_shaken   | "The rider ahead is swerving to shake you off."
  losing_wheel   | "You're losing the wheel. `follow 10` chases harder."
  nearly_spent   | "Your legs are nearly gone. With no strength, effort 5 is all you have."
  sitting_out    | "You can't score in this sprint, since you joined the bunch too late."
  sprint_near    | "600 m to the sprint. Move up, if you want it."
  sprint_now     | "250 m to go!"
}

// The usual words would lose some players their wheel. In either wording, it's the same notice.
fn Notice.words_for(self, race: Race, me: Rider) -> Text {
  match self {
    :losing_wheel if me.orders.chosen_wheel is some(name) => {
      "You're losing the wheel. `follow {name} 10` chases harder."
    }
    :sprint_near if race.lead_outs.given_to(me) is some(lead_out) => {
      "600 m to the sprint. Follow {lead_out.friend.title}."
    }
    else => @words
  }
}

fn Notice.is_turn_call(self) -> Bool {
  self is :second_wheel | :your_turn | :turn_done | :giving_nothing
}

// A sprint that has closed doesn't count, since the open one's line is a lap further on.
fn is_racing_for_the_line(race: Race, me: Rider) -> Bool {
  distance = race.sprint.to_scoring_line(me.body)
  me.orders.is_sprint() or (not me.is_sitting_out(race.sprint.line) and 0 < distance <= run_in)
}

fn is_wake_off_the_road(lane: road.Lane, view: View) -> Bool {
  road.Lane.of(lane + view.echelon_step()) is none
}

fn Notice.applies(self, race: Race, me: Rider, view: View, spell: Spell) -> Bool {
  is_following = me.orders.pace is :follow
  wheel = me.orders.wheel(view)
  takes_turns = is_following and me.orders.chosen_wheel is none
  leads_others = me.seconds_in_front > 0 and view.follower() is not none
  is_pulling = leads_others and not is_following and me.watts >= legs.sustainable_watts
  is_contesting = not me.is_sitting_out(race.sprint.line)
  distance = race.sprint.to_scoring_line(me.body)
  match self {
    :second_wheel => takes_turns
      and wheel is some(rider)
      and rider.seconds_in_front > 0
      and view.follower() is not none
    :your_turn => takes_turns and leads_others
    :turn_done => is_pulling
      and me.seconds_in_front >= fair_spell
      and spell.turn_seconds >= fair_turn
      and not is_in_debt(race, me)
    :giving_nothing => is_pulling
      and spell.sheltered_nobody
      and me.shelter == 0
      and is_wake_off_the_road(view.lane, view)
    :in_the_gutter => wheel is some(rider)
      and is_wake_off_the_road(rider.lane, view)
      and screens.shelter_in_lane(race, me, view.lane) < 15
    :being_shaken => wheel is some(rider)
      and rider.ahead < pilot.lost_wheel_gap
      and race.riders.any(other => is_swerving_ahead_of(other, me, rider.ahead))
    :losing_wheel => wheel is some(rider)
      and rider.ahead > 3 * pilot.lost_wheel_gap
      and rider.speed > view.speed
      and me.orders.effort < 10
      and me.legs.percent() >= 15
    :nearly_spent => me.legs.percent() < 15
    :sitting_out => not is_contesting and 40_000 < distance <= 60_000
    :sprint_near => is_contesting and 40_000 < distance <= 60_000
    :sprint_now => is_contesting and 10_000 < distance <= run_in
  }
}

fn is_in_debt(race: Race, me: Rider) -> Bool {
  race.riders.any(other => {
    other.bot is some(bot) and other.can_see(me) and me.judged_by(bot).seconds_owed() > 0
  })
}

// A computer rider who is following only chooses a lane in order to swerve.
fn is_swerving_ahead_of(other: Rider, me: Rider, ahead: road.Offset) -> Bool {
  other.bot is some(bot)
    and me.judged_by(bot).verdict() is :passenger
    and me.body.offset_to(other.body) == ahead
    and other.orders.pace is :follow
    and other.orders.lane is not none
}

// What one connection has been told.
pub type Commentary {
  sprint_number: Size,
  contests_from: Size,  // the rider's, which shows whether they've been lifted since
  messages: List<Message>,
  spell: Spell,
  offered_for: Size? = none,  // the last sprint for which they heard who would lead them out
  verdicts: List<Verdict> = List.filled(bots.count, Verdict.neutral),
  last_applied: Map<Notice, Size> = Map(),
}

// `told` has the messages that were for an earlier connection.
pub fn Commentary.new(race: Race, me: Rider, take told: List<Message> = []) -> Commentary {
  Commentary {
    sprint_number: race.sprint.number,
    contests_from: me.contests_from,
    messages: told,
    spell: Spell { second: race.second, given: me.account.given },
  }
}

pub fn Commentary.news(edit self, race: Race, me: Rider) -> Text {
  @spell.catch_up(race.second, me)
  lines = @sprint_news(race, me)
    + @message_news(race, me)
    + @verdict_news(me)
    + @offers(race, me)
    + @notices(race, me).map(notice => notice.words_for(race, me))
  lines.map(line => "* {line}\n").join("")
}

fn Commentary.sprint_news(edit self, race: Race, me: Rider) -> List<Text> {
  var lines = List<Text>()
  if race.sprint.number != @sprint_number and race.results.last() is some(result) {
    lines.push(screens.sprint_result(result, me).trim_end())
    lines.push("The wind is now {screens.describe_wind(race.wind)}.")
  }

  if me.was_lifted_since(@contests_from) {
    lines.push("The broom wagon has brought you back to the bunch. You sit out the next sprint.")
  }

  @sprint_number = race.sprint.number
  @contests_from = me.contests_from
  lines
}

fn Commentary.message_news(edit self, race: Race, me: Rider) -> List<Text> {
  told = replace(edit @messages, race.messages_to(me))
  @messages.filter(message => not told.has(message)).map(message => describe(message.event))
}

table verdict_words(verdict: Verdict) -> Str {
  :friend    => "Glad to work with you"
  :neutral   => "Undecided about you"
  :passenger => "Calling you a passenger, and out to drop you"
}

fn Commentary.verdict_news(edit self, me: Rider) -> List<Text> {
  earlier = replace(edit @verdicts, Bot.all.map(bot => me.judged_by(bot).verdict()))
  Verdict.all.filter_map(verdict => {
    changed = Bot.all.filter(bot => @verdicts[Int(bot)] == verdict and earlier[Int(bot)] != verdict)
    if changed.is_empty() { return none }
    "{verdict_words(verdict)}: {changed.map(bot => bot.title).join(", ")}."
  })
}

fn Commentary.offers(edit self, race: Race, me: Rider) -> List<Text> {
  if @offered_for == race.sprint.number { return [] }
  willing = race.lead_outs.willing(me, race.riders, race.sprint)
  if willing.is_empty() { return [] }
  @offered_for = race.sprint.number
  names = willing.map(bot => bot.title).join(", ")
  ["{names} would lead you out. Type `leadout` or `leadout NAME`."]
}

fn Commentary.is_recent(self, notice: Notice, race: Race) -> Bool {
  @last_applied.get(notice) is some(second) and race.second - second <= quiet_seconds
}

// Taking a turn, or swinging off, would throw the player's sprint away.
spec fn would_spoil_a_sprint(notice: Notice, race: Race, me: Rider) -> Bool {
  line = race.sprint.line
  is_sprinting = me.orders.pace is :steady and me.orders.effort == 10
  is_in_the_run_in = me.contests_from <= line and line - 25_000 <= me.body.distance < line
  notice is :second_wheel | :your_turn | :turn_done | :giving_nothing
    and (is_sprinting or is_in_the_run_in)
}

fn Commentary.notices(edit self, race: Race, me: Rider) -> List<Notice> {
  claim every notice in result { not would_spoil_a_sprint(notice, race, me) }

  // A fair turn takes 10 seconds of one, and a second that gave shelter is never said not to be.
  claim if result.has(:turn_done) { @spell.turn_seconds >= 10 }
  claim if result.has(:giving_nothing) { @spell.sheltered_nobody }

  // Any other call is made if it's true, and isn't a repeat.
  claim every notice: Notice {
    if not would_spoil_a_sprint(notice, race, me) {
      result.has(notice)
        == (notice.applies(race, me, me.look(race.riders, race.wind), @spell)
          and not (old self).is_recent(notice, race))
    }
  }

  // One that's held back doesn't count as made, so it won't be a repeat later.
  claim every notice: Notice {
    result.has(notice)
      or (old self).is_recent(notice, race)
      or @last_applied.get(notice) == (old @last_applied).get(notice)
  }

  view = me.look(race.riders, race.wind)
  var due = List<Notice>()
  for done, notice in Notice.all {
    invariant every other: Notice {
      if Int(other) < done {
        due.has(other)
          == (other.applies(race, me, view, @spell)
            and not (old self).is_recent(other, race)
            and not would_spoil_a_sprint(other, race, me))
      } else {
        not due.has(other) and @last_applied.get(other) == (old @last_applied).get(other)
      }
    }

    if not notice.applies(race, me, view, @spell) { continue }
    if not @is_recent(notice, race) {
      if notice.is_turn_call() and is_racing_for_the_line(race, me) { continue }
      due.push(notice)
    }

    @last_applied[notice] = race.second
  }

  due
}
