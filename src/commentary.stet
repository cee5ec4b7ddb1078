// What a player is told without asking. It's worked out by comparing each second with the last one
// that they were told about, so the server keeps no queue for a connection.
import ./bots { Bot }
import ./calls { Calls }
import ./message_words { describe }
import ./messages { Message }
import ./opinion { Verdict }
import ./race { Race }
import ./rider { Rider }
import ./screens
import ./spells { Spell }

// What one connection has been told.
pub type Commentary {
  sprint_number: Size,
  contests_from: Size,  // the rider's, which shows whether they've been lifted since
  messages: List<Message>,
  spell: Spell,
  offered_for: Size? = none,  // the last sprint for which they heard who would lead them out
  verdicts: List<Verdict> = List.filled(bots.count, Verdict.neutral),
  calls: Calls = Calls(),
}

// `told` has the messages that were for an earlier connection.
pub fn Commentary.new(race: Race, me: Rider, take told: List<Message> = []) -> Commentary {
  Commentary {
    sprint_number: race.sprint.number,
    contests_from: me.contests_from,
    messages: told,
    spell: Spell { second: race.second, given: me.account.given },
  }
}

pub fn Commentary.news(edit self, race: Race, me: Rider) -> Text {
  @spell.catch_up(race.second, me)
  lines = @sprint_news(race, me)
    + @message_news(race, me)
    + @verdict_news(me)
    + @offers(race, me)
    + @calls.make(race, me, @spell).map(call => call.words_for(race, me))
  lines.map(line => "* {line}\n").join("")
}

fn Commentary.sprint_news(edit self, race: Race, me: Rider) -> List<Text> {
  var lines = List<Text>()
  if race.sprint.number != @sprint_number and race.results.last() is some(result) {
    lines.push(screens.sprint_result(result, me).trim_end())
    lines.push("The wind is now {screens.describe_wind(race.wind)}.")
  }

  if me.was_lifted_since(@contests_from) {
    lines.push("The broom wagon has brought you back to the bunch. You sit out the next sprint.")
  }

  @sprint_number = race.sprint.number
  @contests_from = me.contests_from
  lines
}

fn Commentary.message_news(edit self, race: Race, me: Rider) -> List<Text> {
  told = replace(edit @messages, race.messages_to(me))
  @messages.filter(message => not told.has(message)).map(message => describe(message.event))
}

table verdict_words(verdict: Verdict) -> Str {
  :friend    => "Glad to work with you"
  :neutral   => "Undecided about you"
  :passenger => "Calling you a passenger, and out to drop you"
}

fn Commentary.verdict_news(edit self, me: Rider) -> List<Text> {
  earlier = replace(edit @verdicts, Bot.all.map(bot => me.judged_by(bot).verdict()))
  Verdict.all.filter_map(verdict => {
    changed = Bot.all.filter(bot => @verdicts[Int(bot)] == verdict and earlier[Int(bot)] != verdict)
    if changed.is_empty() { return none }
    "{verdict_words(verdict)}: {changed.map(bot => bot.title).join(", ")}."
  })
}

fn Commentary.offers(edit self, race: Race, me: Rider) -> List<Text> {
  if @offered_for == race.sprint.number { return [] }
  willing = race.lead_outs.willing(me, race.riders, race.sprint)
  if willing.is_empty() { return [] }
  @offered_for = race.sprint.number
  names = willing.map(bot => bot.title).join(", ")
  ["{names} would lead you out. Type `leadout` or `leadout NAME`."]
}
