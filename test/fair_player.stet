// Races a fair player for 600 laps who never asks for a lead-out, and 600 who always does, and
// prints the figures that README.md gives.
import ../src/testing/games { Game }

const laps = 600

data Record {
  lead_outs: Int = 0,
  fell_through: Int = 0,
  scored: Int = 0,
  wins: Int = 0,
  points: Int = 0,
}

// The player takes each turn, and sprints from 250 m.
fn record_of_player(asks: Bool) -> Record {
  var game = Game(), record = Record {}
  game.join("ann")
  while game.race.sprint.number <= laps {
    news = game.step()
    if news.contains("250 m to go!") { game.enter("ann", "sprint") } else { game.take_turns(news) }
    if asks and can_get_a_lead_out(game) { game.enter("ann", "leadout") }

    me = game.get("ann")
    if news.contains("will lead you out") { record.lead_outs += 1 }
    if news.contains("Your lead-out is over") { record.fell_through += 1 }
    if me.points > record.points { record.scored += 1 }
    record.points = me.points
    record.wins = me.wins
  }

  record
}

fn can_get_a_lead_out(game: Game) -> Bool {
  not game.race.lead_outs.willing(game.get("ann"), game.race.riders, game.race.sprint).is_empty()
}

fn main() -> u8 {
  (alone, led_out) = (record_of_player(asks: false), record_of_player(asks: true))
  Console.print("never asks:  {alone}\nalways asks: {led_out}")
  pays =
    led_out.scored > alone.scored and led_out.points > alone.points and led_out.wins > alone.wins
  if pays { 0 } else { 1 }
}
