// Races a fair player for 600 laps who never asks for a lead-out, and 600 who always does, and
// prints the figures that README.md gives.
import random
import ../src/bots
import ../src/commands
import ../src/commentary { Commentary }
import ../src/race { Race }
import ../src/rider { Rider }
import ../src/seats { Request }

const laps = 600

data Record {
  lead_outs: Int = 0,
  fell_through: Int = 0,
  scored: Int = 0,
  wins: Int = 0,
  points: Int = 0,
}

fn order(line: Str) -> Request {
  some(:order(request)) = commands.parse(line, 4) else panic("it's an order")
  request
}

// The player takes each turn until it's a fair one or they're passed, and sprints from 250 m.
fn riding(news: Str, me: Rider) -> Request {
  is_pulling = me.orders.pace is :steady and not me.orders.is_sprint()
  if news.contains("250 m to go!") { return order("sprint") }
  if news.contains("YOUR TURN") { return order("pull 6") }
  if is_pulling and news.contains("fair turn") { return order("swing") }
  if is_pulling and me.seconds_in_front == 0 { order("follow") } else { Request {} }
}

fn ride(asks: Bool) -> Record {
  var race = Race(), dice = random.new(1), request = Request {}, record = Record {}
  race.riders.push(race.newcomer("ann"))
  var commentary = Commentary(race, race.riders[bots.count])
  while race.sprint.number <= laps {
    race.riders[bots.count].orders = request.applied_to(race.riders[bots.count].orders)
    race.hear(Map.of_pairs([("ann", request)]))
    _ = race.advance(edit dice)

    me = race.riders[bots.count]
    news = commentary.news(race, me)
    request = riding(news, me)
    if asks and not race.lead_outs.willing(me, race.riders, race.sprint).is_empty() {
      request.ask = :anyone
    }

    if news.contains("will lead you out") { record.lead_outs += 1 }
    if news.contains("Your lead-out is over") { record.fell_through += 1 }
    if me.points > record.points { record.scored += 1 }
    record.points = me.points
    record.wins = me.wins
  }

  record
}

fn main() -> u8 {
  (alone, led_out) = (ride(asks: false), ride(asks: true))
  Console.print("never asks:  {alone}\nalways asks: {led_out}")
  pays =
    led_out.scored > alone.scored and led_out.points > alone.points and led_out.wins > alone.wins
  if pays { 0 } else { 1 }
}
