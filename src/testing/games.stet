// Rides a race without a server, for tests. This isn't a .tests file, so that test/fair_player.stet
// can import it too.
import random
import ../commands
import ../commentary { Commentary }
import ../race { Race }
import ../rider { Rider }
import ../seats { Request }

fn ride_a_second(edit race: Race, requests: Map<Text, Request>, edit dice: random.Rng) {
  race.hear(requests)
  _ = race.advance(edit dice)
}

// Rides a race that nobody is listening to. The requests are heard in each second.
pub fn run(edit race: Race, seconds: Int, requests: Map<Text, Request> = Map()) {
  var dice = random.new(race.second)
  for _ in 0..seconds { ride_a_second(edit race, requests, edit dice) }
}

// A race in which any player can type orders, and Ann hears the commentary.
pub type Game {
  pub race: Race,
  pub dice: random.Rng = random.new(1),
  typed: Map<Text, Request> = Map(),
  commentary: Commentary?,
}

// Ann may be on the road already, or join later.
pub fn Game.new(take race: Race = Race()) -> Game {
  commentary = race.rider("ann").map(ann => Commentary(race, ann))
  Game { race, commentary }
}

pub fn Game.get(self, name: Str) -> edit Rider {
  @race.riders.first_where(rider => rider.name == name) else panic("{name} is on the road")
}

pub fn Game.join(edit self, name: Str) {
  @race.riders.push(@race.newcomer(name))
  if name == "ann" { @commentary = Commentary(@race, @get(name)) }
}

// Returns none for a wheel that can't be chosen, which the server refuses too.
pub fn Game.request(self, name: Str, line: Str) -> Request? {
  match commands.parse(line, @get(name).body.lane) {
    some(:order(request)) => request
    some(:follow(wheel, effort)) => {
      commands.follow((try @race.wheel_named(wheel, @get(name))).name, effort)
    }
    else => panic("`{line}` is an order")
  }
}

// Only a player's last line in a second can ask for a lead-out, or call one off.
pub fn Game.enter(edit self, name: Str, line: Str) {
  request = @request(name, line) else return
  @get(name).orders = request.applied_to(@get(name).orders)
  @typed[name] = request
}

// Rides for a second, and returns what Ann is told.
pub fn Game.step(edit self) -> Text {
  ride_a_second(edit @race, replace(edit @typed, Map()), edit @dice)
  edit commentary = @commentary else return ""
  commentary.news(@race, @race.rider("ann") else panic("Ann has joined"))
}

pub fn Game.run(edit self, seconds: Int) {
  for _ in 0..seconds { _ = @step() }
}

// Ann takes a turn when the news calls her to, until it's a fair one or she's passed.
pub fn Game.take_turns(edit self, news: Str) {
  orders = @get("ann").orders
  is_pulling = orders.pace is :steady and not orders.is_sprint()
  if news.contains("YOUR TURN") {
    @enter("ann", "pull 6")
  } else if is_pulling and news.contains("fair turn") {
    @enter("ann", "swing")
  } else if is_pulling and @get("ann").seconds_in_front == 0 {
    @enter("ann", "follow")
  }
}
