// Whole races, ridden by what players type, in which riders have to keep moving and calls be true.
import ./bots { Bot }
import ./commentary { Commentary }
import ./groups
import ./legs { Effort }
import ./opinion { Opinion }
import ./race { Race }
import ./road { Lane, Wind, calm }
import ./sprint { Sprint }
import ./testing/games { Game }

fn Game.km_per_hour(self, name: Str) -> Int { @get(name).body.speed * 36 / 1_000 }

fn Game.gap(self, from: Str, to: Str) -> Int { @get(from).body.offset_to(@get(to).body) }

fn Game.is_in_the_bunch(self, name: Str) -> Bool {
  groups.bunch(@race.riders).riders.any(rider => rider.name == name)
}

fn Game.is_first(self, name: Str) -> Bool { groups.of(@race.riders)[0].head().name == name }

fn Game.ride_to_the_front(edit self, then: Str) {
  @enter("ann", "pull 8")
  while not @is_first("ann") { @run(1) }
  @enter("ann", then)
}

fn ann_in_front_at(effort: Str) -> Game {
  var game = Game()
  game.join("ann")
  game.ride_to_the_front(then: effort)
  game
}

// ## Swinging off

test "a player goes back with a chosen wheel that swings off, and keeps it" {
  var game = Game(), swung_at: Size? = none
  game.join("ann")
  game.run(1)
  game.enter("ann", "follow greta")
  while game.race.second < 90 {
    game.run(1)
    if game.get("Greta").orders.pace is :swing { swung_at = swung_at else game.race.second }
    expect game.km_per_hour("ann") >= 20 and game.km_per_hour("Greta") >= 20
  }

  expect swung_at is some(38..=42) and game.get("Greta").orders.pace is not :swing
  expect game.get("ann").orders.chosen_wheel == "Greta" and game.get("ann").orders.effort == 8
  expect game.is_in_the_bunch("ann") and game.is_in_the_bunch("Greta")
  while game.race.results.is_empty() { expect not game.step().contains("broom wagon") }
  expect game.get("Greta").contests_from == 0
}

test "a player who swings off with another on their wheel takes them to the back of the bunch" {
  var game = ann_in_front_at("6")
  game.join("bob")
  game.enter("bob", "follow ann 10")
  game.run(30)
  game.enter("ann", "swing")
  for _ in 0..45 {
    game.run(1)
    expect game.km_per_hour("ann") >= 20 and game.km_per_hour("bob") >= 20
  }

  expect game.is_in_the_bunch("ann") and game.is_in_the_bunch("bob")
  expect game.get("ann").orders.pace is :follow and game.get("bob").orders.chosen_wheel == "ann"
}

// Ann has ridden in front until Marco would lead her out, and he has just agreed to.
fn led_out_by_marco() -> Game {
  var game = ann_in_front_at("6")
  while not game.step().contains("Marco would lead you out") { expect game.race.second < 100 }
  game.enter("ann", "leadout")
  expect game.step().contains("Marco will lead you out")
  game
}

test "a player who swings off during a lead-out stays in the bunch, with the friend just ahead" {
  var game = led_out_by_marco()
  game.enter("ann", "swing")
  var has_come_past = false
  for _ in 0..35 {
    game.run(1)
    expect game.km_per_hour("ann") >= 30
    has_come_past = has_come_past or game.gap("ann", "Marco") > 0
    if has_come_past { expect 0 < game.gap("ann", "Marco") <= 500 }
  }

  expect has_come_past and game.get("ann").orders.pace is :follow
  expect game.is_in_the_bunch("ann") and game.race.lead_outs.ridden_by(:marco)?.player == "ann"
}

test "choosing another wheel during a lead-out stalls neither the player nor the friend" {
  var game = led_out_by_marco()
  game.enter("ann", "follow")
  wheel = each(Bot.all.filter(bot => bot is not :marco)).title
  var has_chosen = false
  while game.race.lead_outs.ridden_by(:marco) is not none {
    if not has_chosen and game.gap("ann", wheel) > 0 {
      game.enter("ann", "follow {wheel}")
      has_chosen = true
    }

    game.run(1)
    expect game.km_per_hour("ann") >= 20 and game.km_per_hour("Marco") >= 20
  }
}

// ## A slow leader

// The others have ridden up on Ann's wheel, and she is first.
fn ann_in_front_of(followers: [Text]) -> Game {
  var game = Game()
  game.join("ann")
  for name in followers { game.join(name) }
  game.enter("ann", "pull 8")
  game.run(2)
  for name in followers { game.enter(name, "follow ann 10") }
  while not game.is_first("ann") { game.run(1) }
  game
}

test "the computer riders go around a slow leader and her followers, and hold their sprint" {
  (count, then) = each((1, "follow ann 10"), (1, "follow"), (3, "follow ann 10"))
  followers = List.filled_by(count, at => "p{at}")
  var game = ann_in_front_of(followers), have_passed = Set<Bot>()
  game.enter("ann", each("0", "2"))
  for name in followers { game.enter(name, then) }
  for _ in 0..75 {
    game.run(1)
    for bot in Bot.all {
      if game.gap("ann", bot.title) > 0 and followers.all(name => game.gap(name, bot.title) > 0) {
        have_passed.add(bot)
      }
    }
  }

  expect have_passed.size == 12
  game.run(300 - game.race.second)
  expect not game.race.results.is_empty()
}

test "the computer riders go around a slow player who has a friend in front of her" {
  var game = led_out_by_marco()
  game.enter("ann", "2")
  game.run(75)
  expect game.race.lead_outs.ridden_by(:marco)?.player == "ann"
  expect Bot.all.all(bot => game.gap("ann", bot.title) > 0)
}

test "a rider who is lifted just as the bunch passes a stopped player is set down moving" {
  var game = Game()
  game.join("ann")
  game.enter("ann", "0")
  for edit rider in game.race.riders {
    if rider.name != "Ines" { rider.body.distance += 100_000 }
    if rider.name == "ann" { rider.body.speed = 0 }
  }

  game.run(1)
  expect game.gap("Ines", "ann") == 200 and game.km_per_hour("Ines") >= 10
}

// ## Calls about a turn

const fair_turn = "That's a fair turn"
const no_turn = "this isn't a turn"

// What Ann was told in a second, and how many seconds of her spell in front had been a turn by
// then.
data Heard { news: Text, is_a_turn: Bool, in_front: Size, turn: Size }

fn Game.listen(edit self, edit heard: List<Heard>) {
  given = @get("ann").account.given
  news = @step()
  ann = @get("ann")
  is_a_turn = ann.seconds_in_front > 0 and ann.watts >= 250 and ann.account.given > given
  earlier = if ann.seconds_in_front > 1 { heard.last()?.turn else 0 } else { 0 }
  turn = earlier + if is_a_turn { 1 } else { 0 }
  heard.push(Heard { news, is_a_turn, in_front: ann.seconds_in_front, turn })
}

// Ann rides to the front, and then types these lines. Returns her first minute.
fn heard_in_front(lines: [Str]) -> List<Heard> {
  var game = Game(), heard = List<Heard>()
  game.join("ann")
  game.enter("ann", "pull 8")
  while not game.is_first("ann") { game.listen(edit heard) }
  for line in lines { game.enter("ann", line) }
  while game.race.second < 60 { game.listen(edit heard) }
  heard
}

fn expect_true_calls(heard: [Heard]) {
  for second in heard {
    if second.news.contains(fair_turn) { expect second.turn >= 10 and second.in_front >= 12 }
    if second.news.contains(no_turn) { expect not second.is_a_turn }
  }
}

test "a leader who shelters nobody is warned, and isn't told that it's a fair turn" {
  heard = heard_in_front(["6", "lane 7"])
  expect heard.any(second => second.news.contains(no_turn))
  expect_true_calls(heard)
}

test "a fair turn is called after 12 seconds in front, once 10 of them have been a turn" {
  heard = heard_in_front(["6"])
  due = heard.find_where(second => second.in_front >= 12 and second.turn >= 10)
  expect due is not none and heard.find_where(second => second.news.contains(fair_turn)) == due
}

// ## Any play

type Player = ann | bob | cy | dee

type Line =
  | swing
  | leadout
  | follow(Effort)
  | follow_player(Player, Effort)
  | follow_bot(Bot, Effort)
  | pull(Effort)
  | lane(Lane)

fn Line.text(self, least_effort: Effort) -> Text {
  match self {
    :swing => "swing"
    :leadout => "leadout"
    :follow(effort) => "follow {max(effort, least_effort)}"
    :follow_player(player, effort) => "follow {player.name} {max(effort, least_effort)}"
    :follow_bot(bot, effort) => "follow {bot.name} {max(effort, least_effort)}"
    :pull(effort) => "pull {max(effort, least_effort)}"
    :lane(lane) => "lane {lane}"
  }
}

type Pause = Int where 0 <= it <= 10
type Place = Int where 0 <= it <= 12

// Four players begin somewhere in the line, 1,200 m from the sprint, and are everyone's friends.
data Play { places: [Place; 4], moves: List<(Player, Line, Pause)> where 6 <= it.size <= 16 }

// The wind doesn't shift. `check` is given the game after each second.
fn Play.run(self, wind: Wind, least_effort: Effort, check: fn(Game)) {
  var game = Game()
  for player in Player.all {
    game.join(player.name)
    edit rider = game.race.riders[bots.count + Int(player)]
    rider.body.distance = 200 * @places[Int(player)] + 100
    rider.reputation = [Opinion { turn_credit: 25_000, sheltered_me: 1_500 }; bots.count]
  }

  for edit rider in game.race.riders { rider.body.distance += road.lap / 2 }

  for at, (player, line, pause) in @moves {
    game.enter(player.name, line.text(least_effort))
    for _ in 0..if at + 1 < @moves.size { pause } else { 45 } {
      game.race.wind = wind
      game.run(1)
      check(game)
    }
  }
}

// The gentlest riding here is the truce's, at 29 km/h. Braking for a moment isn't a stall.
fn Play.expect_no_stall(self) {
  var slow_for = Map<Text, Int>()
  @run(calm, 5, game => {
    for rider in game.race.riders {
      // A friend who is coming back from up the road is 11 km/h slower than its player.
      if rider.bot is some(bot) and game.race.lead_outs.ridden_by(bot) is some(lead_out) {
        if game.gap(lead_out.player, rider.name) > 500 { continue }
      }

      edit seconds = slow_for.get_or_insert(rider.name, 0)
      seconds = if game.km_per_hour(rider.name) < 20 { seconds + 1 } else { 0 }
      expect seconds < 8
    }
  })
}

test "whatever players type at effort 5 or more, nobody stays below 20 km/h in still air" (
  play: Play,
) {
  play.expect_no_stall()
}

test "two friends who come back from the front for their players don't stall the line" {
  moves: List<(Player, Line, Pause)> = [(:ann, :leadout, 2), (:cy, :leadout, 9), (:bob, :swing, 0)]
  Play {
    places: [7, 6, 0, 10],
    moves: moves + List.filled(3, (Player.ann, Line.swing, 0)),
  }.expect_no_stall()
}

type Train = Int where 1 <= it <= 8

// Rides until the end of this computer rider's first swing, and returns its slowest speed in that.
fn Game.slowest_in_swing_of(edit self, bot: Bot) -> Int {
  var speeds = List<Int>()
  while speeds.is_empty() or @get(bot.title).orders.pace is :swing {
    expect @race.second < 300
    @run(1)
    if @get(bot.title).orders.pace is :swing { speeds.push(@km_per_hour(bot.title)) }
  }

  speeds.min() else panic("it has swung off")
}

test "whoever swings off goes back about as they would alone, with all who have chosen their wheel" (
  bot: Bot,
  players: Train,
  is_a_chain: Bool,
) {
  far = Sprint { number: 1, line: 100 * road.lap }
  var alone = Game(Race { ..Race(), wind: calm, sprint: far })
  alone.run(2)
  var game = copy alone
  names = List.filled_by(players, at => "p{at}")
  for at, name in names {
    game.join(name)
    game.enter(name, "follow {if is_a_chain and at > 0 { names[at - 1] } else { bot.name }} 10")
  }

  expect game.slowest_in_swing_of(bot) >= alone.slowest_in_swing_of(bot) - 5
  expect Bot.all.count(other => game.gap(bot.title, other.title) > 0) >= 9
  for name in names {
    expect game.is_in_the_bunch(name) and game.get(name).orders.chosen_wheel is not none
  }
}

test "a leader whose only company has chosen its wheel rides as it would alone" {
  bot = each(Bot.greta, Bot.rocco)
  var alone = Game(Race { ..Race(), wind: calm })
  alone.race.riders.retain(rider => rider.bot == bot)
  var game = copy alone
  for (name, wheel) in [("ann", bot.name), ("bob", "ann")] {
    game.join(name)
    game.enter(name, "follow {wheel} 10")
  }

  alone.run(60)
  game.run(60)
  expect game.km_per_hour(bot.title) >= alone.km_per_hour(bot.title) - 2
  expect game.gap("bob", bot.title) <= 500
}

test "whatever players type, in any wind, only effort 0 or a stopped wheel stops anyone" (
  play: Play,
  wind: Wind,
) {
  play.run(wind, 0, game => {
    for rider in game.race.riders.filter(rider => rider.body.speed == 0) {
      is_behind_a_stopped_player = rider.orders.pace is :follow and game.race.riders.any(other => {
        other.bot is none and other.body.speed == 0 and rider.can_follow(other)
      })

      expect rider.bot is none and (rider.orders.effort == 0 or is_behind_a_stopped_player)
    }
  })
}

type Following = plainly | the_leader | the_one_ahead
type Soft = Int where 0 <= it <= 2
type Crowd = Int where 0 <= it <= 24

// Ann leads these players at a soft effort, and the computer riders are behind them all.
fn held_up(effort: Soft, followers: [Following], wind: Wind) -> Game {
  var game = Game(Race { ..Race(), wind })
  names = ["ann"] + List.filled_by(followers.size, at => "p{at}")
  for at, name in names {
    game.join(name)
    game.race.riders[bots.count + at].body.distance = 200 * (bots.count + names.size - at)
  }

  game.enter("ann", "{effort}")
  for at, following in followers {
    game.enter(names[at + 1], match following {
      :plainly => "follow"
      :the_leader => "follow ann 10"
      :the_one_ahead => "follow {names[at]} 10"
    })
  }

  game
}

fn Game.expect_a_sprint_without_ann(edit self) {
  var have_passed = Set<Bot>()
  while @race.sprint.finishers.is_empty() {
    expect @race.second < 300
    @run(1)
    have_passed.extend(Bot.all.filter(bot => @gap("ann", bot.title) > 0))
  }

  expect have_passed.size == 12
}

test "however a slow leader is followed, the computer riders all pass her, and reach the line" (
  effort: Soft,
  crowd: Crowd,
  ways: [Following; 24],
  wind: Wind,
) {
  var game = held_up(effort, ways[..crowd], wind)
  game.expect_a_sprint_without_ann()
}

test "the computer riders pass a full road of followers, whose slow leader is out of their sight" {
  set_time_limit(120s)
  way = each(Following.plainly, Following.the_one_ahead)
  var game = held_up(each(0, 2), List.filled(99, way), calm)
  game.expect_a_sprint_without_ann()
}

type Spell = List<(Effort, Lane, Pause)> where 4 <= it.size <= 12

test "however a leader rides, in any wind, the calls about her turn are true" (
  spell: Spell,
  wind: Wind,
  is_hard: Bool,
) {
  var game = Game(Race { ..Race(), wind }), heard = List<Heard>()
  game.join("ann")
  game.race.riders[bots.count].body.distance = 200 * (bots.count + 1)
  for (effort, lane, pause) in spell {
    game.enter("ann", "{if is_hard { max(effort, 6) } else { effort }}")
    game.enter("ann", "lane {lane}")
    for _ in 0..pause { game.listen(edit heard) }
  }

  expect_true_calls(heard)
}

test "a client that skips seconds, or a new one, only hears true calls too" {
  (every_nth, lane) = (each(2, 3, 7), each("lane auto", "lane 7"))
  var game = ann_in_front_at("6"), heard = List<Heard>()
  game.enter("ann", lane)
  var slow = Commentary(game.race, game.get("ann"))
  for second in 0..60 {
    game.listen(edit heard)
    var fresh = Commentary(game.race, game.get("ann"))
    var news = fresh.news(game.race, game.get("ann"))
    if second % every_nth == 0 { news.add(slow.news(game.race, game.get("ann"))) }
    heard[second].news = news
  }

  expect_true_calls(heard)
}

test "a player who takes each turn when called only hears true calls, and hears both kinds" {
  var game = Game(), heard = List<Heard>()
  game.join("ann")
  for _ in 0..6_000 {
    game.listen(edit heard)
    game.take_turns(heard[heard.size - 1].news)
  }

  expect_true_calls(heard)
  expect heard.count(second => second.news.contains(fair_turn)) >= 10
  expect heard.any(second => second.news.contains(no_turn))
}
