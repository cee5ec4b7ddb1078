import random
import ./legs { tire_by, tire_to }
import ./opinion { Opinion }
import ./pilot { Orders }
import ./road { calm }
import ./seats { Request }
import ./testing/games { Game }

// Returns all that Ann is told. If she takes turns, she does so only by reading the commentary.
fn told_to_a_newcomer(seconds: Int, takes_turns: Bool) -> Text {
  var game = Game(), heard = ""
  game.join("ann")
  for _ in 0..seconds {
    news = game.step()
    if takes_turns and news.contains("YOUR TURN") { game.enter("ann", "pull 6") }
    if takes_turns and news.contains("fair turn") { game.enter("ann", "swing") }
    heard.add(news)
  }

  heard
}

test "a player who does as the commentary says makes friends, and hears each result once" {
  heard = told_to_a_newcomer(900, takes_turns: true)
  expect heard.contains("Glad to work with you") and not heard.contains("passenger")
  expect heard.count("* Sprint 2:") == 1
}

test "a player who never pulls is called a passenger, shaken off and swept up" {
  heard = told_to_a_newcomer(1_800, takes_turns: false)
  for words in ["YOUR TURN", "Calling you a passenger", "swerving", "broom wagon", "can't score"] {
    expect heard.contains(words)
  }
}

test "with 100 players riding at random, every screen can be drawn and the sprints go on" {
  set_time_limit(120s)
  var race = Race(), dice = random.new(2)
  for number in 0..100 { race.riders.push(race.newcomer("p{number}")) }
  var commentaries = race.riders.map(rider => Commentary(race, rider))
  for _ in 0..700 {
    _ = race.advance(edit dice)
    at = bots.count + dice.below(100)
    race.riders[at].orders = Orders {
      pace: pilot.Pace.all[dice.below(3)],
      effort: dice.below(11),
      lane: road.Lane.of(dice.below(12)),
    }

    me = race.riders[at]
    _ = commentaries[at].news(race, me)
    expect screens.status(race, me).contains("m to go") and screens.look(race, me).contains("@")
    expect screens.gaps(race, me).contains("you") and screens.results(race, me) != ""
  }

  expect race.results.size >= 2
}

test "two riders who are lifted together both follow, and neither is told that it's their turn" {
  var race = Race()
  for edit rider in race.riders { rider.body.distance += 100_000 }
  race.riders += [
    Rider {
      name: "ann",
      body: road.Body { distance: 1_500, lane: 4, speed: 1000 },
      seconds_in_front: 30,
    },
    Rider { name: "bob", body: road.Body { distance: 0, lane: 4, speed: 1000 } },
  ]

  var game = Game(race)
  news = game.step()
  expect news.contains("broom wagon") and not news.contains("YOUR TURN")

  game.run(1)
  expect game.race.riders.last_items(2).all(rider => rider.orders.pace is :follow)
}

// Ann is 900 m from the line, and Greta and Piet would lead her out. Piet is the stronger.
fn among_friends() -> Race {
  var race = Race()
  race.riders.push(race.newcomer("ann"))
  for edit rider in race.riders { rider.body.distance += 150_000 }
  tire_by(edit race.riders[Int(Bot.greta)].legs, joules: 650)
  edit ann = race.riders[bots.count]
  ann.reputation[Int(Bot.greta)] = Opinion { turn_credit: 25_000, sheltered_me: 1_500 }
  ann.reputation[Int(Bot.piet)] = ann.reputation[Int(Bot.greta)]
  race
}

test "a player hears who would lead them out once a lap" {
  var race = among_friends(), commentary = Commentary(race, race.riders[bots.count])
  for _ in 0..2 {
    expect commentary.news(race, race.riders[bots.count])
      .contains("* Piet, Greta would lead you out.")
    expect not commentary.news(race, race.riders[bots.count]).contains("lead you out")
    race.sprint = race.sprint.next()
    expect not commentary.news(race, race.riders[bots.count]).contains("lead you out")
    for edit rider in race.riders { rider.body.distance += road.lap }
  }
}

test "a client that skips seconds still hears each answer once, in order" {
  var race = among_friends(), commentary = Commentary(race, race.riders[bots.count])
  _ = commentary.news(race, race.riders[bots.count])
  for request in [Request { ask: :named(:greta) }, Request { calls_off: true, ask: :anyone }] {
    race.hear(Map.of_pairs([("ann", request)]))
    race.second += 1
  }

  expect commentary.news(race, race.riders[bots.count]) == """
    * Greta will lead you out.
    * Your lead-out is over, since you called it off.
    * You've already been granted a lead-out for this sprint.

    """
  expect commentary.news(race, race.riders[bots.count]) == ""
}

// ## The run to the line

const your_turn = "* YOUR TURN IN FRONT."
const turn_calls: List<Text> = ["second wheel", "YOUR TURN", "fair turn", "no road left"]

fn has_turn_call(heard: Str) -> Bool { turn_calls.any(call => heard.contains(call)) }

fn Game.to_line(self) -> Int { road.lap - @get("ann").body.distance }

// The riders are in a tight line, and Ann is this many centimeters from the end of the first lap.
// Any computer rider would lead her out.
fn line_of(names: [Str], to_line: Int) -> Game {
  anns_place = names.find("ann") else panic("Ann is riding")
  var race = Race { wind: calm, riders: [] }
  for place, name in names {
    distance = road.lap - to_line + (anns_place - place) * pilot.wheel_gap
    bot = Bot.from_name(name.lower_ascii())
    race.riders.push(Rider { name, bot, body: road.Body { distance, lane: 4, speed: 1200 } })
  }

  friendship = Opinion { turn_credit: 25_000, sheltered_me: 1_500 }
  for bot in race.riders.filter_map(rider => rider.bot) {
    race.riders[anns_place].reputation[Int(bot)] = friendship
  }

  Game(race)
}

// Ann types a line, if there is one, and then they ride. Returns all that she's told.
fn Game.hear(edit self, seconds: Int, typed: Str = "") -> Text {
  if typed != "" { @enter("ann", typed) }
  var heard = ""
  for _ in 0..seconds { heard.add(@step()) }
  heard
}

// Moves everyone, so that one more second brings Ann to just this distance. Returns its news.
fn Game.jump_to(edit self, to_line: Int) -> Text {
  var trial = copy self
  _ = trial.step()
  for edit rider in @race.riders { rider.body.distance += trial.to_line() - to_line }
  @step()
}

// Returns what Ann is told before she crosses the line, and what in the second that she does.
fn Game.finish(edit self) -> (Text, Text) {
  var heard = ""
  loop {
    news = @step()
    if @to_line() <= 0 { return (heard, news) }
    heard.add(news)
  }
}

test "a player whose friend has just pulled off isn't told to take a turn" {
  is_second_wheel = each(false, true)
  var game = line_of(["Greta", "ann", "bob"], 90_000)
  expect game.hear(2, "leadout").contains("* Greta will lead you out.")
  if is_second_wheel {
    body = road.Body { ..game.get("Greta").body, distance: game.get("Greta").body.distance + 200 }
    game.race.riders.push(Rider { name: "cy", body, orders: Orders { pace: :steady, effort: 6 } })
  }

  expect game.jump_to(23_900) == "* Greta pulls off. Go!\n* 250 m to go!\n"
  expect game.hear(3) == ""
  expect game.get(if is_second_wheel { "cy" } else { "ann" }).seconds_in_front >= 3
}

test "a player who leads the sprint hears no turn call, but does hear that their legs are going" {
  var game = line_of(["ann", "bob"], 24_000)
  game.get("bob").orders.effort = 10
  tire_by(edit game.get("ann").legs, joules: 4_550)
  if each(false, true) {
    game.race.wind = road.Wind { from: :n, speed: 700 }
    for edit rider in game.race.riders { rider.body.lane = 1 }
  }

  heard = game.hear(15, "sprint")
  expect game.to_line() > 0 and game.get("ann").seconds_in_front == 15
  expect not has_turn_call(heard) and heard.contains("* Your legs are nearly gone.")
}

test "a sprint from far out gets no turn call, but an attack does" {
  (typed, is_called) = each(("sprint", false), ("10", false), ("pull 10", false), ("attack", true))
  var game = line_of(["ann", "bob"], 90_000)
  game.get("bob").orders.effort = 10
  heard = game.hear(12, typed)
  expect has_turn_call(heard) == is_called
  expect heard.contains("* That's a fair turn.") == is_called
  expect game.hear(1, "pull").contains("* That's a fair turn.") == not is_called
}

type Stake = can_score | clock_running | sitting_out | closed

test "turn calls stop at 250 m, unless the player is sitting out or the sprint has closed" {
  var game = line_of(["ann", "bob"], 30_000)
  stake = each(Stake.all)
  match stake {
    :can_score => {}
    :clock_running => game.race.sprint.open(0)
    :sitting_out => game.get("ann").contests_from = game.race.sprint.line + 1
    :closed => game.race.sprint = game.race.sprint.next()
  }

  (to_line, is_run_in) =
    each((25_100, false), (25_001, false), (25_000, true), (20_000, true), (1, true), (0, false))
  expect game.jump_to(to_line).contains(your_turn)
    == (not is_run_in or stake is :sitting_out | :closed)
  expect game.to_line() == to_line
}

test "a call that was held back is made in the second that the player crosses the line" {
  var game = line_of(["ann", "bob"], 30_000)
  expect game.jump_to(3_000) + game.hear(2) == "" and game.to_line() > 0
  expect game.step().contains(your_turn) and game.to_line() <= 0
  expect game.hear(3) == ""
}

test "a call that was held back is made as soon as the sprint closes" {
  var game = line_of(["ann", "bob"], 9_000)
  game.race.sprint.closes_at = 3
  expect game.hear(2) == ""
  expect game.step().contains(your_turn) and game.to_line() > 0
}

test "a call that was made before 250 m, and has stayed true, isn't made again at the line" {
  var game = line_of(["cy", "ann", "bob"], 30_000)
  game.get("cy").orders = Orders { pace: :steady, effort: 6 }
  expect game.step().contains("* You're second wheel.")
  expect game.finish() == ("* 250 m to go!\n", "")
}

test "a follower who is left in front near the line still soft-pedals and swings off, untold" {
  var game = line_of(["ann", "bob"], 30_000)
  expect not has_turn_call(game.jump_to(24_000) + game.hear(7))
  expect game.get("ann").orders == Orders {} and game.get("ann").watts == legs.effort_watts[4]
  expect game.step() == "" and game.get("ann").orders.pace is :swing
  expect not has_turn_call(game.finish().0)
}

// ## The 600 m call

const move_up = "* 600 m to the sprint. Move up, if you want it."
const follow_greta = "* 600 m to the sprint. Follow Greta."

// Ann types a line, and rides until she's within this distance. Returns all that she's told.
fn Game.run_to(edit self, to_line: Int, typed: Str = "") -> Text {
  var heard = @hear(1, typed)
  while @to_line() > to_line { heard.add(@step()) }
  heard
}

test "there's one 600 m call, which says to follow the friend if there's a lead-out just then" {
  (at_700, at_550, call) =
    each(("", "", follow_greta), ("", "leadout off", follow_greta), ("leadout off", "", move_up))
  var game = line_of(["Greta", "ann", "bob"], 90_000)
  expect game.run_to(70_000, "leadout").contains("* Greta will lead you out.")
  heard = game.run_to(55_000, at_700) + game.run_to(0, at_550)
  expect heard.contains(call) and heard.count("600 m") == 1
}

test "a lead-out that's agreed after the 600 m call doesn't bring another" {
  var game = line_of(["Piet", "ann", "bob"], 65_000)
  expect game.run_to(55_000).contains(move_up)
  heard = game.run_to(0, "leadout")
  expect heard.contains("* Piet will lead you out.") and not heard.contains("600 m")
}

test "someone else's lead-out doesn't change the 600 m call" {
  var game = line_of(["Greta", "bob", "ann"], 90_000)
  game.get("bob").reputation = game.get("ann").reputation
  game.race.hear(Map.of_pairs([("bob", Request { ask: :anyone })]))
  expect game.run_to(60_000).contains(move_up)
  expect game.race.lead_outs.ridden_by(:greta)?.player == "bob"
}

// ## The hint to chase

// Ann types a line, and rides until she's told to chase. Returns what the hint says to type.
fn Game.fall_behind(edit self, typed: Str) -> Text {
  for second in 0..60 {
    if hint_to_chase(@hear(1, if second == 0 { typed } else { "" })) is some(hint) { return hint }
  }

  panic("she kept the wheel for a minute")
}

fn hint_to_chase(news: Str) -> Text? {
  rest = try news.cut_text("* You're losing the wheel. `").1
  rest.cut_text("` chases harder.\n").0
}

fn Game.status(self) -> Text { screens.status(@race, @get("ann")) }

test "the hint to chase names a chosen wheel as the status line does, and typing it keeps that" {
  (wheel, typed, chase) = each(
    ("Piet", "follow PIET 3", "follow Piet 10"),
    ("bob", "follow BOB 3", "follow bob 10"),
    ("Piet", "follow 3", "follow 10"),
  )
  var game = line_of(["cy", wheel, "ann"], 200_000)
  game.get("cy").orders = Orders { pace: :steady, effort: 7 }
  hint = game.fall_behind(typed)
  expect hint == chase
  _ = game.hear(1, hint)
  expect game.status().contains("| {chase}:")
}

test "the hint to chase names a friend's wheel too, and typing it keeps the lead-out" {
  var game = line_of(["Greta", "ann"], 110_000)
  expect game.hear(1, "leadout").contains("* Greta will lead you out.")
  game.get("Greta").body.distance += 3_000
  game.get("ann").body.speed = 100
  hint = game.fall_behind("")
  expect hint == "follow Greta 10"
  _ = game.hear(1, hint)
  expect game.status().contains("| follow Greta 10:")
  expect game.run_to(25_000).contains("* Greta pulls off. Go!")
}

// ## Refunds

const greta_is_spent = "* Your lead-out is over, since Greta has run out of strength."

fn Game.credit(self) -> edit Opinion { @get("ann").reputation[Int(Bot.greta)] }

// Greta has agreed to lead Ann out, and Ann is 500 m from the line with this much credit.
fn led_from_500_m(credit: Int) -> Game {
  var game = line_of(["Greta", "ann"], 90_000)
  expect game.hear(1, "leadout").contains("* Greta will lead you out.")
  _ = game.jump_to(50_000)
  game.credit().turn_credit = credit
  game
}

// Greta spends her last joule in one more second. Returns what Ann is told of her lead-out.
fn Game.run_out(edit self) -> Text {
  tire_to(edit @get("Greta").legs, joules: 1)
  @get("Greta").body.speed -= 50
  @step().lines().filter(line => line.contains("lead-out")).join("\n")
}

test "a player hears how much credit came back, rounded down, unless it's under a second" {
  (credit, more) = each(
    (22_000, " You get 14 seconds of credit back."),
    (9_400, " You get 9 seconds of credit back."),
    (1_999, " You get 1 second of credit back."),
    (1_000, " You get 1 second of credit back."),
    (999, ""),
    (0, ""),
    (-3_000, ""),
  )
  var game = led_from_500_m(credit)
  _ = game.hear(13)
  expect game.run_out() == greta_is_spent + more and game.credit().turn_credit == credit
  expect not game.hear(5).contains("credit back")
}

test "after a refund, the account shows the credit again, and all the shelter" {
  var game = led_from_500_m(22_000), received = game.get("ann").account.received
  for second in 1..=14 {
    _ = if second < 14 { game.step() } else { game.run_out() }
    received += game.get("ann").shelter
  }

  expect game.get("ann").account.received == received
  expect screens.account(game.get("ann"), []).contains("friend: you're 22 s in credit")
}

test "a player who has earned credit since is only given, and told, what the limit leaves room for" {
  var game = led_from_500_m(30_000)
  _ = game.hear(4)
  expect game.credit().turn_credit == 26_000

  // Ann takes a turn just ahead of Greta, who watches it and is sheltered by it.
  while game.credit().turn_credit < 29_000 {
    game.get("ann").body.distance = game.get("Greta").body.distance + pilot.wheel_gap
    game.get("ann").body.lane = game.get("Greta").body.lane
    _ = game.hear(1, "pull")
    expect game.race.lead_outs.ridden_by(:greta)?.taken == 4_000
  }

  expect game.credit().turn_credit == 29_000
  game.get("ann").body.lane = 7
  expect game.run_out() == greta_is_spent + " You get 1 second of credit back."
  expect game.credit().turn_credit == 30_000
}

test "a lead-out that falls through before 500 m gives nothing back, and still counts" {
  var game = line_of(["Greta", "Piet", "ann"], 90_000)
  expect game.hear(1, "leadout greta").contains("* Greta will lead you out.")
  _ = game.jump_to(63_200)

  // Greta only rides hard this far out if she has to come past Ann.
  game.get("Greta").body.distance = game.get("ann").body.distance - 1_000
  credit = game.credit().turn_credit
  expect game.run_out() == greta_is_spent and game.credit().turn_credit <= credit
  _ = game.jump_to(59_000)
  expect game.hear(1, "leadout") == "* You've already been granted a lead-out for this sprint.\n"
}

test "a player who calls it off hears of no refund, then or when the friend runs out" {
  var game = led_from_500_m(22_000)
  _ = game.hear(7)
  game.get("ann").body.lane = 1
  expect game.hear(2, "leadout off").contains("* Your lead-out is over, since you called it off.\n")
  expect game.run_out() == "" and game.credit().turn_credit <= 15_000
}

// ## Any play

table Move   | typed: Str {
  follow     | "follow"
  ease       | "follow 3"
  pick_greta | "follow greta 2"
  pick_cy    | "follow CY 2"
  pull       | "pull"
  attack     | "attack"
  sprint     | "sprint"
  swing      | "swing"
  gutter     | "lane 1"
  ask        | "leadout"
  ask_piet   | "leadout piet"
  call_off   | "leadout off"
}

// Ann starts somewhere in a line of five, and rides for some seconds after each move.
data Play {
  meters_to_go: Int where 1 <= it <= 900,
  place: Int where 0 <= it <= 4,
  wind: road.Wind,
  moves: List<(Move, Pause)> where 4 <= it.size <= 12,
}

type Pause = Int where 1 <= it <= 20

// `check` is given the game and Ann's news after each second.
fn Play.run(self, check: fn(Game, Str)) {
  var names: List<Str> = ["cy", "Greta", "Piet", "bob"]
  names.insert(@place, "ann")
  var game = line_of(names, 100 * @meters_to_go)
  game.race.wind = @wind
  game.get("cy").orders = Orders { pace: :steady, effort: 6 }
  for (move, seconds) in @moves {
    for second in 0..seconds {
      game.dice = random.new(game.race.second)  // So the wind after the sprint varies too.
      news = game.hear(1, if second == 0 { move.typed } else { "" })
      check(game, news)
    }
  }
}

test "whatever a player does, nothing tells them to pull or swing during their sprint" (
  play: Play,
) {
  play.run((game, news) => {
    ann = game.get("ann")
    can_score = game.race.sprint.number == 1 and ann.contests_from <= road.lap
    if ann.orders.is_sprint() or (can_score and 0 < game.to_line() <= 25_000) {
      expect not has_turn_call(news) and not news.contains("`pull") and not news.contains("`swing")
    }
  })
}

test "whatever a player does, the 600 m call fits what they last heard of their lead-out" (
  play: Play,
) {
  var friend: Text? = none
  play.run((_, news) => {
    for line in news.lines() {
      if line.strip_suffix(" will lead you out.") is some(start) and start != "* Nobody" {
        friend = start.trim_prefix("* ")
      }

      if line.contains("pulls off") or line.contains("Your lead-out is over") { friend = none }
      if line.strip_prefix("* 600 m to the sprint. ") is some(advice) {
        expect advice == (friend.map(name => "Follow {name}.") else "Move up, if you want it.")
      }
    }
  })
}

test "whatever a player does, each order that a call quotes keeps their chosen wheel" (play: Play) {
  play.run((game, news) => {
    orders = game.get("ann").orders
    for at, quoted in news.split('`').list() {
      if at % 2 == 0 { continue }
      expect game.request("ann", quoted)?.applied_to(orders).chosen_wheel == orders.chosen_wheel
    }

    if hint_to_chase(news) is some(hint) {
      expect game.request("ann", hint)?.applied_to(orders)
        == Orders { effort: 10, chosen_wheel: orders.chosen_wheel }
    }
  })
}
