import random
import ./opinion { Opinion }
import ./pilot { Orders }
import ./seats { Request }

// Returns all that Ann is told. If she takes turns, she does so only by reading the commentary.
fn hear(seconds: Int, takes_turns: Bool) -> Text {
  var race = Race(), dice = random.new(1), heard = ""
  race.riders.push(race.newcomer("ann"))
  var commentary = Commentary(race, race.riders[bots.count])
  for _ in 0..seconds {
    _ = race.advance(edit dice)
    news = commentary.news(race, race.riders[bots.count])
    edit orders = race.riders[bots.count].orders
    if takes_turns and news.contains("YOUR TURN") { orders = Orders { pace: :steady, effort: 6 } }
    if takes_turns and news.contains("fair turn") { orders = Orders { pace: :swing } }
    heard.add(news)
  }

  heard
}

test "a player who does as the commentary says makes friends, and hears each result once" {
  heard = hear(900, takes_turns: true)
  expect heard.contains("Glad to work with you") and not heard.contains("passenger")
  expect heard.count("* Sprint 2:") == 1
}

test "a player who never pulls is called a passenger, shaken off and swept up" {
  heard = hear(1_800, takes_turns: false)
  for words in ["YOUR TURN", "Calling you a passenger", "swerving", "broom wagon", "can't score"] {
    expect heard.contains(words)
  }
}

test "with 100 players riding at random, every screen can be drawn and the sprints go on" {
  set_time_limit(120s)
  var race = Race(), dice = random.new(2)
  for number in 0..100 { race.riders.push(race.newcomer("p{number}")) }
  var commentaries = race.riders.map(rider => Commentary(race, rider))
  for _ in 0..700 {
    _ = race.advance(edit dice)
    at = bots.count + dice.below(100)
    race.riders[at].orders = Orders {
      pace: pilot.Pace.all[dice.below(3)],
      effort: dice.below(11),
      lane: road.Lane.of(dice.below(12)),
    }

    me = race.riders[at]
    _ = commentaries[at].news(race, me)
    expect screens.status(race, me).contains("m to go") and screens.look(race, me).contains("@")
    expect screens.gaps(race, me).contains("you") and screens.results(race, me) != ""
  }

  expect race.results.size >= 2
}

test "two riders who are lifted together both follow, and neither is told that it's their turn" {
  var race = Race(), dice = random.new(1)
  for edit rider in race.riders { rider.body.distance += 100_000 }
  race.riders += [
    Rider {
      name: "ann",
      body: road.Body { distance: 1_500, lane: 4, speed: 1000 },
      seconds_in_front: 30,
    },
    Rider { name: "bob", body: road.Body { distance: 0, lane: 4, speed: 1000 } },
  ]

  var commentary = Commentary(race, race.riders[bots.count])
  _ = race.advance(edit dice)
  news = commentary.news(race, race.riders[bots.count])
  expect news.contains("broom wagon") and not news.contains("YOUR TURN")

  _ = race.advance(edit dice)
  expect race.riders.last_items(2).all(rider => rider.orders.pace is :follow)
}

// Ann is 900 m from the line, and Greta and Piet would lead her out. Piet is the stronger.
fn among_friends() -> Race {
  var race = Race()
  race.riders.push(race.newcomer("ann"))
  for edit rider in race.riders { rider.body.distance += 150_000 }
  _ = race.riders[Int(Bot.greta)].legs.ride(1000, 0, 10, road.top_speed)
  edit ann = race.riders[bots.count]
  ann.reputation[Int(Bot.greta)] = Opinion { turn_credit: 25_000, sheltered_me: 1_500 }
  ann.reputation[Int(Bot.piet)] = ann.reputation[Int(Bot.greta)]
  race
}

test "a player hears who would lead them out once a lap" {
  var race = among_friends(), commentary = Commentary(race, race.riders[bots.count])
  for _ in 0..2 {
    expect commentary.news(race, race.riders[bots.count])
      .contains("* Piet, Greta would lead you out.")
    expect not commentary.news(race, race.riders[bots.count]).contains("lead you out")
    race.sprint = race.sprint.next()
    expect not commentary.news(race, race.riders[bots.count]).contains("lead you out")
    for edit rider in race.riders { rider.body.distance += road.lap }
  }
}

test "a client that skips seconds still hears each answer once, in order" {
  var race = among_friends(), commentary = Commentary(race, race.riders[bots.count])
  _ = commentary.news(race, race.riders[bots.count])
  for request in [Request { ask: :named(:greta) }, Request { cancel: :called_off, ask: :anyone }] {
    race.hear(Map.of_pairs([("ann", request)]))
    race.second += 1
  }

  expect commentary.news(race, race.riders[bots.count]) == """
    * Greta will lead you out.
    * Your lead-out is over, since you called it off.
    * You've already been granted a lead-out for this sprint.

    """
  expect commentary.news(race, race.riders[bots.count]) == ""
}
