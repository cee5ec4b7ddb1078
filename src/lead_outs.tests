import ./legs { tire_to }
import ./messages { Event }
import ./opinion { Opinion }
import ./pilot { Orders }
import ./race { Race }
import ./road { Body, Wind, calm }
import ./seats { Request }
import ./testing/games { run }

fn player_at(name: Text, to_line: Int) -> Rider {
  Rider { name, body: Body { distance: road.lap - to_line, lane: 4, speed: 1200 } }
}

// Ann is this many centimeters from the line, and Bob is just behind her.
fn approach(to_line: Int = 90_000) -> Race {
  Race { wind: calm, riders: [player_at("ann", to_line), player_at("bob", to_line + 200)] }
}

fn Race.get(self, name: Str) -> edit Rider {
  @riders.first_where(rider => rider.name == name) else panic("{name} is on the road")
}

// Adds a computer rider who counts Ann and Bob as friends, with this many milliseconds of credit.
fn Race.add_friend(edit self, bot: Bot, percent: Int = 60, credit: Int = 25_000, ahead: Int = 200) {
  body = @get("ann").body
  var friend = Rider {
    name: bot.title,
    bot,
    body: Body { ..body, distance: body.distance + ahead },
  }

  tire_to(edit friend.legs, joules: legs.full_strength * percent / 100)
  for edit rider in @riders {
    if rider.bot is none {
      rider.reputation[Int(bot)] = Opinion { turn_credit: credit, sheltered_me: 1_500 }
    }
  }

  @riders.push(friend)
}

fn Race.heard(self, name: Str) -> Event? { @messages_to(@get(name)).last()?.event }

fn Race.asks(edit self, name: Str, ask: Ask) -> Answer {
  @hear(Map.of_pairs([(copy name, Request { ask })]))
  some(:answered(answer)) = @heard(name) else panic("every request is answered")
  answer
}

// A refusal has to leave all but its message as it was.
fn Race.refusal(self, ask: Ask) -> Refusal? {
  var after = copy self
  :refused(reason) = after.asks("ann", ask) else return none
  expect Race { ..after, messages: @messages } == self
  reason
}

test "a lead-out can be had from 1,200 m to 500 m" {
  (to_line, is_granted) = each(
    (130_000, false),
    (120_001, false),
    (120_000, true),
    (50_000, true),
    (49_999, false),
    (45_000, false),
    (90_000 - road.lap, false),
  )
  var race = approach(to_line)
  race.add_friend(:greta)
  expect race.asks("ann", each(Ask.anyone, Ask.named(:greta)))
    == if is_granted { Answer.agreed(:greta) } else { Answer.refused(:not_now) }
}

type Bar = sitting_out | clock_running | closed

test "a player who can't score at the line is refused" {
  var race = approach()
  race.add_friend(:greta)
  match each(Bar.all) {
    :sitting_out => race.get("ann").contests_from = race.sprint.line + 1
    :clock_running => race.sprint.open(0)
    :closed => race.sprint = race.sprint.next()
  }

  expect race.refusal(each(Ask.anyone, Ask.named(:greta), Ask.named(none))) == :not_now
}

test "a computer rider gives the first reason that applies, and no refusal uses up the lead-out" {
  var race = approach()
  race.add_friend(:ines, percent: 20, credit: 9_500)
  race.add_friend(:marco, percent: 29, credit: 10_000)
  race.add_friend(:tomas, percent: 20, credit: 0, ahead: 5_001)
  race.add_friend(:yuki)
  race.get("ann").reputation[Int(Bot.yuki)].sheltered_me = 1_499
  expect race.refusal(:named(none)) == :not_nearby and race.refusal(:named(:tomas)) == :not_nearby
  expect race.refusal(:named(:ines)) == :not_earned(:ines)
  expect race.refusal(:named(:yuki)) == :not_earned(:yuki)
  expect race.refusal(:named(:marco)) == :too_tired(:marco)
  expect race.refusal(:anyone) == :nobody

  race.add_friend(:dario, percent: 30, credit: 10_000, ahead: each(5_000, -5_000))
  expect race.get("Dario").legs.strength == 4_500
  expect race.asks("ann", :named(:dario)) == :agreed(:dario)
  expect race.refusal(each(Ask.anyone, Ask.named(:dario), Ask.named(none))) == :already_granted
}

test "with no name, the strongest who would agree is asked, and a tie goes by the account's order" {
  var race = approach()
  race.add_friend(:piet, percent: 70)
  race.add_friend(:ines, percent: 55)
  race.add_friend(:greta, percent: 70)
  race.add_friend(:lena, percent: 90, credit: 5_000)
  expect race.asks("ann", :anyone) == :agreed(:greta)
  expect race.asks("bob", :anyone) == :agreed(:piet)
}

test "of two who ask in one second, whoever has been on the road longer is heard first" {
  var race = approach()
  race.add_friend(:greta)
  race.add_friend(:piet)
  if each(false, true) { race.riders.swap(0, 1) }
  (first, second) = (copy race.riders[0].name, copy race.riders[1].name)
  request = Request { ask: :named(:greta) }
  race.hear(Map.of_pairs([("bob", request), ("ann", request)]))
  expect race.heard(first) == :answered(:agreed(:greta))
  expect race.heard(second) == :answered(:refused(:busy(:greta)))
  expect race.asks(second, :named(:piet)) == :agreed(:piet)
}

// ## Ending

const sprinting = Orders { pace: :steady, effort: 10 }

// Greta has just agreed to lead Ann out. Piet would have too.
fn led_out(to_line: Int = 90_000, percent: Int = 60, credit: Int = 25_000) -> Race {
  var race = approach(to_line)
  race.add_friend(:greta, percent, credit)
  race.add_friend(:piet, ahead: -400)
  expect race.asks("ann", :named(:greta)) == :agreed(:greta)
  race
}

fn Race.move_up(edit self, names: [Str], distance: Int) {
  for name in names { @get(name).body.distance += distance }
}

const early_endings: List<Ending> = [
  :canceled(:called_off),
  :canceled(:resumed),
  :player_lifted,
  :friend_lifted,
  :out_of_sight,
  :spent,
  :no_longer_a_friend,
]

// Returns the requests for the second that will end Ann's lead-out in this way.
fn Race.bring_about(edit self, ending: Ending) -> Map<Text, Request> {
  var requests = Map<Text, Request>()
  match ending {
    :canceled(:called_off) => requests["ann"] = Request { calls_off: true }
    :canceled(:resumed) => requests["ann"] = Request { arrival: :taking_over }
    :player_lifted | :friend_lifted => {
      @add_friend(:ines)
      @add_friend(:lena)
      @move_up(["Piet", "Ines", "Lena"], if ending is :friend_lifted { 39_000 } else { 45_000 })
      @move_up(["Greta"], if ending is :friend_lifted { -4_000 } else { 0 })
    }
    :out_of_sight => @move_up(["Greta"], 5_001 - @gap("ann", "Greta"))
    :spent => tire_to(edit @get("Greta").legs, joules: 0)
    :no_longer_a_friend => @get("ann").reputation[Int(Bot.greta)].turn_credit = -12_001
    :pulled_off | :left => panic("these have tests of their own")
  }

  requests
}

test "a lead-out that ends early frees the friend, and isn't given back" {
  var race = led_out(110_000)
  ending = each(early_endings)
  requests = race.bring_about(ending)
  run(edit race, 1, requests)
  expect race.heard("ann") == :ended(:greta, ending) and race.lead_outs.ridden_by(:greta) is none
  expect race.refusal(:named(:piet))
    == if ending is :player_lifted { Refusal.not_now } else { Refusal.already_granted }
}

test "a friend whose player leaves can agree to another in that same second" {
  var race = led_out()
  _ = race.riders.remove(0)
  expect race.asks("bob", :named(:greta)) == :agreed(:greta)
}

test "the friend pulls off in the second that the player reaches 250 m, even if the sprint has closed" {
  var race = led_out(60_000, percent: 100)
  if each(false, true) { race.sprint.closes_at = 1 }
  while road.lap - race.get("ann").body.distance > 25_000 {
    expect race.lead_outs.ridden_by(:greta)?.player == "ann"
    run(edit race, 1)
  }

  expect race.heard("ann") == :ended(:greta, :pulled_off)
}

test "the friend pulls off as soon as the player sprints" {
  var race = led_out()
  race.get("ann").orders = sprinting
  race.hear(Map())
  expect race.heard("ann") == :ended(:greta, :pulled_off)
}

// ## Riding

fn Race.to_line(self, name: Str) -> Int { road.lap - @get(name).body.distance }

fn Race.gap(self, from: Str, to: Str) -> Int { @to_line(from) - @to_line(to) }

fn Race.run_to(edit self, to_line: Int) {
  while @to_line("ann") > to_line { run(edit self, 1) }
}

test "the friend comes to just ahead of the player, who takes its wheel if following" {
  var race = approach(120_000)
  race.add_friend(:greta, percent: 100, ahead: each(-2_000, 0, 4_500))
  steady = Orders { pace: :steady, effort: 5 }
  (orders, later) = each(
    (Orders { effort: 9, lane: 7 }, Orders { effort: 9, chosen_wheel: "Greta" }),
    (steady, steady),
  )
  race.riders.retain(rider => rider.name != "bob")
  race.get("ann").orders = orders
  expect race.asks("ann", :anyone) == :agreed(:greta)
  run(edit race, 30)
  expect 150 <= race.gap("ann", "Greta") <= 350 and race.get("ann").orders == later
}

test "the friend's wheel replaces one that was chosen before, but not one that's chosen since" {
  var race = approach()
  race.add_friend(:greta)
  race.add_friend(:piet, ahead: 2_000)
  race.get("ann").orders.chosen_wheel = "Piet"
  expect race.asks("ann", :named(:greta)) == :agreed(:greta)
  run(edit race, 1)
  expect race.get("ann").orders.chosen_wheel == "Greta"
  race.get("ann").orders.chosen_wheel = "Piet"
  run(edit race, 1)
  expect race.get("ann").orders.chosen_wheel == "Piet"
}

test "from 500 m, the friend takes the player past a line of others, in shelter whatever the wind" {
  var race = approach(50_000)
  race.wind = Wind { from: each(road.Compass.all), speed: each(0, 400, 800) }
  for at in 0..6 {
    var other = player_at("r{at}", 48_600 + 200 * at)
    if at == 0 { other.orders = Orders { pace: :steady, effort: 6 } }
    race.riders.push(other)
  }

  race.add_friend(:greta, percent: 100)
  expect race.asks("ann", :anyone) == :agreed(:greta)
  race.run_to(27_500)
  expect race.gap("ann", "Greta") <= 350 and race.get("ann").shelter > 0
  expect every at in 0..6 { race.gap("ann", "r{at}") < 0 }
}

test "the friend goes no faster than the player can hold" {
  var race = led_out(50_000, percent: 100)
  race.get("ann").orders.effort = each(3, 5, 8)
  race.riders.retain(rider => rider.name == "ann" or rider.name == "Greta")
  while race.lead_outs.ridden_by(:greta) is not none {
    expect 0 < race.gap("ann", "Greta") <= 350
    run(edit race, 1)
  }

  expect race.heard("ann") == :ended(:greta, :pulled_off)
}

test "the friend doesn't stop for a player who stops" {
  var race = led_out(120_000)
  race.riders.retain(rider => rider.name == "ann" or rider.name == "Greta")
  race.get("ann").orders = Orders { pace: :steady, effort: 0 }
  race.get("ann").body.speed = 0
  run(edit race, 15)
  expect race.heard("ann") == :ended(:greta, :out_of_sight)
}

test "the friend pulls aside, and gives up its attack and its sprint, and the player only follows" {
  var race = led_out(100_000, percent: 100)
  race.riders.retain(rider => rider.name == "ann" or rider.name == "Greta")
  race.run_to(60_000)
  expect race.get("Greta").legs.percent() >= 95
  race.run_to(25_000)
  expect race.get("ann").orders == Orders {}
  run(edit race, 1)
  expect race.get("Greta").body.lane != 4
  while race.to_line("Greta") > 0 {
    expect race.get("Greta").orders.effort < 10 and race.get("ann").orders.effort == 8
    run(edit race, 1)
  }
}

test "a friend whose lead-out is called off attacks and sprints as usual" {
  var race = led_out(100_000, percent: 100)
  run(edit race, 1)
  race.hear(Map.of_pairs([("ann", Request { calls_off: true })]))
  expect race.get("ann").orders == Orders {}
  race.run_to(85_000)
  expect race.get("Greta").orders == Orders { pace: :steady, effort: 9 }
  while race.to_line("Greta") > 5_000 { run(edit race, 1) }
  expect race.get("Greta").orders == sprinting
}

// ## The price

fn Race.credit(self, name: Str, bot: Bot) -> Int { @get(name).judged_by(bot).turn_credit }

test "18 seconds in the friend's shelter cost 18 seconds of credit, or all that there is" {
  (credit, left) = each((22_000, 4_000), (12_000, 0), (12_400, 0))
  var race = led_out(50_000, percent: 100, credit: credit)
  for edit rider in race.riders { rider.body.speed = 1_300 }
  var seconds = 0
  while race.heard("ann") != :ended(:greta, :pulled_off) {
    run(edit race, 1)
    seconds += 1
    expect race.get("ann").shelter > 0
  }

  expect seconds == 18 and race.credit("ann", :greta) == left
  expect race.lead_outs.granted[0].taken == credit - left

  // Piet saw her sit in for all but the first second, which is before Greta was seen at work.
  expect race.credit("ann", :piet) == 25_000 - 17 * 250
}

test "a lead-out only costs from 500 m, and only while the friend shelters the player" {
  (to_line, lane, cost) = each((50_000, 4, 1_000), (50_001, 4, 0), (50_000, 7, 0))
  var race = led_out(to_line)
  race.get("ann").body.lane = lane
  run(edit race, 1)
  expect race.credit("ann", :greta) == 25_000 - cost and race.lead_outs.granted[0].taken == cost
  expect race.credit("ann", :piet) == 25_000 and race.credit("bob", :greta) == 25_000
}

// ## Refunds

// Ann had this much credit at 500 m, and has since had this many seconds in Greta's shelter.
fn sheltered_for(seconds: Int, credit: Int = 22_000) -> Race {
  var race = led_out(50_000, percent: 100)
  race.get("ann").reputation[Int(Bot.greta)].turn_credit = credit
  race.riders.retain(rider => rider.name != "bob")
  for edit rider in race.riders { rider.body.speed = 1_300 }
  run(edit race, seconds)
  expect race.credit("ann", :greta) == max(credit - 1_000 * seconds, 0)
  race
}

// Leaves Greta a joule, which she spends in the next second.
fn Race.tire_greta(edit self) { tire_to(edit @get("Greta").legs, joules: 1) }

test "a lead-out that falls through gives back just what it took, in the second that it ends" {
  credit = each(22_000, 9_400)
  var race = sheltered_for(13, credit)
  earlier = race.get("ann").account.received
  race.tire_greta()
  run(edit race, 1)
  expect race.lead_outs.granted[0].ending == :spent and race.credit("ann", :greta) == credit
  expect race.lead_outs.granted[0].taken == min(credit, 14_000)
  expect race.get("ann").shelter > 0
  expect race.get("ann").account.received == earlier + race.get("ann").shelter

  for _ in 0..10 {
    race.hear(Map())
    expect race.credit("ann", :greta) <= credit
    run(edit race, 1)
  }
}

test "every early ending gives the price back, unless the player called it off or resumed" {
  var race = sheltered_for(7)
  ending = each(early_endings)
  requests = race.bring_about(ending)
  before = race.credit("ann", :greta)
  race.hear(requests)
  if race.lead_outs.granted[0].is_on() { run(edit race, 1) }
  expect race.lead_outs.granted[0].ending == ending
  expect race.credit("ann", :greta) - before == if ending is :canceled(_) { 0 } else { 7_000 }
}

test "a lead-out is paid for in full at 250 m, even if the friend's strength ends in that second" {
  var race = sheltered_for(17)
  is_spent = each(false, true)
  if is_spent { race.tire_greta() }
  run(edit race, 1)
  expect (race.get("Greta").legs.strength == 0) == is_spent
  expect race.heard("ann") == :ended(:greta, :pulled_off) and race.credit("ann", :greta) == 4_000
}

test "a player who sprints early, or calls it off, pays even if the friend then runs out" {
  var race = sheltered_for(7)
  ending = each(Ending.pulled_off, Ending.canceled(:called_off))
  if ending is :pulled_off { race.get("ann").orders = sprinting }
  race.hear(if ending is :pulled_off { Map() } else { race.bring_about(ending) })
  expect race.heard("ann") == :ended(:greta, ending) and race.credit("ann", :greta) == 15_000

  run(edit race, each(0, 2))
  before = race.credit("ann", :greta)
  race.hear(race.bring_about(:spent))
  expect race.heard("ann") == :ended(:greta, ending) and race.credit("ann", :greta) == before
}

test "a lead-out only gives back its own price, and not last lap's" {
  var race = sheltered_for(18)
  expect race.heard("ann") == :ended(:greta, :pulled_off) and race.credit("ann", :greta) == 4_000

  // Closing the sprint would clear last lap's from the list, so this moves the line on by hand.
  race.riders = sheltered_for(0, credit: 12_000).riders
  race.move_up(["ann", "Greta", "Piet"], road.lap)
  race.sprint = race.sprint.next()
  expect race.asks("ann", :named(:greta)) == :agreed(:greta)
  run(edit race, 4)
  race.tire_greta()
  run(edit race, 1)
  expect race.lead_outs.granted.map(lead_out => lead_out.taken) == [18_000, 5_000]
  expect race.credit("ann", :greta) == 12_000
}

test "a lead-out that falls through in the second that the sprint closes gives its price back" {
  var race = sheltered_for(5)
  race.sprint.closes_at = race.second + each(0, 1, 2)
  run(edit race, 1)
  race.tire_greta()
  run(edit race, 1)
  expect race.sprint.number == 2 and race.credit("ann", :greta) == 22_000
}

test "a refund changes no other opinion, and no other lead-out" {
  // Piet leads Bob out, from 90 m further back.
  var race = approach(50_000)
  race.add_friend(:greta, percent: 100, credit: 22_000)
  race.add_friend(:piet, percent: 100, credit: 22_000, ahead: 0)
  race.move_up(["bob", "Piet"], -9_000)
  for edit rider in race.riders { rider.body.speed = 1_300 }
  expect race.asks("ann", :named(:greta)) == :agreed(:greta)
  expect race.asks("bob", :named(:piet)) == :agreed(:piet)
  run(edit race, 13)

  var lasted = copy race
  run(edit lasted, 1)
  race.tire_greta()
  run(edit race, 1)
  expect race.lead_outs.ridden_by(:piet)?.taken == 6_000

  // Before 500 m, Bob sat in for seven seconds in a group of two.
  expect race.credit("bob", :piet) == 22_000 - 7 * 500 - 6_000
  lasted.get("ann").reputation[Int(Bot.greta)].turn_credit += 14_000
  expect race.riders.map(rider => rider.reputation) == lasted.riders.map(rider => rider.reputation)
}

test "a player who left is only told of a lead-out for the open sprint, and gets nothing back" {
  var race = sheltered_for(6)
  is_closed = each(false, true)
  if is_closed { race.sprint = race.sprint.next() }
  race.hear(Map.of_pairs([("ann", Request { arrival: :from_away })]))
  expect race.lead_outs.granted[0].ending == :left and race.credit("ann", :greta) == 16_000
  expect (race.heard("ann") == :ended(:greta, :left)) == not is_closed
}
