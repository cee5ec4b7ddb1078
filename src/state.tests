import ./legs { Effort, tire_to }
import ./opinion { Opinion }
import ./road
import ./sprint

fn riding_at(effort: Effort) -> Request { Request { pace: (:steady, effort) } }

fn keeps_the_rules(before: State, after: State) -> Bool {
  is_strength_earned(before, after)
    and is_roadside_frozen(before, after)
    and is_shelter_credited(before, after)
    and are_opinions_witnessed(before, after)
    and are_points_earned(before, after)
}

// Runs a second with these players connected, and checks it against the store's rules.
fn State.step(edit self, requests: Map<Text, Request>) {
  before = copy self
  var dice = random.new(@race.second)
  @advance(requests, edit dice)
  expect keeps_the_rules(before, self)

  // A change in which no second passes, such as a new name, can come at any point.
  expect keeps_the_rules(self, self)
}

fn State.run(edit self, seconds: Int, connected: [(Text, Request)]) {
  for _ in 0..seconds { @step(Map.of_pairs(connected)) }
}

test "a rider is frozen while away, and comes back as tired, and as well known" {
  var state = State {}
  state.run(100, [("ann", Request {})])
  state.run(30, [("ann", riding_at(10))])
  left = state.rider("ann") else panic("ann has ridden")
  expect left.legs.strength == 0 and left.account.received > 0

  state.run(300, [])
  expect not state.race.has("ann") and state.rider("ann") == left

  state.run(1, [("ann", riding_at(5))])
  back = state.race.rider("ann") else panic("ann is on the road")
  expect back.legs.strength == 0 and back.account == left.account
  expect back.reputation == left.reputation
}

test "a leader who leaves, and comes back in the middle of the line, is following" {
  var state = State {}
  state.run(1, [("ann", Request {})])
  while (state.rider("ann")?.seconds_in_front else 0) < 10 { state.run(1, [("ann", riding_at(8))]) }
  state.run(1, [("ann", riding_at(5))])
  stopped_at = state.rider("ann")?.body.distance else panic("ann has ridden")
  while state.race.riders.all(rider => rider.body.distance < stopped_at + 400) { state.run(1, []) }
  state.run(1, [("ann", Request {})])
  back = state.race.rider("ann") else panic("ann is on the road")
  view = back.look(state.race.riders, state.race.wind)
  expect view.wheel() is not none and view.follower() is not none
  expect back.orders.pace is :follow
}

type Player = ann | bob | cy

test "however players come, go and ride, the store's rules hold" (
  steps: List<List<(Player, Request)>>,
) {
  var state = State {}
  for connected in steps {
    state.run(2, connected.map(entry => (copy entry.0.name, entry.1)))
  }
}

test "the store's rules refuse fresh legs, a lost rider and shelter from nowhere" {
  var before = State {}
  before.run(10, [("ann", riding_at(10))])
  var refreshed = copy before, lost = copy before, padded = copy before
  refreshed.race.riders[Bot.all.size].legs = legs.Legs()
  _ = lost.race.riders.pop()
  padded.race.riders[0].account.received += 1
  expect not is_strength_earned(before, refreshed) and not is_roadside_frozen(before, lost)
  expect not is_shelter_credited(before, padded)
}

test "the store's rules refuse rest at the roadside, or on the way to it or back" {
  var riding = State {}
  riding.run(10, [("ann", riding_at(10))])
  var away = copy riding
  away.run(1, [])
  var rested = copy away, back = copy away
  parked = away.rider("ann") else panic("ann has ridden")
  rested.roadside.put("ann", Rider { ..parked, legs: legs.Legs() })
  expect not is_roadside_frozen(away, rested) and not is_roadside_frozen(riding, rested)

  back.run(1, [("ann", riding_at(5))])
  back.race.riders[Bot.all.size].legs = legs.Legs()
  expect not is_strength_earned(away, back)
}

test "the store's rules refuse a new key for a name, or none, and allow a new name" {
  var before = State {}
  before.register("ann", "key")
  var stolen = copy before, freed = copy before, joined = copy before
  stolen.key_hashes.put("ann", sha256.sha256("other"))
  freed.key_hashes.remove("ann")
  joined.register("bob", "other")
  expect not are_keys_fixed(before, stolen) and not are_keys_fixed(before, freed)
  expect are_keys_fixed(before, joined)
}

// Ann's tenth second of sprinting, from before it and from after it.
fn a_second_of_sprinting() -> (State, State) {
  var before = State {}
  before.run(9, [("ann", riding_at(10))])
  var after = copy before
  after.run(1, [("ann", riding_at(10))])
  (before, after)
}

type Cheat =
  | unpaid_watts
  | unrecorded_watts
  | extra_speed
  | extra_distance
  | uncredited_shelter
  | a_push

test "the store's rules refuse riding that strength didn't pay for, whatever watts are recorded" {
  (before, fair) = a_second_of_sprinting()
  was = before.race.riders[Bot.all.size]
  var after = copy fair
  edit ann = after.race.riders[Bot.all.size]
  match each(Cheat.all) {
    :unpaid_watts => {
      ann.legs = was.legs
      ann.body.speed = 0
      ann.body.distance = was.body.distance
    }
    :unrecorded_watts => {
      ann.watts = legs.sustainable_watts
      ann.legs = was.legs
    }
    :extra_speed => {
      ann.body.speed += 1
      ann.body.distance += 1
    }
    :extra_distance => ann.body.distance += 1
    :uncredited_shelter => ann.shelter += 1
    :a_push => {
      ann.shelter += 1_000
      ann.account.received += 1_000
    }
  }

  expect not is_strength_earned(before, after)
}

type Rumor = from_afar | unearned_credit | unearned_debt | of_a_newcomer | between_seconds

test "the store's rules refuse an opinion that no witnessed riding explains" {
  // Ines leads, Marco follows, and Felix is far up the road. It's Ann's first second.
  var before = State {}
  before.run(5, [])
  before.race.riders[Int(Bot.felix)].body.distance += 20_000
  var after = copy before
  after.run(1, [("ann", Request {})])
  edit riders = after.race.riders
  (ines, marco, felix) = (Int(Bot.ines), Int(Bot.marco), Int(Bot.felix))
  match each(Rumor.all) {
    :from_afar => riders[ines].reputation[felix].sheltered_me += 1
    :unearned_credit => riders[marco].reputation[ines].turn_credit =
      before.race.riders[marco].reputation[ines].turn_credit + 1
    :unearned_debt => riders[ines].reputation[marco].turn_credit =
      before.race.riders[ines].reputation[marco].turn_credit - 1
    :of_a_newcomer => riders[Bot.all.size].reputation[ines].turn_credit = 1
    :between_seconds => after.race.second = before.race.second
  }

  expect not are_opinions_witnessed(before, after)
}

// The second in which Ines and Marco cross the line, just ahead of Greta, and the state before it.
fn a_finish(open: sprint.Sprint) -> (State, State) {
  var before = State {}
  for edit rider in before.race.riders { rider.body.distance += road.lap - 3_100 }
  before.race.sprint = open
  var after = copy before
  after.run(1, [])
  expect after.race.riders.count(rider => rider.body.distance >= road.lap) == 2
  (before, after)
}

fn State.award(edit self, bot: Bot, points: Size, wins: Size = 0) {
  @race.riders[Int(bot)].points = points
  @race.riders[Int(bot)].wins = wins
}

type Fix = swapped | left_out | short_of_the_line | stranger | extra_point | extra_win

test "the store's rules refuse any result but the order at the line" {
  (before, fair) = a_finish(sprint.first())
  expect fair.race.sprint.finishers == ["Ines", "Marco"]
  var after = copy fair
  match each(Fix.all) {
    :swapped => {
      after.race.sprint.finishers.reverse()
      after.award(:marco, 10, wins: 1)
      after.award(:ines, 7)
    }
    :left_out => {
      after.race.sprint.finishers.truncate(1)
      after.award(:marco, 0)
    }
    :short_of_the_line => {
      after.race.sprint.finishers.push("Greta")
      after.award(:greta, 5)
    }
    :stranger => after.race.sprint.finishers.push("ann")
    :extra_point => after.award(:marco, 8)
    :extra_win => after.award(:marco, 7, wins: 1)
  }

  expect not are_points_earned(before, after)
}

test "the store's rules refuse a place for a late rider, and a change to an earlier place" {
  (late, fair) = a_finish(sprint.first().next())
  var placed = copy fair
  placed.race.sprint.finishers = ["Ines"]
  placed.award(:ines, 10, wins: 1)
  expect not are_points_earned(late, placed)

  (_, finished) = a_finish(sprint.first())
  var rewritten = copy finished
  rewritten.race.sprint.finishers.reverse()
  expect are_points_earned(finished, finished) and not are_points_earned(finished, rewritten)
}

test "nobody can take a computer rider's name" {
  var state = State {}
  expect state.register("ines", "key") fails :name_taken
}

test "a player's partners add up to their totals, and two players' accounts agree" {
  var state = State {}
  state.run(300, [("ann", Request {}), ("bob", Request {})])
  partners = state.partners.of("ann")
  expect state.race.rider("ann")?.account == rider.Account {
    given: partners.sum(partner => partner.account.given),
    received: partners.sum(partner => partner.account.received),
  }

  with_bob = partners.first_where(partner => partner.name == "bob") else panic("they met")
  expect state.partners.of("bob").first_where(partner => partner.name == "ann")?.account
    == rider.Account { given: with_bob.account.received, received: with_bob.account.given }
}

test "a player who leaves keeps 64 other players on their list, however many they rode with" {
  var state = State {}
  state.run(1, [("ann", Request {})])
  ann = state.race.riders[Bot.all.size]
  for number in 0..99 {
    state.partners.record(
      [ann] + List.filled_by(99, at => Rider { ..ann, name: "p{at}" }),
      [[Gift { from: 1 + number, joules: 1 }]] + List.filled(99, List<Gift>()),
    )
  }

  expect state.partners.of("ann").count(partner => partner.is_player()) == 99
  state.run(1, [])
  expect state.partners.of("ann").count(partner => partner.is_player()) == 64
}

// ## Lead-outs

type Deed = leave | come_back | ask(Friend?) | call_off | pick(Friend) | order(Request) | ride_on
type Friend = ines | marco | greta

fn Friend.bot(self) -> Bot { Bot.from_name(@name) else panic("it's a computer rider") }

fn Deed.request(self, player: Player, edit connected: Set<Player>) -> Request {
  match self {
    :leave => {
      _ = connected.swap_remove(player)
      Request {}
    }
    :come_back => {
      connected.add(player)
      Request { pace: (:follow, 8), arrival: :taking_over }
    }
    :ask(some(friend)) => Request { ask: :named(friend.bot()) }
    :ask(none) => Request { ask: :anyone }
    :call_off => Request { calls_off: true }
    :pick(friend) => Request { pace: (:follow, 9), chosen_wheel: friend.bot().title }
    :order(request) => request
    :ride_on => Request {}
  }
}

// Runs a second in which only this player has typed anything.
fn State.step_with(edit self, connected: Set<Player>, player: Player, request: Request) {
  @run(1, connected.map(one => (copy one.name, if one == player { request } else { Request {} })))
}

// Three players are among friends, about 700 m from the line.
fn among_friends() -> State {
  var state = State {}
  state.run(1, Player.all.map(player => (copy player.name, Request {})))
  for edit rider in state.race.riders {
    rider.body.distance += 168_000
    if rider.bot is none {
      rider.reputation = [Opinion { turn_credit: 12_000, sheltered_me: 1_500 }; bots.count]
    }
  }

  state
}

test "whatever players do, each gets one lead-out a sprint, from a friend who has no other" (
  steps: List<(Player, Deed)>,
) {
  var state = among_friends(), connected = Set.of(Player.all), granted = Set<(Text, Size)>()
  for (player, deed) in steps {
    var request = deed.request(player, edit connected)
    for _ in 0..3 {
      before = copy state
      state.step_with(connected, player, request)
      request = Request {}
      for message in state.race.messages {
        if message.event is :answered(:agreed(_)) and message.second == before.race.second {
          expect granted.add((message.to, before.race.sprint.number))
        }
      }

      on = state.race.lead_outs.granted.filter(lead_out => lead_out.is_on())
      for lead_out in on {
        led = state.race.rider(lead_out.player) else panic("only someone on the road is led out")
        friend = state.race.riders[Int(lead_out.friend)]
        expect (friend.body.distance - led.body.distance).abs() <= 5_000
        expect led.judged_by(lead_out.friend).verdict() is :friend and not friend.orders.is_sprint()
        expect on.count(other => other.friend == lead_out.friend) == 1
      }
    }
  }
}

// Ann has paid Greta for a few seconds of a lead-out.
fn paying_greta() -> State {
  var state = among_friends()
  state.run(1, [("ann", Request { ask: :named(:greta) })])
  while state.race.lead_outs.granted[0].taken < 3_000 {
    expect state.race.lead_outs.granted[0].is_on()
    state.run(1, [("ann", Request {})])
  }

  state
}

fn State.gretas_view(self) -> edit Opinion { @race.riders[bots.count].reputation[Int(Bot.greta)] }

test "a player who leaves during a lead-out gets nothing back, then or on their return" {
  var state = paying_greta()
  ann = state.race.riders[bots.count]
  state.run(2, [])
  expect state.race.lead_outs.granted[0].ending == :left and state.rider("ann") == ann
  state.run(1, [("ann", Request { arrival: :taking_over })])
  expect state.gretas_view().turn_credit <= ann.judged_by(:greta).turn_credit
}

type Windfall = too_much | twice | still_on | delivered | called_off | from_another

test "the store's rules allow a lead-out's own price back once, and only if it has fallen through" {
  var before = paying_greta(), request = Request {}
  windfall = each(Windfall.all)
  match windfall {
    :delivered => request = riding_at(10)
    :called_off => request.calls_off = true
    :still_on => {}
    :too_much | :twice | :from_another => before.race.riders[Int(Bot.greta)].body.distance += 6_000
  }

  if windfall is :twice { before.run(1, [("ann", request)]) }
  var after = copy before
  after.run(1, [("ann", request)])
  if windfall is :too_much {
    expect after.gretas_view().turn_credit
      == before.gretas_view().turn_credit + before.race.lead_outs.granted[0].taken
    after.gretas_view().turn_credit += 1
  } else {
    judge = Int(if windfall is :from_another { Bot.piet } else { Bot.greta })
    after.race.riders[bots.count].reputation[judge].turn_credit =
      before.race.riders[bots.count].reputation[judge].turn_credit + 1_001
  }

  expect not are_opinions_witnessed(before, after)
}

fn State.shelter_from(self, friend: Bot, player: Str) -> Size {
  @partners.of(player).first_where(partner => partner.name == friend.title)?.account.received else 0
}

// Each player has a friend just ahead, who has this much strength left at 510 m from the line.
data Train { credit: Int where 0 <= it <= 30_000, joules: Int where 1 <= it <= 2_500 }

fn three_lead_outs(trains: [Train; 3]) -> State {
  var state = among_friends()
  state.run(1, Player.all.map(player => {
    (copy player.name, Request { ask: :named(Friend.all[Int(player)].bot()) })
  }))

  for edit rider in state.race.riders { rider.body.distance += 17_000 }

  for at, train in trains {
    body = road.Body { distance: road.lap - 51_000, lane: 1 + 3 * at, speed: 1_200 }
    state.race.riders[bots.count + at].body = body
    state.race.riders[bots.count + at].reputation[at].turn_credit = train.credit
    edit friend = state.race.riders[at]
    friend.body = road.Body { ..body, distance: body.distance + 200 }
    tire_to(edit friend.legs, train.joules)
  }

  state
}

type Steps = List<(Player, Deed)> where 4 <= it.size <= 8

// This keeps its own tally of each price, from the players' accounts.
test "whatever players do, a lead-out only gives back its own price, once, if it falls through" (
  trains: [Train; 3],
  steps: Steps,
) {
  var state = three_lead_outs(trains), connected = Set.of(Player.all), paid = [0; 3]
  for (player, deed) in steps {
    var request = deed.request(player, edit connected)
    for _ in 0..3 {
      before = copy state
      state.step_with(connected, player, replace(edit request, Request {}))
      for at, earlier in before.race.lead_outs.granted.first_items(3) {
        was = before.rider(earlier.player) else panic("they've ridden")
        now = state.rider(earlier.player) else panic("they've ridden")
        (from, to) =
          (was.judged_by(earlier.friend).turn_credit, now.judged_by(earlier.friend).turn_credit)
        ending = state.race.lead_outs.granted[at].ending
        is_ridden = earlier.is_on()
          and ending is not some(:canceled(_) | :left)
          and not now.orders.is_sprint()
        is_charged = is_ridden
          and was.body.distance >= road.lap - 50_000
          and state.shelter_from(earlier.friend, now.name)
            > before.shelter_from(earlier.friend, now.name)
        price = if is_charged { from.clamp(0, 1_000) } else { 0 }
        paid[at] += price

        // Any other second may be a turn, or sitting in.
        least = from - if is_charged { price } else if now.shelter > 0 { 1_000 } else { 0 }
        most = from + if is_charged { -price } else if was.seconds_in_front > 0 { 1_000 } else { 0 }
        back = if is_ridden and ending is not none | some(:pulled_off) { paid[at] } else { 0 }
        expect min(least + back, 30_000) <= to <= most + back
      }
    }
  }
}
