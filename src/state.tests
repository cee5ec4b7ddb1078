import ./legs { Effort }

fn riding_at(effort: Effort) -> Request { Request { pace: (:steady, effort) } }

// Runs a second with these players connected, and checks it against the store's rules.
fn State.step(edit self, requests: Map<Text, Request>) {
  before = copy self
  var dice = random.new(@race.second)
  @advance(requests, edit dice)
  expect is_strength_earned(before, self) and is_shelter_credited(before, self)
}

fn State.run(edit self, seconds: Int, connected: [(Text, Request)]) {
  for _ in 0..seconds { @step(Map.of_pairs(connected)) }
}

test "a rider is frozen while away, and comes back as tired, and as well known" {
  var state = State {}
  state.run(100, [("ann", Request {})])
  state.run(30, [("ann", riding_at(10))])
  left = state.rider("ann") else panic("ann has ridden")
  expect left.legs.strength == 0 and left.account.received > 0

  state.run(300, [])
  expect not state.race.has("ann") and state.rider("ann") == left

  state.run(1, [("ann", riding_at(5))])
  back = state.race.rider("ann") else panic("ann is on the road")
  expect back.legs.strength == 0 and back.account == left.account
  expect back.reputation == left.reputation
}

type Player = ann | bob | cy

test "however players come, go and ride, the store's rules hold" (
  steps: List<List<(Player, Request)>>,
) {
  var state = State {}
  for connected in steps {
    state.run(2, connected.map(entry => (copy entry.0.name, entry.1)))
  }
}

test "the store's rules refuse fresh legs, a lost rider and shelter from nowhere" {
  var before = State {}
  before.run(10, [("ann", riding_at(10))])
  var refreshed = copy before, lost = copy before, padded = copy before
  refreshed.race.riders[Bot.all.size].legs = legs.Legs()
  _ = lost.race.riders.pop()
  padded.race.riders[0].account.received += 1
  expect not is_strength_earned(before, refreshed) and not is_strength_earned(before, lost)
  expect not is_shelter_credited(before, padded)
}

// Ann's tenth second of sprinting, from before it and from after it.
fn a_second_of_sprinting() -> (State, State) {
  var before = State {}
  before.run(9, [("ann", riding_at(10))])
  var after = copy before
  after.run(1, [("ann", riding_at(10))])
  (before, after)
}

type Cheat = unrecorded_watts | extra_speed | extra_distance | uncredited_shelter | a_push

test "the store's rules refuse riding that strength didn't pay for, whatever watts are recorded" {
  (before, fair) = a_second_of_sprinting()
  was = before.race.riders[Bot.all.size]
  var after = copy fair
  edit ann = after.race.riders[Bot.all.size]
  match each(Cheat.all) {
    :unrecorded_watts => {
      ann.watts = legs.sustainable_watts
      ann.legs = was.legs
    }
    :extra_speed => {
      ann.body.speed += 1
      ann.body.distance += 1
    }
    :extra_distance => ann.body.distance += 1
    :uncredited_shelter => ann.shelter += 1
    :a_push => {
      ann.shelter += 1_000
      ann.account.received += 1_000
    }
  }

  expect not is_strength_earned(before, after)
}

test "nobody can take a computer rider's name" {
  var state = State {}
  expect state.register("ines", "key") fails :name_taken
}

test "a player's partners add up to their totals, and two players' accounts agree" {
  var state = State {}
  state.run(300, [("ann", Request {}), ("bob", Request {})])
  partners = state.partners.of("ann")
  expect state.race.rider("ann")?.account == rider.Account {
    given: partners.sum(partner => partner.account.given),
    received: partners.sum(partner => partner.account.received),
  }

  with_bob = partners.first_where(partner => partner.name == "bob") else panic("they met")
  expect state.partners.of("bob").first_where(partner => partner.name == "ann")?.account
    == rider.Account { given: with_bob.account.received, received: with_bob.account.given }
}
