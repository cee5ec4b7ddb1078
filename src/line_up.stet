// Moves riders between the road and the roadside, as their players come and go.
part of state

// A new name is a fresh rider, with no points and no friends, who can't score straight away.
spec fn is_fresh(rider: Rider) -> Bool {
  rider.bot is none
    and rider.legs.strength == 15_000
    and (rider.points, rider.wins, rider.account.given, rider.account.received) == (0, 0, 0, 0)
    and rider.contests_from == rider.body.distance + road.lap / 2
    and every bot: Bot {
      rider.judged_by(bot).turn_credit == 0
        and rider.judged_by(bot).sheltered_me == 0
        and rider.seconds_watched[Int(bot)] == 0
    }
}

// Someone who has ridden before is just as they were, apart from their orders, and that their time
// in front may have ended.
spec fn is_same_rider(was: Rider?, now: Rider) -> Bool {
  earlier = was else return is_fresh(now)
  seconds_in_front = if now.seconds_in_front == 0 { 0 } else { earlier.seconds_in_front }
  identical(now, Rider { ..earlier, name: now.name, orders: now.orders, seconds_in_front })
}

spec fn State.carries_on_from(self, earlier: State) -> Bool {
  every name: Text {
    if @is_riding(name) {
      @find(name) is some(now)
        and is_same_rider(earlier.find(name), now)
        and (earlier.is_riding(name) or now.seconds_in_front == 0)
    } else {
      identical(@find(name), earlier.find(name))
    }
  }
}

// No shelter was entered or erased, on the road or off it.
spec fn State.has_balance_of(self, earlier: State) -> Bool {
  @roadside.sum_change(earlier.roadside, rider => rider.account.balance()) is some(change)
    and change + fair_play.balance_of(@race.riders) == fair_play.balance_of(earlier.race.riders)
}

// Puts just the connected players on the road, with the orders that they've given.
fn State.line_up(edit self, requests: Map<Text, Request>) {
  claim @has_balance_of(old self)
  claim if (old self).is_valid() { @is_valid() and @carries_on_from(old self) }
  claim if (old self).is_valid() {
    every name: Text {
      if requests.has(name) {
        @is_riding(name)
      } else {
        @is_riding(name) == ((old self).is_riding(name) and (old self).find(name)?.bot is not none)
      }
    }
  }

  @park_all_but(requests)
  @bring_on_all(requests)
  for edit rider in @race.riders {
    if requests.get(rider.name) is some(request) { rider.orders = request.applied_to(rider.orders) }
  }
}

fn State.park_all_but(edit self, requests: Map<Text, Request>) {
  claim @has_balance_of(old self)
  claim if (old self).is_valid() {
    @is_valid() and every name: Text {
      identical(@find(name), (old self).find(name))
        and @is_riding(name)
          == ((old self).is_riding(name)
            and (requests.has(name) or (old self).find(name)?.bot is not none))
    }
  }

  gone = @race.riders.filter(rider => rider.bot is none and not requests.has(rider.name))
  for done, rider in gone {
    invariant if (old self).is_valid() {
      @is_valid() and every name: Text {
        identical(@find(name), (old self).find(name))
          and @is_riding(name)
            == ((old self).is_riding(name) and not gone[..done].any(left => left.name == name))
      }
    }

    @park(rider.name)
  }
}

fn State.bring_on_all(edit self, requests: Map<Text, Request>) {
  claim @has_balance_of(old self)
  claim if (old self).is_valid() {
    @is_valid() and @carries_on_from(old self) and every name: Text {
      @is_riding(name) == ((old self).is_riding(name) or requests.has(name))
    }
  }

  for name, _ in requests { @bring_on(name) }
}

fn State.park(edit self, name: Str) {
  claim @has_balance_of(old self)
  claim @roadside.get(name) == (old @race).rider(name)
  claim if (old self).is_valid() {
    @is_valid() and every other: Text {
      identical(@find(other), (old self).find(other))
        and @is_riding(other) == ((old self).is_riding(other) and other != name)
    }
  }

  at = @race.riders.find_where(rider => rider.name == name) else panic("it's on the road")
  @roadside.insert(name, @race.riders.remove(at))
  @partners.trim(name, company: [])
  @race.messages.retain(message => message.to != name)
}

// A rider goes on from where they stopped, but not with their old orders, which may be a sprint,
// or their time in front, since the line has moved on.
fn State.bring_on(edit self, name: Str) {
  claim @has_balance_of(old self)
  claim if (old self).is_valid() { @is_valid() }

  // Coming back doesn't change a rider's strength, their account or anyone's opinion of them.
  claim @is_riding(name) and @find(name) is some(now) and is_same_rider((old self).find(name), now)
  claim (old self).is_riding(name) or @find(name)?.seconds_in_front == 0
  claim every other: Text {
    if other != name or (old self).is_riding(name) {
      identical(@find(other), (old self).find(other))
        and @is_riding(other) == (old self).is_riding(other)
    }
  }

  if @race.has(name) { return }
  rider = @roadside.get(name) else @race.newcomer(name)
  @roadside.remove(name)
  @race.riders.push(Rider { ..rider, name, orders: Orders {}, seconds_in_front: 0 })
}
