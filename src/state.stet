// Everything that's saved.
part line_up, proofs/keys, proofs/state

import random
import sha256
import server/saved_state
import server/store
import ./bots { Bot }
import ./fair_play
import ./partners { Partners }
import ./pilot { Orders }
import ./race { Race }
import ./referee { Ride }
import ./rider { Rider }
import ./road
import ./seats { Request }
import ./shelter { Gift }
import ./witness

const max_players = 100_000

pub type State {
  // Only a hash of each player's key is kept.
  key_hashes: store.Table<Text, [u8; 32]> = store.Table(max_rows: max_players),

  // A player's rider is in the race while they're connected, and otherwise frozen at the roadside.
  pub readonly race: Race = Race(),
  roadside: store.Table<Text, Rider> = store.Table(max_rows: max_players),

  pub readonly partners: Partners = Partners(),
}

pub State is store.Tables

pub const database = saved_state.Database<State>.new()

pub State is saved_state.Stored {
  fn rules(before: State, after: State, edit tx: saved_state.Tx) {
    kept_keys = tx.keeps_rule("a name never passes to another key", are_keys_fixed(before, after))
    proved require kept_keys

    is_earned = is_strength_earned(before, after)
    is_frozen = is_roadside_frozen(before, after)
    is_credited = is_shelter_credited(before, after)
    is_witnessed = are_opinions_witnessed(before, after)
    is_scored = are_points_earned(before, after)
    tx.guard_rule("strength only comes back by riding gently", is_earned)
    tx.guard_rule("a rider who is away is frozen", is_frozen)
    tx.guard_rule("all the shelter received was given", is_credited)
    tx.guard_rule("opinions only come from what was seen", is_witnessed)
    tx.guard_rule("places and points follow the order at the line", is_scored)

    // A broken rule would pause the race for good, so no change may be able to break one.
    proof if before.is_valid() and identical(before.race, after.race) {
      nothing_is_scored(before, after)
    }

    if not tx.skips_proof {
      proved require if before.is_valid() { after.is_valid() }
      proved require if before.is_valid() { is_earned }
      proved require if before.is_valid() { is_frozen }
      proved require if before.is_valid() { is_credited }
      proved require if before.is_valid() { is_witnessed }
      proved require if before.is_valid() { is_scored }
    }
  }
}

fn are_keys_fixed(before: State, after: State) -> Bool {
  after.key_hashes.all_old_rows(before.key_hashes, _ => false)
}

fn rides(before: State, after: State) -> List<Ride> {
  after.race.riders.map(now => Ride { was: before.rider(now.name), now })
}

fn is_strength_earned(before: State, after: State) -> Bool {
  referee.is_strength_earned(before.race, after.race, rides(before, after))
}

fn is_roadside_frozen(before: State, after: State) -> Bool {
  is_frozen_at_the_roadside = after.roadside.all_changes(before.roadside, (name, _, parked) => {
    if parked is some(rider) { before.rider(name) == rider } else { after.race.has(name) }
  })

  nobody_is_lost = before.race.riders.all(rider => after.rider(rider.name) is not none)
  is_frozen_at_the_roadside and nobody_is_lost
}

fn is_shelter_credited(before: State, after: State) -> Bool {
  on_the_road = after.race.riders.sum(rider => rider.account.balance())
    - before.race.riders.sum(rider => rider.account.balance())
  after.roadside.total_change(before.roadside, rider => rider.account.balance()) == -on_the_road
}

fn are_opinions_witnessed(before: State, after: State) -> Bool {
  referee.are_opinions_witnessed(before.race, after.race, rides(before, after))
}

fn are_points_earned(before: State, after: State) -> Bool {
  referee.are_points_earned(before.race, after.race, rides(before, after))
}

// ## Names

pub type Refusal = bad_name | name_taken | no_room

// Everyone sees a name, so it can't hold anything that could pass for the server's own words.
fn is_valid_name(name: Str) -> Bool {
  2 <= name.size <= 12
    and name[0] is 'a'..='z'
    and name.bytes.all(byte => byte is 'a'..='z' | '0'..='9')
    and name != "you"
}

pub fn State.register(edit self, name: Str, key: Str) fails Refusal {
  // A name is only given out if it's nobody's, and then it belongs to that key.
  claim if succeeds {
    (old @key_hashes).row(name) is none and @key_hashes.row(name) == sha256.sha256(key)
  }

  // A free name can be had while there's room.
  claim succeeds
    == (is_valid_name(name)
      and Bot.from_name(name) is none
      and (old @key_hashes).row(name) is none
      and (old @key_hashes).size() < 100_000)

  if not is_valid_name(name) { fail Refusal.bad_name }
  if @key_hashes.has(name) or Bot.from_name(name) is not none { fail Refusal.name_taken }
  if @key_hashes.size() >= max_players { fail Refusal.no_room }
  @key_hashes.insert(name, sha256.sha256(key))
}

pub fn State.is_key_of(self, name: Str, key: Str) -> Bool {
  claim result == (@key_hashes.row(name) == sha256.sha256(key))

  @key_hashes.get(name) is some(hash) and sha256.constant_time_eq(hash, sha256.sha256(key))
}

// ## Riding

// Finds a rider, whether on the road or not.
pub fn State.rider(self, name: Str) -> Rider? { @race.rider(name) else @roadside.get(name) }

spec fn State.find(self, name: Str) -> Rider? {
  @race.riders.first_where(rider => rider.name == name) else @roadside.row(name)
}

spec fn State.is_riding(self, name: Str) -> Bool { @race.riders.any(rider => rider.name == name) }

// Each name has at most one rider, who is either on the road or at the roadside.
spec fn State.is_valid(self) -> Bool {
  fair_play.has_distinct_names(@race.riders)
    and every rider in @race.riders { @roadside.row(rider.name) is none }
}

pub proof fn a_new_state_is_valid() { claim State {}.is_valid() }

// Runs a second of the race. `requests` has an entry for each player who is connected.
pub fn State.advance(edit self, requests: Map<Text, Request>, edit dice: random.Rng) {
  claim if (old self).is_valid() { @is_valid() }

  // A player who is away is frozen, whether they left just now or long ago.
  claim if (old self).is_valid() {
    every name: Text {
      if not requests.has(name) and (old self).find(name) is some(was) and was.bot is none {
        not @is_riding(name) and identical(@find(name), some(was))
      }
    }
  }

  // Everyone who is connected rides. Coming back restores nothing, since strength only moves by
  // what a rider pedals.
  claim if (old self).is_valid() {
    every name: Text {
      if requests.has(name) {
        @is_riding(name)
          and if (old self).find(name) is some(was) {
            @find(name) is some(now) and fair_play.has_paid_for_watts(was, now)
          }
      }
    }
  }

  // Nobody has been in front for longer than they've been back on the road.
  claim if (old self).is_valid() {
    every name: Text {
      if @is_riding(name) and not (old self).is_riding(name) {
        @find(name) is some(now) and now.seconds_in_front <= 1
      }
    }
  }

  // A lead-out is only for a friend in sight, and leaving or coming back doesn't earn another.
  claim fair_play.are_for_friends_in_sight(@race.lead_outs.granted, @race.riders)
  claim fair_play.are_remembered(
    old @race.lead_outs.granted,
    @race.lead_outs.granted,
    @race.sprint.line,
  )

  // It passes each check that's made on saving.
  claim if (old self).is_valid() { is_strength_earned(old self, self) }
  claim if (old self).is_valid() { is_roadside_frozen(old self, self) }
  claim if (old self).is_valid() { is_shelter_credited(old self, self) }
  claim if (old self).is_valid() { are_opinions_witnessed(old self, self) }
  claim if (old self).is_valid() { are_points_earned(old self, self) }

  @line_up(requests)
  spec lined_up = self
  @race.hear(requests)
  spec start = @race
  gifts = @race.advance(edit dice)
  @partners.record(@race.riders, gifts)
  proof if (old self).is_valid() {
    all = rides(old self, self)
    shelter_is_credited(old self, self)
    rides_begin_at(old self, lined_up, self)
    strength_is_earned(old @race, lined_up.race.riders, start.riders, @race, gifts, all)
    opinions_are_witnessed(old @race, lined_up.race, start, @race, gifts, all)
    points_are_earned(old @race, lined_up.race.riders, start.riders, @race, all)
  }
}
