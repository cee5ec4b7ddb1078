// Everything that's saved.
import sha256
import server/saved_state
import server/store

const max_players = 100_000

pub type State {
  // Only a hash of each player's key is kept.
  key_hashes: store.Table<Text, [u8; 32]> = store.Table(max_rows: max_players),
}

pub State is store.Tables

pub const database = saved_state.Database<State>.new()

pub State is saved_state.Stored {
  fn rules(before: State, after: State, edit tx: saved_state.Tx) {
    keys_are_fixed = after.key_hashes.all_old_rows(before.key_hashes, _ => false)
    tx.guard_rule("a name never passes to another key", keys_are_fixed)
  }
}

pub type Refusal = bad_name | name_taken | no_room

// Everyone sees a name, so it can't hold anything that could pass for the server's own words.
fn is_valid_name(name: Str) -> Bool {
  2 <= name.size <= 12
    and name[0] is 'a'..='z'
    and name.bytes.all(byte => byte is 'a'..='z' | '0'..='9')
    and name != "you"
}

pub fn State.register(edit self, name: Str, key: Str) fails Refusal {
  if not is_valid_name(name) { fail Refusal.bad_name }
  if @key_hashes.has(name) { fail Refusal.name_taken }
  if @key_hashes.size() >= max_players { fail Refusal.no_room }
  @key_hashes.insert(name, sha256.sha256(key))
}

pub fn State.is_key_of(self, name: Str, key: Str) -> Bool {
  @key_hashes.get(name) is some(hash) and sha256.constant_time_eq(hash, sha256.sha256(key))
}
