// Why signing in can't give away a player's key. Nothing calls these functions.
part of state

fn State.refusal_of(self, name: Str, key: Str) -> Refusal? {
  var trial = copy self

  // allow(lost-edit): only the answer matters.
  trial.register(name, key) catch refusal { return refusal }
  none
}

// Giving a player another key changes no refusal of a name. It only changes the answer to `resume`
// for someone who types one of the two keys.
pub fn keeps_keys_secret(
  edit state: State,
  player: Str,
  other_key: Str,
  name: Str,
  key: Str,
) -> Bool fails nothing {
  claim result

  hash = state.key_hashes.get(player) else return true
  other_hash = sha256.sha256(other_key)
  (refusal, is_let_in) = (state.refusal_of(name, key), state.is_key_of(name, key))
  state.key_hashes.put(player, other_hash)
  has_typed_one =
    name == player and (sha256.sha256(key) == hash or sha256.sha256(key) == other_hash)
  state.refusal_of(name, key) == refusal
    and (has_typed_one or state.is_key_of(name, key) == is_let_in)
}
