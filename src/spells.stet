// Counts how much of a player's time in front has been a turn, for the calls about it.
import ./legs
import ./rider { Rider }

// The player's latest spell in front, as far as one connection has followed it.
pub data Spell {
  second: Size,
  given: Size,  // all the shelter that they had given by that second
  turn_seconds: Size = 0,

  // They gave no shelter between the last two seconds that the connection saw. It starts as false,
  // so that a new connection doesn't deny a turn before it has seen any riding.
  sheltered_nobody: Bool = false,
}

// If a slow client has skipped seconds, there's no telling which had the shelter, so none counts.
pub fn Spell.catch_up(edit self, second: Size, me: Rider) {
  // The count only grows by a second in front, at effort 5 or more, that gave someone shelter.
  claim @turn_seconds <= old @turn_seconds
    or (@turn_seconds == old @turn_seconds + 1
      and second == old @second + 1
      and me.seconds_in_front > 0
      and me.watts >= 250
      and me.account.given > old @given)

  // Nothing is left of an earlier spell.
  claim if second > old @second and me.seconds_in_front <= second - old @second {
    @turn_seconds <= me.seconds_in_front
  }

  claim if second > old @second and me.account.given > old @given { not @sheltered_nobody }

  elapsed = second - @second
  if elapsed <= 0 { return }
  @sheltered_nobody = me.account.given <= @given
  if me.seconds_in_front <= elapsed { @turn_seconds = 0 }
  is_working = me.seconds_in_front > 0 and me.watts >= legs.sustainable_watts
  if elapsed == 1 and is_working and not @sheltered_nobody { @turn_seconds += 1 }
  @second = second
  @given = me.account.given
}
