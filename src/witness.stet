// Lets each computer rider watch a second of the race.
import ./bots { Bot }
import ./legs
import ./opinion { Deed }
import ./rider { Rider }
import ./shelter { Gift }

spec fn is_watched_by(bot: Bot, rider: Rider, riders: [Rider]) -> Bool {
  any judge in riders {
    judge.bot == bot and judge.body.offset_to(rider.body).abs() <= 5_000
  }
}

// `gifts` has the shelter that each rider is receiving.
pub fn watch(edit riders: [Rider], gifts: [List<Gift>]) {
  // A computer rider's opinion of someone only changes if they're within 50 meters of it.
  claim every at in 0..riders.size {
    every bot: Bot {
      riders[at].judged_by(bot) == old riders[at].judged_by(bot)
        or is_watched_by(bot, old riders[at], old riders)
    }
  }

  is_pulling = List.filled_by(riders.size, at => is_taking_a_turn(riders[at], at, gifts))
  for at in 0..riders.size {
    if riders[at].bot is some(bot) { watch_as(edit riders, at, bot, is_pulling, gifts[at]) }
  }
}

// Riding in front isn't a turn if it's too soft, or if it leaves nobody any shelter.
fn is_taking_a_turn(rider: Rider, at: Size, gifts: [List<Gift>]) -> Bool {
  rider.seconds_in_front > 0
    and rider.watts >= legs.sustainable_watts
    and gifts.any(received => received.any(gift => gift.from == at))
}

// A judge also watches itself, which is how it knows when its own turn is due.
fn watch_as(edit riders: [Rider], judge: Size, bot: Bot, is_pulling: [Bool], received: [Gift]) {
  claim every at in 0..riders.size {
    every other: Bot {
      riders[at].judged_by(other) == old riders[at].judged_by(other)
        or (other == bot and (old riders[judge]).can_see(old riders[at]))
    }
  }

  seen = List.filled_by(riders.size, at => at).filter(at => riders[judge].can_see(riders[at]))
  is_anyone_pulling = seen.any(at => is_pulling[at])
  for at in seen {
    deed: Deed = if is_pulling[at] {
      :pulled
    } else if is_anyone_pulling and riders[at].shelter > 0 {
      :sat_in(seen.size)
    } else {
      :other
    }

    joules_to_me = received.filter(gift => gift.from == at).sum(gift => gift.joules)
    riders[at].reputation[Int(bot)] = riders[at].reputation[Int(bot)].after(deed, joules_to_me)
  }
}
