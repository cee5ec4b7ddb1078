// Lets each computer rider watch a second of the race.
import ./bots { Bot }
import ./legs
import ./opinion { Deed }
import ./rider { Rider }
import ./shelter { Gift }

spec fn is_watched_by(bot: Bot, rider: Rider, riders: [Rider]) -> Bool {
  any judge in riders {
    judge.bot == bot and judge.body.offset_to(rider.body).abs() <= 5_000
  }
}

// `gifts` has the shelter that each rider is receiving.
pub fn watch(edit riders: [Rider], gifts: [List<Gift>]) {
  // A computer rider's opinion of someone only changes if they're within 50 meters of it.
  claim every at in 0..riders.size {
    every bot: Bot {
      riders[at].judged_by(bot) == old riders[at].judged_by(bot)
        or is_watched_by(bot, old riders[at], old riders)
    }
  }

  observations = Bot.all.map(bot => observe(bot, riders, gifts))
  for at in 0..riders.size {
    for bot in Bot.all { remember(edit riders[at], bot, observations[Int(bot)][at]) }
  }
}

// What a judge made of one rider in one second.
data Observation { deed: Deed, joules_to_me: Size }

// Returns none for each rider who is out of the computer rider's sight. A judge also watches
// itself, which is how it knows when its own turn is due.
fn observe(bot: Bot, riders: [Rider], gifts: [List<Gift>]) -> List<Observation?> {
  judge = riders.find_where(rider => rider.bot == bot) else return riders.map(_ => none)
  is_seen = riders.map(rider => riders[judge].can_see(rider))
  is_pulling = List.filled_by(riders.size, at => {
    is_seen[at] and was_working_in_front(riders[at], bot) and is_seen_sheltering(at, is_seen, gifts)
  })

  is_anyone_pulling = is_pulling.has(true)
  company = is_seen.count(seen => seen)
  List.filled_by(riders.size, at => {
    if not is_seen[at] { return none }
    deed: Deed = if is_pulling[at] {
      :pulled
    } else if is_anyone_pulling and gifts[at].any(gift => is_seen[gift.from]) {
      :sat_in(company)
    } else {
      :other
    }

    Observation {
      deed,
      joules_to_me: gifts[judge].sum(gift => if gift.from == at { gift.joules } else { 0 }),
    }
  })
}

// A rider's watts are from the last second, so the judge has to have watched that one. Riding in
// front isn't a turn if it's too soft.
fn was_working_in_front(rider: Rider, bot: Bot) -> Bool {
  rider.seconds_seen_in_front(bot) > 0 and rider.watts >= legs.sustainable_watts
}

// Nor is it one if it leaves no shelter for anyone whom the judge can see.
fn is_seen_sheltering(giver: Size, is_seen: [Bool], gifts: [List<Gift>]) -> Bool {
  for at, received in gifts {
    if is_seen[at] and received.any(gift => gift.from == giver) { return true }
  }

  false
}

fn remember(edit rider: Rider, bot: Bot, observation: Observation?) {
  if observation is some(seen) {
    rider.reputation[Int(bot)] = rider.judged_by(bot).after(seen.deed, seen.joules_to_me)
    rider.seconds_watched[Int(bot)] += 1
  } else {
    rider.seconds_watched[Int(bot)] = 0
  }
}
