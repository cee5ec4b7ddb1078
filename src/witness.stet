// Lets each computer rider watch a second of the race.
import ./bots { Bot }
import ./lead_outs { LeadOut, LeadOuts }
import ./legs
import ./opinion { Deed }
import ./rider { Rider }
import ./shelter { Gift }

// ## The rule

pub spec fn is_in_sight(judge: Rider, rider: Rider) -> Bool {
  -5_000 <= judge.body.offset_to(rider.body) <= 5_000
}

pub spec fn is_watched_by(bot: Bot, rider: Rider, riders: [Rider]) -> Bool {
  any judge in riders { judge.bot == bot and is_in_sight(judge, rider) }
}

spec fn looks_hard_at_work(rider: Rider, bot: Bot) -> Bool {
  rider.seconds_watched[Int(bot)] > 0 and rider.seconds_in_front > 0 and rider.watts >= 250
}

// One second of the race, and the computer rider who is judging it, which is `riders[judge]`.
pub spec data Scene {
  bot: Bot,
  judge: Int,
  riders: [Rider],
  gifts: [List<Gift>],
  lead_outs: LeadOuts,
}

spec fn Scene.sees(self, at: Int) -> Bool {
  0 <= @judge < @riders.size
    and 0 <= at < @riders.size
    and at < @gifts.size
    and is_in_sight(@riders[@judge], @riders[at])
}

// The shelter that passes between two riders, if the judge can see them both.
spec fn Scene.sees_shelter(self, from: Int, to: Int) -> Bool {
  @sees(from) and @sees(to) and any gift in @gifts[to] { gift.from == from }
}

spec fn Scene.sees_a_turn(self, at: Int) -> Bool {
  @sees(at)
    and looks_hard_at_work(@riders[at], @bot)
    and any to in 0..@riders.size { @sees_shelter(at, to) }
}

spec fn Scene.sees_sitting_in(self, at: Int) -> Bool {
  not @sees_a_turn(at)
    and (any leader in 0..@riders.size { @sees_a_turn(leader) })
    and any from in 0..@riders.size { @sees_shelter(from, at) }
}

// The judge is leading the rider out, within 500 m of the line.
spec fn Scene.is_leading_out(self, at: Int) -> Bool {
  rider = @riders.get(at) else return false
  rider.body.distance % 240_000 >= 190_000 and any lead_out in @lead_outs.granted {
    lead_out.ending is none and lead_out.friend == @bot and lead_out.player == rider.name
  }
}

spec fn Scene.charges(self, at: Int) -> Bool { @is_leading_out(at) and @sees_shelter(@judge, at) }

spec fn Scene.company(self) -> Int { range_list(0, @riders.size).count(at => @sees(at)) }

spec fn Scene.joules_from(self, at: Int) -> Int {
  if @sees(at) and @sees(@judge) { shelter.given_by(at, @gifts[@judge]) } else { 0 }
}

spec fn Scene.credit_after(self, at: Int, before: Int) -> Int {
  if @charges(at) {
    return if before > 0 { max(before - 1_000, 0) } else { before }
  }

  if @sees_a_turn(at) { return min(before + 1_000, 30_000) }
  if @sees_sitting_in(at) { max(before - 1_000 / max(@company(), 1), -30_000) } else { before }
}

spec fn scene(bot: Bot, riders: [Rider], gifts: [List<Gift>], lead_outs: LeadOuts) -> Scene {
  Scene {
    bot,
    judge: riders.find_where(rider => rider.bot == bot) else -1,
    riders,
    gifts,
    lead_outs,
  }
}

// Whether `now` is `riders[at]`, as the computer rider should remember them after the second, in
// which it gave them back `refund`.
pub spec fn is_remembered(
  bot: Bot,
  at: Int,
  now: Rider,
  riders: [Rider],
  gifts: [List<Gift>],
  lead_outs: LeadOuts,
  refund: Int,
) -> Bool {
  seen = scene(bot, riders, gifts, lead_outs)
  was = riders.get(at) else return false
  credit = seen.credit_after(at, was.judged_by(bot).turn_credit)
  now.judged_by(bot).turn_credit == min(credit + refund, 30_000)
    and now.judged_by(bot).sheltered_me == was.judged_by(bot).sheltered_me + seen.joules_from(at)
    and now.seconds_watched[Int(bot)]
      == if seen.sees(at) { was.seconds_watched[Int(bot)] + 1 } else { 0 }
}

// The credit that `riders[at]` loses in this second by being charged for the judge's lead-out.
pub spec fn charge_on(
  bot: Bot,
  at: Int,
  riders: [Rider],
  gifts: [List<Gift>],
  lead_outs: LeadOuts,
) -> Int {
  seen = scene(bot, riders, gifts, lead_outs)
  rider = riders.get(at) else return 0
  credit = rider.judged_by(bot).turn_credit
  if seen.charges(at) { credit - seen.credit_after(at, credit) } else { 0 }
}

pub spec fn price_paid(
  lead_out: LeadOut,
  riders: [Rider],
  gifts: [List<Gift>],
  lead_outs: LeadOuts,
) -> Int {
  at = riders.find_where(rider => rider.name == lead_out.player) else return 0
  if lead_out.ending is none { charge_on(lead_out.friend, at, riders, gifts, lead_outs) } else { 0 }
}

// Each lead-out in `after` is one of those `before`, and has taken just this second's price more.
pub spec fn are_prices_counted(
  before: LeadOuts,
  after: LeadOuts,
  riders: [Rider],
  gifts: [List<Gift>],
) -> Bool {
  every now in after.granted {
    any was in before.granted {
      (now.player, now.friend, now.line) == (was.player, was.friend, was.line)
        and (was.ending is none or now.ending == was.ending)
        and now.taken == was.taken + price_paid(was, riders, gifts, before)
    }
  }
}

// Take any two seconds that look the same from the judge's saddle. Whatever else differs, such as
// all that's more than 50 meters away, the judge comes to the same opinion of everyone.
pub proof fn unseen_riding_is_ignored(one: Scene, other: Scene, at: Int, credit: Int) {
  require one.bot == other.bot and one.judge == other.judge
  require one.riders.size == other.riders.size
  require every rider in 0..one.riders.size {
    one.sees(rider) == other.sees(rider)
      and if one.sees(rider) {
        one.riders[rider].watts == other.riders[rider].watts
          and one.is_leading_out(rider) == other.is_leading_out(rider)
          and one.riders[rider].seconds_seen_in_front(one.bot)
            == other.riders[rider].seconds_seen_in_front(one.bot)
          and one.gifts[rider].filter(gift => one.sees(gift.from))
            == other.gifts[rider].filter(gift => other.sees(gift.from))
      }
  }

  claim one.credit_after(at, credit) == other.credit_after(at, credit)
  claim one.joules_from(at) == other.joules_from(at)

  prove every from in 0..one.riders.size {
    every to in 0..one.riders.size { one.sees_shelter(from, to) == other.sees_shelter(from, to) }
  }

  prove every rider in 0..one.riders.size { one.sees_a_turn(rider) == other.sees_a_turn(rider) }
  prove one.company() == other.company()

  // In both seconds, the judge's own shelter from that rider is among the gifts that it saw.
  if one.sees(at) and one.sees(one.judge) {
    seen_gifts_suffice(one, at, one.gifts[one.judge])
    seen_gifts_suffice(other, at, other.gifts[one.judge])
  }
}

proof fn seen_gifts_suffice(seen: Scene, giver: Int, gifts: [Gift]) {
  require seen.sees(giver)
  claim shelter.given_by(giver, gifts)
    == shelter.given_by(giver, gifts.filter(gift => seen.sees(gift.from)))
}

// ## Watching

// `gifts` has the shelter that each rider is receiving. Returns the credit that each lead-out took.
pub fn watch(edit riders: [Rider], gifts: [List<Gift>], lead_outs: LeadOuts) -> List<Size> {
  require gifts.size == riders.size

  // Each opinion moves by just what its judge saw, and so not at all beyond 50 meters.
  claim every at in 0..riders.size {
    every bot: Bot {
      is_remembered(bot, at, riders[at], old riders, gifts, lead_outs, 0)
    }
  }

  claim result.size == lead_outs.granted.size
  claim every at in 0..result.size {
    result[at] == price_paid(lead_outs.granted[at], old riders, gifts, lead_outs)
  }

  observations = Bot.all.map(bot => observe(bot, riders, gifts, lead_outs))
  prove every bot: Bot { Bot.all[Int(bot)] == bot }
  prove every at in 0..riders.size {
    every bot: Bot {
      scene(bot, riders, gifts, lead_outs).shows(at, observations[Int(bot)][at])
    }
  }

  prices = lead_outs.granted.map(
    lead_out => price_of(lead_out, riders, observations[Int(lead_out.friend)])
  )

  for at in 0..riders.size {
    invariant every done in 0..at {
      every bot: Bot {
        is_noted(bot, observations[Int(bot)][done], old riders[done], riders[done])
      }
    }

    remember(edit riders[at], observations.map(by_one_judge => by_one_judge[at]))
  }

  prices
}

// `seen` has what the lead-out's friend made of each rider.
fn price_of(lead_out: LeadOut, riders: [Rider], seen: [Observation?]) -> Size {
  at = riders.find_where(rider => rider.name == lead_out.player) else return 0
  is_charged = lead_out.is_on() and seen[at]?.deed == :led_out
  if is_charged { riders[at].judged_by(lead_out.friend).price() } else { 0 }
}

// What a judge made of one rider in one second.
data Observation { deed: Deed, joules_to_me: Size }

spec fn Scene.shows(self, at: Int, observation: Observation?) -> Bool {
  seen = observation else return not @sees(at)
  @sees(at) and seen.joules_to_me == @joules_from(at) and match seen.deed {
    :led_out => @charges(at)
    :pulled => not @charges(at) and @sees_a_turn(at)
    :sat_in(among) => not @charges(at) and @sees_sitting_in(at) and among == @company()
    :other => not @charges(at) and not @sees_a_turn(at) and not @sees_sitting_in(at)
  }
}

// Returns none for each rider who is out of the computer rider's sight. A judge also watches
// itself, which is how it knows when its own turn is due.
fn observe(
  bot: Bot,
  riders: [Rider],
  gifts: [List<Gift>],
  lead_outs: LeadOuts,
) -> List<Observation?> {
  require gifts.size == riders.size
  claim result.size == riders.size
  claim every at in 0..riders.size { scene(bot, riders, gifts, lead_outs).shows(at, result[at]) }

  judge = riders.find_where(rider => rider.bot == bot) else return riders.map(_ => none)
  is_seen = riders.map(rider => riders[judge].can_see(rider))
  spec seen = scene(bot, riders, gifts, lead_outs)
  prove every at in 0..riders.size { is_seen[at] == seen.sees(at) }
  is_pulling = List.filled_by(riders.size, at => {
    is_seen[at] and was_working_in_front(riders[at], bot) and is_seen_sheltering(at, is_seen, gifts)
  })

  is_anyone_pulling = is_pulling.has(true)
  company = is_seen.count(is_near => is_near)
  prove every at in 0..riders.size { is_pulling[at] == seen.sees_a_turn(at) }
  prove is_anyone_pulling == any leader in 0..riders.size { seen.sees_a_turn(leader) }
  prove company == seen.company()
  List.filled_by(riders.size, at => {
    if not is_seen[at] { return none }
    deed: Deed = if lead_outs.is_charging(bot, riders[at])
        and gifts[at].any(gift => gift.from == judge) {
      :led_out
    } else if is_pulling[at] {
      :pulled
    } else if is_anyone_pulling and gifts[at].any(gift => is_seen[gift.from]) {
      :sat_in(company)
    } else {
      :other
    }

    Observation {
      deed,
      joules_to_me: gifts[judge].sum(gift => if gift.from == at { gift.joules } else { 0 }),
    }
  })
}

// A rider's watts are from the last second, so the judge has to have watched that one. Riding in
// front isn't a turn if it's too soft.
fn was_working_in_front(rider: Rider, bot: Bot) -> Bool {
  rider.seconds_seen_in_front(bot) > 0 and rider.watts >= legs.sustainable_watts
}

// Nor is it one if it leaves no shelter for anyone whom the judge can see.
fn is_seen_sheltering(giver: Size, is_seen: [Bool], gifts: [List<Gift>]) -> Bool {
  require gifts.size == is_seen.size
  claim result == any to in 0..gifts.size {
    is_seen[to] and any gift in gifts[to] { gift.from == giver }
  }

  for at, received in gifts {
    if is_seen[at] and received.any(gift => gift.from == giver) { return true }
  }

  false
}

spec fn is_noted(bot: Bot, observation: Observation?, was: Rider, now: Rider) -> Bool {
  seen = observation
    else return now.judged_by(bot) == was.judged_by(bot) and now.seconds_watched[Int(bot)] == 0
  was.judged_by(bot).is_followed_by(now.judged_by(bot), seen.deed, seen.joules_to_me)
    and now.seconds_watched[Int(bot)] == was.seconds_watched[Int(bot)] + 1
}

// There's an observation for each of `Bot.all`.
fn remember(edit rider: Rider, observations: [Observation?]) {
  require observations.size == bots.count
  claim every bot: Bot { is_noted(bot, observations[Int(bot)], old rider, rider) }

  for judge, observation in observations {
    if observation is some(seen) {
      rider.reputation[judge] = rider.reputation[judge].after(seen.deed, seen.joules_to_me)
      rider.seconds_watched[judge] += 1
    } else {
      rider.seconds_watched[judge] = 0
    }
  }
}
