// Why a second of the race passes the checks that are made on saving.
part of state

// `lined_up` has the riders as they lined up for the second, and `after` has them at its end.
spec fn begin_at(all: [Ride], lined_up: [Rider], after: [Rider]) -> Bool {
  all.size == lined_up.size == after.size and every at in 0..all.size {
    identical(all[at].now, after[at])
      and after[at].name == lined_up[at].name
      and is_same_rider(all[at].was, lined_up[at])
  }
}

proof fn rides_begin_at(before: State, start: State, after: State) {
  require start.is_valid() and start.carries_on_from(before)
  require start.race.riders.size == after.race.riders.size
  require every at in 0..start.race.riders.size {
    after.race.riders[at].name == start.race.riders[at].name
  }

  claim begin_at(rides(before, after), start.race.riders, after.race.riders)
}

proof fn strength_is_earned(
  before: Race,
  lined_up: [Rider],
  start: [Rider],
  after: Race,
  gifts: [List<Gift>],
  all: [Ride],
) {
  require begin_at(all, lined_up, after.riders) and after.second == before.second + 1
  require race.ride_alike(lined_up, start)
  require fair_play.is_from_upwind(gifts, start, before.wind)
  require fair_play.is_credited(gifts, start, after.riders)
  require every at in 0..start.size {
    fair_play.is_paid_for(start[at], after.riders[at], before.wind)
  }

  claim referee.is_strength_earned(before, after, all)
}

proof fn shelter_is_credited(before: State, after: State) {
  require after.has_balance_of(before)
  claim is_shelter_credited(before, after)
}

// `start` is the race once the players' requests have been heard, and `after` is a second later.
spec fn is_judged(lined_up: Race, start: Race, after: Race, gifts: [List<Gift>]) -> Bool {
  race.differ_only_in_orders_and_refunds(lined_up, start)
    and race.are_kept(lined_up.lead_outs.granted, start.lead_outs.granted)
    and race.are_new_ones_unpaid(lined_up.lead_outs.granted, start.lead_outs.granted)
    and fair_play.has_distinct_names(start.riders)
    and witness.are_prices_counted(start.lead_outs, after.lead_outs, start.riders, gifts)
    and start.riders.size == after.riders.size == gifts.size
    and every at in 0..start.riders.size {
      after.riders[at].name == start.riders[at].name
        and (gifts[at].is_empty() or after.riders[at].shelter > 0)
        and every bot: Bot {
          refund =
            fair_play.refund_due(bot, after.riders[at].name, start.lead_outs, after.lead_outs)
          witness.is_remembered(
            bot,
            at,
            after.riders[at],
            start.riders,
            gifts,
            start.lead_outs,
            refund,
          )
        }
    }
}

// Both refunds come to no more than what had been taken, with this second's `price`.
proof fn refunds_are_covered(
  bot: Bot,
  player: Str,
  before: Race,
  start: Race,
  after: Race,
  gifts: [List<Gift>],
  price: Int,
) {
  require race.are_kept(before.lead_outs.granted, start.lead_outs.granted)
  require race.are_new_ones_unpaid(before.lead_outs.granted, start.lead_outs.granted)
  require witness.are_prices_counted(start.lead_outs, after.lead_outs, start.riders, gifts)
  require price >= 0 and every one in start.lead_outs.granted {
    if one.friend == bot and one.player == player {
      witness.price_paid(one, start.riders, gifts, start.lead_outs) <= price
    }
  }

  claim fair_play.refund_due(bot, player, before.lead_outs, start.lead_outs)
      + fair_play.refund_due(bot, player, start.lead_outs, after.lead_outs)
    <= referee.refundable(bot, player, before, after) + price
}

spec fn is_explained(bot: Bot, at: Int, before: Race, lined_up: Race, after: Race) -> Bool {
  was = lined_up.riders.get(at) else return false
  now = after.riders.get(at) else return false
  refund = referee.refundable(bot, now.name, before, after)
  referee.is_just_a_refund(bot, was, now, refund)
    or (witness.is_watched_by(bot, was, lined_up.riders)
      and referee.is_credit_deserved(bot, was, now, refund))
}

proof fn opinion_is_explained(
  bot: Bot,
  at: Int,
  before: Race,
  lined_up: Race,
  start: Race,
  after: Race,
  gifts: [List<Gift>],
) {
  require is_judged(lined_up, start, after, gifts) and 0 <= at < after.riders.size
  require identical(before.lead_outs, lined_up.lead_outs)
  claim is_explained(bot, at, before, lined_up, after)

  price = witness.charge_on(bot, at, start.riders, gifts, start.lead_outs)
  refunds_are_covered(bot, after.riders[at].name, before, start, after, gifts, price)
}

proof fn opinions_are_witnessed(
  before: Race,
  lined_up: Race,
  start: Race,
  after: Race,
  gifts: [List<Gift>],
  all: [Ride],
) {
  require begin_at(all, lined_up.riders, after.riders) and after.second == before.second + 1
  require is_judged(lined_up, start, after, gifts)
  require identical(before.lead_outs, lined_up.lead_outs)
  claim referee.are_opinions_witnessed(before, after, all)

  prove every at in 0..all.size {
    every bot: Bot { is_explained(bot, at, before, lined_up, after) }
  } by {
    opinion_is_explained(bot, at, before, lined_up, start, after, gifts)
  }

  prove every at in 0..all.size {
    every bot: Bot {
      if witness.is_watched_by(bot, lined_up.riders[at], lined_up.riders) {
        referee.is_near(bot, lined_up.riders[at], all)
      }
    }
  }
}

proof fn points_are_earned(
  before: Race,
  lined_up: [Rider],
  start: [Rider],
  after: Race,
  all: [Ride],
) {
  require begin_at(all, lined_up, after.riders) and after.second == before.second + 1
  require race.ride_alike(lined_up, start)
  require fair_play.has_distinct_names(start)
  require after.sprint.number == before.sprint.number or not after.results.is_empty()
  require fair_play.are_points_by_place(
    before.sprint,
    after.since(before.sprint),
    start,
    after.riders,
  )
  require fair_play.are_places_by_arrival(
    before.sprint,
    after.since(before.sprint),
    start,
    after.riders,
  )
  claim referee.are_points_earned(before, after, all)
}

proof fn nothing_is_scored(before: State, after: State) {
  require before.is_valid() and identical(before.race, after.race)
  claim are_points_earned(before, after)
}
