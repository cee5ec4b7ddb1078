// What the steps before and after a second's riding may change, for them to claim.
part of race

// Nothing but orders and opinions has changed. Nobody has begun to sprint, and no player has
// stopped.
pub spec fn ride_alike(before: [Rider], after: [Rider]) -> Bool {
  before.size == after.size and every at in 0..after.size {
    (was, now) = (before[at], after[at])
    identical(now, Rider { ..was, orders: now.orders, reputation: now.reputation })
      and keeps_sprinting(was, now)
      and (is_sprinting(was) or not is_sprinting(now))
  }
}

spec fn differ_only_in_orders(before: [Rider], after: [Rider]) -> Bool {
  ride_alike(before, after)
    and every at in 0..after.size { identical(after[at].reputation, before[at].reputation) }
}

// Opinions have only changed by the refunds for the lead-outs that have fallen through.
pub spec fn differ_only_in_orders_and_refunds(before: Race, after: Race) -> Bool {
  ride_alike(before.riders, after.riders) and every at in 0..after.riders.size {
    every bot: Bot {
      refund = fair_play.refund_due(bot, before.riders[at].name, before.lead_outs, after.lead_outs)
      fair_play.is_refunded(bot, before.riders[at], after.riders[at], refund)
    }
  }
}

// Each lead-out is still in its place, though it may have ended.
pub spec fn are_kept(before: [LeadOut], after: [LeadOut]) -> Bool {
  before.size <= after.size and every at in 0..before.size {
    after[at] == LeadOut { ..before[at], ending: before[at].ending else after[at].ending }
  }
}

pub spec fn are_new_ones_unpaid(before: [LeadOut], after: [LeadOut]) -> Bool {
  every at in before.size..after.size { after[at].taken == 0 }
}

proof fn endings_hide_nobody(before: Race, after: Race) {
  require differ_only_in_orders_and_refunds(before, after)
  require fair_play.are_for_friends_in_sight(after.lead_outs.granted, before.riders)
  claim fair_play.are_for_friends_in_sight(after.lead_outs.granted, after.riders)
}
