// Why the refunds of a second's steps come to just what's due for the whole of it.
part of race

// While the lead-outs stay in their places, one that's due a refund can be found by its position.
proof fn refund_by_position(bot: Bot, player: Str, before: LeadOuts, after: LeadOuts) {
  require are_kept(before.granted, after.granted)
  claim every at in 0..before.granted.size {
    was = before.granted[at]
    if was.ending is none and was.friend == bot and was.player == player {
      fair_play.refund_due(bot, player, before, after)
        == if fair_play.has_fallen_through(after.granted[at]) { was.taken } else { 0 }
    }
  }
}

proof fn refund_adds_up(bot: Bot, player: Str, first: LeadOuts, second: LeadOuts, third: LeadOuts) {
  require are_kept(first.granted, second.granted) and are_kept(second.granted, third.granted)
  require first.granted.size == second.granted.size
  claim fair_play.refund_due(bot, player, first, third)
    == fair_play.refund_due(bot, player, first, second)
      + fair_play.refund_due(bot, player, second, third)

  refund_by_position(bot, player, first, third)
}

proof fn refunds_add_up(first: Race, second: Race, third: Race) {
  require are_kept(first.lead_outs.granted, second.lead_outs.granted)
  require are_kept(second.lead_outs.granted, third.lead_outs.granted)
  require first.lead_outs.granted.size == second.lead_outs.granted.size
  require differ_only_in_orders_and_refunds(first, second)
  require differ_only_in_orders_and_refunds(second, third)
  claim differ_only_in_orders_and_refunds(first, third)

  prove every at in 0..third.riders.size {
    every bot: Bot {
      fair_play.refund_due(bot, first.riders[at].name, first.lead_outs, third.lead_outs)
        == fair_play.refund_due(bot, first.riders[at].name, first.lead_outs, second.lead_outs)
          + fair_play.refund_due(bot, first.riders[at].name, second.lead_outs, third.lead_outs)
    }
  } by {
    refund_adds_up(bot, first.riders[at].name, first.lead_outs, second.lead_outs, third.lead_outs)
  }
}

proof fn nothing_is_refunded(before: Race, after: Race) {
  require before.lead_outs.granted.is_prefix_of(after.lead_outs.granted)
  require differ_only_in_orders(before.riders, after.riders)
  claim differ_only_in_orders_and_refunds(before, after)
}

// Each lead-out that's on in `one` is on in `other` too.
spec fn are_on_in(one: LeadOuts, other: LeadOuts) -> Bool {
  every was in one.granted {
    was.ending is not none or any now in other.granted {
      now.ending is none
        and (now.player, now.friend, now.line) == (was.player, was.friend, was.line)
    }
  }
}

proof fn nothing_is_free(bot: Bot, at: Int, before: Race, after: Race, gifts: [List<Gift>]) {
  require fair_play.has_distinct_names(before.riders)
  require 0 <= at < before.riders.size == after.riders.size
  require before.riders[at].name == after.riders[at].name
  require witness.are_prices_counted(before.lead_outs, after.lead_outs, before.riders, gifts)
  require witness.is_remembered(
    bot,
    at,
    after.riders[at],
    before.riders,
    gifts,
    before.lead_outs,
    fair_play.refund_due(bot, after.riders[at].name, before.lead_outs, after.lead_outs),
  )
  claim fair_play.gets_nothing_free(
    bot,
    before.riders[at],
    after.riders[at],
    before.lead_outs,
    after.lead_outs,
  )
}
