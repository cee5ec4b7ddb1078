// Hears the players' calls for lead-outs, and ends those that are over.
part of race

// Nothing but orders and opinions has changed. Nobody has begun to sprint, and no player has
// stopped.
pub spec fn ride_alike(before: [Rider], after: [Rider]) -> Bool {
  before.size == after.size and every at in 0..after.size {
    (was, now) = (before[at], after[at])
    identical(now, Rider { ..was, orders: now.orders, reputation: now.reputation })
      and keeps_sprinting(was, now)
      and (is_sprinting(was) or not is_sprinting(now))
  }
}

spec fn differ_only_in_orders(before: [Rider], after: [Rider]) -> Bool {
  ride_alike(before, after)
    and every at in 0..after.size { identical(after[at].reputation, before[at].reputation) }
}

// Opinions have only changed by the refunds for the lead-outs that have fallen through.
pub spec fn differ_only_in_orders_and_refunds(before: Race, after: Race) -> Bool {
  ride_alike(before.riders, after.riders) and every at in 0..after.riders.size {
    every bot: Bot {
      refund = fair_play.refund_due(bot, before.riders[at].name, before.lead_outs, after.lead_outs)
      fair_play.is_refunded(bot, before.riders[at], after.riders[at], refund)
    }
  }
}

// Each lead-out is still in its place, though it may have ended.
pub spec fn are_kept(before: [LeadOut], after: [LeadOut]) -> Bool {
  before.size <= after.size and every at in 0..before.size {
    after[at] == LeadOut { ..before[at], ending: before[at].ending else after[at].ending }
  }
}

pub spec fn are_new_ones_unpaid(before: [LeadOut], after: [LeadOut]) -> Bool {
  every at in before.size..after.size { after[at].taken == 0 }
}

proof fn endings_hide_nobody(before: Race, after: Race) {
  require differ_only_in_orders_and_refunds(before, after)
  require fair_play.are_for_friends_in_sight(after.lead_outs.granted, before.riders)
  claim fair_play.are_for_friends_in_sight(after.lead_outs.granted, after.riders)
}

// This comes before each second. Lead-outs end first, which frees their friends for others.
pub fn Race.hear(edit self, requests: Map<Text, Request>) {
  claim differ_only_in_orders_and_refunds(old self, self)
  claim fair_play.are_for_friends_in_sight(@lead_outs.granted, @riders)
  claim are_kept(old @lead_outs.granted, @lead_outs.granted)
  claim are_new_ones_unpaid(old @lead_outs.granted, @lead_outs.granted)

  for at in 0..@lead_outs.granted.size {
    lead_out = @lead_outs.granted[at]
    if lead_out.is_on()
        and requests.get(lead_out.player) is some(request)
        and request.cancel is some(cancel) {
      spec earlier = self
      @end_lead_out(at, if request.has_left { :left } else { :canceled(cancel) })
      proof refunds_add_up(old self, earlier, self)
    }
  }

  @review_lead_outs(lifted: [])
  @tell_those_who_left(requests)
  spec reviewed = self

  // The riders are listed by who has been on the road longest.
  for at in 0..@riders.size {
    if requests.get(@riders[at].name)?.ask is some(ask) { @answer(at, ask) }
  }

  proof nothing_is_refunded(reviewed, self)
  proof refunds_add_up(old self, reviewed, self)
}

// A player who left wasn't there to hear it, so each new connection does, until the sprint closes.
fn Race.tell_those_who_left(edit self, requests: Map<Text, Request>) {
  for at in 0..@lead_outs.granted.size {
    lead_out = @lead_outs.granted[at]
    is_back = requests.get(lead_out.player)?.cancel == :resumed
    if is_back and lead_out.ending == :left and lead_out.line == @sprint.line {
      @tell(lead_out.player, :ended(lead_out.friend, :left))
    }
  }
}

fn Race.answer(edit self, at: Size, ask: Ask) {
  claim differ_only_in_orders(old @riders, @riders)
  claim (old @lead_outs.granted).is_prefix_of(@lead_outs.granted)
  claim are_new_ones_unpaid(old @lead_outs.granted, @lead_outs.granted)
  claim if fair_play.are_for_friends_in_sight(old @lead_outs.granted, old @riders) {
    fair_play.are_for_friends_in_sight(@lead_outs.granted, @riders)
  }

  answer = @lead_outs.ask(ask, @riders[at], @riders, @sprint)
  @tell(@riders[at].name, :answered(answer))
  if answer is :agreed(_) { @riders[at].orders.chosen_wheel = none }
}

// This comes after each second. `lifted` has the names of those whom the broom wagon has just
// moved.
fn Race.review(edit self, lifted: [Text]) {
  claim differ_only_in_orders_and_refunds(old self, self)
  claim fair_play.are_for_friends_in_sight(@lead_outs.granted, @riders)
  claim are_kept(old @lead_outs.granted, @lead_outs.granted)

  @drop_lost_wheels()
  @review_lead_outs(lifted)
  @take_friends_wheels()
}

fn Race.review_lead_outs(edit self, lifted: [Text]) {
  claim differ_only_in_orders_and_refunds(old self, self)
  claim fair_play.are_for_friends_in_sight(@lead_outs.granted, @riders)
  claim are_kept(old @lead_outs.granted, @lead_outs.granted)

  endings = @lead_outs.granted.map(lead_out => lead_out.due_ending(@riders, lifted))
  for at, due in endings {
    // `refunds_add_up` carries this from each ending to the next.
    invariant differ_only_in_orders_and_refunds(old self, self)

    // This is why those that are still on afterwards are for friends in sight.
    invariant every done in 0..at {
      endings[done] is none or @lead_outs.granted[done].ending is not none
    }

    if @lead_outs.granted[at].is_on() and due is some(ending) {
      spec earlier = self
      @end_lead_out(at, ending)
      proof refunds_add_up(old self, earlier, self)
    }
  }

  // The endings were worked out before any orders or refunds, which cost nobody a friend in sight.
  proof endings_hide_nobody(old self, self)
}

fn Race.end_lead_out(edit self, at: Size, ending: Ending) {
  // Ending one again would refund it twice.
  proved require at < @lead_outs.granted.size and @lead_outs.granted[at].is_on()
  claim differ_only_in_orders_and_refunds(old self, self)
  claim @lead_outs.granted.size == old @lead_outs.granted.size
  claim every other in 0..@lead_outs.granted.size {
    was = old @lead_outs.granted[other]
    @lead_outs.granted[other] == if other == at { LeadOut { ..was, ending } } else { was }
  }

  lead_out = @lead_outs.granted[at]
  @lead_outs.end(at, ending)
  added = if ending.is_falling_through() { @refund(lead_out) } else { 0 }
  event: Event = if added > 0 {
    :refunded(lead_out.friend, ending, added)
  } else {
    :ended(lead_out.friend, ending)
  }

  player = @rider(lead_out.player)?.body
  if player is not none and ending is not :left { @tell(lead_out.player, event) }
  for edit rider in @riders {
    if rider.bot == lead_out.friend {
      rider.orders = if ending is :pulled_off and player is some(body) {
        pulling_aside(rider.body, body)
      } else {
        Orders {}
      }
    } else if rider.name == lead_out.player and rider.orders.chosen_wheel == lead_out.friend.title {
      rider.orders.chosen_wheel = none
    }
  }
}

// Returns the credit that was really added.
fn Race.refund(edit self, lead_out: LeadOut) -> Size {
  claim ride_alike(old @riders, @riders)
  claim every at in 0..@riders.size {
    every bot: Bot {
      is_due = bot == lead_out.friend and @riders[at].name == lead_out.player
      fair_play.is_refunded(
        bot,
        old @riders[at],
        @riders[at],
        if is_due { lead_out.taken } else { 0 },
      )
    }
  }

  var added: Size = 0
  for edit rider in @riders {
    if rider.name == lead_out.player {
      added = rider.reputation[Int(lead_out.friend)].refund(lead_out.taken)
    }
  }

  added
}

// The friend moves away from the player, or else toward the middle of the road.
fn pulling_aside(friend: Body, player: Body) -> Orders {
  is_leftward = if friend.lane == player.lane {
    friend.lane > road.lanes / 2
  } else {
    friend.lane < player.lane
  }

  Orders {
    pace: :swing,
    lane: if is_leftward { max(friend.lane - 1, 1) } else { min(friend.lane + 1, road.lanes) },
  }
}

// A follower takes their friend's wheel whenever it's ahead, unless they've since chosen another.
fn Race.take_friends_wheels(edit self) {
  claim differ_only_in_orders(old @riders, @riders)

  for lead_out in @lead_outs.granted {
    if not lead_out.is_on() { continue }
    friend = rider_of(lead_out.friend, @riders) else continue
    edit player = @riders.first_where(rider => rider.name == lead_out.player) else continue
    if player.orders.pace is :follow
        and player.orders.chosen_wheel is none
        and player.can_follow(friend) {
      player.orders = Orders { effort: player.orders.effort, chosen_wheel: friend.name }
    }
  }
}
