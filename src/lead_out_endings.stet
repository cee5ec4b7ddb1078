// Ends the lead-outs that are over, and refunds those that fell through.
part of race

fn Race.review_lead_outs(edit self, lifted: [Text]) {
  claim differ_only_in_orders_and_refunds(old self, self)
  claim fair_play.are_for_friends_in_sight(@lead_outs.granted, @riders)
  claim are_kept(old @lead_outs.granted, @lead_outs.granted)

  endings = @lead_outs.granted.map(lead_out => lead_out.due_ending(@riders, lifted))
  for at, due in endings {
    // `refunds_add_up` carries this from each ending to the next.
    invariant differ_only_in_orders_and_refunds(old self, self)

    // This is why those that are still on afterwards are for friends in sight.
    invariant every done in 0..at {
      endings[done] is none or @lead_outs.granted[done].ending is not none
    }

    if @lead_outs.granted[at].is_on() and due is some(ending) {
      spec earlier = self
      @end_lead_out(at, ending)
      proof refunds_add_up(old self, earlier, self)
    }
  }

  // The endings were worked out before any orders or refunds, which cost nobody a friend in sight.
  proof endings_hide_nobody(old self, self)
}

fn Race.end_lead_out(edit self, at: Size, ending: Ending) {
  // Ending one again would refund it twice.
  proved require at < @lead_outs.granted.size and @lead_outs.granted[at].is_on()
  claim differ_only_in_orders_and_refunds(old self, self)
  claim @lead_outs.granted.size == old @lead_outs.granted.size
  claim every other in 0..@lead_outs.granted.size {
    was = old @lead_outs.granted[other]
    @lead_outs.granted[other] == if other == at { LeadOut { ..was, ending } } else { was }
  }

  lead_out = @lead_outs.granted[at]
  @lead_outs.end(at, ending)
  added = if ending.is_falling_through() { @refund(lead_out) } else { 0 }
  player = @rider(lead_out.player)?.body

  // A player who left may be back already, but telling them is up to `tell_those_who_left`, which
  // does so for each new connection.
  if player is not none and ending is not :left {
    @tell(lead_out.player, messages.of_ending(lead_out.friend, ending, added))
  }

  for edit rider in @riders {
    if rider.bot == lead_out.friend {
      rider.orders = if ending is :pulled_off and player is some(body) {
        pulling_aside(rider.body, body)
      } else {
        Orders {}
      }
    } else if rider.name == lead_out.player and rider.orders.chosen_wheel == lead_out.friend.title {
      rider.orders.chosen_wheel = none
    }
  }
}

// Returns the credit that was really added.
fn Race.refund(edit self, lead_out: LeadOut) -> Size {
  claim ride_alike(old @riders, @riders)
  claim every at in 0..@riders.size {
    every bot: Bot {
      is_due = bot == lead_out.friend and @riders[at].name == lead_out.player
      fair_play.is_refunded(
        bot,
        old @riders[at],
        @riders[at],
        if is_due { lead_out.taken } else { 0 },
      )
    }
  }

  var added: Size = 0
  for edit rider in @riders {
    if rider.name == lead_out.player {
      added = rider.reputation[Int(lead_out.friend)].refund(lead_out.taken)
    }
  }

  added
}

// The friend moves away from the player, or else toward the middle of the road.
fn pulling_aside(friend: Body, player: Body) -> Orders {
  is_leftward = if friend.lane == player.lane {
    friend.lane > road.lanes / 2
  } else {
    friend.lane < player.lane
  }

  Orders {
    pace: :swing,
    lane: if is_leftward { max(friend.lane - 1, 1) } else { min(friend.lane + 1, road.lanes) },
  }
}
