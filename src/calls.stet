// Hears the players' calls for lead-outs, and ends those that are over.
part of race

// This comes before each second. Lead-outs end first, which frees their friends for others.
pub fn Race.hear(edit self, requests: Map<Text, Request>) {
  for at in 0..@lead_outs.granted.size {
    lead_out = @lead_outs.granted[at]
    if lead_out.is_on() and requests.get(lead_out.player)?.cancel is some(cancel) {
      @end_lead_out(at, :canceled(cancel))
    }
  }

  @review_lead_outs(lifted: [])

  // The riders are listed by who has been on the road longest.
  for at in 0..@riders.size {
    ask = requests.get(@riders[at].name)?.ask else continue
    answer = @lead_outs.ask(ask, @riders[at], @riders, @sprint)
    @tell(@riders[at].name, :answered(answer))
    if answer is :agreed(_) { @riders[at].orders.chosen_wheel = none }
  }
}

// `lifted` has the names of those whom the broom wagon has just moved.
fn Race.review_lead_outs(edit self, lifted: [Text]) {
  for at in 0..@lead_outs.granted.size {
    lead_out = @lead_outs.granted[at]
    if lead_out.is_on() and lead_out.due_ending(@riders, lifted) is some(ending) {
      @end_lead_out(at, ending)
    }
  }
}

fn Race.end_lead_out(edit self, at: Size, ending: Ending) {
  lead_out = @lead_outs.granted[at]
  @lead_outs.end(at, ending)
  player = @rider(lead_out.player)?.body
  if player is not none { @tell(lead_out.player, :ended(lead_out.friend, ending)) }
  for edit rider in @riders {
    if rider.bot == lead_out.friend {
      rider.orders = if ending is :pulled_off and player is some(body) {
        pulling_aside(rider.body, body)
      } else {
        Orders {}
      }
    } else if rider.name == lead_out.player and rider.orders.chosen_wheel == lead_out.friend.title {
      rider.orders.chosen_wheel = none
    }
  }
}

// The friend moves away from the player, or else toward the middle of the road.
fn pulling_aside(friend: Body, player: Body) -> Orders {
  is_leftward = if friend.lane == player.lane {
    friend.lane > road.lanes / 2
  } else {
    friend.lane < player.lane
  }

  Orders {
    pace: :swing,
    lane: if is_leftward { max(friend.lane - 1, 1) } else { min(friend.lane + 1, road.lanes) },
  }
}

// A follower takes their friend's wheel whenever it's ahead, unless they've since chosen another.
fn Race.take_friends_wheels(edit self) {
  for lead_out in @lead_outs.granted {
    if not lead_out.is_on() { continue }
    friend = rider_of(lead_out.friend, @riders) else continue
    edit player = @riders.first_where(rider => rider.name == lead_out.player) else continue
    if player.orders.pace is :follow
        and player.orders.chosen_wheel is none
        and player.can_follow(friend) {
      player.orders = Orders { effort: player.orders.effort, chosen_wheel: friend.name }
    }
  }
}
