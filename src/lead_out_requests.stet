// Hears what players have asked about lead-outs since the last second, and answers them.
part of race

// How a request ends its player's lead-out. One who was away may be back before the race has missed
// them, but has left all the same.
table ending_by(arrival: Arrival?, calls_off: Bool) -> Ending? {
  some(:from_away)   | _     => :left
  _                  | true  => :canceled(:called_off)
  some(:taking_over) | false => :canceled(:resumed)
  none               | false => none
}

// This comes before each second. Lead-outs end first, which frees their friends for others.
pub fn Race.hear(edit self, requests: Map<Text, Request>) {
  claim differ_only_in_orders_and_refunds(old self, self)
  claim fair_play.are_for_friends_in_sight(@lead_outs.granted, @riders)
  claim are_kept(old @lead_outs.granted, @lead_outs.granted)
  claim are_new_ones_unpaid(old @lead_outs.granted, @lead_outs.granted)

  for at in 0..@lead_outs.granted.size {
    lead_out = @lead_outs.granted[at]
    if lead_out.is_on()
        and requests.get(lead_out.player) is some(request)
        and ending_by(request.arrival, request.calls_off) is some(ending) {
      spec earlier = self
      @end_lead_out(at, ending)
      proof refunds_add_up(old self, earlier, self)
    }
  }

  @review_lead_outs(lifted: [])
  @tell_those_who_left(requests)
  spec reviewed = self

  // The riders are listed by who has been on the road longest.
  for at in 0..@riders.size {
    if requests.get(@riders[at].name)?.ask is some(ask) { @answer(at, ask) }
  }

  proof nothing_is_refunded(reviewed, self)
  proof refunds_add_up(old self, reviewed, self)
}

// A player who left wasn't there to hear it, so each new connection does, until the sprint closes.
fn Race.tell_those_who_left(edit self, requests: Map<Text, Request>) {
  for at in 0..@lead_outs.granted.size {
    lead_out = @lead_outs.granted[at]
    request = requests.get(lead_out.player) else continue

    // An older connection's `leadout off` hides the arrival, as NOTES.md says.
    is_back = request.arrival is not none and not request.calls_off
    if is_back and lead_out.ending == :left and lead_out.line == @sprint.line {
      @tell(lead_out.player, :ended(lead_out.friend, :left))
    }
  }
}

fn Race.answer(edit self, at: Size, ask: Ask) {
  claim differ_only_in_orders(old @riders, @riders)
  claim (old @lead_outs.granted).is_prefix_of(@lead_outs.granted)
  claim are_new_ones_unpaid(old @lead_outs.granted, @lead_outs.granted)
  claim if fair_play.are_for_friends_in_sight(old @lead_outs.granted, old @riders) {
    fair_play.are_for_friends_in_sight(@lead_outs.granted, @riders)
  }

  answer = @lead_outs.ask(ask, @riders[at], @riders, @sprint)
  @tell(@riders[at].name, :answered(answer))
  if answer is :agreed(_) { @riders[at].orders.chosen_wheel = none }
}
