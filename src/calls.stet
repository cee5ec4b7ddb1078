// Hears the players' calls for lead-outs, and ends those that are over.
part of race

// This comes before each second. Lead-outs end first, which frees their friends for others.
pub fn Race.hear(edit self, requests: Map<Text, Request>) {
  for at in 0..@lead_outs.granted.size {
    lead_out = @lead_outs.granted[at]
    if lead_out.is_on() and requests.get(lead_out.player)?.cancel is some(cancel) {
      @end_lead_out(at, :canceled(cancel))
    }
  }

  @review_lead_outs(lifted: [])

  // The riders are listed by who has been on the road longest.
  for at in 0..@riders.size {
    ask = requests.get(@riders[at].name)?.ask else continue
    answer = @lead_outs.ask(ask, @riders[at], @riders, @sprint)
    @tell(@riders[at].name, :answered(answer))
  }
}

// `lifted` has the names of those whom the broom wagon has just moved.
fn Race.review_lead_outs(edit self, lifted: [Text]) {
  for at in 0..@lead_outs.granted.size {
    lead_out = @lead_outs.granted[at]
    if lead_out.is_on() and lead_out.due_ending(@riders, lifted) is some(ending) {
      @end_lead_out(at, ending)
    }
  }
}

fn Race.end_lead_out(edit self, at: Size, ending: Ending) {
  lead_out = @lead_outs.granted[at]
  @lead_outs.end(at, ending)
  if @has(lead_out.player) { @tell(lead_out.player, :ended(lead_out.friend, ending)) }
}
