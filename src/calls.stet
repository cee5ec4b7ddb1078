// Hears the players' calls for lead-outs.
part of race

// This comes before each second. The riders are listed by who has been on the road longest.
pub fn Race.hear(edit self, requests: Map<Text, Request>) {
  for at in 0..@riders.size {
    ask = requests.get(@riders[at].name)?.ask else continue
    answer = @lead_outs.ask(ask, @riders[at], @riders, @sprint)
    @tell(@riders[at].name, :answered(answer))
  }
}
