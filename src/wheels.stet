// Which wheels a player can choose, when that choice ends, and when a lead-out makes it for them.
part of race

// Finds the rider whose name a player has typed, if that's a wheel that they can choose.
pub fn Race.wheel_named(self, typed: Str, me: Rider) -> read Rider? {
  @riders.first_where(other => other.name.equals_no_case_ascii(typed) and me.can_follow(other))
}

fn Race.drop_lost_wheels(edit self) {
  claim differ_only_in_orders(old @riders, @riders)

  for at in 0..@riders.size {
    name = @riders[at].orders.chosen_wheel else continue
    if @rider(name) is some(wheel) and @riders[at].can_follow(wheel) { continue }
    @tell(@riders[at].name, :lost_wheel(name))
    @riders[at].orders.chosen_wheel = none
  }
}

// A follower takes their friend's wheel whenever it's ahead, unless they've since chosen another.
fn Race.take_friends_wheels(edit self) {
  claim differ_only_in_orders(old @riders, @riders)

  for lead_out in @lead_outs.granted {
    if not lead_out.is_on() { continue }
    friend = rider_of(lead_out.friend, @riders) else continue
    edit player = @riders.first_where(rider => rider.name == lead_out.player) else continue
    if player.orders.pace is :follow
        and player.orders.chosen_wheel is none
        and player.can_follow(friend) {
      player.orders = Orders { effort: player.orders.effort, chosen_wheel: friend.name }
    }
  }
}
