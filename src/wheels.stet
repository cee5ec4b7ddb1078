// Which wheels a player can choose, and when that choice ends.
part of race

// Finds the rider whose name a player has typed, if that's a wheel that they can choose.
pub fn Race.wheel_named(self, typed: Str, me: Rider) -> read Rider? {
  @riders.first_where(other => other.name.equals_no_case_ascii(typed) and me.can_follow(other))
}

fn Race.drop_lost_wheels(edit self) {
  claim differ_only_in_orders(old @riders, @riders)

  for at in 0..@riders.size {
    name = @riders[at].orders.chosen_wheel else continue
    if @rider(name) is some(wheel) and @riders[at].can_follow(wheel) { continue }
    @tell(@riders[at].name, :lost_wheel(name))
    @riders[at].orders.chosen_wheel = none
  }
}
