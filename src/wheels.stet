// Ends a player's choice of wheel once there's no such wheel to hold.
part of race

fn Race.drop_lost_wheels(edit self) {
  for at in 0..@riders.size {
    name = @riders[at].orders.chosen_wheel else continue
    if @rider(name) is some(wheel) and @riders[at].can_follow(wheel) { continue }
    @tell(@riders[at].name, :lost_wheel(name))
    @riders[at].orders.chosen_wheel = none
  }
}
