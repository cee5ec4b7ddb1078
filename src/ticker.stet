// Runs the race. Each second is saved before anyone sees it, so a crash can't undo what was ridden.
import random
import tasks
import server/rules
import ./seats
import ./state { database }

pub const second_passed = tasks.Notify.new()

pub fn run() {
  var requests = seats.take_requests(database.state().race.second), is_paused = false
  loop {
    began = Clock.monotonic()
    seed = Random.below(Int.max_value())
    was_paused = is_paused
    is_paused = false
    database.change(rules.no_caller(), (state, _) => {
      var dice = random.new(seed)
      state.advance(requests, edit dice)
    }) catch e {
      if tasks.is_canceled() { return }
      if not was_paused { Log.line("the race is paused, since it can't be saved: {e}") }
      is_paused = true
    }

    second_passed.wake_all()
    if tasks.sleep(max(1s - (Clock.monotonic() - began), 0s)) is not :woke { return }
    if not is_paused { requests = Map() }
    requests = seats.take_requests(database.state().race.second, unsaved: requests)
  }
}
