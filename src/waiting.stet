// The connections that haven't signed in yet, and which of them have to make room for newer ones.

// Once its grace is over, a connection only stays while it's one of the newest `room`.
const grace = 5s
const room = 110

pub type Tickets { held: List<Int> = [], last: Int = 0 }  // The oldest comes first.

fn Tickets.take_one(edit self) -> Int {
  @last += 1
  @held.push(@last)
  @last
}

fn Tickets.give_up(edit self, ticket: Int) { @held.retain(other => other != ticket) }

fn Tickets.has_room_for(self, ticket: Int) -> Bool { @held.last_items(room).has(ticket) }

pub shared port Waiting = Tickets { take_one, give_up, has_room_for }

pub fn new() -> Tickets { Tickets {} }

// However signing in ends, the place is given up.
pub unique type Place { ticket: Int, since: MonotonicTime } cleanup Waiting.give_up(ticket)

pub fn enter() -> Place {
  Place { ticket: Waiting.take_one(), since: Clock.monotonic() }
}

pub fn Place.is_crowded_out(self) -> Bool {
  Clock.monotonic() - @since >= grace and not Waiting.has_room_for(@ticket)
}
