// Who is connected, and the orders that they've typed since the last second. None of this is saved.
import shared_state { SharedState, Table, Visitor }
import ./lead_outs { Ask }
import ./legs { Effort }
import ./pilot { Orders, Pace }
import ./road { Lane }

pub const count = 100        // How many players the road holds.
const most_per_address = 82  // So it takes two Internet addresses to fill it.

pub type Steering = automatic | to(Lane)

// How a connection got its seat.
pub type Arrival =
  | from_away    // The player's last connection, if they've had one, ended before this one began.
  | taking_over  // It was still open.

// A change to a rider's orders. A part that's none is left as it is.
pub data Request {
  pace: (Pace, Effort)? = none,
  chosen_wheel: Text? = none,  // This goes with the pace, so any other pace ends it.
  steering: Steering? = none,

  // Either of these ends a lead-out, before any `ask` for one is heard. If a request has both, the
  // calling off came first.
  calls_off: Bool = false,
  arrival: Arrival? = none,  // Only a connection's first request has one.

  ask: Ask? = none,
}

pub fn Request.applied_to(self, orders: Orders) -> Orders {
  (pace, effort) = @pace else (orders.pace, orders.effort)
  lane: Lane? = match @steering {
    none => orders.lane
    some(:automatic) => none
    some(:to(chosen)) => chosen
  }

  chosen_wheel = if @pace is none { orders.chosen_wheel } else { @chosen_wheel }
  Orders { pace, effort, lane, chosen_wheel }
}

fn Request.followed_by(self, later: Request) -> Request {
  withdraws_ask = later.calls_off or later.arrival is not none
  Request {
    pace: later.pace else @pace,
    chosen_wheel: if later.pace is none { @chosen_wheel } else { later.chosen_wheel },
    steering: later.steering else @steering,
    calls_off: @calls_off or (later.calls_off and @arrival is none),
    arrival: @arrival_followed_by(later.arrival),
    ask: if withdraws_ask { later.ask } else { later.ask else @ask },
  }
}

// Until the race has heard that a player was away, taking over doesn't hide it.
fn Request.arrival_followed_by(self, later: Arrival?) -> Arrival? {
  if @arrival == :from_away { @arrival } else { later else @arrival }
}

// A connection starts out following, even if the rider never left the road and is still sprinting.
const first_request = Request { pace: (:follow, Orders {}.effort), steering: :automatic }

data Occupant {
  ticket: Int,
  source: u64?,
  request: Request,
  first_second: Size? = none,  // the race's, when the connection's first request was taken
}

pub type Occupants { by_name: Table<Text, Occupant> = Table(), last_ticket: Int = 0 }

fn Occupants.visit_tables(edit self, edit visitor: Visitor) { @by_name.visit(edit visitor) }

fn Occupants.has(self, name: Str, ticket: Int) -> Bool { @by_name.get(name)?.ticket == ticket }

fn Occupants.has_room_for(self, name: Str, source: u64?) -> Bool {
  if @by_name.has(name) { return true }
  neighbors = @by_name.keys().count(other => @by_name.get(other)?.source == source)
  @by_name.size() < count and (source is none or neighbors < most_per_address)
}

fn Occupants.arrival_of(self, name: Str) -> Arrival? {
  older = @by_name.get(name) else return :from_away
  older.request.arrival_followed_by(:taking_over)
}

pub shared port Seats = SharedState<Occupants>

pub fn new() -> SharedState<Occupants> { shared_state.new(Occupants {}, Occupants.visit_tables) }

// One connection's control of a rider. However the connection ends, the seat is given up.
pub unique type Seat { pub readonly name: Text, ticket: Int } cleanup leave(name, ticket)

// This takes over from any older connection, which may be dead without our knowing it yet.
// `source` stands for the client's address, if that's on the Internet. Returns none if other
// players have all the seats, or all that the address may have.
pub fn sit(name: Str, source: u64? = none) -> Seat? {
  ticket = try shared_state.change(Seats, (occupants, _) => {
    if not occupants.has_room_for(name, source) { return none }
    occupants.last_ticket += 1
    request = Request { ..first_request, arrival: occupants.arrival_of(name) }
    occupants.by_name.put(name, Occupant { ticket: occupants.last_ticket, source, request })
    some(occupants.last_ticket)
  })

  Seat { name, ticket }
}

fn leave(name: Str, ticket: Int) {
  shared_state.change(Seats, (occupants, _) => {
    if occupants.has(name, ticket) { occupants.by_name.remove(name) }
  })
}

pub fn Seat.is_current(self) -> Bool {
  shared_state.read(Seats, occupants => occupants.has(@name, @ticket))
}

// Whether the race, at this second, has begun to carry out this connection's orders.
pub fn Seat.is_riding_at(self, second: Size) -> Bool {
  shared_state.read(Seats, occupants => {
    occupants.has(@name, @ticket)
      and occupants.by_name.get(@name)?.first_second is some(first)
      and first < second
  })
}

// Does nothing if another connection has taken over.
pub fn Seat.ask(self, request: Request) {
  shared_state.change(Seats, (occupants, _) => {
    if not occupants.has(@name, @ticket) { return }
    edit occupant = occupants.by_name.at_to_edit(@name)
    occupant.request = occupant.request.followed_by(request)
  })
}

// Returns a request for just those who are connected, even if it's empty, to be ridden from the
// race's `second`. `unsaved` has any that were taken for a second that couldn't be saved, which
// stand unless a later one replaces them.
pub fn take_requests(second: Size, unsaved: Map<Text, Request> = Map()) -> Map<Text, Request> {
  shared_state.change(Seats, (occupants, _) => {
    var requests = Map<Text, Request>()
    for name in occupants.by_name.keys() {
      edit occupant = occupants.by_name.at_to_edit(name)
      occupant.first_second = occupant.first_second else second
      latest = replace(edit occupant.request, Request {})
      requests[name] = (unsaved.get(name) else Request {}).followed_by(latest)
    }

    requests
  })
}
