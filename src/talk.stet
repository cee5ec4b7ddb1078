// Handles one connection. It only ever sends the latest second, so a slow client skips ahead and
// holds nobody up.
import net
import server/listener
import ./commands { Interval, Screen }
import ./commentary { Commentary }
import ./lobby
import ./rider { Rider }
import ./screens
import ./seats { Request, Seat }
import ./state { State, database }
import ./ticker

pub const options: listener.Options = listener.Options {
  max_connections: 1_000,      // Most are spare, since `waiting` only makes room after an arrival.
  evict_when_full: :any_idle,  // This only lasts until a client has a seat.
  idle_timeout: 2m,
  read_timeout: 1m,
  shutdown_timeout: 4s,
  files_per_connection: 0,
}

const road_is_full = "The road is full. Try again soon.\n"
const not_in_sight = "You can't see that rider ahead of you.\n"
const not_yet = "You aren't on the road yet. Try again in a second.\n"

pub fn handle_connection(edit connection: listener.Connection) {
  // A connection only gets the seat of the name that it has signed in under.
  claim before seats.sit(name, _) { last lobby.sign_in returned signed_in and signed_in == name }

  connection.write_timeout = 1s  // A client that doesn't read couldn't be asked to make room.
  name = lobby.sign_in(edit connection) else return
  is_remote = connection.address()?.scope() == :public
  source = if is_remote { some(connection.source()) } else { none }
  seat = seats.sit(name, source) else return connection.send(road_is_full)
  var session = Session(database.state(), name)
  connection.write_timeout = none
  connection.evict_when_full = :never
  connection.send("You're following the wheel ahead. Type `help` for the commands.\n")
  connection.idle_timeout = forever  // A player may only watch. TCP keepalive drops a dead one.

  loop {
    connection.send(session.catch_up(database.state(), seat))
    connection.mark_idle()
    line = connection.read_line_or(
      lobby.max_line_size,
      ticker.second_passed,
      () => database.state().race.second != session.second,
    )

    if not seat.is_current() {
      return connection.send("Your rider has been resumed on another connection.\n")
    }

    typed = line else continue
    reply = session.respond(database.state(), seat, typed.utf8_lossy())
      else return connection.send("Goodbye. Your rider will be as you left it.\n")
    connection.send(reply)
  }
}

type Session {
  second: Size = 0,  // the latest that the player has been told about
  interval: Interval = 5,
  status_due: Size = 0,
  commentary: Commentary?,  // A new player's begins once they're on the road.
}

// A returning rider's commentary goes on from where they stopped, since a lift may come at once.
fn Session.new(state: State, name: Str) -> Session {
  Session {
    commentary: state.rider(name).map(me => Commentary(state.race, me, state.race.messages_to(me))),
  }
}

// Returns what the player should be told without asking.
fn Session.catch_up(edit self, state: State, seat: Seat) -> Text {
  if state.race.second == @second { return "" }
  @second = state.race.second

  // The race may still show an earlier connection's wheel and lead-out, which are about to end.
  if not seat.is_riding_at(@second) { return "" }
  me = state.race.rider(seat.name) else return ""
  var commentary = @commentary.take() else Commentary(state.race, me)
  news = commentary.news(state.race, me)
  @commentary = commentary
  if @interval == 0 or @second < @status_due { return news }
  @status_due = @second + @interval
  news + screens.status(state.race, me)
}

// Returns none if the player is leaving.
fn Session.respond(edit self, state: State, seat: Seat, line: Str) -> Text? {
  // A rider only gets onto the road at the next second, but can already be given orders.
  me = state.race.rider(seat.name)
  command = commands.parse(line, me?.body.lane else 4)
    else return "That isn't a command, or its number is out of range. Try `help`.\n"
  match command {
    :order(request) => pass_on(request, seat)
    :follow(name, effort) => {
      wheel = state.race.wheel_named(name, me else return not_in_sight) else return not_in_sight
      pass_on(commands.follow(wheel.name, effort), seat)
    }
    :show(screen) => show(screen, state, me else return not_yet)
    :watch(interval) => {
      @interval = interval
      @status_due = 0
      if interval == 0 { "No more status lines.\n" } else { "A status line every {interval} s.\n" }
    }
    :help => commands.help
    :quit => none
  }
}

fn pass_on(request: Request, seat: Seat) -> Text {
  seat.ask(request)
  "{commands.acknowledgment(request)}\n"
}

pub fn send_goodbye(socket: net.Conn, reason: listener.EndReason) {
  _ = Net.write(socket, match reason {
    :full => road_is_full
    :draining => "The server is stopping. Your rider is saved.\n"
    :idle => "Nothing heard from you. Goodbye.\n"
    :too_long => "That line is too long. Goodbye.\n"
    :stopped(_) | :closed | :aborted => return
  })
}

fn show(screen: Screen, state: State, me: Rider) -> Text {
  match screen {
    :status => screens.status(state.race, me)
    :look => screens.look(state.race, me)
    :gaps => screens.gaps(state.race, me)
    :account => screens.account(me, state.partners.of(me.name))
    :results => screens.results(state.race, me)
  }
}
