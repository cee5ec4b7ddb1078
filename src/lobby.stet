// The start of a connection, where a player takes a new name or proves an old one.
import codec
import error
import server/auth_throttle
import server/listener
import server/rate
import server/rules
import server/saved_state
import ./state { Refusal, State, database }
import ./ticker
import ./waiting { Place }

pub const max_line_size = 256

// This counts by address. A name is kept for good, so one address mustn't be able to use them up.
const joins = rate.Rate { name: "joins", n: 200, per: 24h }

const greeting = """
  YOUR TURN IN FRONT: a bicycle race that never ends.
  New here? Type: join NAME      Been here before? Type: resume NAME KEY

  """

// Returns the player's name, or none if the connection should close.
pub fn sign_in(edit connection: listener.Connection) -> Text? {
  claim if succeeds and result is some(name) {
    join(_, name) returned true or resume(_, name, _) returned true
  }

  place = waiting.enter()
  connection.send(greeting)
  loop {
    line = next_line(edit connection, place).utf8_lossy().lower_ascii()
    match line.words().list() {
      [] | ["help"] | ["join"] | ["resume"] | ["resume", _] => connection.send(greeting)
      ["join", name] => if join(edit connection, name) { return name }
      ["resume", name, key] => return if resume(edit connection, name, key) { name } else { none }
      else => {
        // The client may be speaking another protocol, so its later lines mustn't run as commands.
        connection.send("That isn't `join NAME` or `resume NAME KEY`. Goodbye.\n")
        return none
      }
    }
  }
}

// This is the only place where a client is crowded out, so that never comes between a name's being
// saved and its key's being sent.
fn next_line(edit connection: listener.Connection, place: Place) -> List<u8> {
  connection.mark_idle()
  line = connection.read_line_or(max_line_size, ticker.second_passed, () => place.is_crowded_out())
  if line is some(typed) and not place.is_crowded_out() { return typed }
  connection.send("Too many others are waiting to sign in. Goodbye.\n")
  connection.flush()

  // An ordinary close would leave the client its slot while it went on sending.
  fail listener.EndReason.aborted
}

fn join(edit connection: listener.Connection, name: Str) -> Bool {
  // The name was registered, and that was saved.
  claim if succeeds and result {
    State.register(_, name, _) returned _ and saved_state.Database.change returned _
  }

  if not rate.spend(joins, "{connection.source()}", 1) {
    connection.send("Your address has tried too many new names today.\n")
    return false
  }

  key = codec.hex(Random.bytes(16))
  way_back = "  resume {name} {key}\n"

  // Each reply is sent whole, since a server that's stopping may refuse a second part.
  database.change(rules.no_caller(), (state, _) => state.register(name, key)) catch e {
    match e {
      Refusal(refusal) => connection.send("{explain(refusal)}\n")
      error.Error(failure) => {
        Log.line("can't save a new player: {failure}")
        var reply = "The server can't save right now. Try again later.\n"
        if not failure.had_no_effect() {
          reply += "The name may have been saved even so. If it's taken by then, type:\n{way_back}"
        }

        connection.send(reply)
      }
    }

    return false
  }

  connection.send("Welcome, {name}. Keep this line, to come back as the same rider:\n{way_back}")
  true
}

table explain(refusal: Refusal) -> Str {
  :bad_name   => "A name is 2 to 12 letters or digits, begins with a letter, and isn't \"you\"."
  :name_taken => "That name is taken. If it's yours, type: resume NAME KEY"
  :no_room    => "The race has no room for more names."
}

fn resume(edit connection: listener.Connection, name: Str, key: Str) -> Bool {
  claim if succeeds and result { State.is_key_of(_, name, key) returned true }

  source = auth_throttle.from_conn(connection.socket).unless_long_token_text(key)
  outcome = auth_throttle.attempt(source, () => {
    if database.state().is_key_of(name, key) { some(true) } else { none }
  })

  connection.send(match outcome {
    :valid(_) => "Welcome back, {name}.\n"
    :invalid => "That name and key don't match.\n"
    :try_later => "Too many wrong keys. Try again later.\n"
  })

  outcome is :valid(_)
}
