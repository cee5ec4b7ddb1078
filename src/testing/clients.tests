// What the clients in main.tests do and read. A connection is known by a name of the test's
// choosing.
import tasks
import server/scenarios {
  close, kill, power_loss, send_sigterm, start, wait, write_bytes, write_bytes_until,
}

// ## Typing and reading

// Sends a line on the named connection, which stays open, and returns what has arrived once that
// includes `awaited`, or after five seconds.
pub fn ask(connection: Str, line: Str, awaited: Str) -> Text {
  reply = write_bytes_until(connection, "{line}\n", 5s, reply => reply.bytes().contains(awaited))
  reply.bytes().utf8_lossy()
}

pub fn answers(connection: Str, line: Str, awaited: Str) -> Bool {
  ask(connection, line, awaited).contains(awaited)
}

// Returns all that arrives on the connection in that time.
pub fn listen(connection: Str, time: Duration) -> Text {
  write_bytes_until(connection, "", time, _ => false).bytes().utf8_lossy()
}

// Types these lines, and returns those that come back, apart from status lines and `*` lines.
pub fn replies(connection: Str, typed: Str) -> List<Text> {
  replies_in(write_bytes(connection, "{typed}\n", 1s))
}

pub fn replies_in(reply: scenarios.Reply) -> List<Text> {
  reply.bytes()
    .utf8_lossy()
    .lines()
    .filter(line => not line.starts_with("* ") and not line.contains(" m to go | "))
    .map(line => copy line)
}

// Returns the next status line, after discarding what has arrived so far.
pub fn status(connection: Str) -> Text {
  _ = write_bytes(connection, "", 10ms)
  ask(connection, "status", "| strength")
}

// Returns the percentage in the next status line.
pub fn strength(connection: Str) -> Int {
  line = status(connection)
  (_, rest) = line.cut_text("| strength ")
  (rest else panic("no status in {line}")).cut('%').0.to_int() else panic("no strength")
}

// Returns how many seconds of credit Ann has with a friend.
pub fn credit(connection: Str, friend: Str) -> Int {
  row = ask(connection, "account", "Total")
    .lines()
    .first_where(line => line.starts_with("{friend} "))
  (row?.cut_text("friend: you're ").1 else panic("no credit")).cut(' ').0.to_int()
    else panic("no number")
}

// ## Coming and going

// Returns the line that resumes this player, if the reply has one.
pub fn resume_line(reply: Str, name: Str) -> Text? {
  (try reply.lines().first_where(line => line.starts_with("  resume {name} "))).trim()
}

// Joins on a connection of the same name, and returns the line that resumes.
pub fn join(name: Str) -> Text {
  resume_line(ask(name, "join {name}", "  resume {name}"), name) else panic("no key")
}

// Joins as r0, r1 and so on, and returns each one's line that resumes.
pub fn join_all(players: Size) -> List<Text> {
  tasks.map_index(players, number => join("r{number}"))
}

pub type Interruption = hang_up | second_connection | restart | crash | power_cut

pub fn Interruption.befall_ann(self) {
  match self {
    :hang_up => close("ann")
    :second_connection => {}
    :restart => send_sigterm()
    :crash => kill()
    :power_cut => power_loss()
  }

  if self is :restart | :crash | :power_cut { start([]) }
}

// ## Crowds

// Opens 200 connections, which is more than the 110 that may go on waiting to sign in, though the
// server holds 1,000. Each types a line, and then nothing.
pub fn crowd_the_lobby() {
  _ = tasks.map_index(200, number => write_bytes("idler-{number}", "help\n", 100ms))
  wait(10s)
}

// That many clients connect, never sign in, and each send this once a second for that long, while
// `scenario` runs. One that's closed doesn't come back.
pub fn with_chatter(clients: Size, sent: Str, seconds: Int, scenario: fn()) {
  _ = tasks.all(scenario, () => {
    var open = List.filled_by(clients, number => "idler-{number}")
    for _ in 0..seconds {
      next = Clock.monotonic() + 1s
      open = tasks
        .map(open, name => (copy name, write_bytes(name, sent, 100ms).is_closed()))
        .filter_map(((name, is_closed)) => if is_closed { none } else { copy name })
      _ = tasks.sleep(next - Clock.monotonic())
    }
  })
}

// ## Ann's ride, a second at a time

pub fn join_and_watch() {
  _ = join("ann")
  _ = write_bytes("ann", "watch 1\n", 10ms)
}

// All that a player was sent in one second, which ends with a status line.
pub data Second { text: Text, meters_to_go: Int }

// Ann has to have typed `watch 1`.
fn next_second() -> Second {
  reply = write_bytes_until("ann", "", 5s, reply => reply.bytes().contains(" m to go | "))
  text = reply.bytes().utf8_lossy()
  status = text.lines().last_where(line => line.contains(" m to go | ")) else panic("no status")
  meters_to_go = status.cut(' ').0.to_int() else panic("no distance in {status}")
  Second { text, meters_to_go }
}

// Returns the first second that `is_last` accepts. Each one before it has to show `doing`.
pub fn ride_until(doing: Str, is_last: fn(Second) -> Bool) -> Second {
  for _ in 0..600 {
    second = next_second()
    if is_last(second) { return second }
    expect second.text.contains(doing)
  }

  panic("it didn't happen in ten minutes")
}

pub fn type_at(meters: Int, line: Str) {
  _ = ride_until("", second => second.meters_to_go <= meters)
  _ = write_bytes("ann", "{line}\n", 10ms)
}

// Ann is dropped, gives the order with 250 m to go, and is still short of the line when the sprint
// closes. Her status shows `doing` up to the line. Returns the seconds of the result and the line.
pub fn arrive_late(order: Str, doing: Str) -> (Second, Second) {
  join_and_watch()
  type_at(1_000, "2")
  type_at(250, order)
  closing = ride_until(doing, second => second.text.contains("* Sprint 1: "))
  expect closing.text.contains("You weren't placed.") and closing.text.contains(doing)

  crossing = ride_until(doing, second => second.meters_to_go <= 2_400)
  expect closing.meters_to_go > 2_400 and crossing.meters_to_go > 2_380
  (closing, crossing)
}

// Ann takes her turns, until she hears that someone would lead her out. Returns the first name.
pub fn earn_a_lead_out() -> Text {
  for _ in 0..1_200 {
    text = next_second().text
    if text.lines().first_where(line => line.contains(" would lead you out.")) is some(line) {
      _ = write_bytes("ann", "follow\n", 10ms)
      return line.trim_prefix("* ").cut(' ').0.trim_suffix(",")
    }

    if text.contains("YOUR TURN") { _ = write_bytes("ann", "pull 6\n", 10ms) }
    if text.contains("fair turn") { _ = write_bytes("ann", "swing\n", 10ms) }
  }

  panic("it didn't happen in twenty minutes")
}

// ## The races in old_race/

// Each key is the name's first letter, 32 times.
pub fn old_key(name: Str) -> Text { name[..1].repeat(32) }

pub const ann_resumes = "resume ann {old_key("ann")}"

pub fn come_back(name: Str) {
  expect answers(name, "resume {name} {old_key(name)}", "Welcome back")
}

// Greta has been leading Ann out, up to this distance from the line.
pub fn ride_behind_greta(meters: Int) {
  come_back("ann")
  expect answers("ann", "watch 1\nleadout greta", "* Greta will lead you out.")
  _ = ride_until("", second => second.meters_to_go <= meters)
}
