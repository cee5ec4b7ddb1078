// These tests run the real main on a simulated network, disk and clock.
import tasks
import server/scenarios { power_loss, set_disk_fault, start, write_bytes, write_bytes_until }

with scenarios

fn with_server(scenario: fn()) {
  scenarios.run(main, settings: ["--listen", "127.0.0.1:8090"], scenario)
}

// Sends a line on the named connection, which stays open, and returns what has arrived once that
// includes `awaited`, or after five seconds.
fn ask(connection: Str, line: Str, awaited: Str) -> Text {
  reply = write_bytes_until(connection, "{line}\n", 5s, reply => reply.bytes().contains(awaited))
  reply.bytes().utf8_lossy()
}

fn answers(connection: Str, line: Str, awaited: Str) -> Bool {
  ask(connection, line, awaited).contains(awaited)
}

// Joins on a connection of the same name, and returns the line that resumes.
fn join(name: Str) -> Text {
  reply = ask(name, "join {name}", "  resume {name}")
  line = reply.lines().first_where(line => line.starts_with("  resume")) else panic("no key")
  line.trim()
}

test "a name belongs to its key, even after a power failure" {
  with_server(() => {
    ann = join("ann")
    bob = join("bob")
    power_loss()
    start([])
    expect answers("thief", "join ANN", "That name is taken")
    refusal = write_bytes("thief", "{bob.replace("bob", "ann")}\n", 1s)
    expect refusal.bytes() == "That name and key don't match.\n" and refusal.is_closed()
    expect answers("owner", ann, "Welcome back, ann.")
  })
}

test "a name that could confuse other players is refused" {
  with_server(() => {
    name = each("a", "abcdefghijklm", "7up", "you", "an\u{1b}n", "zoë")
    expect answers("client", "join {name}", "A name is 2 to 12")
  })
}

test "when several clients want one name at once, only one gets it" {
  with_server(() => {
    replies = simulate(only: [], () => {
      tasks.map_index(3, i => ask("client-{i}", "join ann", "resume ann"))
    })

    expect replies.count(reply => reply.contains("Welcome, ann")) == 1
    expect replies.count(reply => reply.contains("That name is taken")) == 2
  })
}

test "nobody is given a key that wasn't saved" {
  with_server(() => {
    set_disk_fault(:full)
    expect answers("ann", "join ann", "can't save")
    set_disk_fault(:ok)
    expect answers("ann", "join ann", "Welcome, ann")
  })
}

test "a stranger's protocol closes the connection, and its later lines aren't run" {
  with_server(() => {
    expect not answers("stranger", "EHLO there\njoin ann", "Welcome")
    expect answers("ann", "join ann", "Welcome, ann")
  })
}
