// These tests run the real main on a simulated network, disk and clock. The ways to start it come
// first, and the clients' helpers are in testing/clients.tests.
import codec
import sha256
import tasks
import server/scenarios {
  checkpoint, close, count_files_containing, kill, power_loss, set_disk_fault, send_sigterm, start,
  wait, write_bytes, write_bytes_until,
}
import ./testing/clients {
  Interruption, ann_resumes, answers, arrive_late, ask, come_back, credit, crowd_the_lobby,
  earn_a_lead_out, join, join_all, join_and_watch, listen, old_key, replies, replies_in,
  resume_line, ride_behind_greta, ride_until, status, strength, type_at, with_chatter,
}

with scenarios

fn with_server(scenario: fn()) {
  scenarios.run(main, settings: ["--listen", "127.0.0.1:8090"], scenario)
}

fn with_saved(
  saved: [(Str, [u8])],
  program: concurrent fn() -> u8,
  autostart: Bool,
  scenario: fn(),
) {
  paths = saved.map(file => "data/{file.0}")
  files = List.filled_by(paths.size, at => (paths[at][..], saved[at].1))
  scenarios.run(
    program,
    autostart,
    settings: ["--listen", "127.0.0.1:8090"],
    files: files,
    scene: scenario,
  )
}

// This was saved before there were lead-outs. Ann and Bob are on the road, about 1,140 m from the
// line, and Cy is away.
const old_data = embed "old_race/data/"

fn with_old_race(scenario: fn()) { with_saved(old_data, main, true, scenario) }

// ## Names and keys

test "a name belongs to its key, even after a power failure" {
  with_server(() => {
    ann = join("ann")
    bob = join("bob")
    power_loss()
    start([])
    expect answers("thief", "join ANN", "That name is taken")
    refusal = write_bytes("thief", "{bob.replace("bob", "ann")}\n", 1s)
    expect refusal.bytes() == "That name and key don't match.\n" and refusal.is_closed()
    expect answers("owner", ann, "Welcome back, ann.")
  })
}

test "only the whole key lets a client in, and a client that's refused gives no orders" {
  with_server(() => {
    key = join("ann").last_bytes(32)
    guess = each(key.first_bytes(31), key + "0", codec.hex(sha256.sha256(key)), "0".repeat(32))
    refusal = write_bytes("thief", "resume ann {guess}\nattack\n", 1s)
    expect refusal.bytes().ends_with("That name and key don't match.\n") and refusal.is_closed()
    wait(2s)
    expect answers("ann", "status", "| follow 8:")
  })
}

test "a key is shown to its player once, and is never shown to others, logged or saved" {
  with_server(() => {
    since = checkpoint()
    resume = join("ann")
    key = resume.last_bytes(32)
    var shown = ask("bob", "join ann\nresume ann\njoin bob", "resume bob")
    shown += ask("thief", "resume ann 0", "don't match")
    shown += ask("again", resume, "Welcome back")
    wait(4m)
    for connection in ["bob", "again"] {
      shown += ask(connection, "help\nstatus\nlook\ngaps\nresults\naccount", "Total")
    }

    expect shown.count("Total") == 2 and shown.contains("That name is taken")
    for secret in [key, codec.hex(sha256.sha256(key))] {
      expect not shown.contains(secret) and not since.was_logged(secret)
    }

    expect count_files_containing("ann") > 0 and count_files_containing(key) == 0
  })
}

test "a name that could confuse other players is refused" {
  with_server(() => {
    name = each("a", "abcdefghijklm", "7up", "you", "an\u{1b}n", "zoë")
    expect answers("client", "join {name}", "A name is 2 to 12")
  })
}

test "when several clients want one name at once, only one gets it" {
  with_server(() => {
    replies = simulate(only: [], () => {
      tasks.map_index(3, i => ask("client-{i}", "join ann", "resume ann"))
    })

    expect replies.count(reply => reply.contains("Welcome, ann")) == 1
    expect replies.count(reply => reply.contains("That name is taken")) == 2
  })
}

test "nobody is given a key that the server knows wasn't saved" {
  with_server(() => {
    set_disk_fault(:full)
    reply = ask("ann", "join ann", "can't save")
    expect reply.contains("can't save") and resume_line(reply, "ann") is none
    set_disk_fault(:ok)
    expect answers("ann", "join ann", "Welcome, ann")
  })
}

test "a player whose name is saved just as the server stops is given its key" {
  with_server(() => {
    wait(2500ms)
    set_disk_fault(:slow(10s))
    _ = write_bytes("ann", "join ann\n", 100ms)
    send_sigterm()
    reply = write_bytes("ann", "", 1s).bytes().utf8_lossy()
    set_disk_fault(:ok)
    start([])
    expect answers("thief", "join ann", "That name is taken")
    expect resume_line(reply, "ann") is some(line) and answers("again", line, "Welcome back, ann.")
  })
}

test "whatever the disk does, a player who is answered has the name's key, or can still take it" {
  with_server(() => {
    wait(2500ms)
    set_disk_fault(each(:ok, :full, :error, :slow(1s), :slow(3s), :slow(10s)))
    typed = each("join ann\n", "join ann\nwatch 1\n")
    var reply = write_bytes("ann", typed, 100ms).bytes().utf8_lossy()
    ending = each(Interruption.restart, Interruption.crash, Interruption.power_cut)
    if ending is :restart { send_sigterm() } else { wait(30s) }
    reply += write_bytes("ann", "", 1s).bytes().utf8_lossy()
    if ending is :crash { kill() }
    if ending is :power_cut { power_loss() }
    set_disk_fault(:ok)
    start([])

    line = resume_line(reply, "ann")
    expect line is not none or reply.contains("can't save")
    if answers("other", "join ann", "Welcome, ann") {
      expect not reply.contains("Welcome")
    } else {
      expect line is some(resume) and answers("again", resume, "Welcome back, ann.")
    }
  })
}

test "a stranger's protocol closes the connection, and its later lines aren't run" {
  with_server(() => {
    expect not answers("stranger", "EHLO there\njoin ann", "Welcome")
    expect answers("ann", "join ann", "Welcome, ann")
  })
}

// ## Riding, and coming back

// Ann joins in the race's sixth second, and takes two seconds to answer the call.
test "the first ride in README.md goes as it's shown" {
  with_server(() => {
    wait(5_500ms)
    _ = join("ann")
    var heard = ""
    _ = ride_until("| follow 8:", second => {
      heard += second.text
      second.meters_to_go <= 1_100
    })

    expect heard.contains(
      "1498 m to go | 50 km/h | strength 86% | follow 8: 286 W, saving 107"
        + " | lane 4, tailwind | 6th of 13, wheel 2 m\n"
    )
    expect listen("ann", 7s).contains("* YOUR TURN IN FRONT.")
    expect replies("ann", "pull 6") == ["Riding at effort 6."]
    heard = listen("ann", 10s)
    expect heard.starts_with(
      "945 m to go | 44 km/h | strength 86% | effort 6: 310 W, saving 0"
        + " | lane 5, wind from right | 1st of 13\n"
    )
    expect heard.ends_with("* That's a fair turn. `swing` when you like.\n")
    expect replies("ann", "swing") == ["Swinging off."]
  })
}

test "a player gives orders, and is shown how it's going" {
  with_server(() => {
    _ = join("ann")
    expect answers("ann", "help", "swing")
    expect answers("ann", "fly", "isn't a command")
    expect answers("ann", "lane 7", "Moving to lane 7.")
    expect answers("ann", "3", "Riding at effort 3.")
    wait(12s)
    expect answers("ann", "watch 0", "effort 3: 170 W")
    expect write_bytes("ann", "", 20s).bytes().contains("| strength") == false
    expect answers("ann", "", "lane 7")
    expect write_bytes("ann", "quit\n", 1s).is_closed()
  })
}

test "two players race a lap, see each other, and are told the result" {
  with_server(() => {
    _ = join("ann")
    _ = join("bob")
    wait(20s)
    expect answers("ann", "look", "bob") and answers("bob", "gaps", "ann")
    expect answers("ann", "account", "Total")
    wait(4m)
    for name in ["ann", "bob"] { expect answers(name, "results", "* Sprint 1: ") }
  })
}

test "coming back never restores strength, however the connection ended" {
  with_server(() => {
    resume = join("ann")
    expect answers("ann", "sprint", "effort 10")
    wait(30s)
    expect strength("ann") == 0
    each(Interruption.all).befall_ann()
    wait(2m)
    expect answers("again", "{resume}\n5", "Riding at effort 5.")
    wait(2s)
    expect strength("again") == 0
  })
}

test "a second name is a fresh rider, and the first is as tired as it was left" {
  with_server(() => {
    resume = join("ann")
    expect answers("ann", "sprint", "effort 10")
    wait(30s)
    close("ann")
    _ = join("anna")
    expect answers("anna", "5", "Riding at effort 5.")
    wait(2s)
    expect strength("anna") == 100

    expect answers("again", "{resume}\n5", "Riding at effort 5.")
    wait(2s)
    expect strength("again") == 0
  })
}

test "when two connections resume one rider at once, one is left in control" {
  with_server(() => {
    resume = join("ann")
    close("ann")
    replies = simulate(only: [], () => {
      tasks.map_index(2, i => ask("client-{i}", resume, "on another connection"))
    })

    expect replies.count(reply => reply.contains("on another connection")) == 1
  })
}

test "a connection that has been replaced is told so, in place of any answer" {
  with_server(() => {
    resume = join("ann")
    expect answers("ann", "watch 0", "No more")
    if each(false, true) { set_disk_fault(:full) }
    wait(2s)
    expect answers("again", resume, "You're following")
    reply = write_bytes("ann", "{each("sprint", "lane 1", "status", "account", "quit")}\n", 1s)
    expect reply.bytes().utf8_lossy().lines().filter(line => not line.starts_with("* "))
      == ["Your rider has been resumed on another connection."]
    expect reply.is_closed()
  })
}

// ## Crowds

test "on a full road, a player can still take over from their own older connection" {
  with_server(() => {
    resumes = join_all(100)
    expect answers("again", resumes[0], "You're following")
    expect answers("r0", "", "resumed on another connection")
  })
}

test "clients that never sign in don't keep a player off the road" {
  with_server(() => {
    crowd_the_lobby()
    expect answers("ann", "join ann", "You're following")
  })
}

test "clients that never sign in, and keep sending empty lines, don't keep a player off the road" {
  with_server(() => {
    with_chatter(110, "\n", 12, () => {
      wait(8s)
      expect answers("bob", "join bob", " m to go | ")
    })
  })
}

test "whatever a crowd sends without signing in, players can come back together, and stay" {
  set_time_limit(120s)
  (clients, sent) = each(
    (120, ""),
    (120, " "),
    (120, "help\n"),
    (120, "resume ann\n"),
    (120, "join 7up\n"),
    (1_100, "\n"),
  )
  with_server(() => {
    resumes = join_all(20)
    for number in 10..20 { close("r{number}") }
    with_chatter(clients, sent, 10, () => {
      wait(7s)
      are_back = tasks.map(resumes[10..], line => answers("again {line}", line, "You're following"))
      expect are_back.all(is_back => is_back)
      expect tasks
        .map_index(10, number => answers("r{number}", "status", "| strength"))
        .all(is_kept => is_kept)
    })
  })
}

test "the clients who have waited longest make room, and a newer one can take its time" {
  with_server(() => {
    expect answers("first", "", "YOUR TURN IN FRONT")
    with_chatter(110, "\n", 72, () => {
      wait(8s)
      expect answers("ann", "", "YOUR TURN IN FRONT")
      wait(1m)
      expect answers("ann", "join ann", "You're following")
    })

    expect write_bytes("first", "", 1s).is_closed()
  })
}

test "two silent minutes before signing in close the connection" {
  with_server(() => {
    expect answers("ann", "", "YOUR TURN IN FRONT")
    expect listen("ann", 118s) == "" and listen("ann", 4s) == "Nothing heard from you. Goodbye.\n"
  })
}

test "with room to spare, a client who waits a minute at the greeting can still join" {
  with_server(() => {
    expect answers("ann", "", "YOUR TURN IN FRONT")
    _ = tasks.map_index(each(0, 100), number => write_bytes("idler-{number}", "help\n", 100ms))
    wait(1m)
    expect answers("ann", "join ann", "You're following")
  })
}

type Arrival = newcomer | returning | taking_over

test "a player is only turned away by 100 others, and nobody loses their seat to make room" {
  set_time_limit(120s)
  with_server(() => {
    away = join("ann")
    close("ann")
    wait(1s)
    players = each(99, 100)
    resumes = join_all(players)
    _ = tasks.map_index(players, number => ask("r{number}", "watch 0", "No more"))
    wait(2s)
    if each(false, true) { crowd_the_lobby() }

    arrival = each(Arrival.all)
    line = match arrival {
      :newcomer => "join bob"
      :returning => away
      :taking_over => resumes[0]
    }

    has_room = players < 100 or arrival is :taking_over
    reply = write_bytes("late", "{line}\n", 1s)
    expect reply.bytes().contains(if has_room { "You're following" } else { "The road is full" })
    expect reply.is_closed() == not has_room
    wait(1s)
    kept = tasks.map_index(players, number => answers("r{number}", "status", "| strength"))
    expect kept.count(is_kept => is_kept)
      == if arrival is :taking_over { players - 1 } else { players }
  })
}

// ## Resuming, and failures of the disk

test "a rider comes back following, even by taking over from a connection that's still open" {
  with_server(() => {
    resume = join("ann")
    expect answers("ann", "lane 7\nsprint", "effort 10")
    wait(3s)
    if each(false, true) { close("ann") }
    expect answers("again", resume, "You're following")
    wait(2s)
    _ = write_bytes("again", "", 10ms)
    expect answers("again", "status", "| follow 8:")
  })
}

test "a returning player is told of the broom wagon just when it collects them" {
  with_server(() => {
    resume = join("ann")
    wait(5s)
    close("ann")
    (away, lifts) = each((2s, 0), (1m, 1), (5m, 1))
    wait(away)
    if each(false, true) {
      kill()
      start([])
    }

    heard = write_bytes_until("again", "{resume}\n", 5s, _ => false).bytes().utf8_lossy()
    expect heard.contains("Welcome back") and heard.count("The broom wagon has brought") == lifts
  })
}

test "whatever fails during a sprint, strength that was shown as spent stays spent" {
  with_server(() => {
    resume = join("ann")
    expect answers("ann", "sprint", "effort 10")
    wait(3s)
    shown = strength("ann")
    expect shown < 100
    simulate(() => wait(2s))

    expect answers("again", "{resume}\n5", "Riding at effort 5.")
    wait(2s)
    expect strength("again") <= shown
  })
}

test "the race waits while the disk is full, and then carries out the orders" {
  with_server(() => {
    _ = join("ann")
    wait(2s)
    set_disk_fault(:full)
    expect answers("ann", "sprint", "effort 10")
    before = strength("ann")
    wait(10s)
    expect strength("ann") == before
    set_disk_fault(:ok)
    wait(10s)
    expect strength("ann") < before - 20
  })
}

test "a player who leaves while the race is paused doesn't ride when it goes on" {
  with_server(() => {
    resume = join("ann")
    expect answers("ann", "sprint", "effort 10")
    wait(10s)
    expect answers("ann", "0", "effort 0")
    wait(2s)
    set_disk_fault(:full)
    wait(2s)
    left_with = strength("ann")
    close("ann")
    wait(2s)
    set_disk_fault(:ok)
    wait(10s)

    expect answers("again", "{resume}\n5", "Riding at effort 5.")
    wait(2s)
    expect strength("again") == left_with
  })
}

test "a player who takes over while the race is paused doesn't ride the old connection's sprint" {
  with_server(() => {
    resume = join("ann")
    expect answers("ann", "sprint", "effort 10")
    wait(5s)
    set_disk_fault(:full)
    wait(2s)
    left_with = strength("ann")
    expect answers("again", "{resume}\n5", "Riding at effort 5.")
    wait(2s)
    set_disk_fault(:ok)
    wait(4s)
    expect strength("again") == left_with
  })
}

type Move = nothing | ease_off | take_over | come_back

test "whatever a player does during a pause, the first second after it has their latest orders" {
  with_server(() => {
    resume = join("ann")
    expect answers("ann", "watch 1\nsprint", "| effort 10:")
    set_disk_fault(:full)
    var connection = "ann", doing = "| effort 10:"
    for move in [each(Move.all), each(Move.all)] {
      wait(2s)
      if move is :ease_off {
        expect answers(connection, "3", "Riding at effort 3.")
        doing = "| effort 3:"
      } else if move is not :nothing {
        if move is :come_back {
          close(connection)
          wait(2s)
        }

        connection += "-again"
        expect answers(connection, "{resume}\nwatch 1", "every 1 s")
        doing = "| follow 8:"
      }
    }

    _ = write_bytes(connection, "", 2s)
    set_disk_fault(:ok)
    first = write_bytes_until(connection, "", 5s, reply => reply.bytes().contains(" m to go | "))
    expect first.bytes().contains(doing)
  })
}

// ## The end of a sprint

test "a late sprinter goes back to following at the line, and scores nothing" {
  with_server(() => {
    (closing, crossing) = arrive_late(each("sprint", "10"), "| effort 10:")
    expect 2_515 <= closing.meters_to_go <= 2_545
    expect crossing.text.contains("| follow 8:")
    expect answers("ann", "results", "you have 0 points and 0 wins")
  })
}

test "a late sprinter who had chosen a lane steers for shelter again" {
  with_server(() => {
    (_, crossing) = arrive_late("lane 7\npull 10", "| effort 10:")
    expect crossing.text.contains("| follow 8:") and crossing.text.contains("| lane 7,")

    // She may swing off before she finds a wheel. Only steering keeps her out of lane 7 for long.
    var sheltered_for = 0
    _ = ride_until(" 8: ", second => {
      has_steered = not second.text.contains("| lane 7,") and not second.text.contains("saving 0 ")
      sheltered_for = if has_steered { sheltered_for + 1 } else { 0 }
      sheltered_for == 10
    })
  })
}

test "the line doesn't end a late rider's other orders" {
  with_server(() => {
    (order, doing) = each(("attack", "| effort 9:"), ("follow 10", "| follow 10:"))
    (_, crossing) = arrive_late(order, doing)
    expect crossing.text.contains(doing)
  })
}

test "a sprinter who arrives in time is placed, and follows from that second" {
  with_server(() => {
    join_and_watch()
    type_at(250, "sprint")
    crossing = ride_until("| effort 10:", second => second.meters_to_go > 250)
    expect crossing.text.contains("| follow 8:")

    closing = ride_until("| follow 8:", second => second.text.contains("* Sprint 1: "))
    expect closing.text.contains("You were 8th.")
  })
}

test "a sprint that begins after the line is a new one, which lasts until the next line or a lift" {
  with_server(() => {
    _ = arrive_late("sprint", "| effort 10:")
    type_at(2_300, "sprint")
    end = ride_until("| effort 10:", second => {
      second.meters_to_go > 2_380 or second.text.contains("The broom wagon has brought you back")
    })

    expect end.text.contains("| follow 8:")
  })
}

// ## A chosen wheel

test "a player picks a wheel by name, and keeps it when another name is refused" {
  with_server(() => {
    _ = join("ann")
    wait(2s)
    _ = join("bob")
    wait(2s)
    expect answers("ann", "follow GRETA 10", "Following Greta, at up to effort 10.")
    for name in ["bob", "ann", "nobody"] {
      expect answers("ann", "follow {name}", "You can't see that rider ahead of you.")
    }

    expect answers("ann", "follow greta 11", "its number is out of range")
    wait(12s)
    line = status("ann")
    expect line.contains("| follow Greta 10:") and line.contains(", wheel 2 m")
  })
}

test "a player is told once of a wheel that leaves the road, and doesn't go back to it" {
  with_server(() => {
    resume = join("bob")
    wait(2s)
    _ = join("ann")
    wait(2s)
    expect answers("ann", "follow bob 9", "Following bob, at up to effort 9.")
    wait(each(0s, 2s))
    _ = write_bytes("bob", "quit\n", 10ms)
    expect listen("ann", 3s).count("* You've lost bob's wheel.") == 1
    expect status("ann").contains("| follow 9:")

    expect answers("again", "{resume}\nattack", "Riding at effort 9.")
    expect not listen("ann", 20s).contains("bob")
  })
}

test "a player who types the hint to chase gets back onto the wheel that they chose" {
  with_server(() => {
    join_and_watch()
    wait(2s)
    expect answers("ann", "follow FELIX 0", "| follow Felix 0:")
    warning = ride_until("| follow Felix 0:", second => second.text.contains("losing the wheel"))
    hint = warning.text.split('`').get(1) else panic("no hint")
    expect answers("ann", hint, "| follow Felix 10:")
    _ = ride_until("| follow Felix 10:", second => second.text.contains(", wheel 2 m"))
  })
}

test "resuming ends a chosen wheel" {
  with_server(() => {
    resume = join("ann")
    wait(2s)
    expect answers("ann", "watch 1\nfollow felix 9", "| follow Felix 9:")
    if each(false, true) { close("ann") }
    expect answers("again", resume, "You're following")
    wait(2s)
    expect status("again").contains("| follow 8:")
  })
}

// ## Lead-outs

const second_ask = "* You've already been granted a lead-out for this sprint."

test "a newcomer who asks for a lead-out at once is answered, each time" {
  with_server(() => {
    expect answers("ann", "join ann\nleadout", "* You can only ask for a lead-out 500 to 1,200 m")
    expect answers("ann", "leadout greta", "* You can only ask for a lead-out 500 to 1,200 m")
  })
}

test "a player who has taken turns is led out to 250 m, and then has to sprint themselves" {
  with_server(() => {
    join_and_watch()
    friend = earn_a_lead_out()
    expect answers("ann", "leadout bob", "* That isn't a computer rider within 50 m of you.")
    expect answers("ann", "leadout {friend}", "* {friend} will lead you out.")
    expect answers("ann", "look", "{friend} is leading you out.")
    _ = ride_until("", second => second.meters_to_go <= 500)
    end = ride_until("| follow {friend} 8:", second => second.meters_to_go <= 250)
    expect end.text.contains("* {friend} pulls off. Go!") and end.text.contains("| follow 8:")
  })
}

test "coming back ends a lead-out, and gives neither it nor any credit back" {
  set_time_limit(120s)
  with_server(() => {
    resume = join("ann")
    _ = write_bytes("ann", "watch 1\n", 10ms)
    friend = earn_a_lead_out()
    expect answers("ann", "leadout {friend}", "* {friend} will lead you out.")
    left_with = credit("ann", friend)
    interruption = each(Interruption.all)
    interruption.befall_ann()
    if interruption is not :second_connection { wait(3s) }
    heard = ask("again", "{resume}\nleadout piet", second_ask)
    expect heard.contains(second_ask) and not heard.contains("will lead you out")
    expect heard.contains("over, since you resumed") == (interruption is :second_connection)
    expect status("again").contains("| follow 8:") and credit("again", friend) <= left_with
    expect not ask("again", "look", "You save").contains("is leading")
  })
}

// ## A race that was saved before there were lead-outs

// The riders, as the version that saved them read them back.
const old_riders: Str = embed "old_race/riders.txt"

fn check_old_race() -> u8 {
  saved = database.open_in("data", saved_state.Options {}) catch _ { return 1 }
  with saved_state.Store = take saved {
    state = database.state()
    for line in old_riders.lines() {
      name = line.cut(' ').0
      rider = state.rider(name) else panic("{name} is missing")
      opinions = rider.reputation.map(opinion => "{opinion.turn_credit}/{opinion.sheltered_me}")
      expect line
        == "{name} {rider.body.distance} {rider.legs.strength} {rider.points} {rider.wins} "
          + opinions.join(" ")
      expect rider.orders.chosen_wheel is none
      expect state.is_key_of(name, old_key(name)) == (rider.bot is none)
    }

    expect state.race.lead_outs.granted == [] and state.race.messages == []
  }

  0
}

test "an old race loads with every name, key, strength, opinion and point, and no lead-outs" {
  with_saved(old_data, check_old_race, false, () => {
    expect scenarios.run_command("").exit_code == 0
  })
}

test "when two players ask one friend at once, one gets the lead-out, and the other can ask again" {
  with_old_race(() => {
    names = ["ann", "bob"]
    for name in names { come_back(name) }
    replies = simulate(only: [], () => {
      tasks.map(
        names,
        name => write_bytes_until(name, "leadout greta\n", 2s, _ => false).bytes().utf8_lossy(),
      )
    })

    expect replies.count(reply => reply.contains("* Greta will lead you out.")) == 1
    refused = replies.find_where(reply => reply.contains("* Greta is leading out someone else."))
      else panic("one is refused")
    expect answers(names[refused], "leadout piet", "* Piet will lead you out.")
  })
}

test "a friend whose player hangs up is free for another, even after a restart" {
  with_old_race(() => {
    come_back("ann")
    expect answers("ann", "leadout greta", "* Greta will lead you out.")
    close("ann")
    if each(false, true) {
      kill()
      start([])
    }

    come_back("bob")
    expect answers("bob", "leadout greta", "* Greta will lead you out.")
    come_back("ann")
    expect answers("ann", "leadout piet", second_ask)
  })
}

test "a player whose friend runs out of strength gets one refund, however they come back" {
  with_old_race(() => {
    come_back("ann")
    expect answers("ann", "watch 1\nleadout greta", "* Greta will lead you out.")

    // Greta tires herself by staying ahead of an attack.
    type_at(700, "attack")
    type_at(560, "follow 10")
    _ = ride_until("", second => second.meters_to_go <= 500)
    at_500_m = credit("ann", "Greta")
    end = ride_until("", second => second.text.contains("Your lead-out is over"))
    expect end.text.contains("Greta has run out of strength. You get 9 seconds of credit back.\n")
    expect credit("ann", "Greta") == at_500_m

    interruption = each(Interruption.all)
    interruption.befall_ann()
    heard = ask("again", ann_resumes, " m to go | ") + listen("again", 1s)
    expect not heard.contains("credit back") and credit("again", "Greta") == at_500_m
  })
}

// ## Coming back after a lead-out

const since_you_left = "* Your lead-out is over, since you left.\n"

test "a player who left during a lead-out is told so on resuming, unless that sprint has closed" {
  with_old_race(() => {
    ride_behind_greta(430)
    left_with = credit("ann", "Greta")
    each(Interruption.hang_up, Interruption.crash).befall_ann()
    (away, times) = each((3s, 1), (90s, 0))
    wait(away)
    heard = ask("again", ann_resumes, " m to go | ")
    expect credit("again", "Greta") <= left_with
    all = heard + listen("again", 10s)
    expect all.count(since_you_left) == times and all.count("lead-out") == times
    expect not all.contains("Follow Greta")
  })
}

test "a player who takes over from an older connection isn't told to follow the friend" {
  with_old_race(() => {
    ride_behind_greta(430)
    heard = ask("again", ann_resumes, "since you resumed")
    expect heard.contains("since you resumed") and not heard.contains("Follow Greta")
  })
}

test "however and whenever a player comes back, they hear once why the lead-out ended" {
  set_time_limit(120s)
  with_old_race(() => {
    ride_behind_greta(590)
    interruption = each(Interruption.all)
    interruption.befall_ann()

    // The old connection's last second may be still unsaved, or not yet ridden.
    set_disk_fault(each(:ok, :slow(1500ms), :full))
    wait(each(10ms, 1200ms))
    var heard = ask("again", "{ann_resumes}\nwatch 1", "every 1 s") + listen("again", 2s)
    set_disk_fault(:ok)
    heard += listen("again", 6s)
    why = if interruption is :second_connection { "resumed" } else { "left" }
    expect heard.count("lead-out") == 1 and heard.contains("lead-out is over, since you {why}.")
    expect heard.contains(" m to go | ") and not heard.lower_ascii().contains("follow greta")

    // Each connection is told of a lead-out that leaving ended.
    heard = ask("third", ann_resumes, "Welcome back") + listen("third", 4s)
    expect heard.count(since_you_left) == if interruption is :second_connection { 0 } else { 1 }
  })
}

test "a `leadout off` that's waiting out a pause comes before a new connection" {
  with_old_race(() => {
    ride_behind_greta(590)
    set_disk_fault(:full)
    expect answers("ann", "leadout off", "Calling off")
    wait(2s)

    // One who hangs up and is back within the second has left, and hears of neither.
    (interruption, times) = each((Interruption.second_connection, 1), (Interruption.hang_up, 0))
    interruption.befall_ann()
    var heard = ask("again", ann_resumes, "Welcome back") + listen("again", 2s)
    set_disk_fault(:ok)
    heard += listen("again", 4s)
    expect heard.count("lead-out") == times and heard.count("since you called it off") == times

    heard = ask("third", ann_resumes, "Welcome back") + listen("third", 4s)
    expect heard.count(since_you_left) == 1 - times
  })
}

// ## A race that was saved before there were refunds

// This is the same race a minute later. Greta is leading Ann out, 416 m from the line, and has been
// charging her. Bob has called off a lead-out from Piet.
const led_out_data = embed "old_race/led_out/"

fn check_led_out_race() -> u8 {
  saved = database.open_in("data", saved_state.Options {}) catch _ { return 1 }
  with saved_state.Store = take saved {
    race = database.state().race
    expect race.lead_outs.granted.map(one => (copy one.player, one.friend, one.ending))
      == [("ann", :greta, none), ("bob", :piet, :canceled(:called_off))]
    expect race.messages.map(message => (copy message.to, message.event)) == [
      ("ann", :answered(:agreed(:greta))),
      ("bob", :answered(:agreed(:piet))),
      ("bob", :ended(:piet, :canceled(:called_off))),
    ]
    expect race.rider("ann")?.judged_by(:greta).turn_credit == 12_800
  }

  0
}

test "a race that was saved during a lead-out loads with its lead-outs, messages and credit" {
  with_saved(led_out_data, check_led_out_race, false, () => {
    expect scenarios.run_command("").exit_code == 0
  })
}

test "a race that was saved during a lead-out carries on, and gives no credit back" {
  with_saved(led_out_data, main, true, () => {
    come_back("ann")
    heard = listen("ann", 2s)
    expect heard.contains(" m to go | ") and not heard.contains("credit back")
    expect credit("ann", "Greta") == 12
  })
}

// ## Exact answers

test "a player can give orders before her first second, but can't see the road yet" {
  with_server(() => {
    wait(100ms)
    expect replies("ann", "join ann\nlook\nfollow felix\nleft").last_items(4) == [
      "You're following the wheel ahead. Type `help` for the commands.",
      "You aren't on the road yet. Try again in a second.",
      "You can't see that rider ahead of you.",
      "Moving to lane 3.",
    ]
    wait(2s)
    expect replies("ann", "results") == ["There hasn't been a sprint yet."]
  })
}

test "the short commands are answered like the long ones" {
  with_server(() => {
    _ = join("ann")
    wait(2s)
    expect replies("ann", "p\neffort 6\na\nx\ns\nf\nlane auto") == [
      "Riding at effort 7.",
      "Riding at effort 6.",
      "Riding at effort 9.",
      "Riding at effort 10.",
      "Swinging off.",
      "Following, at up to effort 8.",
      "Steering for shelter when you follow.",
    ]
    expect replies("ann", "l")[0].starts_with("Side 1 of 4")
    expect replies("ann", "g")[0].starts_with("In the lead")
    expect replies("ann", "r") == ["There hasn't been a sprint yet."]
    expect replies("ann", "w")[0].ends_with("their view of you")
    expect replies("ann", "?")[0].starts_with("Effort goes from 0 to 10.")
  })
}

test "an interval can be up to an hour, and a line up to 256 bytes" {
  with_server(() => {
    _ = join("ann")
    expect replies("ann", "watch 3600") == ["A status line every 3600 s."]
    not_a_command = "That isn't a command, or its number is out of range. Try `help`."
    expect replies("ann", "watch 3601") == [not_a_command]
    expect replies("ann", "z".repeat(256)) == [not_a_command]
    goodbye = write_bytes("ann", "{"z".repeat(257)}\n", 1s)
    expect replies_in(goodbye) == ["That line is too long. Goodbye."] and goodbye.is_closed()
  })
}

test "a player who calls off a lead-out that she hasn't got isn't told that one is over" {
  with_server(() => {
    _ = join("ann")
    wait(each(0s, 2s))
    heard = ask("ann", "leadout off", "Calling off") + listen("ann", 10s)
    expect heard.contains("Calling off any lead-out.\n") and heard.count("lead-out") == 1
  })
}

test "an address that has tried 200 names can't try another, but can still resume" {
  with_server(() => {
    resume = join("ann")
    heard = ask("other", "join 7up\n".repeat(199) + "join bob", "too many new names")
    expect heard.count("A name is 2 to 12") == 199
    expect heard.ends_with("Your address has tried too many new names today.\n")
    expect replies("other", resume).first() == "Welcome back, ann."
  })
}

test "a client at the greeting stays while 109 newer ones wait, and is closed by the 110th" {
  with_server(() => {
    expect listen("first", 100ms).contains("YOUR TURN IN FRONT")
    _ = tasks.map_index(109, number => listen("idler-{number}", 100ms))
    meanwhile = write_bytes("first", "", 7s)
    expect meanwhile.bytes() == "" and not meanwhile.is_closed()

    (_, goodbye) = tasks.all(() => listen("last", 100ms), () => write_bytes("first", "", 2s))
    expect goodbye.bytes() == "Too many others are waiting to sign in. Goodbye.\n"
    expect goodbye.is_closed()
  })
}

test "a player who quits is told goodbye, and so is one who is riding when the server stops" {
  with_server(() => {
    since = checkpoint()
    _ = join("ann")
    _ = join("bob")
    wait(2s)
    goodbye = write_bytes("ann", "quit\n", 1s)
    expect replies_in(goodbye) == ["Goodbye. Your rider will be as you left it."]
    expect goodbye.is_closed()

    send_sigterm()
    expect replies_in(write_bytes("bob", "", 1s))
      == ["The server is stopping. Your rider is saved."]
    expect since.exit_codes() == [0]
  })
}
