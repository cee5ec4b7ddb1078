with Seats = new()

test "orders that are typed in the same second add up, and are taken once" {
  seat = sit("ann") else panic("there's room")
  seat.ask(Request { pace: (:steady, 9) })
  seat.ask(Request { steering: :to(2) })
  seat.ask(Request { pace: (:steady, 6) })
  expect take_requests(0).get("ann")?.applied_to(Orders {})
    == Orders { pace: :steady, effort: 6, lane: 2 }
  expect take_requests(0).get("ann") == Request {}
  expect seat.is_current()
}

test "a connection that has been replaced can't steer the rider, or take it off the road" {
  older = sit("ann") else panic("there's room")
  newer = sit("ann") else panic("there's room")
  older.ask(Request { steering: :to(1) })
  expect not older.is_current()
  _ = take older
  expect take_requests(0).get("ann")
    == Request { pace: (:follow, 8), steering: :automatic, arrival: :from_away }

  _ = take newer
  expect take_requests(0).is_empty()
}

test "a chosen wheel goes with the last pace that's typed in a second" {
  seat = sit("ann") else panic("there's room")
  seat.ask(Request { pace: (:follow, 9), chosen_wheel: "Greta" })
  seat.ask(Request { steering: :to(2) })
  expect take_requests(0).get("ann")?.chosen_wheel == "Greta"

  seat.ask(Request { pace: (:follow, 9), chosen_wheel: "Greta" })
  seat.ask(Request { pace: (:follow, 7) })
  expect take_requests(0).get("ann") == Request { pace: (:follow, 7) }
}

test "calling off a lead-out withdraws an earlier request for one, but not a later one" {
  seat = sit("ann") else panic("there's room")
  _ = take_requests(0)
  seat.ask(Request { ask: :anyone })
  seat.ask(Request { calls_off: true })
  expect take_requests(0).get("ann") == Request { calls_off: true }

  seat.ask(Request { calls_off: true })
  seat.ask(Request { ask: :anyone })
  seat.ask(Request {})
  expect take_requests(0).get("ann") == Request { calls_off: true, ask: :anyone }
}

test "one Internet address can't take every seat, but its players can take over their own" {
  held = List.filled_by(82, number => sit("r{number}", 1))
  expect held.all(seat => seat is not none) and sit("ann", 1) is none
  expect sit("ann", 2) is not none and sit("bob") is not none and sit("r0", 1) is not none
  expect held[1] is some(seat) and seat.is_current()
}

test "a connection that takes over hasn't left, and isn't riding until a second has had its orders" {
  older = sit("ann") else panic("there's room")
  expect take_requests(7).get("ann")?.arrival == :from_away and older.is_riding_at(8)
  newer = sit("ann") else panic("there's room")
  expect not newer.is_riding_at(8)
  expect take_requests(8).get("ann")?.arrival == :taking_over
  expect not newer.is_riding_at(8) and newer.is_riding_at(9)
}
