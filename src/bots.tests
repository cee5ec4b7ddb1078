import ./opinion { Verdict }
import ./road { Air, Offset }

const from_the_left = Air { from_ahead: 0, from_right: -500 }

// Ines is fresh, and in the first half of a lap.
const ines = Situation {
  bot: :ines,
  orders: Orders {},
  strength_percent: 100,
  seconds_owed: 0,
  board: Board { second: 0, to_scoring_line: 150_000, is_chasing: false },
}

fn rider_at(ahead: Offset, verdict: Verdict) -> Sighting {
  Sighting { ahead, lane: 4, speed: 1200, watts: 300, verdict }
}

fn view_of(others: List<Sighting>) -> View {
  View { lane: 4, speed: 1200, air: from_the_left, others }
}

test "a leader gives a friend the whole road, a stranger half, and a passenger none" {
  expect ines.decide(view_of([rider_at(-200, :friend)])).lane == 1
  expect ines.decide(view_of([rider_at(-200, :neutral)])).lane == 4

  orders = ines.decide(view_of([rider_at(-400, :passenger), rider_at(-200, :friend)]))
  expect orders == Orders { pace: :steady, effort: 8, lane: 6 }
}

test "a leader waits for a friend who has lost the wheel, and for nobody else" {
  (verdict, effort) = each((Verdict.friend, 4), (Verdict.neutral, 7), (Verdict.passenger, 8))
  expect ines.decide(view_of([rider_at(-2_000, verdict)])).effort == effort
}

test "a turn is longer with a friend on the wheel" {
  (verdict, pace) = each((Verdict.friend, pilot.Pace.steady), (Verdict.neutral, pilot.Pace.swing))
  view = View { ..view_of([rider_at(-200, verdict)]), seconds_in_front: Bot.ines.turn }
  expect ines.decide(view).pace == pace
}

test "the last rider swerves with a passenger on its wheel" {
  view = view_of([rider_at(-200, :passenger), rider_at(200, :friend)])
  later = Situation { ..ines, board: Board { ..ines.board, second: 4 } }
  expect ines.decide(view).lane == 1 and later.decide(view).lane == 7
  expect ines.decide(view_of([rider_at(-200, :neutral), rider_at(200, :friend)])).lane is none
}

test "a passenger's wheel is only followed when it leads" {
  passenger = rider_at(200, :passenger)
  expect view_of([passenger, rider_at(400, :neutral)]).wheel()?.ahead == 400
  expect view_of([Sighting { ..passenger, seconds_in_front: 1 }]).wheel()?.ahead == 200
}

test "a lazy rider skips its turn, until it's deep in debt" {
  rocco = Situation { ..ines, bot: :rocco }
  expect rocco.decide(view_of([rider_at(-200, :friend)])).pace is :swing
  expect Situation { ..rocco, seconds_owed: 25 }.decide(view_of([rider_at(200, :friend)])).pace
    is :steady
}
