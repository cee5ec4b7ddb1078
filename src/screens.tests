import ./road { Body, Lane, Wind }
import ./seats { Request }

fn rider_at(name: Text, distance: Size, lane: Lane) -> Rider {
  Rider { name, body: Body { distance, lane, speed: 1200 } }
}

// Ann is in an echelon, between a lone leader and a straggler.
fn sample() -> Race {
  ann = Rider { ..rider_at("ann", 20_000, 2), watts: 240, shelter: 130 }
  ines = Rider { ..rider_at("Ines", 20_200, 1), bot: :ines, watts: 380, seconds_in_front: 5 }
  riders = [ann, ines, rider_at("bob", 32_200, 4), rider_at("cy", 14_000, 4)]
  Race { wind: Wind { from: :w, speed: 500 }, riders }
}

expect [1, 2, 3, 4, 11, 12, 21, 112].map(place => ordinal(place)).join(" ")
  == "1st 2nd 3rd 4th 11th 12th 21st 112th"

test "the status line has strength, shelter and gaps" {
  race = sample()
  expect status(race, race.riders[0])
    == "2200 m to go | 43 km/h | strength 100% | follow 8: 240 W, saving 130"
      + " | lane 2, wind from left | 2nd of 2, wheel 2 m, group ahead 120 m, behind 60 m\n"
}

test "the status line names a chosen wheel, and has the gap to it" {
  var race = sample()
  race.riders.push(rider_at("Greta", 20_800, 1))
  race.riders[0].orders.chosen_wheel = "Greta"
  line = status(race, race.riders[0])
  expect line.contains("| follow Greta 8: 240 W") and line.contains(", wheel 8 m,")
}

test "the picture of the road shows who is near, and which lanes have shelter" {
  var race = sample()
  race.riders[0].body.lane = 4
  expect look(race, race.riders[0]) == """
    Side 1 of 4, wind from left. In 400 m, tailwind. The wind is 18 km/h from the west.
    +2 m  | o . . . . . . |  Ines  100%  in front
          | + # + @ . . . |  you   100%
    lane    1 2 3 4 5 6 7
    You save 0% of the drag. Beside you, # is good shelter and + is some.

    """
}

test "the picture of the road says who is leading out whom, to those who can see either" {
  var race = sample()
  for edit rider in race.riders { rider.body.distance += 130_000 }
  race.riders[0].reputation[Int(Bot.ines)] = Opinion { turn_credit: 10_000, sheltered_me: 1_500 }
  race.riders.push(rider_at("di", 155_200, 4))
  race.hear(Map.of_pairs([("ann", Request { ask: :anyone })]))
  expect look(race, race.riders[0]).contains("\nInes is leading you out.\n")
  expect look(race, race.riders[4]).contains("\nInes is leading ann out.\n")
  expect not look(race, race.riders[2]).contains("leading")

  race.hear(Map.of_pairs([("ann", Request { calls_off: true })]))
  expect not look(race, race.riders[0]).contains("leading")
}

test "the gaps are measured from the leader" {
  race = sample()
  expect gaps(race, race.riders[0]) == """
    In the lead (43 km/h): bob
    At 120 m, 10 s (43 km/h): Ines, you
    At 182 m, 16 s (43 km/h): cy

    """
}

test "the results have the last sprint, and standings in which ties share a place" {
  var race = sample()
  race.riders[0].points = 17
  race.riders[0].wins = 1
  race.results = [
    Sprint { number: 1, line: road.lap, finishers: ["ann", "Ines"] },
    Sprint { number: 2, line: 2 * road.lap, finishers: ["Ines", "ann", "bob"] },
  ]
  expect results(race, race.riders[0]) == """
    Sprint 2: Ines +10, you +7, bob +5. You were 2nd.
    Points over the last 2 sprints:
       1st  you   17
       1st  Ines  17
       3rd  bob    5
    In all, you have 17 points and 1 win.

    """
}

test "the account has each partner, each computer rider's view, and the totals" {
  var ann = Rider { ..rider_at("ann", 0, 4), account: Account { given: 1_500, received: 9_000 } }
  ann.reputation[Int(Bot.ines)] = Opinion { turn_credit: -16_000 }
  lines = account(ann, [
    Partner { name: "Ines", account: Account { given: 0, received: 8_000 } },
    Partner { name: "bob", account: Account { given: 1_200, received: 1_000 } },
  ])
    .lines()
    .map(line => line.words().list().join(" "))
  expect lines[1] == "Ines 0.0 kJ 8.0 kJ passenger: you owe 16 s in front"
  expect lines[2] == "Marco 0.0 kJ 0.0 kJ has nothing to go on"
  expect lines[13..] == ["bob 1.2 kJ 1.0 kJ", "Not listed 0.3 kJ 0.0 kJ", "Total 1.5 kJ 9.0 kJ"]
}

test "the account lists the largest 64 players, and the rest together" {
  ann = Rider { ..rider_at("ann", 0, 4), account: Account { given: 70_000 } }
  partners = List.filled_by(70, at => Partner { name: "p{at}", account: Account { given: 1_000 } })
  lines = account(ann, partners).lines().map(line => line.words().list().join(" "))
  expect lines.last_items(3)
    == ["p63 1.0 kJ 0.0 kJ", "Not listed 6.0 kJ 0.0 kJ", "Total 70.0 kJ 0.0 kJ"]
}
