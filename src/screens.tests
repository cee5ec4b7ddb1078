import ./road { Body, Lane, Wind }

fn rider_at(name: Text, distance: Size, lane: Lane) -> Rider {
  Rider { name, body: Body { distance, lane, speed: 1200 } }
}

// Ann is in an echelon, between a lone leader and a straggler.
fn sample() -> Race {
  ann = Rider { ..rider_at("ann", 20_000, 2), watts: 240, shelter: 130 }
  ines = Rider { ..rider_at("Ines", 20_200, 1), bot: :ines, watts: 380, seconds_in_front: 5 }
  riders = [ann, ines, rider_at("bob", 32_200, 4), rider_at("cy", 14_000, 4)]
  Race { wind: Wind { from: :w, speed: 500 }, riders }
}

expect [1, 2, 3, 4, 11, 12, 21, 112].map(place => ordinal(place)).join(" ")
  == "1st 2nd 3rd 4th 11th 12th 21st 112th"

test "the status line has strength, shelter and gaps" {
  race = sample()
  expect status(race, race.riders[0])
    == "2200 m to go | 43 km/h | strength 100% | follow 8: 240 W, saving 130"
      + " | lane 2, wind from left | 2nd of 2, wheel 2 m, group ahead 120 m, behind 60 m\n"
}
