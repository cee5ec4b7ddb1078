import ./bots { Bot }
import ./road { Body }

fn rider_named(name: Text) -> Rider {
  bot = Bot.all.first_where(bot => bot.title == name)
  Rider { name, bot, body: Body { distance: 0, lane: 4, speed: 0 } }
}

// Records a second in which Ann is on the road with just these riders, who each give her so much.
fn Partners.shelter_ann(edit self, givers: [(Text, Size)]) {
  riders = givers.map(giver => rider_named(giver.0)) + [rider_named("ann")]
  to_ann = List.filled_by(givers.size, from => Gift { from, joules: givers[from].1 })
  @record(riders, givers.map(_ => List<Gift>()) + [to_ann.filter(gift => gift.joules > 0)])
}

fn Partners.received_by_ann(self, partner: Str) -> Size {
  @of("ann").first_where(listed => listed.name == partner)?.account.received else 0
}

test "new partners add up, even when a player's list is full" {
  var partners = Partners()
  for number in 0..64 { partners.shelter_ann([("p{number}", 500)]) }
  for _ in 0..100 { partners.shelter_ann([("Ines", 120), ("bob", 20)]) }
  expect partners.received_by_ann("Ines") == 12_000 and partners.received_by_ann("bob") == 2_000
}

type Companion = ines | marco | bob | cy | dee
type Joules = Int where 1 <= it <= 200
type Seconds = Int where 1 <= it <= 5

test "whoever a player rides with, only a player who has left and is among the least is forgotten" (
  earlier: Joules,
  stints: List<(Map<Companion, Joules>, Seconds)>,
) {
  var partners = Partners(), ever = Map<Text, Int>(), in_one_stint = Map<Text, Int>()
  for number in 0..64 { partners.shelter_ann([("p{number}", earlier)]) }
  for (company, seconds) in stints {
    givers: List<(Text, Size)> =
      company.map((who, joules) => { (Text(Bot.from_name(who.name)?.title else who.name), joules) })

    for _ in 0..seconds { partners.shelter_ann(givers) }
    for (name, joules) in givers {
      ever.get_or_insert(name, 0) += joules * seconds
      in_one_stint[name] = joules * seconds
      expect joules * seconds <= partners.received_by_ann(name) <= ever[name]
    }

    players = partners.of("ann").filter(partner => rider_named(partner.name).bot is none)
    expect players.size <= 64 + 3
    for name, joules in ever {
      if rider_named(name).bot is not none {
        expect partners.received_by_ann(name) == joules
      } else if in_one_stint[name] > (players.get(63)?.account.received else 0) {
        expect partners.received_by_ann(name) >= in_one_stint[name]
      }
    }
  }
}

test "a full list drops its smallest partner, and leaves other players' lists alone" {
  var partners = Partners()
  partners.add("anna", "bob", Account { given: 1 }, [])
  for size in 1..=max_players { partners.add("ann", "p{size}", Account { given: size }, []) }
  partners.add("ann", "newest", Account { received: 500 }, [])

  names = partners.of("ann").map(partner => partner.name)
  expect names.size == max_players and names.first() == "newest" and names.last() == "p2"
  expect partners.of("anna") == [Partner { name: "bob", account: Account { given: 1 } }]
}
