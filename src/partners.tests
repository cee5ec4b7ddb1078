import ./bots { Bot }
import ./road { Body }

fn rider_named(name: Text) -> Rider {
  bot = Bot.all.first_where(bot => bot.title == name)
  Rider { name, bot, body: Body { distance: 0, lane: 4, speed: 0 } }
}

// Records a second in which Ann is on the road with just these riders, who each give her so much.
fn Partners.shelter_ann(edit self, givers: [(Text, Size)]) {
  riders = givers.map(giver => rider_named(giver.0)) + [rider_named("ann")]
  to_ann = List.filled_by(givers.size, from => Gift { from, joules: givers[from].1 })
  @record(riders, givers.map(_ => List<Gift>()) + [to_ann.filter(gift => gift.joules > 0)])
}

fn Partners.received_by_ann(self, partner: Str) -> Size {
  @of("ann").first_where(listed => listed.name == partner)?.account.received else 0
}

test "new partners add up, even when a player's list is full" {
  var partners = Partners()
  for number in 0..64 { partners.shelter_ann([("p{number}", 500)]) }
  for _ in 0..100 { partners.shelter_ann([("Ines", 120), ("bob", 20)]) }
  expect partners.received_by_ann("Ines") == 12_000 and partners.received_by_ann("bob") == 2_000
}

test "a full list drops its smallest partner, and leaves other players' lists alone" {
  var partners = Partners()
  partners.add("anna", "bob", Account { given: 1 })
  for size in 1..=max_partners { partners.add("ann", "p{size}", Account { given: size }) }
  partners.add("ann", "newest", Account { received: 500 })

  names = partners.of("ann").map(partner => partner.name)
  expect names.size == max_partners and names.first() == "newest" and names.last() == "p2"
  expect partners.of("anna") == [Partner { name: "bob", account: Account { given: 1 } }]
}
