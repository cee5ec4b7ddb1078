test "a full list drops its smallest partner, and leaves other players' lists alone" {
  var partners = Partners()
  partners.add("anna", "bob", Account { given: 1 })
  for size in 1..=max_partners { partners.add("ann", "p{size}", Account { given: size }) }
  partners.add("ann", "newest", Account { received: 500 })

  names = partners.of("ann").map(partner => partner.name)
  expect names.size == max_partners and names.first() == "newest" and names.last() == "p2"
  expect partners.of("anna") == [Partner { name: "bob", account: Account { given: 1 } }]
}
