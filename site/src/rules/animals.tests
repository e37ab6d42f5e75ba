test "the deck has each gift with each other knack once, under different names" {
  expect Set.of(deck.map(animal => animal.name)).size == 30
  for gift in Talent.all {
    for knack in Talent.all {
      copies = deck.count(animal => animal.gift == gift and animal.knack == knack)
      expect copies == (if gift == knack { 0 } else { 1 })
    }
  }
}

test "grooming seems to add two stars, in a new talent or an old one" {
  kettle = deck[0]
  expect Talent.all.map(talent => kettle.stars(talent)) == [2, 1, 0, 0, 0, 0]
  expect Talent.all.map(talent => kettle.groomed(Glamour { talent: :song, maker: 0 }).stars(talent))
    == [2, 1, 0, 0, 0, 2]
  expect kettle.groomed(Glamour { talent: :fire, maker: 0 }).stars(:fire) == 4
  expect kettle.groomed(Glamour { talent: :fire, maker: 0 }).without_glamour() == kettle
}
