test "a deal shows every card once, and its rumors are true" (number: DealNumber) {
  dealt = Deal(number)
  expect dealt == Deal(number)
  for animal in deck {
    expect dealt.shows.sum(show => show.count(card => card == animal)) == 1
  }

  for seat, list in dealt.lists { expect list.lacks([], dealt.rumors[seat]) }
}

expect Deal(1).shows != Deal(2).shows and Deal(1).lists != Deal(2).lists

// A save or a friend has only the number. Reordering the deck, the lists or the draws would change
// their game.
test "a number keeps its deal" {
  dealt = Deal(1)
  expect dealt.shows.map(show => show.map(animal => animal.name).join(" ")) == [
    "Drizzle Pearl Omen Thistle Barley Squall",
    "Neap Dusk Adagio Flint Lullaby Echo",
    "Nettle Rumble Flicker Sorrel Mallow Reed",
    "Wick Vesper Cinder Tango Bubble Kettle",
    "Bellows Shanty Simmer Cress Pepper Puddle",
  ]
  expect dealt.lists.map(list => "{list.first.name} {list.second.name} {list.third.name}") == [
    "fire tide moon", "song tide herb", "herb moon song", "herb tide song", "moon song tide",
    "tide moon fire",
  ]
  expect dealt.rumors == [:fire, :herb, :moon, :tide, :moon, :tide]
}
