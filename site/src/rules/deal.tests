test "a deal shows every card once, and its rumors are true" (number: DealNumber) {
  dealt = Deal(number)
  expect dealt == Deal(number)
  for animal in deck {
    expect dealt.shows.sum(show => show.count(card => card == animal)) == 1
  }

  for seat, list in dealt.lists { expect list.lacks([], dealt.rumors[seat]) }
}

expect Deal(1).shows != Deal(2).shows and Deal(1).lists != Deal(2).lists
