test "everyone shares first place before the first round" {
  expect all_seats.map(seat => place_of(seat, Game(Deal(1), :novice))) == [1, 1, 1, 1, 1, 1]
}
