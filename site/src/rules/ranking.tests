expect is_complete([3, 1, 5, 0, 2, 4])
expect not is_complete([3, 1, 5, 0, 2])
expect not is_complete([3, 1, 5, 0, 2, 2])
expect not is_complete([3, 1, 5, 0, 2, 4, 4])

test "the favorite is the best animal that hasn't left" {
  ranking = Ranking { order: [3, 1, 5, 0, 2, 4] }
  expect ranking.favorite([true; 6]) == 3
  expect ranking.favorite([true, false, true, false, true, true]) == 5
  expect ranking.favorite([false, false, false, false, true, false]) == 4
}

test "an animal is preferred only to those after it" {
  ranking = Ranking { order: [3, 1, 5, 0, 2, 4] }
  expect all_seats.filter(other => ranking.prefers(5, other)) == [0, 2, 4]
}
