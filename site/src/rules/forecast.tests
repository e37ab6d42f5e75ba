import ./seats { rival_seats }

fn wishing(first: [Seat]) -> Ranking {
  Ranking { order: first + all_seats.filter(seat => not first.has(seat)) }
}

fn contented_rivals() -> List<Outlook> {
  rival_seats.map(seat => Outlook { seat, rankings: [wishing([seat])] })
}

test "a hunch is the commonest favorite" {
  outlook = Outlook {
    seat: 1,
    rankings: [wishing([2]), wishing([4]), wishing([4]), wishing([4, 2])],
  }

  expect outlook.hunch() == Hunch { seat: 1, target: 4, chance: 75 }
}

test "there's no hope of an animal whose owner is sure to keep it" {
  expect odds(contented_rivals(), wishing([3, 2])) == [100, 0, 0, 0, 0, 0]
}

test "an owner who may be tempted gives odds to match" {
  var outlooks = contented_rivals()
  outlooks[2].rankings = [wishing([0]), wishing([3]), wishing([3]), wishing([3])]
  chances = odds(outlooks, wishing([3]))
  expect 20 <= chances[3] <= 30 and 70 <= chances[0] <= 80
  expect odds(outlooks, wishing([0, 3])) == [100, 0, 0, 0, 0, 0]
}
