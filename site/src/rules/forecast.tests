import random
import ./helpers { wishing }
import ./seats { rival_seats }
import ./swap { Rankings, resolve }

fn contented_rivals() -> List<Outlook> {
  rival_seats.map(seat => Outlook { seat, rankings: [wishing([seat])] })
}

test "a hunch is the commonest favorite" {
  outlook = Outlook {
    seat: 1,
    rankings: [wishing([2]), wishing([4]), wishing([4]), wishing([4, 2])],
  }

  expect outlook.hunch() == Hunch { seat: 1, target: 4, chance: 75 }
}

test "there's no hope of an animal whose owner is sure to keep it" {
  expect odds(contented_rivals(), wishing([3, 2])) == [100, 0, 0, 0, 0, 0]
}

test "an owner who may be tempted gives odds to match" {
  var outlooks = contented_rivals()
  outlooks[2].rankings = [wishing([0]), wishing([3]), wishing([3]), wishing([3])]
  expect odds(outlooks, wishing([3])) == [75, 0, 0, 25, 0, 0]
  expect odds(outlooks, wishing([0, 3])) == [100, 0, 0, 0, 0, 0]
}

test "the odds are those of resolving every way that the rivals might rank" (seed: u32) {
  var rng = random.new(seed)
  mine = Ranking { order: rng.sample(all_seats, 6) }
  outlooks = rival_seats.map(seat => Outlook {
    seat,
    rankings: List.filled_by(rng.between(1, 4), _ => Ranking { order: rng.sample(all_seats, 6) }),
  })

  var cases: List<Rankings> = [per_seat(_ => mine)]
  for outlook in outlooks {
    cases = cases.flat_map(
      others => outlook.rankings.map(ranking => per_seat(seat => if seat == outlook.seat {
        ranking
      } else {
        others[seat]
      }))
    )
  }

  prizes = cases.map(rankings => resolve(rankings).taken[player])
  expect odds(outlooks, mine)
    == all_seats.map(animal => percent(prizes.count(prize => prize == animal), prizes.size))
}
