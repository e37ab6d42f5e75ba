import random
import ./deal { Deal, DealNumber }
import ./game { Game, Grooming }
import ./helpers { named }
import ./seats { all_seats, rival_seats }

expect [percent(0, 7), percent(1, 400), percent(2, 3), percent(399, 400), percent(7, 7)]
  == [0, 1, 67, 99, 100]

test "at first, only the rumor is certain" {
  notes = Notes(2, :herb, [])
  expect notes.suspects.size == 60
  expect Talent.all.map(talent => notes.chance_of_lacking(talent)) == [40, 40, 100, 40, 40, 40]
}

test "a talent isn't lacking under the lists that it has sealed" {
  // Four stars of Fire fill a second or a third line, but not a first.
  notes = Notes { ..Notes(2, :fire, []), animals: named(["Kettle", "Pepper"]) }
  expect notes.chance_of_lacking(:fire) == 33
}

test "watching narrows the suspects, and never clears the true list" (
  number: DealNumber,
  groomings: [Grooming?; 5],
) {
  var played = Game(Deal(number)), rng = random.new(number)
  for grooming in groomings {
    played.play(grooming, Ranking { order: rng.sample(all_seats, 6) })
    for seat in rival_seats {
      suspects = Notes(seat, played.deal.rumors[seat], played.rounds).suspects
      expect suspects.has(played.deal.lists[seat]) and suspects.size < 60
    }
  }
}
