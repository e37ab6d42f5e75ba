import random
import ./deal { Deal, DealNumber }
import ./game { Game }
import ./grooming { Grooming }
import ./helpers { named }
import ./model { Model }
import ./seats { all_seats, player, rival_seats }
import ./session { Plan, Session }

test "at first, only the rumor is certain" {
  notes = Notes(2, :herb, :novice, [])
  expect notes.suspects.size == 60
  expect Talent.all.map(talent => notes.chance_of_lacking(talent)) == [40, 40, 100, 40, 40, 40]
}

test "a talent isn't lacking under the lists that it has sealed" {
  // Four stars of Fire fill a second or a third line, but not a first.
  notes = Notes { ..Notes(2, :fire, :novice, []), animals: named(["Kettle", "Pepper"]) }
  expect notes.chance_of_lacking(:fire) == 33
}

// In the plain model, every list that fits the rumor would have pointed the same way.
fn gave_nothing_away(dealt: Deal, plans: [Plan], rival: Seat) -> Bool {
  every_list.filter(list => list.lacks([], dealt.rumors[rival])).all(list => {
    var real = Model(dealt, :novice), twin = Model(dealt, :novice)
    twin.dealt.lists[rival] = list
    plans.all(plan => twin.play(plan) == real.play(plan))
  })
}

// Bram is known to want Herb, and his own animal seems to have four stars of it.
test "a choice that any list would make rules none out" {
  plan = Plan { brushed: 1, glamour: :herb, ranking: Ranking { order: [5, 3, 1, 2, 0, 4] } }
  played = Session { number: 236067, played: [plan] }.game()
  expect rival_seats.map(
    seat => Notes(seat, played.deal.rumors[seat], :novice, played.rounds).suspects.size
  ) == [60, 41, 6, 20, 6]
  expect rival_seats.filter(seat => gave_nothing_away(played.deal, [plan], seat)) == [1]
}

test "watching narrows the suspects, and never clears the true list" (
  number: DealNumber,
  groomings: [Grooming?; 5],
) {
  var played = Game(Deal(number), :novice), rng = random.new(number), plans = List<Plan>()
  for grooming in groomings {
    ranking = Ranking { order: rng.sample(all_seats, 6) }
    played.play(grooming, ranking)
    plans.push(Plan { brushed: grooming?.animal else player, glamour: grooming?.glamour, ranking })
    for seat in rival_seats {
      suspects = Notes(seat, played.deal.rumors[seat], :novice, played.rounds).suspects
      expect suspects.has(played.deal.lists[seat])
      expect suspects.size < 60 or gave_nothing_away(played.deal, plans, seat)
    }
  }
}
