import random
import ./animals { Glamour, deck }
import ./deal { DealNumber }
import ./seats { all_seats, seat_count }

test "five rounds share out the whole deck, however they're played" (
  number: DealNumber,
  level: Level,
  groomings: [Grooming?; 5],
) {
  var game = Game(Deal(number), level), rng = random.new(number)
  for grooming in groomings {
    expect not game.is_over()
    game.play(grooming, Ranking { order: rng.sample(all_seats, seat_count) })
  }

  expect game.is_over()
  housed = all_seats.flat_map(seat => household(game.rounds, seat))
  expect housed.sorted_by(animal => animal.name) == deck.sorted_by(animal => animal.name)
}

test "a player who ranks their own animal first keeps it, but not its glamour" (
  number: DealNumber,
) {
  var game = Game(Deal(number), :novice)
  game.play(Grooming { animal: player, glamour: :song }, Ranking { order: all_seats })
  expect household(game.rounds, player) == [game.deal.shows[0][player]]
  expect game.rounds[0].show[player].glamour == Glamour { talent: :song, maker: player }
}
