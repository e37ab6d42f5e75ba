// A round that has been played, and the households that rounds fill.
import ./animals { Animal }
import ./ranking { Ranking }
import ./seats { Seat, player }
import ./show { Show }
import ./swap { Swap }

// A finished round, as the player saw it. The ranking is the player's own.
pub data Round { show: Show, ranking: Ranking, swap: Swap }

// A glamour wears off on the way home.
pub fn Round.animal_for(self, seat: Seat) -> Animal { @show[@swap.taken[seat]].without_glamour() }

// A household isn't stored, so it can only ever have one animal from each round.
pub fn household(rounds: [Round], seat: Seat) -> List<Animal> {
  claim result.size == rounds.size
  claim every at, round in rounds {
    result[at] == Animal { ..round.show[round.swap.taken[seat]], glamour: none }
  }

  claim every animal in result { animal.glamour is none }

  rounds.map(round => round.animal_for(seat))
}

pub fn Round.has_players_glamour(self) -> Bool {
  claim result == any seat: Seat { @show[seat].glamour?.maker == player }

  @show.any(animal => animal.is_groomed_by(player))
}
