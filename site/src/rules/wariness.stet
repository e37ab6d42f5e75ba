// Which glamours fool a rival. At Master, one who has been fooled once is wary of them all.
import ./animals { Animal }
import ./level { Level }
import ./needs { Needs }
import ./ranking { Ranking }
import ./rivals { rank_by_need }
import ./round { Round, household }
import ./seats { Seat, player }
import ./show { Show, as_dealt, without_glamour_of }

// True once a rival has left one of these rounds with an animal wearing someone else's glamour.
pub fn is_wary(seat: Seat, level: Level, rounds: [Round]) -> Bool {
  claim result
    == (level == :master and seat != player and any round in rounds {
      round.show[round.swap.taken[seat]].glamour is some(glamour) and glamour.maker != seat
    })

  level == :master and seat != player and rounds.any(round => was_fooled(seat, round))
}

fn was_fooled(seat: Seat, round: Round) -> Bool {
  animal = round.show[round.swap.taken[seat]]
  animal.glamour is not none and not animal.is_groomed_by(seat)
}

// Returns the cards as they seem to a rival. Nobody is fooled by their own glamour.
pub fn seen_by(rival: Seat, is_rival_wary: Bool, show: Show) -> Show {
  claim every seat: Seat {
    is_fooled = not is_rival_wary and show[seat].glamour?.maker != rival
    result[seat]
      == Animal { ..show[seat], glamour: if is_fooled { show[seat].glamour } else { none } }
  }

  if is_rival_wary { as_dealt(show) } else { without_glamour_of(rival, show) }
}

// How a rival with this list would rank, in the round that follows these.
pub fn rank_as_seen(
  rival: Seat,
  list: Needs,
  level: Level,
  earlier: [Round],
  show: Show,
) -> Ranking {
  seeming = seen_by(rival, is_wary(rival, level, earlier), show)
  rank_by_need(rival, list, household(earlier, rival), seeming)
}
