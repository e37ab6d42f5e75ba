// A household's true place, by every secret list. First place is 1, and equal scores share a place.
import ./deal { Deal }
import ./game { Game }
import ./round { Round, household }
import ./seats { Seat, all_seats, seat_count }

pub fn place_of(seat: Seat, played: Game) -> Int {
  spec points = played.deal.lists[seat].score(household(played.rounds, seat))
  claim result == 1 + households_above(points, played.deal, played.rounds)
  claim (result == 1) == every other: Seat {
    played.deal.lists[other].score(household(played.rounds, other)) <= points
  }

  claim 1 <= result <= seat_count

  own = played.score(seat)
  1 + all_seats.count(other => played.score(other) > own)
}

// Counts the households that score more than this on their own lists.
pub spec fn households_above(points: Int, dealt: Deal, rounds: [Round]) -> Int {
  all_seats.count(seat => dealt.lists[seat].score(household(rounds, seat)) > points)
}

// One household is placed ahead of another just when it scores more on its own list.
pub proof fn places_follow_scores(played: Game, a: Seat, b: Seat) {
  claim (place_of(a, played) < place_of(b, played))
    == (played.deal.lists[a].score(household(played.rounds, a))
      > played.deal.lists[b].score(household(played.rounds, b)))

  // Without these steps, the proof needs the longer search.
  fewer_are_above_more(played.score(a), played.score(b), played.deal, played.rounds)
  fewer_are_above_more(played.score(b), played.score(a), played.deal, played.rounds)
}

proof fn fewer_are_above_more(more: Int, less: Int, dealt: Deal, rounds: [Round]) {
  claim if more >= less {
    households_above(more, dealt, rounds) <= households_above(less, dealt, rounds)
  }

  claim every seat: Seat {
    if more > less and more == dealt.lists[seat].score(household(rounds, seat)) {
      households_above(more, dealt, rounds) < households_above(less, dealt, rounds)
    }
  }
}
