// How an apprentice ranks the animals on show, and how a rival grooms.
import ./animals { Animal, Talent }
import ./needs { Needs }
import ./ranking { Ranking }
import ./seats { Seat, all_seats, seat_count }
import ./show { Show }

// Ranks by the points that each animal would add to this household, and sees nobody else's.
// A tie goes to the nearest animal clockwise, so an apprentice's own comes last of its equals.
pub fn rank_by_need(seat: Seat, needs: Needs, household: [Animal], show: Show) -> Ranking {
  claim every a: Seat {
    every b: Seat {
      if needs.gain(household, show[a]) > needs.gain(household, show[b]) { result.prefers(a, b) }
    }
  }

  claim every near in 1..=seat_count {
    every far in near + 1..=seat_count {
      (a, b) = ((seat + near) % seat_count, (seat + far) % seat_count)
      if needs.gain(household, show[a]) == needs.gain(household, show[b]) { result.prefers(a, b) }
    }
  }

  Ranking {
    order: all_seats.sorted_by(
      other => (-needs.gain(household, show[other]), steps_clockwise(seat, other))
    ),
  }
}

// Returns the talent that a rival would give their own animal, to tempt the owner of their
// favorite.
pub fn bait(
  seat: Seat,
  needs: Needs,
  household: [Animal],
  rumors: [Talent; seat_count],
  cards: Show,
) -> Talent? {
  spec wishes = rank_by_need(seat, needs, household, cards)
  claim any owner: Seat {
    wishes.position(owner) == 0
      and result == (if owner == seat { none } else { some(rumors[owner]) })
  }

  favorite = rank_by_need(seat, needs, household, cards).order[0]
  if favorite == seat { none } else { rumors[favorite] }
}

fn steps_clockwise(from: Seat, to: Seat) -> Int {
  if to > from { to - from } else { to - from + seat_count }
}
