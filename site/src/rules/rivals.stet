// How an apprentice ranks the animals on show.
import ./animals { Animal }
import ./needs { Needs }
import ./ranking { Ranking }
import ./seats { Seat, all_seats, seat_count }

// The six animals of a round, by the seat that brought each.
pub type Show = [Animal; seat_count]

// Ranks by the points that each animal would add to this household, and sees nobody else's.
// A tie goes to the nearest animal clockwise, so an apprentice's own comes last of its equals.
pub fn rank_by_need(seat: Seat, needs: Needs, household: [Animal], show: Show) -> Ranking {
  claim every a: Seat {
    every b: Seat {
      if needs.gain(household, show[a]) > needs.gain(household, show[b]) { result.prefers(a, b) }
    }
  }

  claim every near in 1..=seat_count {
    every far in near + 1..=seat_count {
      (a, b) = ((seat + near) % seat_count, (seat + far) % seat_count)
      if needs.gain(household, show[a]) == needs.gain(household, show[b]) { result.prefers(a, b) }
    }
  }

  Ranking {
    order: all_seats.sorted_by(
      other => (-needs.gain(household, show[other]), steps_clockwise(seat, other))
    ),
  }
}

fn steps_clockwise(from: Seat, to: Seat) -> Int {
  if to > from { to - from } else { to - from + seat_count }
}
