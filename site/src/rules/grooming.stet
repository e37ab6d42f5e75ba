// Who may put a glamour on which animal, and how many the player has.
import ./animals { Animal, Glamour, Talent }
import ./deal { Deal, round_count }
import ./level { Level }
import ./rivals { bait }
import ./round { Round, household }
import ./seats { Seat, player }
import ./show { Show, as_dealt, without_glamour_of }

// How many glamours the player has for a whole game at Master.
pub const glamour_limit = 3

// The player's choice of an animal and a talent.
pub data Grooming { animal: Seat, glamour: Talent }

pub fn groom(show: Show, grooming: Grooming?) -> Show {
  claim every seat: Seat { grooming?.animal == seat or result[seat] == show[seat] }
  claim if grooming is some(chosen) {
    result[chosen.animal] == Animal {
      ..show[chosen.animal],
      glamour: Glamour { talent: chosen.glamour, maker: player },
    }
  }

  var groomed = show
  if grooming is some(chosen) {
    groomed[chosen.animal] =
      show[chosen.animal].groomed(Glamour { talent: chosen.glamour, maker: player })
  }

  groomed
}

pub fn glamours_spent(rounds: [Round]) -> Int {
  claim result
    == rounds.count(round => any seat: Seat { round.show[seat].glamour?.maker == player })

  rounds.count(round => round.has_players_glamour())
}

// There's no limit at Novice.
pub fn glamours_left(level: Level, rounds: [Round]) -> Int? {
  match level {
    :novice => none
    :master => glamour_limit - glamours_spent(rounds)
  }
}

pub fn can_groom(animal: Animal, level: Level, earlier: [Round]) -> Bool {
  animal.glamour is none and glamours_left(level, earlier) != 0
}

// A save can be edited to ask for any grooming, so the limits are kept here and not by the page.
pub fn allowed(grooming: Grooming?, level: Level, earlier: [Round], show: Show) -> Grooming? {
  claim result is none or result == grooming
  claim if grooming is some(chosen) {
    (result is none)
      == (show[chosen.animal].glamour is not none
        or (level == :master and glamours_spent(earlier) == 3))
  }

  chosen = try grooming
  if can_groom(show[chosen.animal], level, earlier) { chosen } else { none }
}

// The player has groomed at most one animal, and not one that already had a glamour.
pub spec fn is_fairly_groomed(found: Show, played: Show) -> Bool {
  without_glamour_of(player, played) == found and every a: Seat {
    every b: Seat {
      a == b or not (played[a].is_groomed_by(player) and played[b].is_groomed_by(player))
    }
  }
}

// Returns the rival who may groom in the round that follows these.
pub fn groomer(level: Level, earlier: [Round]) -> Seat? {
  if level == :master { Seat.of(earlier.size + 1) } else { none }
}

// Returns the next round's cards as the player finds them, which is after a rival's turn to groom.
pub fn opening(dealt: Deal, level: Level, earlier: [Round]) -> Show {
  require earlier.size < round_count
  claim as_dealt(result) == dealt.shows[earlier.size]

  // Only at Master, only in their turn and only on their own animal does a rival groom.
  claim every seat: Seat {
    if level == :master and seat == earlier.size + 1 {
      result[seat].glamour?.talent == bait(
        seat,
        dealt.lists[seat],
        household(earlier, seat),
        dealt.rumors,
        dealt.shows[earlier.size],
      )
    } else {
      result[seat].glamour is none
    }
  }

  claim every seat: Seat {
    result[seat].glamour is none or result[seat].glamour?.maker == seat
  }

  var cards = dealt.shows[earlier.size]
  if groomer(level, earlier) is some(rival)
      and bait(rival, dealt.lists[rival], household(earlier, rival), dealt.rumors, cards)
        is some(talent) {
    cards[rival] = cards[rival].groomed(Glamour { talent, maker: rival })
  }

  cards
}
