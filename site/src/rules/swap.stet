// A round's trading, by Gale's method of top trading cycles.
import ./pointing { Pointing, a_ring_closes, rings_can_trade }
import ./ranking { Ranking }
import ./seats { Seat, per_seat, seat_count }

pub type Rankings = [Ranking; seat_count]

const nobody = [false; seat_count]

// This is all that an onlooker sees. The rankings behind it stay secret.
pub type Swap {
  pub readonly pointings: List<Pointing>,
  // The animal that each seat leaves with.
  pub readonly taken: [Seat; seat_count],
}
  // No two apprentices leave with the same animal.
  claim every a: Seat {
    every b: Seat { a == b or @taken[a] != @taken[b] }
  }
  // All six begin, just those outside a ring point again, and the last to point are all in rings.
  claim @pointings.size > 0 and every seat: Seat { @pointings[0].is_present[seat] }
  claim every turn in 1..@pointings.size {
    are_left_by(@pointings[turn - 1], @pointings[turn].is_present)
  }
  claim are_left_by(@pointings[@pointings.size - 1], nobody)
  // Everyone leaves in a ring, with the animal that they pointed at.
  claim every seat: Seat {
    any hands in @pointings { hands.is_in_ring(seat) }
  }
  claim every hands in @pointings { rings_traded(hands, @taken) }

// No animal is left behind.
pub fn Swap.new_owner(self, animal: Seat) -> Seat {
  claim never panics
  claim @taken[result] == animal

  @taken.find(animal) else panic("six apprentices took six different animals")
}

// This is given nothing but the rankings, so no list, score or luck can sway it.
pub fn resolve(rankings: Rankings) -> Swap {
  claim terminates
  claim never panics

  // Nobody leaves with an animal that they ranked below the one that they brought.
  claim every seat: Seat { not rankings[seat].prefers(seat, result.taken[seat]) }
  claim 1 <= result.pointings.size <= seat_count
  claim every hands in result.pointings { points_at_favorites(hands, rankings) }

  // No two apprentices go home each wishing for the other's animal.
  claim every a: Seat {
    every b: Seat { not envy_each_other(rankings, result.taken, a, b) }
  }

  // No group could all have done better by leaving the circle to trade among themselves.
  claim every breakaway: Breakaway {
    if breakaway.is_member.has(true) { not breakaway.tempts(rankings, result.taken, nobody) }
  }

  var is_present = [true; seat_count]
  var taken: [Seat; seat_count] = [0, 1, 2, 3, 4, 5]
  var pointings = List<Pointing>()
  while is_present.find(true) is some(someone) {
    decreases is_present.count_of(true)
    invariant pointings.size + is_present.count_of(true) <= seat_count
    invariant pointings.size > 0 or is_present[0]
    invariant every seat: Seat { is_present[seat] or not is_present[taken[seat]] }
    invariant every seat: Seat { not rankings[seat].prefers(seat, taken[seat]) }
    invariant every a: Seat {
      every b: Seat {
        a == b or is_present[a] or is_present[b] or taken[a] != taken[b]
      }
    }

    // Whoever has left likes their animal better than any that's still on show.
    invariant every a: Seat {
      every b: Seat {
        is_present[a] or not is_present[b] or not rankings[a].prefers(b, taken[a])
      }
    }

    invariant every a: Seat {
      every b: Seat {
        is_present[a] or is_present[b] or not envy_each_other(rankings, taken, a, b)
      }
    }

    invariant every earlier in pointings { points_at_favorites(earlier, rankings) }
    invariant every earlier in pointings { rings_traded(earlier, taken) }
    invariant every earlier in pointings {
      every seat: Seat { not (earlier.is_in_ring(seat) and is_present[seat]) }
    }

    invariant if pointings.is_empty() {
      every seat: Seat { is_present[seat] }
    } else {
      are_left_by(pointings[pointings.size - 1], is_present)
        and every seat: Seat { pointings[0].is_present[seat] }
    }

    invariant every turn in 1..pointings.size {
      are_left_by(pointings[turn - 1], pointings[turn].is_present)
    }

    invariant every seat: Seat {
      is_present[seat] or any earlier in pointings { earlier.is_in_ring(seat) }
    }

    invariant every breakaway: Breakaway {
      if breakaway.tempts(rankings, taken, is_present) {
        every seat: Seat { is_present[seat] or not breakaway.is_member[seat] }
      }
    }

    hands = point(rankings, is_present)
    proof rings_can_trade(hands)
    proof a_ring_closes(hands, someone)
    for seat in 0..seat_count {
      if hands.is_in_ring(seat) {
        taken[seat] = hands.targets[seat]
        is_present[seat] = false
      }
    }

    proof fewer_are_left(hands, is_present)
    pointings.push(hands)
  }

  Swap { pointings, taken }
}

// Everyone points at the owner of their favorite, among the animals that are still on show.
fn point(rankings: Rankings, is_present: [Bool; seat_count]) -> Pointing {
  require is_present.has(true)
  claim result.is_present == is_present
  claim points_at_favorites(result, rankings)

  Pointing {
    is_present,
    targets: per_seat(seat => if is_present[seat] {
      rankings[seat].favorite(is_present)
    } else {
      seat
    }),
  }
}

// Those who have left give no more of their rankings away.
spec fn points_at_favorites(hands: Pointing, rankings: Rankings) -> Bool {
  every seat: Seat {
    target = hands.targets[seat]
    if hands.is_present[seat] {
      hands.is_present[target] and every other: Seat {
        not (hands.is_present[other] and rankings[seat].prefers(other, target))
      }
    } else {
      target == seat
    }
  }
}

spec fn are_left_by(hands: Pointing, is_left: [Bool; seat_count]) -> Bool {
  every seat: Seat {
    is_left[seat] == (hands.is_present[seat] and not hands.is_in_ring(seat))
  }
}

spec fn rings_traded(hands: Pointing, taken: [Seat; seat_count]) -> Bool {
  every seat: Seat {
    not hands.is_in_ring(seat) or taken[seat] == hands.targets[seat]
  }
}

spec fn envy_each_other(rankings: Rankings, taken: [Seat; seat_count], a: Seat, b: Seat) -> Bool {
  rankings[a].prefers(taken[b], taken[a]) and rankings[b].prefers(taken[a], taken[b])
}

// A group of apprentices, and the animal that it offers to each of them.
data Breakaway { is_member: [Bool; seat_count], offers: [Seat; seat_count] }

// It offers only its own animals, and each member who has left likes theirs better than what they
// took.
spec fn Breakaway.tempts(
  self,
  rankings: Rankings,
  taken: [Seat; seat_count],
  is_present: [Bool; seat_count],
) -> Bool {
  every seat: Seat {
    if @is_member[seat] {
      @is_member[@offers[seat]]
        and (is_present[seat] or rankings[seat].prefers(@offers[seat], taken[seat]))
    }
  }
}

proof fn fewer_are_left(hands: Pointing, is_left: [Bool; seat_count]) {
  require are_left_by(hands, is_left)
  require any seat: Seat { hands.is_in_ring(seat) }
  claim is_left.count_of(true) < hands.is_present.count_of(true)
}
