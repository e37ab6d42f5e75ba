// One show of hands: who is pointing at whom, and which of them have closed a ring.
import ./seats { Seat, all_seats, seat_count }

// Someone who has left the circle isn't pointing, so a swap gives them their own seat as a target.
pub data Pointing { is_present: [Bool; seat_count], targets: [Seat; seat_count] }

// Where you get to by following this many fingers from a seat.
pub spec fn Pointing.follow(self, seat: Seat, steps: Int) -> Seat {
  if steps <= 0 { seat } else { @targets[@follow(seat, steps - 1)] }
}

// Pointing at yourself is a ring of one. The six steps are written out, so that the prover can try
// every case.
pub fn Pointing.is_in_ring(self, seat: Seat) -> Bool {
  // The fingers lead back to this seat, after any number of steps.
  claim result
    == (@is_present[seat] and any steps: Int { steps > 0 and @follow(seat, steps) == seat })

  prove every steps: Int {
    if steps > 0 { @is_within_six(seat, @follow(seat, steps)) }
  } by {
    six_steps_reach_all(self, seat, steps)
  }

  // These show the prover that the six steps below are `follow`'s first six.
  prove @follow(seat, 1) == @targets[seat]
  prove @follow(seat, 6) == @targets[@follow(seat, 5)]

  first = @targets[seat]
  second = @targets[first]
  third = @targets[second]
  fourth = @targets[third]
  fifth = @targets[fourth]
  sixth = @targets[fifth]
  @is_present[seat]
    and (seat == first
      or seat == second
      or seat == third
      or seat == fourth
      or seat == fifth
      or seat == sixth)
}

// Returns each ring in the order of its pointing, starting from its lowest seat.
pub fn Pointing.rings(self) -> List<List<Seat>> {
  var rings = List<List<Seat>>()
  for start in all_seats {
    if not @is_in_ring(start) or rings.any(ring => ring.has(start)) { continue }

    var ring: List<Seat> = [start], next = @targets[start]
    while next != start {
      ring.push(next)
      next = @targets[next]
    }

    rings.push(ring)
  }

  rings
}

// A ring is made of its own members, each pointed at by just one of them, so it can trade.
pub proof fn rings_can_trade(pointing: Pointing) {
  require every seat: Seat {
    if pointing.is_present[seat] { pointing.is_present[pointing.targets[seat]] }
  }

  claim every seat: Seat {
    if pointing.is_in_ring(seat) { pointing.is_in_ring(pointing.targets[seat]) }
  }

  claim every a: Seat {
    every b: Seat {
      if a != b and pointing.is_in_ring(a) and pointing.is_in_ring(b) {
        pointing.targets[a] != pointing.targets[b]
      }
    }
  }
}

// There are only six seats, so five steps from anyone have to end in a ring.
pub proof fn a_ring_closes(pointing: Pointing, start: Seat) {
  require every seat: Seat {
    if pointing.is_present[seat] { pointing.is_present[pointing.targets[seat]] }
  }

  require pointing.is_present[start]
  claim any seat: Seat { pointing.is_in_ring(seat) }

  next = pointing.targets
  prove pointing.is_in_ring(next[next[next[next[next[start]]]]])
}

spec fn Pointing.is_within_six(self, from: Seat, to: Seat) -> Bool {
  next = @targets
  third = next[next[next[from]]]
  to == next[from]
    or to == next[next[from]]
    or to == third
    or to == next[third]
    or to == next[next[third]]
    or to == next[next[next[third]]]
}

// A walk among six seats has begun to repeat itself by its seventh step.
proof fn six_steps_reach_all(pointing: Pointing, seat: Seat, steps: Int) {
  require steps > 0
  claim pointing.is_within_six(seat, pointing.follow(seat, steps))

  if steps > 1 { six_steps_reach_all(pointing, seat, steps - 1) }
}
