import ./seats { per_seat }

// Sends away whoever nobody points at, over and over, which leaves just the rings.
fn left_after_peeling(targets: [Seat; seat_count]) -> List<Seat> {
  var left = copy all_seats
  for _ in all_seats {
    left = left.filter(seat => left.any(other => targets[other] == seat))
  }

  left
}

test "in all 46,656 ways that six can point, each ring is listed once and in order" {
  for way in 0..seat_count.pow(seat_count) {
    targets: [Seat; seat_count] =
      per_seat(seat => all_seats[way / seat_count.pow(seat) % seat_count])
    rings = Pointing { is_present: [true; seat_count], targets }.rings()
    expect rings.flat_map(ring => ring).sorted() == left_after_peeling(targets)
    for ring in rings {
      expect ring.first() == ring.min()
      for at, seat in ring { expect targets[seat] == ring[(at + 1) % ring.size] }
    }
  }
}

test "those who have left are in no ring, wherever they pointed" {
  hands = Pointing {
    is_present: [false, false, false, true, true, true],
    targets: [1, 0, 2, 4, 5, 4],
  }

  expect hands.rings() == [[4, 5]]
}
