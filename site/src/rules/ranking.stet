import ./seats { Seat, all_seats, seat_count }

// One apprentice's order of the six animals on show, with the favorite first.
pub data Ranking { order: List<Seat> } where is_complete(order)

pub fn is_complete(order: [Seat]) -> Bool {
  order.size == seat_count and all_seats.all(seat => order.has(seat))
}

// The favorite's position is 0.
pub fn Ranking.position(self, animal: Seat) -> Int {
  claim 0 <= result < seat_count and @order[result] == animal

  @order.find(animal) else panic("a ranking has every animal")
}

pub fn Ranking.prefers(self, animal: Seat, other: Seat) -> Bool {
  claim every i in 0..seat_count {
    every j in 0..seat_count {
      if @order[i] == animal and @order[j] == other { result == (i < j) }
    }
  }

  // Six animals fill all six positions, so none of them is listed twice.
  prove every i in 0..seat_count {
    i == @position(0)
      or i == @position(1)
      or i == @position(2)
      or i == @position(3)
      or i == @position(4)
      or i == @position(5)
  }

  @position(animal) < @position(other)
}

// Returns the best of the animals that are still in the circle.
pub fn Ranking.favorite(self, is_present: [Bool; seat_count]) -> Seat {
  require is_present.has(true)
  claim is_present[result]
  claim every other: Seat {
    if is_present[other] { not @prefers(other, result) }
  }

  @order.first_where(animal => is_present[animal]) else panic("a ranking has every animal")
}
