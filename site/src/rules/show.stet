// The cards on show, with their glamours or without.
import ./animals { Animal }
import ./seats { Seat, per_seat, seat_count }

// The six animals of a round, by the seat that brought each.
pub type Show = [Animal; seat_count]

pub fn as_dealt(show: Show) -> Show {
  claim every seat: Seat { result[seat] == Animal { ..show[seat], glamour: none } }

  per_seat(seat => show[seat].without_glamour())
}

pub fn without_glamour_of(maker: Seat, show: Show) -> Show {
  claim every seat: Seat {
    result[seat]
      == if show[seat].glamour?.maker == maker {
        Animal { ..show[seat], glamour: none }
      } else {
        show[seat]
      }
  }

  per_seat(seat => if show[seat].is_groomed_by(maker) {
    show[seat].without_glamour()
  } else {
    show[seat]
  })
}
