import fields
import ../cast { name_of }
import ../rules/seats { Seat }

// A table's row, whose other cells are worked out from the seat.
pub data SeatRow { name: Text, seat: Seat }
pub SeatRow is fields.Fields

pub fn SeatRow.new(seat: Seat) -> SeatRow { SeatRow { name: name_of(seat), seat } }
