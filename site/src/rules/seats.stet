// The six seats round the circle. An animal on show goes by the seat of whoever brought it.

pub const seat_count = 6

// Seats are numbered clockwise, starting with the player's.
pub type Seat = Int where 0 <= it < seat_count

pub const player: Seat = 0
pub const all_seats: List<Seat> = [0, 1, 2, 3, 4, 5]
pub const rival_seats: List<Seat> = [1, 2, 3, 4, 5]

pub fn per_seat<T>(make: fn(Seat) -> T) -> [T; seat_count] {
  [make(0), make(1), make(2), make(3), make(4), make(5)]
}
