import ../rules/seats { all_seats }

fn nearest_seat(point: Point) -> Seat? {
  all_seats.min_by(seat => (seat_point(seat).x - point.x).hypot(seat_point(seat).y - point.y))
}

test "an arrow runs from its pointer to its target" {
  (from, to) = (all_seats[each(0..6)], all_seats[each(0..6)])
  curve = arrow_curve(from, to)
  expect nearest_seat(curve.start) == from and nearest_seat(curve.end) == to
  expect curve.start != arrow_curve(to, from).end
}

expect all_seats.all(seat => nearest_seat(card_point(seat)) == seat)
