import ../rules/seats { all_seats, rival_seats }

fn nearest_seat(point: Point) -> Seat? {
  all_seats.min_by(seat => (seat_point(seat).x - point.x).hypot(seat_point(seat).y - point.y))
}

test "an arrow runs from its pointer to its target" {
  (from, to) = (all_seats[each(0..6)], all_seats[each(0..6)])
  curve = arrow_curve(from, to)
  expect nearest_seat(curve.start) == from and nearest_seat(curve.end) == to
  expect curve.start != arrow_curve(to, from).end
}

expect all_seats.all(seat => nearest_seat(card_point(seat)) == seat)

// The share runs from 0 at the start to 1 at the end.
fn Curve.point_at(self, share: F64) -> Point {
  middle = @leaving.toward(@arriving, share)
  early = @start.toward(@leaving, share).toward(middle, share)
  late = middle.toward(@arriving.toward(@end, share), share)
  early.toward(late, share)
}

fn Point.toward(self, other: Point, share: F64) -> Point {
  Point { x: @x + (other.x - @x) * share, y: @y + (other.y - @y) * share }
}

test "no arrow comes near a hunch's percentage, even at a phone's size" {
  curve = arrow_curve(all_seats[each(0..6)], all_seats[each(0..6)])

  // hunches.css scales it by 1.45 on a phone, and an arrow's head reaches 10 from its curve.
  (reach_x, reach_y) = (likelihood_size.x * 1.45 / 2.0, likelihood_size.y * 1.45 / 2.0)
  for rival in rival_seats {
    (joint, side) = (likelihood_joint(rival), likelihood_side(rival))
    for step in 0..=100 {
      at = curve.point_at(F64(step) / 100.0)
      expect (at.x - joint.x - side.x * reach_x).abs() > reach_x + 10.0
        or (at.y - joint.y - side.y * reach_y).abs() > reach_y + 10.0
    }
  }
}
