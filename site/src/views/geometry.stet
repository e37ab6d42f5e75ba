// Where things stand in the drawing of the circle, whose middle is the origin.
import math { tau }
import ../rules/seats { Seat, seat_count }

pub const circle_radius = 204.0
const card_distance = 104.0

pub data Point { x: F64, y: F64 }

// The player is at the bottom left.
pub fn seat_point(seat: Seat) -> Point {
  angle = tau * (F64(seat) + 2.0) / F64(seat_count)
  Point { x: (circle_radius * angle.cos()).round(), y: (circle_radius * angle.sin()).round() }
}

// A card lies beside its holder, on the outside, which leaves the middle free for arrows.
pub fn card_point(holder: Seat) -> Point {
  at = seat_point(holder)
  Point { x: if at.x < 0.0 { at.x - card_distance } else { at.x + card_distance }, y: at.y }
}

pub const name_size = Point { x: 68.0, y: 24.0 }
pub const likelihood_size = Point { x: 42.0, y: 22.0 }

// Returns the middle of a name's tag, which goes on the side that's away from the arrows.
pub fn name_point(seat: Seat) -> Point {
  at = seat_point(seat)
  Point { x: at.x, y: at.y + (if at.y < 0.0 { -62.0 } else { 43.0 }) }
}

// Returns the way from a name to its hunch's percentage, which is a side with no card or arrow.
pub fn likelihood_side(seat: Seat) -> Point {
  at = seat_point(seat)
  if at.y == 0.0 { return Point { x: 0.0, y: 1.0 } }
  Point { x: if at.x < 0.0 { 1.0 } else { -1.0 }, y: 0.0 }
}

// Returns where the name and the percentage meet.
pub fn likelihood_joint(seat: Seat) -> Point {
  (at, side) = (name_point(seat), likelihood_side(seat))
  Point { x: at.x + side.x * name_size.x / 2.0, y: at.y + side.y * name_size.y / 2.0 }
}

// A cubic curve, with its two control points.
pub data Curve { start: Point, leaving: Point, arriving: Point, end: Point }

// How far an arrow turns from the middle as it sets out, in degrees, and how far it carries on that
// way, by the number of seats that it goes clockwise. The first row is a loop.
table course(steps: Int) -> (F64, F64) {
  0    => (-12.0, 120.0)
  1    => (-35.0, 85.0)
  2    => (-18.0, 130.0)
  3    => (0.0, 150.0)
  4    => (18.0, 130.0)
  else => (35.0, 85.0)
}

pub fn arrow_curve(from: Seat, to: Seat) -> Curve {
  (turn, reach) = course((to - from).floor_mod(seat_count))

  // Every arrow keeps to its left, so that two apprentices can point at each other.
  bearing = turn - 8.0
  Curve {
    start: inward(from, bearing, 58.0),
    leaving: inward(from, bearing, reach),
    arriving: inward(to, -bearing, reach),
    end: inward(to, -bearing, 54.0),
  }
}

// Returns the direction in which the curve ends, in degrees.
pub fn Curve.heading(self) -> F64 {
  (@end.y - @arriving.y).atan2(@end.x - @arriving.x) * 360.0 / tau
}

// Walks from a seat, turned this many degrees clockwise from facing the middle.
fn inward(seat: Seat, degrees: F64, distance: F64) -> Point {
  at = seat_point(seat)
  angle = (-at.y).atan2(-at.x) + degrees * tau / 360.0
  Point { x: (at.x + distance * angle.cos()).round(), y: (at.y + distance * angle.sin()).round() }
}
