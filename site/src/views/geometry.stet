// Where things stand in the drawing of the circle, whose middle is the origin.
import math { tau }
import ../rules/seats { Seat, seat_count }

pub const circle_radius = 204.0
const card_distance = 104.0

pub data Point { x: F64, y: F64 }

// The player is at the bottom left.
pub fn seat_point(seat: Seat) -> Point {
  angle = tau * (F64(seat) + 2.0) / F64(seat_count)
  Point { x: (circle_radius * angle.cos()).round(), y: (circle_radius * angle.sin()).round() }
}

// A card lies beside its holder, on the outside, which leaves the middle free for arrows.
pub fn card_point(holder: Seat) -> Point {
  at = seat_point(holder)
  Point { x: if at.x < 0.0 { at.x - card_distance } else { at.x + card_distance }, y: at.y }
}

// A cubic curve, with its two control points.
pub data Curve { start: Point, leaving: Point, arriving: Point, end: Point }

// How far an arrow turns from the middle as it sets out, in degrees, and how far it carries on that
// way, by the number of seats that it goes clockwise. The first row is a loop.
table course(steps: Int) -> (F64, F64) {
  0    => (-12.0, 120.0)
  1    => (-35.0, 85.0)
  2    => (-18.0, 130.0)
  3    => (0.0, 150.0)
  4    => (18.0, 130.0)
  else => (35.0, 85.0)
}

pub fn arrow_curve(from: Seat, to: Seat) -> Curve {
  (turn, reach) = course((to - from).floor_mod(seat_count))

  // Every arrow keeps to its left, so that two apprentices can point at each other.
  bearing = turn - 8.0
  Curve {
    start: inward(from, bearing, 58.0),
    leaving: inward(from, bearing, reach),
    arriving: inward(to, -bearing, reach),
    end: inward(to, -bearing, 54.0),
  }
}

// The share runs from 0 at the start to 1 at the end.
pub fn Curve.point_at(self, share: F64) -> Point {
  middle = @leaving.toward(@arriving, share)
  early = @start.toward(@leaving, share).toward(middle, share)
  late = middle.toward(@arriving.toward(@end, share), share)
  early.toward(late, share)
}

fn Point.toward(self, other: Point, share: F64) -> Point {
  Point { x: @x + (other.x - @x) * share, y: @y + (other.y - @y) * share }
}

// Returns the direction in which the curve ends, in degrees.
pub fn Curve.heading(self) -> F64 {
  (@end.y - @arriving.y).atan2(@end.x - @arriving.x) * 360.0 / tau
}

// Walks from a seat, turned this many degrees clockwise from facing the middle.
fn inward(seat: Seat, degrees: F64, distance: F64) -> Point {
  at = seat_point(seat)
  angle = (-at.y).atan2(-at.x) + degrees * tau / 360.0
  Point { x: (at.x + distance * angle.cos()).round(), y: (at.y + distance * angle.sin()).round() }
}
