// Where things stand in the drawing of the circle, whose middle is the origin.
import math { tau }
import ../rules/seats { Seat, seat_count }

pub const circle_radius = 204.0
const card_distance = 104.0

pub data Point { x: F64, y: F64 }

// The player is at the bottom left.
pub fn seat_point(seat: Seat) -> Point {
  angle = tau * (F64(seat) + 2.0) / F64(seat_count)
  Point { x: (circle_radius * angle.cos()).round(), y: (circle_radius * angle.sin()).round() }
}

// A card lies beside its holder, on the outside, which leaves the middle free for arrows.
pub fn card_point(holder: Seat) -> Point {
  at = seat_point(holder)
  Point { x: if at.x < 0.0 { at.x - card_distance } else { at.x + card_distance }, y: at.y }
}
