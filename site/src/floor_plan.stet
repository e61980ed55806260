// Where things are on the carousel. It's 1000 units across, with its middle at the origin.
import math { tau }
import ./statement { RingSize, Seat }

pub const lamp_radius = 138.0

pub data Point { x: F64, y: F64 }

pub Point is Shown {
  fn text(self) -> Text { "{@x.to_fixed(1)} {@y.to_fixed(1)}" }
}

// Angles go clockwise from the top.
pub fn polar(radius: F64, degrees: F64) -> Point {
  radians = degrees * tau / 360.0
  Point { x: radius * radians.sin(), y: -radius * radians.cos() }
}

// The angle that this many seats take up.
pub fn degrees(seats: F64, size: RingSize) -> F64 { seats * 360.0 / F64(size) }

// A small ring has room for larger cards, which have to sit further in.
pub fn is_roomy(size: RingSize) -> Bool { size <= 6 }

// The middle of a card.
pub fn seat_point(seat: Seat, size: RingSize) -> Point {
  polar(if is_roomy(size) { 350.0 } else { 368.0 }, degrees(F64(seat), size))
}

// A path for a slice of the floor that points straight up.
pub fn wedge(radius: F64, width_degrees: F64) -> Text {
  (left, right) = (polar(radius, -width_degrees / 2.0), polar(radius, width_degrees / 2.0))
  "M 0 0 L {left} A {radius} {radius} 0 0 1 {right} Z"
}
