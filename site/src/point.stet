import math { pi, tau }

// A place or a velocity in the forest. It's in meters, with y measured up from the ground.
pub data Point { x: F64 = 0.0, y: F64 = 0.0 }
pub Point is vector

pub fn at(x: F64, y: F64) -> Point { Point { x, y } }

// A step of one meter. A heading is in radians, counterclockwise from the right.
pub fn toward(heading: F64) -> Point { at(heading.cos(), heading.sin()) }

pub fn Point.length(self) -> F64 { (@x * @x + @y * @y).sqrt() }
pub fn Point.heading(self) -> F64 { @y.atan2(@x) }
pub fn Point.distance_to(self, other: Point) -> F64 { (other - self).length() }
pub fn Point.dot(self, other: Point) -> F64 { @x * other.x + @y * other.y }
pub fn Point.turned_left(self) -> Point { at(-@y, @x) }
pub fn Point.mixed_with(self, other: Point, share: F64) -> Point { self + (other - self) * share }

// The same turn, taken the short way round.
pub fn short_turn(radians: F64) -> F64 { (radians + pi).floor_mod(tau) - pi }

pub fn Point.distance_to_segment(self, from: Point, to: Point) -> F64 {
  span = to - from
  if span.dot(span) == 0.0 { return @distance_to(from) }
  share = (self - from).dot(span) / span.dot(span)
  @distance_to(from.mixed_with(to, share.clamp(0.0, 1.0)))
}

expect at(2.0, 3.0).distance_to_segment(at(0.0, 0.0), at(5.0, 0.0)) == 3.0
expect at(8.0, 4.0).distance_to_segment(at(0.0, 0.0), at(5.0, 0.0)) == 5.0
expect short_turn(1.5 * pi).is_near(-0.5 * pi, 1e-9)
