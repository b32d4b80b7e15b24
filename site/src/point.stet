import json { Json }

// A place or an offset, in centimeters. The top of the beam is at y = 0, and y points up.
pub data Point { x: F64 = 0.0, y: F64 = 0.0 }
pub Point is vector
pub Point is Json

pub fn Point.new(x: F64, y: F64) -> Point { Point { x, y } }

// One centimeter along a heading, which is in degrees counterclockwise from the right.
pub fn Point.toward(heading: F64) -> Point {
  claim is_unit(result)

  radians = heading.to_radians()
  (x, y) = (radians.cos(), radians.sin())

  // The prover knows little about sines, so this checks them. Only a heading that isn't a number
  // can fail the check.
  direction = Point(x, y)
  if is_unit(direction) { direction } else { Point(1.0, 0.0) }
}

pub fn is_unit(offset: Point) -> Bool {
  offset.x.abs() <= 1.0 and offset.y.abs() <= 1.0 and (offset.squared_length() - 1.0).abs() <= 1e-12
}

pub fn Point.dot(self, other: Point) -> F64 { @x * other.x + @y * other.y }
pub fn Point.squared_length(self) -> F64 { @x * @x + @y * @y }
pub fn Point.distance_to(self, other: Point) -> F64 { (other - self).squared_length().sqrt() }
pub fn Point.heading(self) -> F64 { @y.atan2(@x).to_degrees() }

// The point that is a share of the way from this one to the other.
pub fn Point.mix(self, other: Point, share: F64) -> Point { self + (other - self) * share }

// Turns the point counterclockwise about the origin.
pub fn Point.rotated(self, degrees: F64) -> Point {
  turn = Point.toward(degrees)
  Point(@x * turn.x - @y * turn.y, @x * turn.y + @y * turn.x)
}
