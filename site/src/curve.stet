import json { Json }
import ./point { Point }

const segments = 24

// A stroke, reduced to evenly spaced points. That drops the hand's speed and most of its tremor.
pub type Curve { pub readonly points: List<Point> }
  claim @points.size == segments + 1

pub Curve is Json

pub fn length_of(points: [Point]) -> F64 {
  var total = 0.0
  for at in 1..points.size { total += points[at - 1].distance_to(points[at]) }
  total
}

pub fn Curve.through(points: [Point]) -> Curve {
  require points.size > 0

  spacing = length_of(points) / F64(segments)
  Curve { points: List.filled_by(segments + 1, at => walk(points, F64(at) * spacing)) }
}

// The point at a distance along a path, or the path's end if it's too short.
fn walk(points: [Point], distance: F64) -> Point {
  var left = distance
  for at in 1..points.size {
    gap = points[at - 1].distance_to(points[at])
    if left < gap { return points[at - 1].mix(points[at], left / gap) }
    left -= gap
  }

  points[points.size - 1]
}

pub fn Curve.start(self) -> Point { @points[0] }
pub fn Curve.end(self) -> Point { @points[segments] }
pub fn Curve.length(self) -> F64 { length_of(@points) }
pub fn Curve.at(self, distance: F64) -> Point { walk(@points, distance) }
pub fn Curve.reversed(self) -> Curve { Curve { points: @points.reversed() } }

pub fn Curve.map(self, change: fn(Point) -> Point) -> Curve {
  Curve { points: @points.map(change) }
}

// The same shape, with another start and length.
pub fn Curve.placed(self, start: Point, length: F64) -> Curve {
  scale = length / max(@length(), 0.001)
  @map(point => start + (point - @start()) * scale)
}
