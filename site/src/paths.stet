// Writes points as SVG path data. This is where y is turned over, since SVG's points down.
import ./point { Point }

pub fn coordinates(point: Point) -> Text { "{point.x.to_fixed(2)},{(0.0 - point.y).to_fixed(2)}" }

pub fn polyline(points: [Point]) -> Text { "M" + points.map(coordinates).join(" ") }

// A closed shape that rounds off each corner of a polygon. A corner that's given twice stays sharp.
pub fn rounded(corners: [Point]) -> Text {
  last = corners.last() else return ""
  var path = "M{coordinates(last.mix(corners[0], 0.5))}"
  for at, corner in corners {
    next = corners[(at + 1) % corners.size]
    path.add("Q{coordinates(corner)} {coordinates(corner.mix(next, 0.5))}")
  }

  path + "Z"
}

// The curve that rounds off one corner of that shape.
data Arc { from: Point, corner: Point, to: Point }

fn Arc.new(corners: [Point], at: Int) -> Arc {
  (before, after) =
    (corners[(at + corners.size - 1) % corners.size], corners[(at + 1) % corners.size])
  corner = corners[at]
  Arc { from: before.mix(corner, 0.5), corner, to: corner.mix(after, 0.5) }
}

fn Arc.at(self, share: F64) -> Point {
  @from.mix(@corner, share).mix(@corner.mix(@to, share), share)
}

// The bottom of the arc, if neither end is lower than its corner. So every shape has one.
fn Arc.dip(self) -> Point? {
  (fall, rise) = (@from.y - @corner.y, @to.y - @corner.y)
  if fall < 0.0 or rise < 0.0 { return none }
  if fall == 0.0 { @from } else { @at(fall / (fall + rise)) }
}

// The bottom of each dip in a rounded shape's edge.
pub fn low_points(corners: [Point]) -> List<Point> {
  var found = List<Point>()
  for at in 0..corners.size {
    if Arc(corners, at).dip() is some(point) { found.push(point) }
  }

  found
}

// Points along all of a rounded shape's edge that's this low, including the bottom of each dip.
pub fn edge_below(height: F64, corners: [Point]) -> List<Point> {
  var found = List<Point>()
  for at in 0..corners.size {
    arc = Arc(corners, at)
    if arc.from.y > height and arc.corner.y > height and arc.to.y > height { continue }
    for step in 0..8 { found.push(arc.at(F64(step) / 8.0)) }
    if arc.dip() is some(point) { found.push(point) }
  }

  found
}

pub fn circle(center: Point, radius: F64) -> Text {
  half = "a{radius},{radius} 0 0 0"
  "M{coordinates(center)}m{-radius},0{half} {2.0 * radius},0{half} {-2.0 * radius},0Z"
}

// Two opposite quarters of a circle, as in an engineer's sign for a center of weight.
pub fn quarters(center: Point, radius: F64) -> Text {
  arc = "a{radius},{radius} 0 0"
  "M{coordinates(center)}h{radius}{arc} 0 {-radius},{-radius}v{2.0 * radius}{arc} 1 {-radius},{-radius}Z"
}

// The outline of a brush stroke, which swells to its full width in the middle.
pub fn brush(points: [Point], width: F64) -> Text {
  var left = List<Point>(), right = List<Point>()
  for at, point in points {
    ahead = points[min(at + 1, points.size - 1)] - points[max(at - 1, 0)]
    share = (F64(at) + 0.5) / F64(points.size)
    sideways = Point.toward(ahead.heading() + 90.0) * (width * (share * (1.0 - share)).sqrt())
    left.push(point + sideways)
    right.push(point - sideways)
  }

  rounded(left + right.reversed())
}

expect polyline([Point(0.0, 0.0), Point(1.5, 20.0)]) == "M0.00,0.00 1.50,-20.00"

// The arc from (-2, 4) to (2, 2) round (0, 0) is lowest two thirds of the way along.
test "a rounded corner is lowest inside its point" {
  [bottom] = low_points([Point(-4.0, 8.0), Point {}, Point(4.0, 4.0)]) else panic("there's one dip")
  expect bottom.distance_to(Point(2.0 / 3.0, 4.0 / 3.0)) < 1e-9
}

test "a flat bottom is found even if rounding has tilted it" {
  square = [Point(0.0, 3.0), Point(0.0, 1.0 + 2e-16), Point(2.0, 1.0), Point(2.0, 3.0)]
  expect low_points(square).any(point => point.distance_to(Point(1.0, 1.0)) < 1e-9)
}
