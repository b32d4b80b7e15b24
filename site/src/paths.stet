// Writes points as SVG path data. This is where y is turned over, since SVG's points down.
import ./point { Point }

pub fn coordinates(point: Point) -> Text { "{point.x.to_fixed(2)},{(0.0 - point.y).to_fixed(2)}" }

pub fn polyline(points: [Point]) -> Text { "M" + points.map(coordinates).join(" ") }

// A closed shape that rounds off each corner of a polygon. A corner that's given twice stays sharp.
pub fn rounded(corners: [Point]) -> Text {
  last = corners.last() else return ""
  var path = "M{coordinates(last.mix(corners[0], 0.5))}"
  for at, corner in corners {
    next = corners[(at + 1) % corners.size]
    path.add("Q{coordinates(corner)} {coordinates(corner.mix(next, 0.5))}")
  }

  path + "Z"
}

pub fn circle(center: Point, radius: F64) -> Text {
  half = "a{radius},{radius} 0 0 0"
  "M{coordinates(center)}m{-radius},0{half} {2.0 * radius},0{half} {-2.0 * radius},0Z"
}

// Two opposite quarters of a circle, as in an engineer's sign for a center of weight.
pub fn quarters(center: Point, radius: F64) -> Text {
  arc = "a{radius},{radius} 0 0"
  "M{coordinates(center)}h{radius}{arc} 0 {-radius},{-radius}v{2.0 * radius}{arc} 1 {-radius},{-radius}Z"
}

// The outline of a brush stroke, which swells to its full width in the middle.
pub fn brush(points: [Point], width: F64) -> Text {
  var left = List<Point>(), right = List<Point>()
  for at, point in points {
    ahead = points[min(at + 1, points.size - 1)] - points[max(at - 1, 0)]
    share = (F64(at) + 0.5) / F64(points.size)
    sideways = Point.toward(ahead.heading() + 90.0) * (width * (share * (1.0 - share)).sqrt())
    left.push(point + sideways)
    right.push(point - sideways)
  }

  rounded(left + right.reversed())
}

expect polyline([Point(0.0, 0.0), Point(1.5, 20.0)]) == "M0.00,0.00 1.50,-20.00"
