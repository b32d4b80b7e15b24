// Writes points as SVG path data. This is where y is turned over, since SVG's points down.
import ./point { Point }

pub fn coordinates(point: Point) -> Text { "{point.x.to_fixed(2)},{(0.0 - point.y).to_fixed(2)}" }

pub fn polyline(points: [Point]) -> Text { "M" + points.map(coordinates).join(" ") }

// A closed shape that rounds off each corner of a polygon. A corner that's given twice stays sharp.
pub fn rounded(corners: [Point]) -> Text {
  last = corners.last() else return ""
  var path = "M{coordinates(last.mix(corners[0], 0.5))}"
  for at, corner in corners {
    next = corners[(at + 1) % corners.size]
    path.add("Q{coordinates(corner)} {coordinates(corner.mix(next, 0.5))}")
  }

  path + "Z"
}

expect polyline([Point(0.0, 0.0), Point(1.5, 20.0)]) == "M0.00,0.00 1.50,-20.00"
