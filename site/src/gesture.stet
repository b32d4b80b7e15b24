// What a stroke on the easel means. Its points are in centimeters from the middle of the beam.
import ./curve { Curve }
import ./line { Line, from_support }
import ./point { Point }
import ./pose { Stance }
import ./study { Study }

const shortest_line = 40.0

// A line whose lower end is any higher than this has nothing to stand on.
const highest_start = 50.0

// A study, and how far along the beam her support is.
pub data Placed { study: Study, x: F64 }

// Once a line is finished, she moves so that it's in the middle of the easel.
pub fn centered(study: Study) -> Placed {
  across = study.line.on_body().points.map(point => point.x)
  Placed { study, x: -((across.min() else 0.0) + (across.max() else 0.0)) / 2.0 }
}

pub type Outcome = posed(Placed) | too_short | in_midair

pub type Gesture { pub readonly points: List<Point>, stance: Stance }
  claim @points.size > 0

pub fn Gesture.new(start: Point, stance: Stance) -> Gesture { Gesture { points: [start], stance } }

// Points that are very close together would only add the hand's tremor to the length.
pub fn Gesture.extend(edit self, point: Point) {
  if point.distance_to(@points[@points.size - 1]) >= 1.5 { @points.push(point) }
}

// What would come of the stroke if it ended now.
pub fn Gesture.outcome(self) -> Outcome {
  stroke = from_support(Curve.through(@points))
  if stroke.length() < shortest_line { return :too_short }
  if stroke.start().y > highest_start { return :in_midair }
  :posed(Placed { study: Study(Line(stroke, @stance)), x: stroke.start().x })
}
