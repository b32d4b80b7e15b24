// These compare what she's judged to rest on with the flesh that's drawn.
import ./curve { Curve }
import ./helpers { drawn_flesh, lowest, lowest_flesh }
import ./line { Line }
import ./pose { Bend, Facing }
import ./study { Study }
import ./weight { weigh }

fn posed(stance: Stance, facing: Facing, bends: [Bend; 5]) -> Pose {
  var pose = Pose.upright(stance, facing)
  for part in Part.all { pose.set_bend(part, bends[Int(part)]) }
  pose
}

// How high a beam would have to be to meet her flesh on both sides of her center.
fn air_beneath(pose: Pose) -> F64 {
  (points, x) = (drawn_flesh(pose).flatten(), weigh(pose).center().x)
  max(lowest(points.filter(point => point.x <= x)), lowest(points.filter(point => point.x >= x)))
}

test "lying on her back, she keeps her head out of the beam" {
  stroke = Curve.through([Point {}, Point(60.0, 30.0), Point(160.0, 0.0)])
  expect lowest_flesh(Study(Line(stroke, :foot)).pose) >= -2.0
}

test "she doesn't wobble while her back is on the beam" {
  pose = posed(:foot, :left, [
    [5.2, 0.5, 8.2],
    [11.0, 6.0, -12.0],
    [10.0, 6.0, -12.0],
    [11.0, 9.0, 0.0],
    [14.5, 26.5, 0.0],
  ])
  expect air_beneath(pose) < 0.0 and weigh(pose).is_balanced()
}

test "hips that are 3 cm above the beam don't hold her up" {
  pose = posed(:hand, :right, [
    [-2.7, -6.8, -40.0],
    [-82.0, 6.0, -18.0],
    [119.3, 0.0, 28.2],
    [-75.0, 0.0, 0.0],
    [-34.6, 0.0, 4.3],
  ])
  expect air_beneath(pose) > 3.0 and not weigh(pose).is_balanced()
}
