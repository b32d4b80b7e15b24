// These compare what she's judged to rest on with the flesh that's drawn.
import ./aim { Grip, Hold }
import ./anatomy { Limb }
import ./curve { Curve }
import ./line { Line }
import ./pose { Bend, Facing }
import ./pose_helpers { AnyPose, drawn_flesh, lowest, lowest_flesh }
import ./study { Study }
import ./weight { weigh }

fn posed(stance: Stance, facing: Facing, bends: [Bend; 5]) -> Pose {
  var pose = Pose.upright(stance, facing)
  for part in Part.all { pose.set_bend(part, bends[Int(part)]) }
  pose
}

// How high a beam would have to be to meet her flesh on both sides of her center.
fn air_beneath(pose: Pose) -> F64 {
  (points, x) = (drawn_flesh(pose).flatten(), weigh(pose).center().x)
  max(lowest(points.filter(point => point.x <= x)), lowest(points.filter(point => point.x >= x)))
}

test "lying on her back, she keeps her head out of the beam" {
  stroke = Curve.through([Point {}, Point(60.0, 30.0), Point(160.0, 0.0)])
  expect lowest_flesh(Study(Line(stroke, :foot)).pose) >= -2.0
}

test "she doesn't wobble while her back is on the beam" {
  pose = posed(:foot, :left, [
    [5.2, 0.5, 8.2],
    [11.0, 6.0, -12.0],
    [10.0, 6.0, -12.0],
    [11.0, 9.0, 0.0],
    [14.5, 26.5, 0.0],
  ])
  expect air_beneath(pose) < 0.0 and weigh(pose).is_balanced()
}

test "hips that are 3 cm above the beam don't hold her up" {
  pose = posed(:hand, :right, [
    [-2.7, -6.8, -40.0],
    [-82.0, 6.0, -18.0],
    [119.3, 0.0, 28.2],
    [-75.0, 0.0, 0.0],
    [-34.6, 0.0, 4.3],
  ])
  expect air_beneath(pose) > 3.0 and not weigh(pose).is_balanced()
}

// The slack is for the gaps between the points that are measured, and for their rounding.
fn expect_to_rest_as_drawn(pose: Pose) {
  (pieces, support) = (drawn_flesh(pose), weigh(pose).support)
  (left, right) = (centimeters(support.left), centimeters(support.right))

  // Past her sole, each end of the support has flesh on it.
  near_beam = pieces.flatten().filter(point => point.y.abs() <= 2.05)
  expect support.left == sole(pose).left or near_beam.any(point => point.x.is_near(left, 0.6))
  expect support.right == sole(pose).right or near_beam.any(point => point.x.is_near(right, 0.6))

  // Wherever she meets the top of the beam is part of the support.
  expect near_beam.all(point => point.y.abs() > 0.5 or left - 1.5 <= point.x <= right + 1.5)

  // Each piece of her that's on the beam is lowest over the support.
  for piece in pieces {
    if lowest(piece).abs() > 1.95 { continue }
    bottom = piece.filter(point => point.y <= lowest(piece) + 0.05)
    expect bottom.any(point => left - 0.6 <= point.x <= right + 0.6)
  }
}

test "in any pose, her support is where her flesh meets the beam" (generated: AnyPose) {
  expect_to_rest_as_drawn(generated.pose())
}

// These lines stay low, so that she sits, kneels or lies down.
test "after a low line and any stroke, she rests on the beam and isn't in it" (
  stance: Stance,
  corners: [(u8, u8); 3],
  limb: Limb,
  hold: Hold,
  pen: (i8, u8),
) {
  line = corners.map(((x, y)) => Point(F64(x), F64(y) / 6.0))
  var study = Study(Line(Curve.through([Point {}].list() + line), stance))
  if limb != stance.first {
    root = Skeleton(study.pose).chain(limb)[0]
    study.direct(Grip { limb, hold }, Curve.through([
      root,
      Point(root.x + F64(pen.0), F64(pen.1) / 6.0),
    ]))
  }

  expect lowest_flesh(study.pose) >= -2.0
  expect_to_rest_as_drawn(study.pose)
}
