import ./pose_helpers { AnyPose, drawn_flesh, points_in }
import ./samples { sample_sheet }

fn named(shapes: [Shape], name: Str) -> Shape {
  shapes.first_where(shape => shape.name == name) else panic("there's no such shape")
}

// A circle, or its quarters, is drawn by moves from its middle.
fn middle_of(shape: Shape) -> Point { points_in(shape.path.cut('m').0.cut('h').0)[0] }

test "the marks are drawn at her center and her support, in one color" (generated: AnyPose) {
  (shapes, weighing) = (balance(generated.pose(), 4.5), weigh(generated.pose()))
  (center, ring) = (named(shapes, "center"), named(shapes, "ring"))
  (line, arrow) = (named(shapes, "plumb-line"), named(shapes, "plumb-arrow"))

  drawn = middle_of(center)
  below = Point(drawn.x, -3.5)
  expect drawn.distance_to(weighing.center()) < 0.01 and middle_of(ring) == drawn
  expect points_in(line.path) == [drawn, below] and points_in(arrow.path)[0] == below
  expect [ring.stroke, line.stroke, arrow.fill].all(paint => paint == center.fill)

  bar = points_in(named(shapes, "support").path)
  expect bar[0].x == F64(weighing.support.left) / 10.0
  expect bar[1].x == F64(weighing.support.right) / 10.0
}

// The two ends of each solid stretch of the bar.
fn solid_stretches(pose: Pose) -> List<(F64, F64)> {
  points_in(named(balance(pose, 4.5), "touch").path).chunks(4).map(bar => (bar[0].x, bar[1].x))
}

test "the bar under the Bridge is solid at her hand and her foot, and thin between them" {
  pose = sample_sheet().entries[3].study.pose
  [hand, foot] = solid_stretches(pose) else panic("there should be two")
  expect foot == (-17.3, 5.0) and hand.0.is_near(92.5, 1.0) and hand.1 == 111.0
  expect points_in(named(balance(pose, 4.5), "support").path)[2] == Point(111.0, -1.0)
  expect points_in(named(balance(pose, 4.5), "touch").path)[2] == Point(111.0, -3.5)
}

// The slack is for the gaps between the points that are measured.
test "in any pose, the bar is solid just where her flesh meets the beam" (generated: AnyPose) {
  pose = generated.pose()
  (solid, flesh) = (solid_stretches(pose), drawn_flesh(pose).flatten())
  for point in flesh.filter(each => each.y.abs() <= 0.5) {
    expect solid.any(((left, right)) => left - 1.6 <= point.x <= right + 1.6)
  }

  near_beam = flesh.filter(point => point.y.abs() <= 2.05)
  for (left, right) in solid {
    for tenth in 0..=10 {
      x = left + (right - left) * F64(tenth) / 10.0
      expect near_beam.any(point => point.x.is_near(x, 2.0))
    }
  }
}

// Her waist is 13 cm from front to back.
test "on the sheet, the mark is half as wide as her waist, in an open circle of its color" {
  study = sample_sheet().entries[each(0..5)].study
  (shapes, center) = (for_sheet(study), weigh(study.pose).center())
  (ring, sight) = (named(shapes, "ring"), named(shapes, "sight"))
  expect ring.path == circle(center, 3.2) and sight.path == circle(center, 14.0)
  expect sight.fill == :clear and sight.stroke == named(shapes, "center").fill
}
