import ./helpers { AnyPose, points_in }

fn named(shapes: [Shape], name: Str) -> Shape {
  shapes.first_where(shape => shape.name == name) else panic("there's no such shape")
}

// A circle, or its quarters, is drawn by moves from its middle.
fn middle_of(shape: Shape) -> Point { points_in(shape.path.cut('m').0.cut('h').0)[0] }

test "the marks are drawn at her center and her support, in one color" (generated: AnyPose) {
  (shapes, weighing) = (balance(generated.pose(), 4.5), weigh(generated.pose()))
  (center, ring) = (named(shapes, "center"), named(shapes, "ring"))
  (line, arrow) = (named(shapes, "plumb-line"), named(shapes, "plumb-arrow"))

  drawn = middle_of(center)
  below = Point(drawn.x, -3.5)
  expect drawn.distance_to(weighing.center()) < 0.01 and middle_of(ring) == drawn
  expect points_in(line.path) == [drawn, below] and points_in(arrow.path)[0] == below
  expect [ring.stroke, line.stroke, arrow.fill].all(paint => paint == center.fill)

  bar = points_in(named(shapes, "support").path)
  expect bar[0].x == F64(weighing.support.left) / 10.0
  expect bar[1].x == F64(weighing.support.right) / 10.0
}
