import ./anatomy { Part, limbs }
import ./arcs { arc }

fn stroke_through(points: [Point], on_easel: Placed? = none) -> Gesture {
  var gesture = Gesture(points[0], :foot, on_easel)
  for point in points[1..] { gesture.extend(point) }
  gesture
}

fn refusal_of(gesture: Gesture) -> Refusal? {
  if gesture.outcome() is :refused(why) { why } else { none }
}

fn upright() -> Placed { centered(Study(Line(arc(155.0, 90.0), :foot))) }

test "a line has to be 40 cm long, with an end within 50 cm of the beam" {
  (low, high, expected) = each(
    (0.0, 39.9, some(Refusal.too_short)),
    (0.0, 40.1, none),
    (49.9, 200.0, none),
    (50.1, 200.0, some(Refusal.in_midair)),
  )
  expect refusal_of(stroke_through([Point(0.0, low), Point(0.0, high)])) == expected
  expect refusal_of(stroke_through([Point(0.0, high), Point(0.0, low)])) == expected
}

test "a stroke that crosses every limb directs only the one that it began on" {
  placed = upright()
  skeleton = Skeleton(placed.study.pose)
  (start, limb) = each((skeleton.hips, Part.near_leg), (skeleton.shoulders(), Part.near_arm))
  points = [start].list() + limbs.flat_map(other => skeleton.chain(other).list())
  :posed(after) = stroke_through(points, on_easel: placed).outcome() else panic("it was refused")
  expect after.study.directed.size == 1 and after.study.directed[0] == limb
}

fn study_from(points: [Point]) -> Study {
  :posed(placed) = stroke_through(points).outcome() else panic("it was refused")
  placed.study
}

test "a straight stroke that starts on the beam's side gives her a straight leg and hip" {
  lean = Point.toward(60.0)
  [hip, knee, _] = study_from([lean * -12.0, lean * 190.0]).pose.bend(:far_leg)
  expect hip.abs() < 1.0 and knee.abs() < 1.0
}
