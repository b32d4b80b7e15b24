import json
import ./anatomy { Part, limbs }
import ./arcs { arc }
import ./placed { centered }
import ./skeleton { Skeleton }

fn stroke_through(points: [Point], on_easel: Placed? = none) -> Gesture {
  var gesture = Gesture(points[0], :foot, on_easel, none)
  for point in points[1..] { gesture.extend(point) }
  gesture
}

fn refusal_of(gesture: Gesture) -> Refusal? {
  if gesture.outcome() is :refused(why) { why } else { none }
}

fn upright() -> Placed { centered(Study(Line(arc(155.0, 90.0), :foot))) }

test "a line has to be 40 cm long, with an end within 50 cm of the beam" {
  (low, high, expected) = each(
    (0.0, 39.9, some(Refusal.too_short)),
    (0.0, 40.1, none),
    (49.9, 200.0, none),
    (50.1, 200.0, some(Refusal.in_midair)),
  )
  expect refusal_of(stroke_through([Point(0.0, low), Point(0.0, high)])) == expected
  expect refusal_of(stroke_through([Point(0.0, high), Point(0.0, low)])) == expected
}

test "a stroke that crosses every limb directs only the one that it began on" {
  placed = upright()
  skeleton = Skeleton(placed.study.pose)
  (start, limb) = each((skeleton.hips, Part.near_leg), (skeleton.shoulders(), Part.near_arm))
  points = [start].list() + limbs.flat_map(other => skeleton.chain(other).list())
  :posed(after) = stroke_through(points, on_easel: placed).outcome() else panic("it was refused")
  expect after.study.directed.size == 1 and after.study.directed[0] == limb
}

test "a stroke from anywhere on a pair that's together moves only the near limb, and parts them" {
  (stance, near, far) =
    each((Stance.foot, Part.near_arm, Part.far_arm), (Stance.hand, Part.near_leg, Part.far_leg))
  placed = centered(Study(Line(arc(195.0, 90.0), stance), is_together: true))
  start = Skeleton(placed.study.pose).chain(far)[each(0..4)] + Point(placed.x, 0.0)
  :posed(after) = stroke_through([start, Point(80.0, 131.0)], on_easel: placed).outcome()
    else panic("it was refused")
  (was, now) = (placed.study.pose, after.study.pose)
  expect not after.study.is_together and after.study.directed.size == 1
  expect now.bend(near) != was.bend(near) and now.bend(far) == was.bend(far)
}

test "a new line leaves the switch as it was" {
  is_together = each(false, true)
  placed = centered(upright().study.with_together(is_together))
  :posed(after) = stroke_through([Point {}, Point(0.0, 205.0)], on_easel: placed).outcome()
    else panic("it was refused")
  expect after.study.line.has_lead and after.study.is_together == is_together
}

fn study_from(points: [Point]) -> Study {
  :posed(placed) = stroke_through(points).outcome() else panic("it was refused")
  placed.study
}

test "a straight stroke that starts on the beam's side gives her a straight leg and hip" {
  lean = Point.toward(60.0)
  [hip, knee, _] = study_from([lean * -12.0, lean * 190.0]).pose.bend(:far_leg)
  expect hip.abs() < 1.0 and knee.abs() < 1.0
}

// Goes straight on from the last point until it's so far below the top of the beam.
fn followed_through(points: [Point], depth: Int) -> List<Point> {
  (before, last) = (points[points.size - 2], points[points.size - 1])
  points.list() + [before.mix(last, (before.y + F64(depth)) / (before.y - last.y))]
}

fn expect_same_line(points: [Point], expected: [Point]) {
  wanted = study_from(expected).line.curve.points
  for at, point in study_from(points).line.curve.points {
    expect point.distance_to(wanted[at]) < 1.0
  }
}

// The easel shows 35 cm below the top of the beam.
type Depth = Int where 0 <= it <= 35
type Slant = Int where 30 <= it <= 150
type Bow = Int where 0 <= it <= 60

test "following through into the beam doesn't change a line" (
  slant: Slant,
  bow: Bow,
  depth: Depth,
) {
  upward = arc(180.0, F64(slant), bow: F64(if slant < 90 { bow } else { -bow })).points
  downward = followed_through(upward.reversed(), depth)
  expect_same_line(downward, upward)
  expect_same_line(downward.reversed(), upward)
}

test "following through at either end doesn't change an arch" (
  slant: Slant,
  first: Depth,
  last: Depth,
) {
  rise = F64(min(slant, 180 - slant))
  arch = arc(180.0, F64(slant), bow: if slant < 90 { -2.0 * rise } else { 2.0 * rise }).points
  expect_same_line(
    followed_through(followed_through(arch.reversed(), first).reversed(), last),
    arch,
  )
}

test "a line that runs along the beam's side lies on top of it" {
  curve = study_from([Point(0.0, -5.0), Point(80.0, -5.0), Point(80.0, 90.0)]).line.curve
  expect curve.at(70.0).distance_to(Point(70.0, 0.0)) < 0.01
  expect curve.end().distance_to(Point(80.0, 90.0)) < 0.01
}

// One pose that couldn't be read back would cost the whole sheet.
test "whatever is drawn can be saved and read back" (first: (i8, i8), rest: List<(i8, i8)>) {
  points = ([first].list() + rest).map(((x, y)) => Point(F64(x), F64(y)))
  if stroke_through(points).outcome() is :posed(placed) {
    expect json.try_decode<Study>(json.encode(placed.study)) == placed.study
  }
}

test "a line that dips below the end that she stands on is laid along the beam" {
  curve = study_from([Point(-40.0, 40.0), Point {}, Point(40.0, 40.0)]).line.curve
  expect curve.points.all(point => point.y.abs() < 1e-9) and curve.length().is_near(80.0, 1e-9)
}
