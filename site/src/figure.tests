// These measure her flesh from the paths that are drawn, against figures that are written out here.
import ./paths { edge_below }
import ./pose { Facing, Stance }
import ./pose_helpers { AnyPose, hand_or_foot, outline, owner, slid_toward }
import ./support { sole }

// The outline of each piece of the shapes that have this name. A far limb's come first.
fn pieces(pose: Pose, name: Str) -> List<List<Point>> {
  named = shapes(pose).filter(shape => shape.name == name)
  named.flat_map(shape => shape.path.split('M').list()[1..].map(outline))
}

fn extent(values: [F64]) -> (F64, F64) {
  sorted = values.sorted()
  (sorted[0], sorted[sorted.size - 1])
}

// Expects a piece to lie along a bone, starting and ending so many centimeters from its first
// joint.
fn expect_along(
  piece: [Point],
  from: Point,
  to: Point,
  start: F64,
  end: F64,
  start_slack: F64 = 0.1,
) {
  along = (to - from) / from.distance_to(to)
  (least, most) = extent(piece.map(point => (point - from).dot(along)))
  expect least.is_near(start, start_slack)
  expect most.is_near(end, 0.1)

  (right, left) = extent(piece.map(point => (point - from).dot(along.rotated(90.0))))
  expect -12.0 < right < -1.0 and 1.0 < left < 12.0
}

// Each end is written as the bone's length, plus the flesh that rounds off the joint or the tip.
test "the flesh of each limb keeps its length, in any pose" (generated: AnyPose) {
  pose = generated.pose()
  (legs, arms, hands) = (pieces(pose, "leg"), pieces(pose, "arm"), pieces(pose, "hand"))
  expect (legs.size, arms.size, hands.size) == (6, 4, 2)

  for side, part in [Part.far_leg, :near_leg] {
    [hip, knee, ankle, toes] = Skeleton(pose).chain(part)
    expect_along(legs[3 * side], hip, knee, -7.0, 40.0 + 4.4)
    expect_along(legs[3 * side + 1], knee, ankle, -4.4, 39.0 + 2.6)
    (heel, tip) = if part == pose.stance.first or part == pose.stance.second {
      (-4.1, 0.7)
    } else {
      (-2.6, 0.5)
    }

    // A raised heel runs up her shin, so it goes back by 2 to 8 cm, as her ankle is flexed or
    // pointed.
    is_raised = part == pose.stance.second and ankle.y > 9.0
    (start, slack) = if is_raised { (-5.0, 3.0) } else { (heel, 0.1) }
    expect_along(legs[3 * side + 2], ankle, toes, start, 18.0 + tip, start_slack: slack)
  }

  for side, part in [Part.far_arm, :near_arm] {
    [shoulder, elbow, wrist, fingertips] = Skeleton(pose).chain(part)
    expect_along(arms[2 * side], shoulder, elbow, -5.0, 27.0 + 3.0)
    expect_along(arms[2 * side + 1], elbow, wrist, -3.0, 23.0 - 0.5)
    expect_along(hands[side], wrist, fingertips, -2.5, 16.0 + 0.5)
  }
}

test "her neck and head keep their size, in any pose" (generated: AnyPose) {
  pose = generated.pose()
  [_, _, shoulders, crown] = Skeleton(pose).chain(:spine)
  expect_along(pieces(pose, "neck")[0], shoulders, crown, -4.0, 16.0)
  expect_along(pieces(pose, "face")[0], shoulders, crown, 7.9, 29.0 - 1.3)
  expect_along(pieces(pose, "hair")[0], shoulders, crown, 11.8, 29.0 + 0.8)
}

// It's one shape over three bones, so it only has a length while they're in line.
test "her straight trunk keeps its length, however she stands" (generated: AnyPose) {
  var pose = generated.pose()
  pose.set_bend(:spine, [0.0, 0.0, 0.0])
  skeleton = Skeleton(pose)
  expect_along(pieces(pose, "trunk")[0], skeleton.hips, skeleton.shoulders(), -8.7, 46.0 + 4.4)
}

test "the sole that she's judged on is the one that's drawn on the beam" {
  pose = Pose.upright(each(Stance.foot, Stance.hand), each(Facing.right, Facing.left))
  planted = hand_or_foot(pose, pose.stance.first)
  (left, right) = extent(planted.filter(point => point.y.abs() < 1.0).map(point => point.x))
  expect left.is_near(F64(sole(pose).left) / 10.0, 0.7)
  expect right.is_near(F64(sole(pose).right) / 10.0, 0.7)
}

test "she's drawn from her far arm to her near arm, so that near limbs are in front" {
  var order = shapes(Pose.upright(:foot, :right)).map(owner)
  order.dedup()
  expect order == [:far_arm, :far_leg, :spine, :near_leg, :spine, :near_arm]
}

test "she looks the way that her toes point" {
  facing = each(Facing.right, Facing.left)
  expect pieces(Pose.upright(:foot, facing), "eye")[0].all(point => point.x * facing.sign > 5.0)
}

fn flat_foot_of(pose: Pose, leg: Limb) -> Outline {
  axes_of(pose, Skeleton(pose), leg)[2].place(contours.flat_foot)
}

// A flat foot's heel is over 8 cm from its ankle, and her shin is 2.6 cm from its bone.
test "a raised heel stays close to her ankle, and tapers into her shin" {
  place = each(-36.0, -30.0, 30.0, 35.0, 40.0)
  pose = slid_toward(Pose.upright(:both_feet, each(Facing.right, Facing.left)), place)
  [_, shin, foot] = axes_of(pose, Skeleton(pose), :near_leg)
  expect foot.origin.y > 11.0
  for point in hand_or_foot(pose, :near_leg) {
    offset = point - foot.origin
    if offset.dot(shin.along) < -4.0 {
      expect offset.dot(shin.front).abs() < 2.6 + 1.0
    } else if offset.dot(foot.along) < 0.0 {
      expect point.distance_to(foot.origin) < 5.3
    }
  }
}

test "rounding a heel changes nothing that rests on the beam, or any foot that lies flat" (
  generated: AnyPose,
  place: i8,
) {
  pose = slid_toward(AnyPose { ..generated, stance: :both_feet }.pose(), F64(place))
  foot = outlines(pose, Skeleton(pose), :near_leg)[2]
  expect touching(foot) == touching(flat_foot_of(pose, :near_leg))
  expect outlines(pose, Skeleton(pose), :far_leg)[2] == flat_foot_of(pose, :far_leg)
  if Skeleton(pose).chain(:near_leg)[2].y < 6.01 { expect foot == flat_foot_of(pose, :near_leg) }
}

fn touching(foot: Outline) -> List<Point> { edge_below(2.0, foot).filter(point => point.y <= 2.0) }
