import ./aim { Grip }
import ./anatomy { limbs }
import ./arcs { arc }
import ./curve { Curve }
import ./line { Line }
import ./pose_helpers {
  AnyPose, drawn_flesh, expect_both_down, expect_together, lowest_flesh, near_support,
}
import ./samples { sample_sheet }
import ./study { Study }
import ./weight { weigh }

// Each pose on the way, at about the share that one frame goes. She has a second to get there.
fn way(from: Pose, goal: Pose) -> List<Pose> {
  var poses: List<Pose> = [from]
  while poses[poses.size - 1] != goal {
    expect poses.size <= 60
    poses.push(eased(poses[poses.size - 1], goal, 0.22))
  }

  poses
}

test "she first appears balanced, with nothing in the beam" {
  pose = standing(each(Stance.foot, Stance.hand), each(Facing.right, Facing.left))

  // The toes of a foot that's drawn pointed curl 4 mm into it, and so does the edge of her palm.
  expect lowest_flesh(pose).is_near(-0.4, 0.05) and weigh(pose).is_balanced()
}

test "on two supports, she first appears with them side by side" {
  (stance, depth) = each((Stance.both_feet, 0.0), (Stance.both_hands, -0.4))
  pose = standing(stance, each(Facing.right, Facing.left))
  expect lowest_flesh(pose).is_near(depth, 0.05) and weigh(pose).is_balanced()
  expect stance.second is some(second) and pose.bend(second) == pose.bend(stance.first)
}

test "with nothing in the way, each joint goes its share" {
  from = standing(:foot, :right)
  var goal = copy from
  goal.set_bend(:near_arm, [120.0, 40.0, -20.0])
  var expected = copy from
  expected.set_bend(:near_arm, [30.0, 10.0, -5.0])
  expect eased(from, goal, 0.25) == expected
}

test "a leg that swings from front to back skips the beam, and no more than that" {
  var from = standing(:foot, :right), goal = standing(:foot, :right)
  from.set_bend(:near_leg, [135.0, 0.0, 0.0])
  goal.set_bend(:near_leg, [-72.0, 0.0, 0.0])
  poses = way(from, goal)
  expect poses.all(pose => lowest_flesh(pose) >= -2.0)

  // Her toes would be in the beam within 27° of straight down.
  hips = poses.map(pose => pose.bend(:near_leg)[0])
  expect hips.any(hip => 27.0 < hip < 60.0) and hips.any(hip => -45.0 < hip < -27.0)
}

test "she gets from any sample to any other without going through the beam" {
  poses = sample_sheet().entries.map(entry => entry.study.pose)
  for goal in poses {
    for from in poses + [standing(goal.stance, goal.facing)] {
      expect way(from, goal).all(pose => lowest_flesh(pose) >= -2.0)
    }
  }
}

test "a move between any two poses arrives within a second" (from: AnyPose, goal: AnyPose) {
  start = AnyPose { ..goal, shares: from.shares }
  expect way(start.pose(), goal.pose()).last() == goal.pose()
}

data AnyLine { is_on_feet: Bool, lean: i8, bow: i8, length: u8 }

fn AnyLine.dragged_to(self, x: i8) -> Pose {
  curve = arc(100.0 + F64(@length) / 2.0, 90.0 + F64(@lean) / 2.0, bow: F64(@bow))
  var study = Study(Line(curve, if @is_on_feet { :both_feet } else { :both_hands }))
  limb = near_support(study.pose.stance)
  study.direct(Grip { limb, hold: :tip }, Curve.through([Point(F64(x), 50.0)]))
  study.pose
}

test "both supports stay on the beam all through a slide" (line: AnyLine, from: i8, to: i8) {
  set_time_limit(2m)
  for pose in way(line.dragged_to(from), line.dragged_to(to)) {
    expect_both_down(pose)
    expect lowest_flesh(pose) >= -2.0
  }
}

test "both supports stay on the beam between two lines" (
  from: AnyLine,
  goal: AnyLine,
  places: (i8, i8),
) {
  set_time_limit(2m)
  start = AnyLine { ..from, is_on_feet: goal.is_on_feet }
  for pose in way(start.dragged_to(places.0), goal.dragged_to(places.1)) { expect_both_down(pose) }
}

test "a slide goes its share of the way along the beam" {
  line = AnyLine { is_on_feet: true, lean: -76, bow: 0, length: 120 }
  expect place_of(eased(line.dragged_to(20), line.dragged_to(60), 0.25), :near_leg)
    .is_near(30.0, 1e-9)
}

// The mark stays with the pose that she's trying to hold.
test "flailing moves her center by under 3 cm" (generated: AnyPose, hundredths: u8) {
  pose = generated.pose()
  leeway = Leeway { free: limbs.filter(limb => limb != pose.stance.first), is_together: false }
  drawn = flailing(pose, leeway, F64(hundredths) / 100.0)
  expect weigh(drawn).center().distance_to(weigh(pose).center()) < 3.0
}

test "a pair that's together flails as one" {
  (stance, length) = each((Stance.foot, 155.0), (Stance.hand, 110.0))
  study = Study(Line(arc(length, 55.0), stance), is_together: true)
  drawn = flailing(study.pose, study.leeway(), F64(each(0..15)) / 20.0)
  expect drawn.bend(stance.lead) != study.pose.bend(stance.lead)
  expect_together(drawn)
}

// The air under her lowest flesh, once she has tipped over the edge that her weight is past.
fn lowest_gap_when_tipped(pose: Pose, degrees: Int) -> F64 {
  weighing = weigh(pose)
  (left, right) = (F64(weighing.support.left) / 10.0, F64(weighing.support.right) / 10.0)
  tilt = Point.toward(F64(degrees))
  var lowest = F64.infinity()
  for point in drawn_flesh(pose).flatten() {
    past_edge = if weighing.center().x > right { point.x - right } else { left - point.x }
    lowest = min(lowest, point.y * tilt.x - past_edge * tilt.y)
  }

  lowest
}

test "she rocks by 5°, or as far as the beam lets her" (generated: AnyPose) {
  pose = generated.pose()
  if weigh(pose).is_balanced() or lowest_flesh(pose) < -2.0 { return }
  degrees = rocking_angle(pose, weigh(pose))

  // The drawing that's measured is rounded to a tenth of a millimeter.
  expect lowest_gap_when_tipped(pose, degrees) >= -2.01
  expect degrees == 5 or lowest_gap_when_tipped(pose, degrees + 1) < -1.99
}

test "the lower that her toes hover ahead of her, the less she rocks" {
  var pose = Study(Line(arc(155.0, each(50.0, 130.0)), :foot)).pose
  var angles = List<Int>()
  for hip in reverse 80..110 {
    pose.set_bend(:near_leg, [F64(hip), 0.0, 0.0])

    // Once they touch the beam, they hold her up.
    if weigh(pose).is_balanced() { break }
    degrees = rocking_angle(pose, weigh(pose))
    expect lowest_gap_when_tipped(pose, degrees) >= -2.0
    angles.push_unique(degrees)
  }

  expect angles == [5, 4, 3, 2]
}
