import ./helpers { AnyPose }
import ./anatomy { limbs }
import ./samples { sample_sheet }
import ./support { pads }
import ./weight { weigh }

fn lowest_gap(pose: Pose) -> F64 {
  pads(Skeleton(pose)).map(pad => pad.gap).min() else panic("she has no body")
}

// Each pose on the way, at about the share that one frame goes. She has a second to get there.
fn way(from: Pose, goal: Pose) -> List<Pose> {
  var poses: List<Pose> = [from]
  while poses[poses.size - 1] != goal {
    expect poses.size <= 60
    poses.push(eased(poses[poses.size - 1], goal, 0.22))
  }

  poses
}

test "she first appears balanced, with nothing in the beam" {
  pose = standing(each(Stance.foot, Stance.hand), each(Facing.right, Facing.left))
  expect lowest_gap(pose) > -0.1 and weigh(pose).is_balanced()
}

test "with nothing in the way, each joint goes its share" {
  from = standing(:foot, :right)
  var goal = copy from
  goal.set_bend(:near_arm, [120.0, 40.0, -20.0])
  var expected = copy from
  expected.set_bend(:near_arm, [30.0, 10.0, -5.0])
  expect eased(from, goal, 0.25) == expected
}

test "a leg that swings from front to back skips the beam, and no more than that" {
  var from = standing(:foot, :right), goal = standing(:foot, :right)
  from.set_bend(:near_leg, [135.0, 0.0, 0.0])
  goal.set_bend(:near_leg, [-72.0, 0.0, 0.0])
  poses = way(from, goal)
  expect poses.all(pose => lowest_gap(pose) >= -2.0)

  // Her toes would be in the beam within 27° of straight down.
  hips = poses.map(pose => pose.bend(:near_leg)[0])
  expect hips.any(hip => 27.0 < hip < 60.0) and hips.any(hip => -45.0 < hip < -27.0)
}

test "she gets from any sample to any other without going through the beam" {
  poses = sample_sheet().entries.map(entry => entry.study.pose)
  for goal in poses {
    for from in poses + [standing(goal.stance, goal.facing)] {
      expect way(from, goal).all(pose => lowest_gap(pose) >= -2.0)
    }
  }
}

test "she always arrives" (from: AnyPose, goal: AnyPose) {
  start = AnyPose { ..goal, shares: from.shares }
  expect way(start.pose(), goal.pose()).last() == goal.pose()
}

// The mark stays with the pose that she's trying to hold.
test "flailing moves her center by under 3 cm" (generated: AnyPose, hundredths: u8) {
  pose = generated.pose()
  drawn = flailing(pose, limbs.filter(limb => limb != pose.stance.limb), F64(hundredths) / 100.0)
  expect weigh(drawn).center().distance_to(weigh(pose).center()) < 3.0
}
