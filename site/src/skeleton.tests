import ./pose { Stance }
import ./pose_helpers { AnyPose }

fn is_at(point: Point, x: F64, y: F64) -> Bool { point.distance_to(Point(x, y)) < 0.1 }

test "standing upright, she is 160 cm tall with her toes on the beam" {
  skeleton = Skeleton(Pose.upright(:foot, :right))
  expect is_at(skeleton.hips, 0.0, 85.0)
  expect is_at(skeleton.chain(:spine)[3], 0.0, 160.0)
  expect is_at(skeleton.chain(:near_arm)[3], 0.0, 65.0)
  expect is_at(skeleton.chain(:far_leg)[3], 17.3, 1.0)
}

test "in a handstand, her toes are on top and her fingers point the way she faces" {
  skeleton = Skeleton(Pose.upright(:hand, :left))
  expect is_at(skeleton.shoulders(), 0.0, 52.1)
  expect is_at(skeleton.chain(:near_leg)[3], 0.0, 195.1)
  expect is_at(skeleton.chain(:far_arm)[3], -16.0, 1.0)
}

test "a hip swings her knee forward, and the knee folds her shin back" {
  facing = each(Facing.right, Facing.left)
  var pose = Pose.upright(:foot, facing)
  pose.set_bend(:near_leg, [90.0, 90.0, 0.0])
  skeleton = Skeleton(pose)
  expect is_at(skeleton.chain(:near_leg)[1], 40.0 * facing.sign, 85.0)
  expect is_at(skeleton.chain(:near_leg)[2], 40.0 * facing.sign, 46.0)
}

test "her support stays planted however she bends" (stance: Stance, turns: List<(Part, u8, i8)>) {
  var pose = Pose.upright(stance, :right)
  upright = Skeleton(pose)
  for (part, link, degrees) in turns { pose.turn(part, link % 3, F64(degrees)) }
  bent = Skeleton(pose)
  for node in 2..4 {
    expect bent.chain(stance.first)[node].distance_to(upright.chain(stance.first)[node]) < 1e-9
  }
}

// A limit on an angle is only a limit on her body if the bones really meet at that angle.
test "each joint's angle is the one between its bones, turned the right way" (generated: AnyPose) {
  pose = generated.pose()
  skeleton = Skeleton(pose)
  [waist, back, shoulders, _] = skeleton.chain(:spine)
  for part in Part.all {
    // Facing right, her spine bows clockwise and so does a knee. The rest go counterclockwise.
    (at_rest, turns) = match part {
      :spine => (waist - skeleton.hips, [-1.0, -1.0, -1.0])
      :near_arm | :far_arm => (back - shoulders, [1.0, 1.0, 1.0])
      :near_leg | :far_leg => (skeleton.hips - waist, [1.0, -1.0, 1.0])
    }

    var inner = at_rest
    for link in 0..3 {
      outer = skeleton.chain(part)[link + 1] - skeleton.chain(part)[link]
      expected = inner.heading() + pose.bend(part)[link] * turns[link] * pose.facing.sign
      expect Point.toward(outer.heading()).distance_to(Point.toward(expected)) < 1e-9
      inner = outer
    }
  }
}
