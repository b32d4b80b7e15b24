// The poses that she passes through. They're ordinary poses, so her joints and bones keep the rules
// while she moves.
import math { pi }
import ./anatomy { Limb, Part }
import ./pose { Pose }
import ./skeleton { Skeleton }

// Goes a share of the way to the goal, and the whole way once it's close.
pub fn approach(from: F64, goal: F64, share: F64) -> F64 {
  if (goal - from).abs() < 0.05 { goal } else { from + (goal - from) * share }
}

// There's no halfway between a hand and a foot, or between left and right, so those are instant.
pub fn eased(from: Pose, goal: Pose, share: F64) -> Pose {
  var pose = goal
  if from.stance != goal.stance or from.facing != goal.facing { return pose }
  for part in Part.all {
    var bend = from.bend(part)
    for link in 0..3 {
      bend[link] = approach(bend[link], goal.bend(part)[link], share)
    }

    pose.set_bend(part, bend)
  }

  pose
}

// She fights for her balance with her free limbs, unless one is low enough to hit the beam.
pub fn flailing(still: Pose, free: [Limb], seconds: F64) -> Pose {
  var pose = still
  for limb in free {
    if Skeleton(still).chain(limb).any(point => point.y < 45.0) { continue }
    phase = 2.0 * pi * seconds / 0.75 + 2.0 * F64(Int(limb))
    swing = if limb.is_arm() { 13.0 } else { 6.0 }

    // The two joints flap against each other, so the hand or foot stays where it can be caught.
    pose.turn(limb, 0, swing * (phase.sin() - 0.6 * limb.joints()[1].turn))
    pose.turn(limb, 1, swing * (1.0 - (phase + 0.6).sin() * limb.joints()[1].turn))
  }

  pose
}
