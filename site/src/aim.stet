// Works out how a directing stroke bends its limb.
import ./anatomy { Limb }
import ./curve { Curve }
import ./footing { would_rest, nearest_bend }
import ./point { Point }
import ./pose { Bend, Pose }
import ./route { fingertips, follow, is_landing, outward, refine, swing }
import ./skeleton { Skeleton }

// Where a stroke took hold of a limb. From the root, the limb lies along the stroke. By the middle,
// it swings toward the pen, and by the tip, it reaches for the pen.
pub type Hold = root | middle | tip
pub data Grip { limb: Limb, hold: Hold }

pub fn aimed_bend(before: Pose, grip: Grip, stroke: Curve) -> Bend {
  claim every link in 0..3 { grip.limb.joints()[link].allows(result[link]) }
  claim if before.stance.second == grip.limb { would_rest(before, grip.limb, result) }

  // Wherever it's held, her second support slides along the beam to below the pen.
  if before.stance.second == grip.limb {
    return nearest_bend(before, grip.limb, stroke.end().x * before.facing.sign)
  }

  var pose = copy before
  match grip.hold {
    :root => follow(edit pose, outward(grip.limb), stroke)
    :middle => swing_toward(edit pose, grip.limb, stroke.end())
    :tip => reach(edit pose, grip.limb, stroke.end())
  }

  pose.bend(grip.limb)
}

fn swing_toward(edit pose: Pose, limb: Limb, pen: Point) {
  guess = pointed(pose, limb, 1, pen)
  wanted = guess.bend(limb)
  refine(edit pose, guess, outward(limb, count: 2), trial => {
    (trial.bend(limb)[0] - wanted[0]).abs() + (trial.bend(limb)[1] - wanted[1]).abs()
  })
}

// Near the beam, a foot rests on its toes, and a hand on its palm.
fn reach(edit pose: Pose, limb: Limb, pen: Point) {
  goal = if is_landing(pen) { Point(pen.x, 1.5) } else { pen }
  is_on_palm = is_landing(pen) and limb.is_arm()
  node = if is_on_palm { 2 } else { 3 }
  guess = pointed(folded(pose, limb, node, goal), limb, node, goal)
  refine(edit pose, guess, outward(limb, count: if is_on_palm { 3 } else { 2 }), trial => {
    chain = Skeleton(trial).chain(limb)
    lifted = if is_on_palm { chain[3].distance_to(fingertips(chain[2], trial)) } else { 0.0 }
    (chain[node] - goal).squared_length() + lifted
  })
}

// Bends the elbow or knee until a node is as far from the root as the goal is, by the law of
// cosines.
fn folded(take pose: Pose, limb: Limb, node: Int, goal: Point) -> Pose {
  distance = Skeleton(pose).chain(limb)[0].distance_to(goal)
  upper = limb.bones()[0].length
  lower = limb.bones()[1..node].sum(bone => bone.length)
  cosine = (distance * distance - upper * upper - lower * lower) / (2.0 * upper * lower)
  wrist = if node == 2 { 90.0 } else { 0.0 }
  pose.set_bend(limb, [0.0, cosine.clamp(-1.0, 1.0).acos().to_degrees(), wrist])
  pose
}

// Swings the whole limb until a node is in line with the goal.
fn pointed(take pose: Pose, limb: Limb, node: Int, goal: Point) -> Pose {
  chain = Skeleton(pose).chain(limb)
  swing(
    edit pose,
    outward(limb)[0],
    (goal - chain[0]).heading() - (chain[node] - chain[0]).heading(),
  )
  pose
}
