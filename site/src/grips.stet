// Decides which limb, if any, a stroke takes hold of. That's settled by where the stroke begins.
import ./aim { Grip }
import ./anatomy { Limb, limbs }
import ./figure { outlines }
import ./motion { flail_cycle, passing_under }
import ./point { Point }
import ./pose { Pose }
import ./skeleton { Skeleton }
import ./study { Study }
import ./weight { weigh }

// How near the pen has to be, in centimeters. The last is for a shoulder or a hip that was missed.
const root_reach = 12.0
const limb_reach = 10.0
const flailing_reach = 20.0
const loose_root_reach = 24.0

// For her first foot or hand, one is from the beam below its ankle or wrist. The other is from its
// outline or its bone, which leaves no gap between the two.
const support_reach = 14.0
const flesh_reach = 3.0

// A stroke from on her first foot or hand is a new line of action, even if a limb lies across it.
// So is one from beside it, unless another limb is nearer.
pub fn is_at_first_support(pose: Pose, pen: Point) -> Bool {
  if pen.distance_to(Point {}) <= support_reach { return true }
  (skeleton, first) = (Skeleton(pose), pose.stance.first)
  bone = skeleton.chain(first)[2..]
  flesh = outlines(pose, skeleton, first)[2]
  for point in passing_under(pen, pose) {
    if min(distance_to_path(point, bone), distance_to_path(point, flesh)) <= flesh_reach {
      return true
    }
  }

  from_first = distance_to_path(pen, bone)
  from_first <= limb_reach
    and limbs.all(
      limb => limb == first or from_first <= distance_to_path(pen, skeleton.chain(limb))
    )
}

// `pose` is the one that she has reached, which isn't the study's own while she's moving to that.
pub fn grip_at(study: Study, pose: Pose, pen: Point) -> Grip? {
  claim if result is some(grip) { study.can_direct(grip.limb) }

  if is_at_first_support(pose, pen) { return none }
  skeleton = Skeleton(pose)
  movable = limbs.filter(limb => study.can_direct(limb))

  next = try movable.min_by(
    limb => (pen.distance_to(skeleton.chain(limb)[0]), place_in_queue(study, limb))
  )
  from_root = pen.distance_to(skeleton.chain(next)[0])
  if from_root <= root_reach { return Grip { limb: next, hold: :root } }

  if limb_grip(study, [skeleton], [pen]) is some(grip) { return grip }

  // A limb that's wobbling can be taken anywhere that it passes through.
  is_wobbling = not weigh(pose).is_balanced()
  if is_wobbling {
    flails = flail_cycle(pose, study.leeway()).map(each => Skeleton(each))
    if limb_grip(study, flails, passing_under(pen, pose)) is some(grip) { return grip }
  }

  // A flailing limb is hard to hit, so a near miss will do.
  nearest = try movable.min_by(limb => distance_to_path(pen, skeleton.chain(limb)))
  is_flailing = is_wobbling and study.master(study.takes_angles_from(nearest)) == :balance
  if is_flailing and distance_to_path(pen, skeleton.chain(nearest)[1..]) <= flailing_reach {
    return Grip { limb: nearest, hold: :tip }
  }

  if from_root <= loose_root_reach { Grip { limb: next, hold: :root } } else { none }
}

// Takes the limb that comes nearest to any of the points, in any of the skeletons, if it's in
// reach.
fn limb_grip(study: Study, skeletons: [Skeleton], points: [Point]) -> Grip? {
  claim if result is some(grip) { study.can_direct(grip.limb) }

  stance = study.line.stance
  others = limbs.filter(limb => limb != stance.first)
  nearest = try others.min_by(limb => gap(skeletons, points, limb, 3))
  if gap(skeletons, points, nearest, 3) > limb_reach { return none }
  Grip {
    // A pair that's still closing is taken by its near limb too.
    limb: if study.can_direct(nearest) { nearest } else { stance.partner() },
    hold: if gap(skeletons, points, nearest, 1) <= limb_reach { :middle } else { :tip },
  }
}

// How near the first bones of a limb come to the points.
fn gap(skeletons: [Skeleton], points: [Point], limb: Limb, bones: Int) -> F64 {
  var least = F64.infinity()
  for skeleton in skeletons {
    for point in points {
      least = min(least, distance_to_path(point, skeleton.chain(limb)[..bones + 1]))
    }
  }

  least
}

// Two limbs share each root. A free one goes first, then one that's on the line, and then whichever
// was directed longest ago. So strokes from one root take turns.
fn place_in_queue(study: Study, limb: Limb) -> Int {
  study.directed.find(limb) else if study.master(limb) == :line { -1 } else { -2 }
}

fn distance_to_path(pen: Point, path: [Point]) -> F64 {
  var least = F64.infinity()
  for at in 1..path.size {
    (from, to) = (path[at - 1], path[at])
    share = (pen - from).dot(to - from) / (to - from).squared_length()
    least = min(least, pen.distance_to(from.mix(to, share.clamp(0.0, 1.0))))
  }

  least
}
