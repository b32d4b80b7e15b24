// Decides which limb, if any, a stroke takes hold of. That's settled by where the stroke begins.
import ./aim { Grip }
import ./anatomy { Limb, limbs }
import ./point { Point }
import ./skeleton { Skeleton }
import ./study { Study }

// How near the pen has to be, in centimeters. The last is for a shoulder or a hip that was missed.
const root_reach = 12.0
const limb_reach = 10.0
const loose_root_reach = 24.0

// A stroke from here is always a new line of action, even if a limb hangs in the way.
const support_reach = 14.0

pub fn grip_at(study: Study, pen: Point) -> Grip? {
  claim if result is some(grip) { study.can_direct(grip.limb) }

  if pen.distance_to(Point {}) <= support_reach { return none }
  skeleton = Skeleton(study.pose)

  // So is one from the toes or fingers of her first support, even if the second lies beside them.
  if study.line.stance.second is some(second) {
    from_first = distance_to_path(pen, skeleton.chain(study.line.stance.limb)[2..])
    if from_first <= min(limb_reach, distance_to_path(pen, skeleton.chain(second))) { return none }
  }

  movable = limbs.filter(limb => study.can_direct(limb))

  next = try movable.min_by(
    limb => (pen.distance_to(skeleton.chain(limb)[0]), place_in_queue(study, limb))
  )
  from_root = pen.distance_to(skeleton.chain(next)[0])
  if from_root <= root_reach { return Grip { limb: next, hold: :root } }

  nearest = try movable.min_by(limb => distance_to_path(pen, skeleton.chain(limb)))
  chain = skeleton.chain(nearest)
  if distance_to_path(pen, chain[..2]) <= limb_reach {
    return Grip { limb: nearest, hold: :middle }
  }

  // A flailing limb is seldom quite where the pose has it.
  is_flailing = study.master(study.leader(nearest)) == :balance and not study.is_balanced()
  slack = if is_flailing { 10.0 } else { 0.0 }
  if distance_to_path(pen, chain[1..]) <= limb_reach + slack {
    return Grip { limb: nearest, hold: :tip }
  }

  if from_root <= loose_root_reach { Grip { limb: next, hold: :root } } else { none }
}

// Two limbs share each root. A free one goes first, then one that's on the line, and then whichever
// was directed longest ago. So strokes from one root take turns.
fn place_in_queue(study: Study, limb: Limb) -> Int {
  study.directed.find(limb) else if study.master(limb) == :line { -1 } else { -2 }
}

fn distance_to_path(pen: Point, path: [Point]) -> F64 {
  var least = F64.infinity()
  for at in 1..path.size {
    (from, to) = (path[at - 1], path[at])
    share = (pen - from).dot(to - from) / (to - from).squared_length()
    least = min(least, pen.distance_to(from.mix(to, share.clamp(0.0, 1.0))))
  }

  least
}
