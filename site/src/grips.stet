// Decides which limb, if any, a stroke takes hold of. That's settled by where the stroke begins,
// and the first of these places that fits decides:
//
// 1. On or beside her first foot or hand, it takes no limb, so it's a new line of action.
// 2. On the dot at her shoulder or hip, it takes the limb there whose turn it is.
// 3. On a limb, it takes that limb.
// 4. Anywhere that a limb rocks or flails through, it takes that limb.
// 5. Near a flailing limb, it takes that limb.
// 6. Near the dot at her shoulder or hip, it takes the limb there whose turn it is.
//
// While she's moving to a pose, all six are tried where she has reached, and then where she's
// going. If none fits, the stroke is a new line.
import ./aim { Grip }
import ./anatomy { Limb, limbs }
import ./figure { outlines }
import ./motion { Position, flail_cycle, passing_under }
import ./placed { Placed }
import ./point { Point }
import ./pose { Pose }
import ./skeleton { Skeleton }
import ./study { Study }
import ./weight { weigh }

// `point` is in centimeters from the middle of the beam.
pub fn grip_at(placed: Placed, reached: Position?, point: Point) -> Grip? {
  claim if result is some(grip) { placed.study.can_direct(grip.limb) }

  for tried in [reached, some(Position { pose: placed.study.pose, x: placed.x })] {
    Position { pose, x } = tried else continue
    pen = point - Point(x, 0.0)
    if is_at_first_support(pose, pen) { return none }
    if limb_at(placed.study, pose, pen) is some(grip) { return grip }
  }

  none
}

// Each reach is how near the pen has to be, in centimeters.
const dot_reach = 12.0
const near_dot_reach = 24.0

// These are steps 2 to 6. From here on, `pen` is measured from her first support.
fn limb_at(study: Study, pose: Pose, pen: Point) -> Grip? {
  claim if result is some(grip) { study.can_direct(grip.limb) }

  skeleton = Skeleton(pose)
  if by_dot(study, skeleton, pen, dot_reach) is some(grip) { return grip }
  if by_bones(study, [skeleton], [pen]) is some(grip) { return grip }
  if not weigh(pose).is_balanced() {
    if by_wobble(study, pose, pen) is some(grip) { return grip }
    if by_near_miss(study, skeleton, pen) is some(grip) { return grip }
  }

  by_dot(study, skeleton, pen, near_dot_reach)
}

// This is from the beam, below her ankle or wrist.
const support_reach = 14.0

// This is from the outline or the bone of her foot or hand, which leaves no gap between the two.
const flesh_reach = 3.0

// A press that's on her first foot or hand counts even if a limb lies across it. One that's beside
// it counts unless another limb is nearer.
fn is_at_first_support(pose: Pose, pen: Point) -> Bool {
  if pen.distance_to(Point {}) <= support_reach { return true }
  (skeleton, first) = (Skeleton(pose), pose.stance.first)
  bone = skeleton.chain(first)[2..]
  flesh = outlines(pose, skeleton, first)[2]
  for point in passing_under(pen, pose) {
    if min(distance_to_path(point, bone), distance_to_path(point, flesh)) <= flesh_reach {
      return true
    }
  }

  from_first = distance_to_path(pen, bone)
  from_first <= bone_reach
    and limbs.all(
      limb => limb == first or from_first <= distance_to_path(pen, skeleton.chain(limb))
    )
}

fn directable(study: Study) -> List<Limb> { limbs.filter(limb => study.can_direct(limb)) }

fn by_dot(study: Study, skeleton: Skeleton, pen: Point, reach: F64) -> Grip? {
  claim if result is some(grip) { study.can_direct(grip.limb) }

  next = try directable(study)
    .min_by(limb => (pen.distance_to(skeleton.chain(limb)[0]), place_in_queue(study, limb)))
  if pen.distance_to(skeleton.chain(next)[0]) <= reach {
    Grip { limb: next, hold: :root }
  } else {
    none
  }
}

// Two limbs share each dot, and the lesser place goes first. So a free limb goes before one that's
// on the line, and both go before a directed one. Two that are directed take turns.
data PlaceInQueue { is_directed: Bool, is_on_line: Bool, recency: Int }
PlaceInQueue is Ordered

fn place_in_queue(study: Study, limb: Limb) -> PlaceInQueue {
  recency = study.directed.find(limb)
  PlaceInQueue {
    is_directed: recency is not none,
    is_on_line: study.master(limb) == :line,
    recency: recency else 0,
  }
}

const bone_reach = 10.0

// Takes the limb that comes nearest to any of the points, in any of the skeletons.
fn by_bones(study: Study, skeletons: [Skeleton], points: [Point]) -> Grip? {
  claim if result is some(grip) { study.can_direct(grip.limb) }

  stance = study.line.stance
  others = limbs.filter(limb => limb != stance.first)
  nearest = try others.min_by(limb => gap(skeletons, points, limb, :whole_limb))
  if gap(skeletons, points, nearest, :whole_limb) > bone_reach { return none }
  Grip {
    // A pair that's still closing is taken by its near limb too.
    limb: if study.can_direct(nearest) { nearest } else { stance.partner() },
    hold: if gap(skeletons, points, nearest, :upper_bone) <= bone_reach { :middle } else { :tip },
  }
}

// How much of a limb is meant, counting outward from her trunk.
table Extent | bones: Int {
  upper_bone | 1
  whole_limb | 3
}

// How near that much of a limb comes to the points.
fn gap(skeletons: [Skeleton], points: [Point], limb: Limb, extent: Extent) -> F64 {
  var least = F64.infinity()
  for skeleton in skeletons {
    for point in points {
      least = min(least, distance_to_path(point, skeleton.chain(limb)[..extent.bones + 1]))
    }
  }

  least
}

// A press on a limb's flesh must never draw over the pose. Any limb rocks, and a rock and a flail
// can carry it further than a near miss allows, so this follows it all the way round.
fn by_wobble(study: Study, pose: Pose, pen: Point) -> Grip? {
  claim if result is some(grip) { study.can_direct(grip.limb) }

  flails = flail_cycle(pose, study.leeway()).map(each => Skeleton(each))
  by_bones(study, flails, passing_under(pen, pose))
}

// This is from the limb's lower two bones, where they'd be if it were still.
const near_miss_reach = 20.0

// A flailing limb is also hard to aim at. So this forgives a press that falls where it never goes,
// such as just past its tip, which `by_wobble` wouldn't.
fn by_near_miss(study: Study, skeleton: Skeleton, pen: Point) -> Grip? {
  claim if result is some(grip) { study.can_direct(grip.limb) }

  nearest = try directable(study).min_by(limb => distance_to_path(pen, skeleton.chain(limb)))
  is_flailing = study.master(study.takes_angles_from(nearest)) == :balance
  is_near = distance_to_path(pen, skeleton.chain(nearest)[1..]) <= near_miss_reach
  if is_flailing and is_near { Grip { limb: nearest, hold: :tip } } else { none }
}

fn distance_to_path(pen: Point, path: [Point]) -> F64 {
  var least = F64.infinity()
  for at in 1..path.size {
    (from, to) = (path[at - 1], path[at])
    share = (pen - from).dot(to - from) / (to - from).squared_length()
    least = min(least, pen.distance_to(from.mix(to, share.clamp(0.0, 1.0))))
  }

  least
}
