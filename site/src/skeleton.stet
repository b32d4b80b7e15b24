// Works out where a pose puts each bone. Her first support always lies flat on the beam, with its
// wrist or ankle over x = 0, and the rest of her is laid out from there.
import ./anatomy { Bone, Part }
import ./point { Point, is_unit }
import ./pose { Facing, Pose }

// A part's three joints and then its tip, outward from the trunk.
pub type Chain = [Point; 4]

// The headings of a part's three bones, as if she faced right.
type Headings = [F64; 3]

// The two points are as far apart as the bone is long, to well under a thousandth of a millimeter.
pub spec fn spans(bone: Bone, from: Point, to: Point) -> Bool {
  (across, up) = (to.x - from.x, to.y - from.y)
  (across * across + up * up - bone.length * bone.length).abs() <= 1e-6
}

spec fn keeps_lengths(part: Part, chain: Chain) -> Bool {
  spans(part.bones()[0], chain[0], chain[1])
    and spans(part.bones()[1], chain[1], chain[2])
    and spans(part.bones()[2], chain[2], chain[3])
}

// Rounding is only small for points that aren't far away.
pub spec fn is_within(point: Point, reach: F64) -> Bool {
  point.x.abs() <= reach and point.y.abs() <= reach
}

pub type Skeleton { pub readonly hips: Point, chains: [Chain; 5] }
  // Every bone has its own length.
  claim every part: Part { keeps_lengths(part, @chains[Int(part)]) }
  claim spans(:pelvis, @hips, @chains[Int(Part.spine)][0])
  // Both arms start at the top of her chest, and both legs at her hips.
  claim every part: Part {
    root = if part.is_arm() { @chains[Int(Part.spine)][2] } else { @hips }
    part == :spine or identical(@chains[Int(part)][0], root)
  }
  // Every point is a number, and near enough to be counted in millimeters.
  claim is_within(@hips, 900.0)
  claim every part: Part {
    every node in 0..4 { is_within(@chains[Int(part)][node], 900.0) }
  }

pub fn Skeleton.new(pose: Pose) -> Skeleton {
  pelvis = pelvis_heading(pose)
  spine_headings = headings(pose, :spine, pelvis)

  // A limb whose angles are all 0 points away from the part of the trunk that it hangs from.
  (below_chest, below_pelvis) = (spine_headings[1] + 180.0, pelvis + 180.0)
  up_pelvis = direction(pelvis, pose.facing)
  up_spine = directions(pose, :spine, pelvis)
  far_arm = directions(pose, :far_arm, below_chest)
  far_leg = directions(pose, :far_leg, below_pelvis)

  hips = match pose.stance {
    :foot | :both_feet => planted_ankle - first_two(:far_leg, far_leg)
    :hand | :both_hands => planted_wrist
      - first_two(:far_arm, far_arm)
      - first_two(:spine, up_spine)
      - up_pelvis * Bone.pelvis.length
  }

  prove is_within(hips, 250.0)
  spine = lay_out(:spine, step(hips, up_pelvis, :pelvis), up_spine)
  Skeleton {
    hips,
    chains: [
      spine,
      lay_out(:near_arm, spine[2], directions(pose, :near_arm, below_chest)),
      lay_out(:far_arm, spine[2], far_arm),
      lay_out(:near_leg, hips, directions(pose, :near_leg, below_pelvis)),
      lay_out(:far_leg, hips, far_leg),
    ],
  }
}

pub fn Skeleton.chain(self, part: Part) -> read Chain { @chains[Int(part)] }
pub fn Skeleton.shoulders(self) -> Point { @chain(:spine)[2] }

// A planted foot or hand slopes down from its joint to its tip.
const planted_ankle = Point(0.0, 6.0)
const planted_wrist = Point(0.0, 2.1)
const planted_foot_heading = -16.0
const planted_hand_heading = -4.0

// Undoes each joint's turn, on the way from the planted hand or foot to the pelvis.
fn pelvis_heading(pose: Pose) -> F64 {
  limb_turn = headings(pose, pose.stance.first, 180.0)[2]
  match pose.stance {
    :foot | :both_feet => planted_foot_heading - limb_turn
    :hand | :both_hands => planted_hand_heading - limb_turn - headings(pose, :spine, 0.0)[1]
  }
}

fn headings(pose: Pose, part: Part, at_rest: F64) -> Headings {
  (bend, joints) = (pose.bend(part), part.joints())
  first = at_rest + bend[0] * joints[0].turn
  second = first + bend[1] * joints[1].turn
  [first, second, second + bend[2] * joints[2].turn]
}

fn direction(heading: F64, facing: Facing) -> Point {
  claim is_unit(result)

  Point.toward(if facing == :right { heading } else { 180.0 - heading })
}

fn directions(pose: Pose, part: Part, at_rest: F64) -> [Point; 3] {
  claim is_unit(result[0]) and is_unit(result[1]) and is_unit(result[2])

  [first, second, third] = headings(pose, part, at_rest)
  [direction(first, pose.facing), direction(second, pose.facing), direction(third, pose.facing)]
}

// The offset from a part's first joint to its third.
fn first_two(part: Part, along: [Point; 3]) -> Point {
  proved require is_unit(along[0]) and is_unit(along[1])
  claim is_within(result, 100.0)

  along[0] * part.bones()[0].length + along[1] * part.bones()[1].length
}

fn lay_out(part: Part, root: Point, along: [Point; 3]) -> Chain {
  proved require is_within(root, 500.0)
  proved require is_unit(along[0]) and is_unit(along[1]) and is_unit(along[2])
  claim keeps_lengths(part, result) and identical(result[0], root)
  claim every node in 0..4 { is_within(result[node], 900.0) }
  claim if is_within(root, 300.0) { is_within(result[2], 500.0) }

  bones = part.bones()
  second = step(root, along[0], bones[0])
  third = step(second, along[1], bones[1])
  [root, second, third, step(third, along[2], bones[2])]
}

fn step(from: Point, along: Point, bone: Bone) -> Point {
  proved require is_within(from, 1000.0) and is_unit(along)
  claim spans(bone, from, result)
  claim result.x.abs() <= from.x.abs() + 50.0 and result.y.abs() <= from.y.abs() + 50.0

  Point(from.x + along.x * bone.length, from.y + along.y * bone.length)
}
