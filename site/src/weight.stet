// Finds her center of weight, and judges whether she is balanced.
import ./anatomy { Bone, Part }
import ./point { Point }
import ./pose { Pose }
import ./skeleton { Skeleton, is_within }
import ./support { Millimeters, Support, centimeters, millimeters, pads }

// One bone's weight, which acts at the middle of the bone.
pub data Load { bone: Bone, x: Millimeters, y: Millimeters }

// The load is this bone's, and is halfway between its ends, to the nearest millimeter.
spec fn is_weight_of(each: Load, bone: Bone, from: Point, to: Point) -> Bool {
  each.bone == bone
    and (F64(each.x) - 5.0 * (from.x + to.x)).abs() <= 0.51
    and (F64(each.y) - 5.0 * (from.y + to.y)).abs() <= 0.51
}

fn load(bone: Bone, from: Point, to: Point) -> Load {
  proved require is_within(from, 900.0) and is_within(to, 900.0)
  claim is_weight_of(result, bone, from, to)

  middle = from.mix(to, 0.5)
  Load { bone, x: millimeters(middle.x), y: millimeters(middle.y) }
}

pub fn loads(skeleton: Skeleton) -> List<Load> {
  // Each of her sixteen bones is weighed once, where it is, and nothing else is weighed.
  claim result.size == 16
  claim is_weight_of(result[0], :pelvis, skeleton.hips, skeleton.chain(:spine)[0])
  claim every part: Part {
    chain = skeleton.chain(part)
    every link in 0..3 {
      is_weight_of(
        result[1 + 3 * Int(part) + link],
        part.bones()[link],
        chain[link],
        chain[link + 1],
      )
    }
  }

  var found: List<Load> = [load(:pelvis, skeleton.hips, skeleton.chain(:spine)[0])]
  for part in Part.all {
    chain = skeleton.chain(part)
    for link, bone in part.bones() { found.push(load(bone, chain[link], chain[link + 1])) }
  }

  found
}

// How hard the loads turn her about a point on the beam. It's positive if they tip her to the
// right.
pub spec fn torque(all_loads: [Load], pivot: Int) -> Int {
  all_loads.sum(each => each.bone.mass * (each.x - pivot))
}

// Her weight can't tip her over either edge of the support.
pub spec fn stands(all_loads: [Load], support: Support) -> Bool {
  torque(all_loads, support.left) >= 0 and torque(all_loads, support.right) <= 0
}

// A moment is the sum of each load's mass times its position.
pub type Weighing { pub readonly support: Support, mass: Int, moment_x: Int, moment_y: Int }

pub fn weigh(pose: Pose) -> Weighing {
  claim result.support == Support.under(pose, pads(Skeleton(pose)))
  claim result.is_balanced() == stands(loads(Skeleton(pose)), result.support)

  skeleton = Skeleton(pose)
  Weighing(loads(skeleton), Support.under(pose, pads(skeleton)))
}

pub fn Weighing.new(all_loads: [Load], support: Support) -> Weighing {
  claim result.support == support
  claim result.is_balanced() == stands(all_loads, support)

  var mass = 0, moment_x = 0, moment_y = 0
  for at, each in all_loads {
    invariant torque(all_loads[..at], support.left) == moment_x - mass * support.left
    invariant torque(all_loads[..at], support.right) == moment_x - mass * support.right

    mass += each.bone.mass
    moment_x += each.bone.mass * each.x
    moment_y += each.bone.mass * each.y
  }

  Weighing { support, mass, moment_x, moment_y }
}

pub fn Weighing.center(self) -> Point {
  Point(centimeters(@moment_x), centimeters(@moment_y)) / F64(@mass)
}

// Whether the center lies over the support. Multiplying out the mass keeps the comparison exact.
pub fn Weighing.is_balanced(self) -> Bool {
  @mass * @support.left <= @moment_x <= @mass * @support.right
}

// The point of the support that is closest to the center, along the beam. She would tip over it.
pub fn Weighing.pivot(self) -> F64 {
  @center().x.clamp(centimeters(@support.left), centimeters(@support.right))
}

// How many centimeters the center is past the support. It's negative on the left.
pub fn Weighing.overhang(self) -> F64 { @center().x - @pivot() }

// How many centimeters the center is inside the nearer edge. It's negative outside the support.
pub fn Weighing.margin(self) -> F64 {
  x = @center().x
  min(x - centimeters(@support.left), centimeters(@support.right) - x)
}
