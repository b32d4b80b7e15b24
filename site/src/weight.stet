// Finds her center of weight, and judges whether she is balanced.
import ./anatomy { Bone, Part }
import ./point { Point }
import ./pose { Pose }
import ./skeleton { Skeleton, is_within }
import ./support { Millimeters, Support, centimeters, millimeters, pads }

// One bone's weight, which acts at the middle of the bone.
pub data Load { bone: Bone, x: Millimeters, y: Millimeters }

// The load is this bone's, and is halfway between its ends, to the nearest millimeter.
spec fn is_weight_of(each: Load, bone: Bone, from: Point, to: Point) -> Bool {
  each.bone == bone
    and (F64(each.x) - 5.0 * (from.x + to.x)).abs() <= 0.51
    and (F64(each.y) - 5.0 * (from.y + to.y)).abs() <= 0.51
}

fn load(bone: Bone, from: Point, to: Point) -> Load {
  proved require is_within(from, 900.0) and is_within(to, 900.0)
  claim is_weight_of(result, bone, from, to)

  middle = from.mix(to, 0.5)
  Load { bone, x: millimeters(middle.x), y: millimeters(middle.y) }
}

pub fn loads(skeleton: Skeleton) -> List<Load> {
  // Each of her sixteen bones is weighed once, where it is, and nothing else is weighed.
  claim result.size == 16 and result.sum(each => each.bone.mass) == 1000
  claim is_weight_of(result[0], :pelvis, skeleton.hips, skeleton.chain(:spine)[0])
  claim every part: Part {
    chain = skeleton.chain(part)
    every link in 0..3 {
      is_weight_of(
        result[1 + 3 * Int(part) + link],
        part.bones()[link],
        chain[link],
        chain[link + 1],
      )
    }
  }

  var found: List<Load> = [load(:pelvis, skeleton.hips, skeleton.chain(:spine)[0])]
  for part in Part.all {
    chain = skeleton.chain(part)
    for link, bone in part.bones() { found.push(load(bone, chain[link], chain[link + 1])) }
  }

  found
}

// How hard the loads turn her about a point on the beam. It's positive if they tip her to the
// right.
pub spec fn torque(all_loads: [Load], pivot: Int) -> Int {
  all_loads.sum(each => each.bone.mass * (each.x - pivot))
}

// Her weight can't tip her over either edge of the support.
pub spec fn stands(all_loads: [Load], support: Support) -> Bool {
  torque(all_loads, support.left) >= 0 and torque(all_loads, support.right) <= 0
}

// The point is the average of the loads' places, counting each by its thousandths of her weight.
pub spec fn is_center_of(all_loads: [Load], point: Point) -> Bool {
  (point.x - F64(all_loads.sum(each => each.bone.mass * each.x)) / 10_000.0).abs() <= 1e-9
    and (point.y - F64(all_loads.sum(each => each.bone.mass * each.y)) / 10_000.0).abs() <= 1e-9
}

// The slack is only for rounding.
pub spec fn is_over(point: Point, support: Support) -> Bool {
  F64(support.left) / 10.0 - 1e-9 <= point.x <= F64(support.right) / 10.0 + 1e-9
}

// A moment is the sum of each load's mass times its position.
pub type Weighing {
  pub readonly support: Support,
  pub readonly mass: Int,
  moment_x: Int,
  moment_y: Int,
}
  claim @moment_x.abs() <= 10_000 * @mass and @moment_y.abs() <= 10_000 * @mass

pub fn weigh(pose: Pose) -> Weighing {
  claim result.support == Support.under(pose, pads(pose, Skeleton(pose)))
  claim result.is_balanced() == stands(loads(Skeleton(pose)), result.support)
  claim result.mass == 1000

  // The center that's drawn is where her weights balance out, and it agrees with the verdict.
  claim is_center_of(loads(Skeleton(pose)), result.center())
  claim result.is_balanced() == is_over(result.center(), result.support)

  skeleton = Skeleton(pose)
  weighing = Weighing(loads(skeleton), Support.under(pose, pads(pose, skeleton)))
  proof rounding_keeps_the_verdict(weighing)
  weighing
}

// Her center moves in steps of a thousandth of a millimeter, which no rounding can hide.
proof fn rounding_keeps_the_verdict(weighing: Weighing) {
  require weighing.mass == 1000
  claim weighing.is_balanced() == is_over(weighing.center(), weighing.support)

  is_on_the_same_side(weighing.moment_x, weighing.center().x, weighing.support.left)
  is_on_the_same_side(weighing.moment_x, weighing.center().x, weighing.support.right)
}

proof fn is_on_the_same_side(moment: Int, x: F64, edge: Millimeters) {
  require moment.abs() <= 10_000_000 and (x - F64(moment) / 10_000.0).abs() <= 1e-11
  claim (moment >= 1000 * edge) == (x >= F64(edge) / 10.0 - 1e-9)
  claim (moment <= 1000 * edge) == (x <= F64(edge) / 10.0 + 1e-9)
}

pub fn Weighing.new(all_loads: [Load], support: Support) -> Weighing {
  claim result.support == support
  claim result.is_balanced() == stands(all_loads, support)
  claim result.mass == all_loads.sum(each => each.bone.mass)
  claim result.moment_x == all_loads.sum(each => each.bone.mass * each.x)
  claim result.moment_y == all_loads.sum(each => each.bone.mass * each.y)

  var mass = 0, moment_x = 0, moment_y = 0
  for at, each in all_loads {
    invariant torque(all_loads[..at], support.left) == moment_x - mass * support.left
    invariant torque(all_loads[..at], support.right) == moment_x - mass * support.right

    mass += each.bone.mass
    moment_x += each.bone.mass * each.x
    moment_y += each.bone.mass * each.y
  }

  Weighing { support, mass, moment_x, moment_y }
}

pub fn Weighing.center(self) -> Point {
  claim if @mass == 1000 {
    (result.x - F64(@moment_x) / 10_000.0).abs() <= 1e-11
      and (result.y - F64(@moment_y) / 10_000.0).abs() <= 1e-11
  }

  Point(centimeters(@moment_x), centimeters(@moment_y)) / F64(@mass)
}

// Whether the center lies over the support. Multiplying out the mass keeps the comparison exact.
pub fn Weighing.is_balanced(self) -> Bool {
  @mass * @support.left <= @moment_x <= @mass * @support.right
}

// How hard her weight turns her to the right about the middle of a stretch of the beam. It's twice
// the usual figure, which keeps it whole.
pub fn Weighing.torque_about_middle(self, stretch: Support) -> Int {
  // So it measures how far her center is from that middle.
  claim if @mass == 1000 {
    (F64(result) / 20_000.0 - (@center().x - stretch.middle())).abs() <= 1e-9
  }

  2 * @moment_x - @mass * (stretch.left + stretch.right)
}

// The point of the support that is closest to the center, along the beam. She would tip over it.
pub fn Weighing.pivot(self) -> F64 {
  @center().x.clamp(centimeters(@support.left), centimeters(@support.right))
}

// How many centimeters the center is past the support. It's negative on the left.
pub fn Weighing.overhang(self) -> F64 { @center().x - @pivot() }

// How many centimeters the center is inside the nearer edge. It's negative outside the support.
pub fn Weighing.margin(self) -> F64 {
  x = @center().x
  min(x - centimeters(@support.left), centimeters(@support.right) - x)
}
