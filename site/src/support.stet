// Finds the stretch of the beam that holds her up.
import ./anatomy { Bone, Part }
import ./point { Point }
import ./pose { Pose, Stance }
import ./skeleton { Skeleton }

// Balance is judged in whole millimeters along the beam, where sums are exact.
pub type Millimeters = Int where -10_000 <= it <= 10_000

pub fn millimeters(centimeters: F64) -> Millimeters {
  claim if centimeters.abs() <= 1000.0 { (F64(result) - centimeters * 10.0).abs() <= 0.501 }

  (centimeters * 10.0).round().to_int_clamped(-10_000, 10_000)
}

pub fn centimeters(length: Int) -> F64 { F64(length) / 10.0 }

// A joint or a tip, which could rest on the beam. `gap` is the air under its flesh, in centimeters.
pub data Pad { x: F64, gap: F64 }

pub fn Pad.is_touching(self) -> Bool {
  claim result == (-2.0 <= @gap <= 2.0)

  @gap.abs() <= 2.0
}

pub fn Pad.is_out_of_beam(self) -> Bool { @gap > 0.0 or @is_touching() }

pub fn pad_at(point: Point, bone: Bone) -> Pad { Pad { x: point.x, gap: point.y - bone.padding } }

spec fn is_under(pad: Pad, point: Point, bone: Bone) -> Bool {
  identical(pad.x, point.x) and identical(pad.gap, point.y - bone.padding)
}

pub fn pads(skeleton: Skeleton) -> List<Pad> {
  // There's one under her hips and one under the far end of each bone of each part, and no others.
  claim result.size == 16 and is_under(result[0], skeleton.hips, :pelvis)
  claim every part: Part {
    every link in 0..3 {
      is_under(result[1 + 3 * Int(part) + link], skeleton.chain(part)[link + 1], part.bones()[link])
    }
  }

  var found: List<Pad> = [pad_at(skeleton.hips, :pelvis)]
  for part in Part.all {
    for link, bone in part.bones() { found.push(pad_at(skeleton.chain(part)[link + 1], bone)) }
  }

  found
}

// No joint or tip is further into the beam than one that rests on it may be.
pub fn is_out_of_beam(pose: Pose) -> Bool {
  claim result == every pad in pads(Skeleton(pose)) { pad.gap >= -2.0 }

  pads(Skeleton(pose)).all(pad => pad.is_out_of_beam())
}

pub data Support { left: Millimeters, right: Millimeters } where left <= right

// From heel to toe, or from the heel of her hand to her fingertips.
pub fn sole(pose: Pose) -> Support {
  (heel, tip) = if pose.stance == :foot { (50, 173) } else { (20, 160) }
  if pose.facing == :right {
    Support { left: -heel, right: tip }
  } else {
    Support { left: -tip, right: heel }
  }
}

// Her sole, widened to take in anything else of hers that rests on the beam.
pub fn Support.under(pose: Pose, all_pads: [Pad]) -> Support {
  claim result.left <= sole(pose).left and sole(pose).right <= result.right
  claim every pad in all_pads {
    if pad.is_touching() { result.left <= millimeters(pad.x) <= result.right }
  }

  // She is never held up by thin air.
  claim result.left == sole(pose).left or touches_at(all_pads, result.left)
  claim result.right == sole(pose).right or touches_at(all_pads, result.right)

  var support = sole(pose)
  for pad in all_pads {
    if not pad.is_touching() { continue }
    x = millimeters(pad.x)
    support = Support { left: min(support.left, x), right: max(support.right, x) }
  }

  support
}

pub spec fn touches_at(all_pads: [Pad], x: Int) -> Bool {
  any pad in all_pads { pad.is_touching() and millimeters(pad.x) == x }
}

// How badly a part dips into the beam, or into the clearance above it. It's 0 if it doesn't.
pub fn sinking(skeleton: Skeleton, part: Part, clearance: F64 = 0.0) -> F64 {
  var total = if part == :spine { dip(pad_at(skeleton.hips, :pelvis), clearance) } else { 0.0 }
  for link, bone in part.bones() {
    total += dip(pad_at(skeleton.chain(part)[link + 1], bone), clearance)
  }

  total
}

fn dip(pad: Pad, clearance: F64) -> F64 {
  depth = max(clearance - pad.gap, 0.0)
  depth * depth
}
