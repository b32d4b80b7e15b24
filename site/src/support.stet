// Finds the stretch of the beam that holds her up.
import ./anatomy { Part }
import ./figure { Outline, outlines }
import ./paths { edge_below, low_points }
import ./point { Point }
import ./pose { Pose, Stance }
import ./skeleton { Skeleton }

// Balance is judged in whole millimeters along the beam, where sums are exact.
pub type Millimeters = Int where -10_000 <= it <= 10_000

pub fn millimeters(centimeters: F64) -> Millimeters {
  claim if centimeters.abs() <= 1000.0 { (F64(result) - centimeters * 10.0).abs() <= 0.501 }

  (centimeters * 10.0).round().to_int_clamped(-10_000, 10_000)
}

pub fn centimeters(length: Int) -> F64 { F64(length) / 10.0 }

// A point on her outline, which could rest on the beam. `gap` is the air under it, in centimeters.
pub data Pad { x: F64, gap: F64 }

pub fn Pad.is_touching(self) -> Bool {
  claim result == (-2.0 <= @gap <= 2.0)

  @gap.abs() <= 2.0
}

pub fn Pad.is_out_of_beam(self) -> Bool { @gap > 0.0 or @is_touching() }

pub fn pad_at(point: Point) -> Pad { Pad { x: point.x, gap: point.y } }

// No flesh hangs further than this below the lowest joint or tip of its part.
const thickest_flesh = 15.0

// The pieces of a part's flesh, unless they're all too high to matter, which keeps the searches
// quick. Her planted hand or foot is left out, since it never moves, and `sole` stands for it.
fn flesh_below(height: F64, pose: Pose, skeleton: Skeleton, part: Part) -> List<Outline> {
  ceiling = height + thickest_flesh
  is_low = skeleton.chain(part).any(point => point.y <= ceiling)
    or (part == :spine and skeleton.hips.y <= ceiling)
  if not is_low { return [] }

  var pieces = outlines(pose, skeleton, part)
  if part == pose.stance.first { pieces.pop() }
  pieces
}

// Points along all of her outline that's on the beam or in it.
pub fn pads(pose: Pose, skeleton: Skeleton) -> List<Pad> {
  Part.all.flat_map(part => pads_of(pose, skeleton, part))
}

fn pads_of(pose: Pose, skeleton: Skeleton, part: Part) -> List<Pad> {
  flesh_below(2.0, pose, skeleton, part).flat_map(piece => edge_below(2.0, piece)).map(pad_at)
}

// No flesh is further into the beam than flesh that rests on it may be.
pub fn is_out_of_beam(pose: Pose) -> Bool {
  claim result == every pad in pads(pose, Skeleton(pose)) { pad.gap >= -2.0 }

  pads(pose, Skeleton(pose)).all(pad => pad.is_out_of_beam())
}

pub data Support { left: Millimeters, right: Millimeters } where left <= right

// In centimeters.
pub fn Support.middle(self) -> F64 { F64(@left + @right) / 20.0 }

// From heel to toe, or from the heel of her hand to her fingertips.
pub fn sole(pose: Pose) -> Support {
  (heel, tip) = if pose.stance.is_on_feet() { (50, 173) } else { (20, 160) }
  if pose.facing == :right {
    Support { left: -heel, right: tip }
  } else {
    Support { left: -tip, right: heel }
  }
}

// Her sole, widened to take in anything else of hers that rests on the beam.
pub fn Support.under(pose: Pose, all_pads: [Pad]) -> Support {
  claim result.left <= sole(pose).left and sole(pose).right <= result.right
  claim every pad in all_pads {
    if pad.is_touching() { result.left <= millimeters(pad.x) <= result.right }
  }

  // She is never held up by thin air.
  claim result.left == sole(pose).left or touches_at(all_pads, result.left)
  claim result.right == sole(pose).right or touches_at(all_pads, result.right)

  var support = sole(pose)
  for pad in all_pads {
    if not pad.is_touching() { continue }
    x = millimeters(pad.x)
    support = Support { left: min(support.left, x), right: max(support.right, x) }
  }

  support
}

pub spec fn touches_at(all_pads: [Pad], x: Int) -> Bool {
  any pad in all_pads { pad.is_touching() and millimeters(pad.x) == x }
}

// Each place where one part rests on the beam. All but her sole are single points.
fn touches(pose: Pose, skeleton: Skeleton, part: Part) -> List<Support> {
  var found = pads_of(pose, skeleton, part)
    .filter(pad => pad.is_touching())
    .map(pad => Support { left: millimeters(pad.x), right: millimeters(pad.x) })
  if part == pose.stance.first { found.push(sole(pose)) }
  found
}

// From one part's leftmost touch to its rightmost, unless it's off the beam.
pub fn contact(pose: Pose, skeleton: Skeleton, part: Part) -> Support? {
  found = touches(pose, skeleton, part)
  var whole = try found.first()
  for touch in found {
    whole = Support { left: min(whole.left, touch.left), right: max(whole.right, touch.right) }
  }

  whole
}

// Neighbors along her outline are closer than this many millimeters, so any more is a real gap.
const pad_spacing = 32

// The unbroken stretches of the beam that one part rests on, from left to right.
pub fn patches(pose: Pose, skeleton: Skeleton, part: Part) -> List<Support> {
  var found = List<Support>()
  for touch in touches(pose, skeleton, part).sorted_by(each => each.left) {
    if found.last() is some(last) and touch.left - last.right <= pad_spacing {
      found[found.size - 1] = Support { left: last.left, right: max(last.right, touch.right) }
    } else {
      found.push(touch)
    }
  }

  found
}

// Her hips stay this high, so that there's room for her thighs whichever way they turn.
const hip_room = 8.0

// How badly a part dips into the beam, or into the clearance above it. It's 0 if it doesn't. A
// thigh or an upper arm needs no clearance, since it has to start where the trunk puts it.
pub fn sinking(pose: Pose, skeleton: Skeleton, part: Part, clearance: F64 = 0.0) -> F64 {
  var total = if part == :spine { dip(skeleton.hips.y, hip_room) } else { 0.0 }
  for at, outline in flesh_below(clearance, pose, skeleton, part) {
    bottom = low_points(outline).map(point => point.y).min() else panic("an outline has a bottom")
    total += dip(bottom, if at == 0 { 0.0 } else { clearance })
  }

  total
}

fn dip(height: F64, least: F64) -> F64 {
  depth = max(least - height, 0.0)
  depth * depth
}
