// Makes poses, and measures the flesh that's drawn for them, in centimeters with y pointing up.
import ./anatomy { Limb, Part }
import ./curve { Curve }
import ./figure
import ./footing { bend_at, nearest_bend }
import ./point { Point }
import ./pose { Bend, Facing, Pose, Stance }
import ./shape { Shape }
import ./skeleton { Skeleton }

// Any pose at all, for a test to generate. A share says how far a joint is through its range.
pub data AnyPose { stance: Stance, facing: Facing, shares: [[u8; 3]; 5] }

pub fn AnyPose.pose(self) -> Pose {
  var pose = Pose.upright(@stance, @facing)
  for part in Part.all {
    var bend = [0.0; 3]
    for link, joint in part.joints() {
      bend[link] = joint.low + (joint.high - joint.low) * F64(@shares[Int(part)][link]) / 255.0
    }

    pose.set_bend(part, bend)
  }

  pose
}

// The near limb that's her second support when she's on both, and could be when she's on one.
pub fn near_support(stance: Stance) -> Limb {
  if stance is :foot | :both_feet { :near_leg } else { :near_arm }
}

// Puts her second support as near to a place as it can reach.
pub fn slid_toward(pose: Pose, place: F64) -> Pose {
  with_second(pose, nearest_bend(pose, near_support(pose.stance), place))
}

// Puts it just there, if it can reach.
pub fn slid_to(pose: Pose, place: F64) -> Pose? {
  with_second(pose, try bend_at(pose, near_support(pose.stance), place))
}

fn with_second(take pose: Pose, bend: Bend) -> Pose {
  pose.set_bend(pose.stance.second else panic("she has one support"), bend)
  pose
}

pub fn stroke_to(x: F64, y: F64) -> Curve { Curve.through([Point(0.0, 100.0), Point(x, y)]) }

// The points that a path of lines or curves is drawn through.
pub fn points_in(text: Str) -> List<Point> {
  var found = List<Point>()
  for pair in text.replace("M", " ").replace("Q", " ").replace("Z", "").words() {
    (x, some(y)) = pair.cut(',') else panic("that isn't a point")
    found.push(Point(number(x), -number(y)))
  }

  found
}

// Points on the very edge of one rounded shape, which passes inside its corners.
pub fn outline(text: Str) -> List<Point> { finely(text, 4) }

fn finely(text: Str, steps: Int) -> List<Point> {
  points = points_in(text)
  var found = List<Point>()
  for at in 1..points.size by 2 {
    (from, corner, to) = (points[at - 1], points[at], points[at + 1])
    for step in 0..steps {
      share = F64(step) / F64(steps)
      found.push(from.mix(corner, share).mix(corner.mix(to, share), share))
    }
  }

  found
}

// The shapes that draw her limbs. On the page, only its color tells a near one from a far one.
pub table LimbShape | limb: Limb | class: Str | color: Str {
  near_sleeve       | :near_arm  | "arm"      | "#318ea6"
  far_sleeve        | :far_arm   | "arm"      | "#175669"
  near_hand         | :near_arm  | "hand"     | "#e9b48f"
  far_hand          | :far_arm   | "hand"     | "#cf9670"
  near_leg          | :near_leg  | "leg"      | "#e9b48f"
  far_leg           | :far_leg   | "leg"      | "#cf9670"
}

// Her trunk and her head go with her spine.
pub fn owner(shape: Shape) -> Part {
  for known in LimbShape.all {
    if known.class == shape.name and known.color == shape.fill.color { return known.limb }
  }

  :spine
}

// Points all round each piece of a shape, less than 1 cm apart.
fn pieces_of(shape: Shape) -> List<List<Point>> {
  shape.path.split('M').list()[1..].map(piece => finely(piece, 24))
}

fn outlined(pose: Pose) -> List<Shape> { figure.shapes(pose).filter(shape => shape.stroke == :ink) }

// Each piece of her that's drawn with an outline.
pub fn drawn_flesh(pose: Pose) -> List<List<Point>> { outlined(pose).flat_map(pieces_of) }

// The same for just one part. A limb has a piece for each bone, outward from her trunk.
pub fn flesh_of(pose: Pose, part: Part) -> List<List<Point>> {
  own = outlined(pose).filter(shape => owner(shape) == part)
  pieces = own.sorted_by(shape => shape.name == "hand").flat_map(pieces_of)
  expect part == :spine or pieces.size == 3
  pieces
}

pub fn hand_or_foot(pose: Pose, limb: Limb) -> List<Point> {
  flesh_of(pose, limb).last() else panic("a limb has three pieces")
}

pub fn lowest(points: [Point]) -> F64 { points.map(point => point.y).min() else panic("no points") }

// How far the lowest of her drawn flesh is above the beam.
pub fn lowest_flesh(pose: Pose) -> F64 { lowest(drawn_flesh(pose).flatten()) }

// Expects her second hand or foot, if she has one, to be drawn on the beam and the right way round.
pub fn expect_both_down(pose: Pose) {
  second = pose.stance.second else return
  [_, _, joint, tip] = Skeleton(pose).chain(second)
  expect (tip.x - joint.x) * pose.facing.sign > 0.0
  expect if second.is_arm() { joint.y.is_near(2.1, 0.01) } else { joint.y >= 5.99 }
  expect lowest(hand_or_foot(pose, second)).abs() <= 0.5
}

// Expects the two limbs that she doesn't stand on to have the same angles.
pub fn expect_together(pose: Pose) {
  expect if pose.stance is :foot | :both_feet {
    pose.bend(:near_arm) == pose.bend(:far_arm)
  } else {
    pose.bend(:near_leg) == pose.bend(:far_leg)
  }
}

pub fn number(text: Str) -> F64 { text.to_float() else panic("that isn't a number") }
