// Puts a pose into words.
import ./anatomy { Part }
import ./point { Point }
import ./pose { Facing, Pose }
import ./sheet { Sheet }
import ./skeleton { Skeleton }
import ./support { contact, millimeters, sole }
import ./weight { Weighing, weigh }

pub fn verdict(weighing: Weighing) -> Str {
  claim (result == "Balanced") == weighing.is_balanced()

  if weighing.is_balanced() { "Balanced" } else { "Wobbling" }
}

pub fn explanation(weighing: Weighing) -> Text {
  gap = weighing.margin().abs()
  distance = if gap < 1.0 { "less than 1 cm" } else { "{gap.to_fixed(0)} cm" }
  if weighing.is_balanced() {
    return "Her weight is over her support, {distance} from its edge."
  }

  side = if weighing.overhang() < 0.0 { "left" } else { "right" }
  "Her weight is {distance} to the {side} of her support."
}

// Says why she may have left the line. A straight knee is at a limit too, but that's no strain.
pub fn strained(pose: Pose) -> Text? {
  var names = List<Text>()
  for part in Part.all {
    for link, joint in part.joints() {
      angle = pose.bend(part)[link]
      if angle != 0.0 and (angle == joint.low or angle == joint.high) {
        names.push_unique(joint.label)
      }
    }
  }

  if names.is_empty() { none } else { "Bent to the limit: {names.join(", ")}." }
}

pub fn tally(sheet: Sheet) -> Text {
  if sheet.entries.is_empty() { return "No poses yet" }
  "{sheet.entries.size.with_noun("pose", "poses")}, {sheet.entries.count(entry => entry.study.is_balanced())} balanced"
}

// The thresholds for her titles. Angles are in degrees, and distances are in centimeters.

// She's propped by whatever rests on the beam this far from her first support. It's converted
// here, since a support is measured in millimeters.
const prop_distance = millimeters(20.0)

// How far her trunk leans forward from upright, which is negative when it leans back.
const fold_lean = 60.0
const layback_lean = -40.0
const shallowest_bridge = -45.0
const deepest_bridge = -160.0

// On her hands, she's upside down enough once her trunk leans this far either way.
const handstand_lean = 135.0

// How far a knee is bent.
const lunge_knee = 25.0
const attitude_knee = 40.0
const squat_knee = 70.0
const passe_knee = 70.0

// How far her free hip is bent, which is negative when the leg is behind her.
const arabesque_hip = -25.0
const scale_hip = 20.0
const front_hip = 45.0

// How far her free thigh is raised from hanging straight down, behind her and in front.
const arabesque_thigh = 45.0
const high_kick_thigh = 110.0

// How far apart her ankles are in a lunge, and her thighs in a split.
const lunge_distance = 35.0
const split_angle = 100.0

// The nearest thing that a coach would call it.
pub fn title(pose: Pose) -> Str {
  skeleton = Skeleton(pose)
  lean = trunk_lean(pose, skeleton)
  if is_propped(pose, skeleton) {
    if deepest_bridge < lean < shallowest_bridge { return "Bridge" }
    if pose.stance != :both_feet { return "Two-point hold" }
  }

  if not pose.stance.is_on_feet() { return hand_title(pose, lean) }

  unwound_lean = unwound(pose, lean)
  if unwound_lean < layback_lean { return "Layback" }
  if unwound_lean > fold_lean { return fold_title(pose) }
  if pose.stance == :foot {
    foot_title(pose, skeleton, unwound_lean)
  } else {
    feet_title(pose, skeleton)
  }
}

// Her second support doesn't count as a prop.
fn is_propped(pose: Pose, skeleton: Skeleton) -> Bool {
  own = sole(pose)
  Part.all.any(
    part => pose.stance.second != part
      and contact(pose, skeleton, part) is some(under)
      and (under.left < own.left - prop_distance or under.right > own.right + prop_distance)
  )
}

// How far a line from `bottom` to `top` leans forward from upright, from -180° to 180°.
fn lean_of(bottom: Point, top: Point, facing: Facing) -> F64 {
  ((top.x - bottom.x) * facing.sign).atan2(top.y - bottom.y).to_degrees()
}

fn trunk_lean(pose: Pose, skeleton: Skeleton) -> F64 {
  lean_of(skeleton.hips, skeleton.shoulders(), pose.facing)
}

// Past upside down, a fold seems to lean back, and a backbend forward. Her standing leg's joints
// tell which way she has come round, so an unwound lean counts on past 180°.
fn unwound(pose: Pose, lean: F64) -> F64 {
  [hip, knee, ankle] = pose.bend(:far_leg)
  pelvis_lean = hip - knee + ankle - Pose.upright(:foot, :right).bend(:far_leg)[2]
  lean + 360.0 * ((pelvis_lean - lean) / 360.0).round()
}

fn hand_title(pose: Pose, lean: F64) -> Str {
  if lean.abs() < handstand_lean {
    return if lean > 0.0 { "Planche" } else { "Hollowback" }
  }

  spread = pose.bend(:near_leg)[0] - pose.bend(:far_leg)[0]
  if spread.abs() > split_angle { "Split handstand" } else { "Handstand" }
}

fn fold_title(pose: Pose) -> Str {
  [free_hip, _, _] = pose.bend(:near_leg)
  if pose.stance == :foot and free_hip < scale_hip { "Scale" } else { "Forward fold" }
}

// Her trunk is fairly upright, so she's named for her legs.
fn foot_title(pose: Pose, skeleton: Skeleton, unwound_lean: F64) -> Str {
  if is_squatting(pose) { return "Squat" }

  [hip, knee, _] = pose.bend(:near_leg)
  if hip >= front_hip {
    if knee > passe_knee { return "Passé" }
    return if hip - unwound_lean > high_kick_thigh { "High kick" } else { "Front balance" }
  }

  // Leaning forward raises her leg behind her, even if her hip is straight.
  thigh_behind = lean_of(skeleton.chain(:near_leg)[1], skeleton.hips, pose.facing)
  if hip < arabesque_hip or thigh_behind > arabesque_thigh {
    return if knee > attitude_knee { "Attitude" } else { "Arabesque" }
  }

  "Stand"
}

fn feet_title(pose: Pose, skeleton: Skeleton) -> Str {
  apart = (skeleton.chain(:near_leg)[2].x - skeleton.chain(:far_leg)[2].x).abs()
  deeper_knee = max(pose.bend(:near_leg)[1], pose.bend(:far_leg)[1])
  if apart > lunge_distance and deeper_knee > lunge_knee { return "Lunge" }
  if is_squatting(pose) { "Squat" } else { "Stand" }
}

fn is_squatting(pose: Pose) -> Bool { pose.bend(:far_leg)[1] > squat_knee }
