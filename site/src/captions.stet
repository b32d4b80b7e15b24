// Puts a pose into words.
import ./anatomy { Part }
import ./pose { Pose }
import ./sheet { Sheet }
import ./skeleton { Skeleton }
import ./support { contact, sole }
import ./weight { Weighing, weigh }

pub fn verdict(weighing: Weighing) -> Str {
  claim (result == "Balanced") == weighing.is_balanced()

  if weighing.is_balanced() { "Balanced" } else { "Wobbling" }
}

pub fn explanation(weighing: Weighing) -> Text {
  gap = weighing.margin().abs()
  distance = if gap < 1.0 { "less than 1 cm" } else { "{gap.to_fixed(0)} cm" }
  if weighing.is_balanced() {
    return "Her weight is over her support, {distance} from its edge."
  }

  side = if weighing.overhang() < 0.0 { "left" } else { "right" }
  "Her weight is {distance} to the {side} of her support."
}

// Says why she may have left the line. A straight knee is at a limit too, but that's no strain.
pub fn strained(pose: Pose) -> Text? {
  var names = List<Text>()
  for part in Part.all {
    for link, joint in part.joints() {
      angle = pose.bend(part)[link]
      if angle != 0.0 and (angle == joint.low or angle == joint.high) {
        names.push_unique(joint.label)
      }
    }
  }

  if names.is_empty() { none } else { "Bent to the limit: {names.join(", ")}." }
}

pub fn tally(sheet: Sheet) -> Text {
  if sheet.entries.is_empty() { return "No poses yet" }
  "{sheet.entries.size.with_noun("pose", "poses")}, {sheet.entries.count(entry => entry.study.is_balanced())} balanced"
}

// The nearest thing that a coach would call it.
pub fn title(pose: Pose) -> Str {
  skeleton = Skeleton(pose)
  pitch = pitch_of(pose, skeleton)
  if is_propped(pose, skeleton) {
    if -160.0 < pitch < -45.0 { return "Bridge" }
    if pose.stance != :both_feet { return "Two-point hold" }
  }

  match pose.stance {
    :hand | :both_hands => hand_title(pose, pitch)
    :foot => foot_title(pose, skeleton, unwound(pose, pitch))
    :both_feet => feet_title(pose, skeleton, unwound(pose, pitch))
  }
}

// Something other than her second support rests on the beam, over 20 cm from her first.
fn is_propped(pose: Pose, skeleton: Skeleton) -> Bool {
  own = sole(pose)
  Part.all.any(
    part => pose.stance.second != part
      and contact(pose, skeleton, part) is some(under)
      and (under.left < own.left - 200 or under.right > own.right + 200)
  )
}

// How many degrees her trunk leans forward from upright. It's negative if she leans back.
fn pitch_of(pose: Pose, skeleton: Skeleton) -> F64 {
  trunk = skeleton.shoulders() - skeleton.hips
  (trunk.x * pose.facing.sign).atan2(trunk.y).to_degrees()
}

// Past upside down, a fold seems to lean back, and a backbend forward. Her standing leg's joints
// tell which way she has come round, so this counts on past 180°.
fn unwound(pose: Pose, pitch: F64) -> F64 {
  [hip, knee, ankle] = pose.bend(:far_leg)
  pelvis_pitch = hip - knee + ankle - Pose.upright(:foot, :right).bend(:far_leg)[2]
  pitch + 360.0 * ((pelvis_pitch - pitch) / 360.0).round()
}

fn hand_title(pose: Pose, pitch: F64) -> Str {
  if pitch.abs() < 135.0 {
    return if pitch > 0.0 { "Planche" } else { "Hollowback" }
  }

  spread = pose.bend(:near_leg)[0] - pose.bend(:far_leg)[0]
  if spread.abs() > 100.0 { "Split handstand" } else { "Handstand" }
}

fn foot_title(pose: Pose, skeleton: Skeleton, pitch: F64) -> Str {
  [hip, knee, _] = pose.bend(:near_leg)
  if pitch < -40.0 { return "Layback" }
  if pitch > 60.0 {
    return if hip < 20.0 { "Scale" } else { "Forward fold" }
  }

  if is_squatting(pose) { return "Squat" }

  // Leaning forward raises her leg behind her, even if her hip is straight.
  if hip < -25.0 or (hip < 45.0 and thigh_behind(pose, skeleton) > 45.0) {
    return if knee > 40.0 { "Attitude" } else { "Arabesque" }
  }

  if hip < 45.0 { return "Stand" }
  if knee > 70.0 { "Passé" } else if hip - pitch > 110.0 { "High kick" } else { "Front balance" }
}

// How many degrees her free thigh is behind hanging straight down.
fn thigh_behind(pose: Pose, skeleton: Skeleton) -> F64 {
  up_thigh = skeleton.hips - skeleton.chain(:near_leg)[1]
  (up_thigh.x * pose.facing.sign).atan2(up_thigh.y).to_degrees()
}

fn feet_title(pose: Pose, skeleton: Skeleton, pitch: F64) -> Str {
  if pitch > 60.0 { return "Forward fold" }
  if pitch < -40.0 { return "Layback" }

  apart = (skeleton.chain(:near_leg)[2].x - skeleton.chain(:far_leg)[2].x).abs()
  if apart > 35.0 and max(pose.bend(:near_leg)[1], pose.bend(:far_leg)[1]) > 25.0 { return "Lunge" }
  if is_squatting(pose) { "Squat" } else { "Stand" }
}

fn is_squatting(pose: Pose) -> Bool { pose.bend(:far_leg)[1] > 70.0 }
