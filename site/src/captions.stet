// Puts a pose into words.
import ./anatomy { Part }
import ./pose { Pose }
import ./sheet { Sheet }
import ./skeleton { Skeleton }
import ./support { sole }
import ./weight { Weighing, weigh }

pub fn verdict(weighing: Weighing) -> Str {
  claim (result == "Balanced") == weighing.is_balanced()

  if weighing.is_balanced() { "Balanced" } else { "Wobbling" }
}

pub fn explanation(weighing: Weighing) -> Text {
  gap = weighing.margin().abs()
  distance = if gap < 1.0 { "less than 1 cm" } else { "{gap.to_fixed(0)} cm" }
  if weighing.is_balanced() {
    return "Her weight is over her support, {distance} from its edge."
  }

  side = if weighing.overhang() < 0.0 { "left" } else { "right" }
  "Her weight is {distance} to the {side} of her support."
}

// Says why she may have left the line. A straight knee is at a limit too, but that's no strain.
pub fn strained(pose: Pose) -> Text? {
  var names = List<Text>()
  for part in Part.all {
    for link, joint in part.joints() {
      angle = pose.bend(part)[link]
      if angle != 0.0 and (angle == joint.low or angle == joint.high) {
        names.push_unique(joint.label)
      }
    }
  }

  if names.is_empty() { none } else { "Bent to the limit: {names.join(", ")}." }
}

pub fn tally(sheet: Sheet) -> Text {
  if sheet.entries.is_empty() { return "No poses yet" }
  "{sheet.entries.size.with_noun("pose", "poses")}, {sheet.entries.count(entry => entry.study.is_balanced())} balanced"
}

// The nearest thing that a coach would call it.
pub fn title(pose: Pose) -> Str {
  skeleton = Skeleton(pose)
  (support, own_sole) = (weigh(pose).support, sole(pose))
  is_propped = support.left < own_sole.left - 200 or support.right > own_sole.right + 200
  pitch = pitch_of(pose, skeleton)
  if is_propped {
    return if -160.0 < pitch < -45.0 { "Bridge" } else { "Two-point hold" }
  }

  match pose.stance {
    :hand | :both_hands => hand_title(pose, pitch)
    :foot | :both_feet => foot_title(pose, pitch)
  }
}

// How many degrees her trunk leans forward from upright. It's negative if she leans back.
fn pitch_of(pose: Pose, skeleton: Skeleton) -> F64 {
  trunk = skeleton.shoulders() - skeleton.hips
  (trunk.x * pose.facing.sign).atan2(trunk.y).to_degrees()
}

fn hand_title(pose: Pose, pitch: F64) -> Str {
  if pitch.abs() < 135.0 {
    return if pitch > 0.0 { "Planche" } else { "Hollowback" }
  }

  spread = pose.bend(:near_leg)[0] - pose.bend(:far_leg)[0]
  if spread.abs() > 100.0 { "Split handstand" } else { "Handstand" }
}

fn foot_title(pose: Pose, pitch: F64) -> Str {
  [hip, knee, _] = pose.bend(:near_leg)
  if pitch < -40.0 { return "Layback" }
  if pitch > 60.0 {
    return if hip < 20.0 { "Scale" } else { "Forward fold" }
  }

  if hip < -25.0 {
    return if knee > 40.0 { "Attitude" } else { "Arabesque" }
  }

  if hip < 45.0 { return "Stand" }
  if knee > 70.0 { "Passé" } else if hip - pitch > 110.0 { "High kick" } else { "Front balance" }
}
