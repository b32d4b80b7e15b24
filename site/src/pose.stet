// A pose is only angles. It has no lengths to get wrong, and its type keeps every joint in range.
import json { Json }
import ./anatomy { Limb, Link, Part }

// What she stands on. A line of action starts along her `first` support, and may run out along the
// `lead` limb. On both feet or both hands, the near one is her `second` support.
pub table Stance | label: Str   | first: Limb | lead: Limb | second: Limb? {
  foot           | "Foot"       | :far_leg    | :far_arm   | none
  both_feet      | "Both feet"  | :far_leg    | :far_arm   | :near_leg
  hand           | "Hand"       | :far_arm    | :far_leg   | none
  both_hands     | "Both hands" | :far_arm    | :far_leg   | :near_arm
}

pub Stance is Json

pub fn Stance.is_on_feet(self) -> Bool { @first == :far_leg }
pub fn Stance.stands_on(self, part: Part) -> Bool { part == @first or @second == part }

// The lead and its partner are the pair that she doesn't stand on, which she can keep together.
pub fn Stance.partner(self) -> Limb {
  if @is_on_feet() { :near_arm } else { :near_leg }
}

// The way that her supporting toes or fingers point.
pub table Facing | sign: F64 {
  right          | 1.0
  left           | -1.0
}

pub Facing is Json

pub fn Facing.opposite(self) -> Facing {
  if self == :right { :left } else { :right }
}

// The angles of one part's three joints.
pub type Bend = [F64; 3]

pub type Pose { pub readonly stance: Stance, pub readonly facing: Facing, bends: [Bend; 5] }
  // Every joint is within its limits. This is also tested whenever a saved pose is read.
  claim every part in Part.all {
    every link in 0..3 { part.joints()[link].allows(@bends[Int(part)][link]) }
  }

pub Pose is Json

// She is straight as a post, on her feet or on her hands.
pub fn Pose.upright(stance: Stance, facing: Facing) -> Pose {
  claim result.stance == stance and result.facing == facing

  var pose = Pose { stance, facing, bends: [[0.0; 3]; 5] }
  planted = if stance.is_on_feet() { [0.0, 0.0, 74.0] } else { [180.0, 0.0, 86.0] }
  pose.set_bend(stance.first, planted)
  if stance.second is some(second) { pose.set_bend(second, planted) }
  pose
}

pub fn Pose.bend(self, part: Part) -> Bend { @bends[Int(part)] }

// Every joint keeps its angle.
pub fn Pose.standing_on(self, stance: Stance) -> Pose { Pose { ..self, stance } }

pub spec fn differs_only_in(part: Part, before: Pose, after: Pose) -> Bool {
  after.stance == before.stance and after.facing == before.facing and every other: Part {
    other == part or identical(after.bend(other), before.bend(other))
  }
}

// Bends one part as asked, or as far as its joints go.
pub fn Pose.set_bend(edit self, part: Part, bend: Bend) {
  claim differs_only_in(part, old self, self)
  claim every link in 0..3 {
    if part.joints()[link].allows(bend[link]) { @bend(part)[link] == bend[link] }
  }

  joints = part.joints()
  @bends[Int(part)] = [joints[0].limit(bend[0]), joints[1].limit(bend[1]), joints[2].limit(bend[2])]
}

pub fn Pose.turn(edit self, part: Part, link: Link, degrees: F64) {
  claim differs_only_in(part, old self, self)

  var bend = @bend(part)
  bend[link] += degrees
  @set_bend(part, bend)
}

pub fn Pose.is_joined(self) -> Bool { @bend(@stance.partner()) == @bend(@stance.lead) }

// Gives the near limb of the pair that she doesn't stand on the far one's angles.
pub fn Pose.join_pair(edit self) {
  claim @is_joined() and differs_only_in(@stance.partner(), old self, self)

  @set_bend(@stance.partner(), @bend(@stance.lead))
}

// Whatever the table of limits says, a knee or an elbow mustn't bend backward or fold flat.
pub proof fn hinges_never_break(pose: Pose, limb: Limb) { claim 0.0 <= pose.bend(limb)[1] < 160.0 }

// These are the limits that README.md promises. They're written out again so that a slip in the
// table of limits, or in which joints a part has, can't pass for a rule.
pub proof fn stays_human(pose: Pose, limb: Limb) {
  spec spine = pose.bend(:spine)
  claim -40.0 <= spine[0] <= 50.0 and -35.0 <= spine[1] <= 35.0 and -55.0 <= spine[2] <= 45.0

  spec bend = pose.bend(limb)
  claim if limb is :near_arm | :far_arm {
    -85.0 <= bend[0] <= 220.0 and 0.0 <= bend[1] <= 145.0 and -70.0 <= bend[2] <= 115.0
  } else {
    -75.0 <= bend[0] <= 155.0 and 0.0 <= bend[1] <= 145.0 and 0.0 <= bend[2] <= 115.0
  }
}
