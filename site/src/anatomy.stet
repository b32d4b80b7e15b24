// The gymnast's measurements. She is seen from the side, and is 160 cm tall.
import json { Json }

// Lengths are in centimeters. A mass is in thousandths of her weight, after de Leva's figures for
// women athletes.
pub table Bone | length: F64 | mass: Int {
  pelvis       | 14.0        | 125
  belly        | 14.0        | 147
  chest        | 18.0        | 155
  head         | 29.0        | 67
  upper_arm    | 27.0        | 25
  forearm      | 23.0        | 14
  hand         | 16.0        | 5
  thigh        | 40.0        | 148
  shin         | 39.0        | 48
  foot         | 18.0        | 13
}

// A joint's angle is in degrees, and is 0 when she stands with her arms down and her toes pointed.
// The limits are those of a very supple athlete. `turn` is 1 if a larger angle swings the next bone
// counterclockwise while she faces right, and -1 if it swings it clockwise.
pub table Joint | label: Str   | low: F64 | high: F64 | turn: F64 {
  waist         | "waist"      | -40.0    | 50.0      | -1.0
  back          | "upper back" | -35.0    | 35.0      | -1.0
  neck          | "neck"       | -55.0    | 45.0      | -1.0
  shoulder      | "shoulder"   | -85.0    | 220.0     | 1.0
  elbow         | "elbow"      | 0.0      | 145.0     | 1.0
  wrist         | "wrist"      | -70.0    | 115.0     | 1.0
  hip           | "hip"        | -75.0    | 155.0     | 1.0
  knee          | "knee"       | 0.0      | 145.0     | -1.0
  ankle         | "ankle"      | 0.0      | 115.0     | 1.0
}

pub fn Joint.allows(self, angle: F64) -> Bool { @low <= angle <= @high }

// The allowed angle that is closest to this one.
pub fn Joint.limit(self, angle: F64) -> F64 {
  claim @allows(result)
  claim if @allows(angle) { result == angle }

  if angle > @high { @high } else if angle >= @low { angle } else { @low }
}

// Five parts hang from the pelvis, directly or by way of the spine. Each is a chain of three bones,
// with a joint before each bone. A near limb is on the viewer's side.
pub table Part | label: Str {
  spine        | "spine"
  near_arm     | "near arm"
  far_arm      | "far arm"
  near_leg     | "near leg"
  far_leg      | "far leg"
}

pub Part is Json

pub type Limb = Part where it != :spine
pub const limbs: List<Limb> = [:near_arm, :far_arm, :near_leg, :far_leg]

// Which of a part's three bones or joints is meant, counting outward from the trunk.
pub type Link = Int where 0 <= it < 3

pub fn Part.is_arm(self) -> Bool { self is :near_arm | :far_arm }

pub table Part.bones(self) -> [Bone; 3] {
  :spine                => [:belly, :chest, :head]
  :near_arm or :far_arm => [:upper_arm, :forearm, :hand]
  :near_leg or :far_leg => [:thigh, :shin, :foot]
}

pub table Part.joints(self) -> [Joint; 3] {
  :spine                => [:waist, :back, :neck]
  :near_arm or :far_arm => [:shoulder, :elbow, :wrist]
  :near_leg or :far_leg => [:hip, :knee, :ankle]
}

expect Bone.pelvis.mass + Part.all.sum(part => part.bones().sum(bone => bone.mass)) == 1000
