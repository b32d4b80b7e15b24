// Which limbs the page may move, as it balances her or makes her flail.
import ./anatomy { Limb, Part }
import ./pose { Pose, Stance }

// Nothing else has a use for the `free` limbs. `is_together` is the switch, and while it's on, the
// lead's partner goes wherever the lead does.
pub data Leeway { free: List<Limb>, is_together: Bool }

pub spec fn moves_pair(leeway: Leeway, stance: Stance) -> Bool {
  leeway.is_together and leeway.free.has(stance.lead)
}

// She stands and faces as she did, and nothing has moved but the free limbs, and a partner that
// goes with one.
pub spec fn keeps_within(leeway: Leeway, before: Pose, after: Pose) -> Bool {
  keeps_within_except(none, leeway, before, after)
}

pub spec fn keeps_within_except(excused: Limb?, leeway: Leeway, before: Pose, after: Pose) -> Bool {
  after.stance == before.stance and after.facing == before.facing and every part: Part {
    excused == part
      or (any limb in leeway.free { limb == part })
      or (moves_pair(leeway, before.stance) and part == before.stance.partner())
      or identical(after.bend(part), before.bend(part))
  }
}
