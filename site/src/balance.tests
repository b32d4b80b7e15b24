import ./arcs { arc }
import ./line { Line }

const all_free: List<Limb> = [:near_arm, :far_arm, :near_leg]

fn leaning(degrees: Int) -> Pose { Line(arc(155.0, 90.0 - F64(degrees)), :foot).fit(:right).0 }

test "as she leans forward, her free leg goes back and saves her" {
  var pose = leaning(15)
  expect not weigh(pose).is_balanced()
  counterpoise(edit pose, all_free)
  expect weigh(pose).is_balanced()
  expect Skeleton(pose).chain(:near_leg)[3].x < -40.0
}

test "no limb can save a steep lean" {
  var pose = leaning(each(-30, 35))
  counterpoise(edit pose, all_free)
  expect not weigh(pose).is_balanced()
}

// Tries her straight limbs at every few degrees, with both arms together.
fn can_balance_by_brute_force(take pose: Pose) -> Bool {
  for hip in -75..=155 by 5 {
    for shoulder in -85..=220 by 15 {
      for limb in all_free {
        pose.set_bend(limb, [F64(if limb.is_arm() { shoulder } else { hip }), 0.0, 0.0])
      }

      is_clear =
        all_free.all(limb => sinking(pose, Skeleton(pose), limb, clearance: clearance) == 0.0)
      if is_clear and weigh(pose).is_balanced() { return true }
    }
  }

  false
}

test "she finds her balance whenever brute force does" {
  var pose = leaning(each(-16..24))
  is_possible = can_balance_by_brute_force(pose)
  counterpoise(edit pose, all_free)
  expect weigh(pose).is_balanced() == is_possible
}
