import ./arcs { arc }
import ./line { Line }
import ./pose { Stance }

const all_free = Leeway { free: [:near_arm, :far_arm, :near_leg], is_together: false }

fn leaning(degrees: Int) -> Pose { Line(arc(155.0, 90.0 - F64(degrees)), :foot).fit(:right).0 }

test "as she leans forward, her free leg goes back and saves her" {
  var pose = leaning(15)
  expect not weigh(pose).is_balanced()
  counterpoise(edit pose, all_free)
  expect weigh(pose).is_balanced()
  expect Skeleton(pose).chain(:near_leg)[3].x < -40.0
}

test "no limb can save a steep lean" {
  var pose = leaning(each(-30, 35))
  counterpoise(edit pose, all_free)
  expect not weigh(pose).is_balanced()
}

// Tries each limb that may move, held straight, at every few degrees. Two arms or two legs go
// together.
fn can_balance_by_brute_force(take pose: Pose, leeway: Leeway) -> Bool {
  var moved = copy leeway.free
  if leeway.is_together { moved.push(pose.stance.partner()) }
  for hip in -75..=155 by 5 {
    for shoulder in -85..=220 by 15 {
      for limb in moved {
        pose.set_bend(limb, [F64(if limb.is_arm() { shoulder } else { hip }), 0.0, 0.0])
      }

      is_clear =
        leeway.free.all(limb => sinking(pose, Skeleton(pose), limb, clearance: clearance) == 0.0)
      if is_clear and weigh(pose).is_balanced() { return true }
    }
  }

  false
}

test "she finds her balance whenever brute force does" {
  var pose = leaning(each(-16..24))
  is_possible = can_balance_by_brute_force(pose, all_free)
  counterpoise(edit pose, all_free)
  expect weigh(pose).is_balanced() == is_possible
}

test "a pair that's together finds her balance whenever brute force does" {
  set_time_limit(2m)
  (stance, length, free) = each(
    (Stance.foot, 155.0, [Limb(:far_arm), :near_leg].list()),
    (Stance.both_feet, 155.0, [Limb(:far_arm)].list()),
    (Stance.hand, 110.0, [Limb(:near_arm), :far_leg].list()),
    (Stance.both_hands, 110.0, [Limb(:far_leg)].list()),
  )
  var pose = Line(arc(length, 90.0 - 2.0 * F64(each(-20..=20))), stance).fit(:right).0
  leeway = Leeway { free, is_together: true }
  is_possible = can_balance_by_brute_force(pose, leeway)
  counterpoise(edit pose, leeway)
  expect pose.bend(stance.partner()) == pose.bend(stance.lead)
  expect weigh(pose).is_balanced() or not is_possible
}
