// Chooses a place for her second support, when no stroke has.
import ./anatomy { Limb }
import ./balance { counterpoise }
import ./footing { bend_at, would_rest, longest_stride, rests_on_both }
import ./leeway { Leeway, keeps_within_except, moves_pair }
import ./pose { Bend, Pose }
import ./skeleton { Skeleton }
import ./support { contact }
import ./weight { Weighing, loads, weigh }

// It goes beside the first if her free limbs can balance her so, and otherwise toward her fall.
pub fn stand_on_both(edit pose: Pose, second: Limb, leeway: Leeway) {
  proved require pose.stance.second == second
  proved require every limb in leeway.free { not pose.stance.stands_on(limb) }
  claim rests_on_both(pose)
  claim keeps_within_except(second, leeway, old pose, pose)
  claim if moves_pair(leeway, pose.stance) { pose.is_joined() }

  pose.set_bend(second, pose.bend(pose.stance.first))
  counterpoise(edit pose, leeway)
  weighing = weigh(pose)
  if weighing.is_balanced() { return }

  fall = weighing.overhang().sign()
  pose.set_bend(second, step_toward(fall, pose, second))

  // Her free limbs answer the step. That moves her center, so she takes the step again.
  counterpoise(edit pose, leeway)
  pose.set_bend(second, step_toward(fall, pose, second))
}

const share_of_second = 0.75

// The shortest step that leaves a quarter of her weight on the first support. Failing that, it's
// the one that gets furthest under her weight, and then the one that comes nearest to a quarter.
// `fall` is 1 for the right, and -1 for the left.
fn step_toward(fall: F64, pose: Pose, second: Limb) -> Bend {
  proved require pose.stance.second == second
  claim would_rest(pose, second, result)

  first = contact(pose, Skeleton(pose), pose.stance.first) else panic("her sole is on the beam")
  var best = pose.bend(pose.stance.first), least = (F64.infinity(), F64.infinity())
  for length in 0..=longest_stride {
    invariant would_rest(pose, second, best)

    bend = bend_at(pose, second, F64(length) * fall * pose.facing.sign) else continue
    var trial = copy pose
    trial.set_bend(second, bend)
    skeleton = Skeleton(trial)
    under = contact(trial, skeleton, second) else panic("her second support is on the beam")
    weighing = Weighing(loads(skeleton), under)

    // Both are in centimeters.
    shortfall = max(weighing.overhang() * fall, 0.0)
    wanted = first.middle() + (weighing.center().x - first.middle()) / share_of_second
    miss = (under.middle() - wanted).abs()
    if shortfall == 0.0 and miss <= 0.5 { return bend }
    if (shortfall, miss) < least {
      best = bend
      least = (shortfall, miss)
    }
  }

  best
}
