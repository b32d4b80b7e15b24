// Works out how two limbs share her weight.
import ./anatomy { Limb, limbs }
import ./pose { Pose }
import ./skeleton { Skeleton }
import ./support { Support, contact }
import ./weight { Weighing, weigh }

pub type Percent = Int where 0 <= it <= 100

// A limb bears its share at the middle of its contact with the beam.
pub data Share { limb: Limb, contact: Support, percent: Percent }

// There are two if she's balanced on exactly two limbs with nothing else touching, or else none.
pub fn shares(pose: Pose) -> List<Share> {
  skeleton = Skeleton(pose)
  down = limbs.filter_map(limb => contact(pose, skeleton, limb).map(stretch => (limb, stretch)))
  [(one, under_one), (other, under_other)] = down else return []
  weighing = weigh(pose)
  if not weighing.is_balanced() or contact(pose, skeleton, :spine) is not none { return [] }

  percent = lever(weighing, under_one, under_other)
  [
    Share { limb: one, contact: under_one, percent },
    Share { limb: other, contact: under_other, percent: 100 - percent },
  ]
}

// The share of the first of two supports, by the lever rule.
fn lever(weighing: Weighing, own: Support, other: Support) -> Percent {
  // A middle is counted in half millimeters, so that it's whole.
  apart = (own.left + own.right) - (other.left + other.right)
  if apart.abs() < 100 { return 50 }

  whole = weighing.mass * apart.abs()
  toward_own = weighing.torque_about_middle(other) * apart.sign()
  if toward_own <= 0 { return 0 }
  if toward_own >= whole { return 100 }
  (200 * toward_own + whole) / (2 * whole)
}
