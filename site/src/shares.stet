// Works out how two limbs share her weight.
import ./anatomy { Limb, limbs }
import ./pose { Pose }
import ./skeleton { Skeleton }
import ./support { Support, contact }
import ./weight { Weighing, weigh }

pub type Percent = Int where 0 <= it <= 100

// A limb bears its share at the middle of its contact with the beam.
pub data Share { limb: Limb, contact: Support, percent: Percent }

// There are two if she's balanced on exactly two limbs with nothing else touching, or else none.
pub fn shares(pose: Pose) -> List<Share> {
  claim result.is_empty() or (result is [one, other] and one.percent + other.percent == 100)
  claim if not weigh(pose).is_balanced() { result.is_empty() }

  // The support that's nearer her center never has the smaller share.
  claim every one in result {
    every other in result {
      distance(pose, one) > distance(pose, other) or one.percent >= other.percent
    }
  }

  skeleton = Skeleton(pose)
  down = limbs.filter_map(limb => contact(pose, skeleton, limb).map(stretch => (limb, stretch)))
  [(one, under_one), (other, under_other)] = down else return []
  weighing = weigh(pose)
  if not weighing.is_balanced() or contact(pose, skeleton, :spine) is not none { return [] }

  percent = lever(weighing, under_one, under_other)
  [
    Share { limb: one, contact: under_one, percent },
    Share { limb: other, contact: under_other, percent: 100 - percent },
  ]
}

// How far her center is from where a limb bears, in 20,000ths of a centimeter.
spec fn distance(pose: Pose, share: Share) -> Int {
  weigh(pose).torque_about_middle(share.contact).abs()
}

// The share of the first of two supports, by the lever rule.
fn lever(weighing: Weighing, own: Support, other: Support) -> Percent {
  proved require weighing.mass == 1000
  spec to_own = weighing.torque_about_middle(own)
  spec to_other = weighing.torque_about_middle(other)
  claim if to_own.abs() <= to_other.abs() { result >= 50 }
  claim if to_other.abs() <= to_own.abs() { result <= 50 }

  // Between middles that are 5 cm apart or more, it's the exact share to the nearest percent.
  spec gap = (to_own - to_other).abs()
  claim if gap < 100_000 {
    result == 50
  } else if (to_own < 0) != (to_other < 0) {
    2 * (result * gap - 100 * to_other.abs()).abs() <= gap
  } else {
    result == if to_own.abs() < to_other.abs() { 100 } else { 0 }
  }

  // A middle is counted in half millimeters, so that it's whole.
  apart = (own.left + own.right) - (other.left + other.right)
  if apart.abs() < 100 { return 50 }

  whole = weighing.mass * apart.abs()
  toward_own = weighing.torque_about_middle(other) * apart.sign()
  if toward_own <= 0 { return 0 }
  if toward_own >= whole { return 100 }
  (200 * toward_own + whole) / (2 * whole)
}
