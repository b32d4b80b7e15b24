// Places her free limbs so as to bring her weight over her support, as gracefully as it can.
import ./anatomy { Limb, Part }
import ./leeway { Leeway, keeps_within, moves_pair }
import ./pose { Bend, Pose }
import ./search { Move, Turn, improve }
import ./skeleton { Skeleton }
import ./support { sinking }
import ./weight { weigh }

// She starts from the bends that she has trained. The plainer one is, the less she likes it.
table TrainedBend | is_for_arm: Bool | bend: Bend          | plainness: F64 {
  arabesque       | false            | [-72.0, 0.0, 0.0]   | 0.0
  attitude        | false            | [-72.0, 70.0, 0.0]  | 3.0
  low_arabesque   | false            | [-42.0, 0.0, 0.0]   | 10.0
  high_kick       | false            | [135.0, 0.0, 0.0]   | 2.0
  front_hold      | false            | [90.0, 0.0, 0.0]    | 3.0
  stag            | false            | [100.0, 90.0, 0.0]  | 6.0
  passe           | false            | [75.0, 135.0, 0.0]  | 4.0
  coupe           | false            | [35.0, 85.0, 0.0]   | 12.0
  overhead        | true             | [165.0, 15.0, 10.0] | 4.0
  salute          | true             | [215.0, 0.0, 20.0]  | 2.0
  reach           | true             | [125.0, 8.0, -12.0] | 0.0
  offer           | true             | [85.0, 12.0, -12.0] | 2.0
  wing            | true             | [-82.0, 6.0, -18.0] | 0.0
  trail           | true             | [-52.0, 8.0, -22.0] | 2.0
}

// If her free limbs can't balance her, they get her as close as they can.
pub fn counterpoise(edit pose: Pose, leeway: Leeway) {
  claim keeps_within(leeway, old pose, pose)
  claim if moves_pair(leeway, pose.stance) { pose.is_joined() }

  proposal = propose(pose, leeway)
  for limb in leeway.free { pose.set_bend(limb, proposal.bend(limb)) }
  if leeway.is_together and leeway.free.has(pose.stance.lead) { pose.join_pair() }
}

fn propose(take pose: Pose, leeway: Leeway) -> Pose {
  // The answer mustn't depend on where the limbs happened to be.
  for limb in leeway.free {
    start: TrainedBend = if limb.is_arm() { :overhead } else { :passe }
    pose.set_bend(limb, start.bend)
  }

  // The legs choose first, since they're the heaviest. Then each limb gets to answer the others.
  for limb in leeway.free.sorted_by(each => each.is_arm()).repeat(2) {
    take_best_bend(edit pose, limb, leeway)
  }

  trained = copy pose
  var moves = List<Move>()
  for limb in leeway.free {
    for link in 0..2 { moves.push([Turn { part: limb, link }]) }
  }

  improve(
    edit pose,
    moves,
    trial => cost(trial, leeway) + leeway.free.sum(limb => drift(trial, trained, limb)),
  )
  pose
}

fn take_best_bend(edit pose: Pose, limb: Limb, leeway: Leeway) {
  choices = TrainedBend.all.filter(choice => choice.is_for_arm == limb.is_arm())
  best = choices.min_by(choice => {
    var trial = copy pose
    trial.set_bend(limb, choice.bend)
    cost(trial, leeway) + choice.plainness
  })

  if best is some(choice) { pose.set_bend(limb, choice.bend) }
}

fn drift(pose: Pose, trained: Pose, limb: Limb) -> F64 {
  (now, then) = (pose.bend(limb), trained.bend(limb))
  0.1 * (now[0] - then[0]).abs() + 0.3 * (now[1] - then[1]).abs()
}

// She likes to have this many centimeters to spare, and to keep her free limbs this far off the
// beam.
const comfortable_margin = 7.0
const clearance = 8.0

fn cost(trial: Pose, leeway: Leeway) -> F64 {
  var pose = trial
  if leeway.is_together { pose.join_pair() }
  skeleton = Skeleton(pose)
  margin = weigh(pose).margin()
  unease = max(comfortable_margin - margin, 0.0).powi(2)
  falling = 1000.0 * max(0.5 - margin, 0.0)

  // Putting a foot down would be cheating, so it has to cost more than any fall.
  touching = 50_000.0 * leeway.free.sum(limb => sinking(pose, skeleton, limb, clearance: clearance))
  doubled: Limb? = if leeway.is_together { pose.stance.partner() } else { none }
  unease + falling + touching + leeway.free.sum(limb => crowding(skeleton, limb, doubled))
}

// A pose reads best when its silhouette is open, so a wrist or an ankle keeps away from the rest.
// A limb that's just where another is adds nothing to the silhouette.
fn crowding(skeleton: Skeleton, limb: Limb, doubled: Limb?) -> F64 {
  own = skeleton.chain(limb)[2]
  var total = 0.0
  for part in Part.all {
    if part == limb or doubled == part { continue }
    for node in skeleton.chain(part) { total += 0.25 * max(36.0 - own.distance_to(node), 0.0) }
  }

  total
}
