// A small optimizer. It only ever turns joints, so the worst that it can do is find an ugly pose.
import ./anatomy { Link, Part }
import ./pose { Pose }

pub data Turn { part: Part, link: Link, share: F64 = 1.0 }

// Joints that are turned together, each by its share of a step.
pub type Move = List<Turn>

const steps = [12.0, 6.0, 3.0, 1.0]
const rounds_per_step = 6

// Tries each move both ways, in ever smaller steps, and keeps whatever lowers the cost.
pub fn improve(edit pose: Pose, moves: [Move], cost: fn(Pose) -> F64) {
  var lowest = cost(pose)
  for step in steps {
    for _ in 0..rounds_per_step {
      before = lowest
      for move in moves { try_move(edit pose, edit lowest, move, step, cost) }
      if lowest == before { break }
    }
  }
}

fn try_move(edit pose: Pose, edit lowest: F64, move: Move, step: F64, cost: fn(Pose) -> F64) {
  for degrees in [step, -step] {
    var trial = pose
    for turn in move { trial.turn(turn.part, turn.link, degrees * turn.share) }
    trial_cost = cost(trial)
    if trial_cost < lowest {
      pose = trial
      lowest = trial_cost
      return
    }
  }
}
