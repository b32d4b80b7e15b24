// A study is one pose, together with the strokes that made it.
import ./anatomy { Limb, limbs }
import ./balance { counterpoise }
import ./line { Line }
import ./pose { Facing, Pose }
import ./weight { weigh }

pub type Study { pub readonly line: Line, pub readonly pose: Pose }

// She accepts this much more misfit, if facing the other way lets her keep her balance.
const wobble_penalty = 250.0

// She faces whichever way suits the line better, and to the right if there's nothing in it.
pub fn Study.new(line: Line) -> Study {
  (right, right_cost) = attempt(line, :right)
  (left, left_cost) = attempt(line, :left)
  if left_cost + 1.0 < right_cost { left } else { right }
}

fn attempt(line: Line, facing: Facing) -> (Study, F64) {
  (pose, misfit) = line.fit(facing)
  var study = Study { line, pose }
  study.rebalance()
  (study, if study.is_balanced() { misfit } else { misfit + wobble_penalty })
}

pub fn Study.is_balanced(self) -> Bool { weigh(@pose).is_balanced() }

pub fn Study.free_limbs(self) -> List<Limb> { limbs.filter(limb => not @line.runs_through(limb)) }

fn Study.rebalance(edit self) {
  free = @free_limbs()
  counterpoise(edit @pose, free)
}
