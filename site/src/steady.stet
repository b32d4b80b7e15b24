// Steady her's search for a tilt of the line that balances her.
import ./footing { rests_on_both }
import ./study { Study }
import ./support { is_out_of_beam }
import ./weight { weigh }

// Tilts the line away from her fall until she has 3 cm to spare, or failing that, until she's just
// balanced.
pub fn steadied(wobbling: Study) -> Study? {
  claim if result is some(study) { study.is_balanced() and study.directed == wobbling.directed }
  claim if result is some(study) { is_out_of_beam(study.pose) and rests_on_both(study.pose) }
  claim if result is some(study) { study.is_together == wobbling.is_together }

  // She's only given up on if no tilt of 2°, 4° and so on up to 90° would do.
  claim if result is none {
    every step in 1..=45 { not can_be_held(leaning_back(wobbling, 2 * step)) }
  }

  var barely: Study? = none
  for step in 1..=45 {
    invariant match barely {
      some(held) => can_be_held(held)
        and held.directed == wobbling.directed
        and held.is_together == wobbling.is_together
        and rests_on_both(held.pose)
      none => every tried in 1..step { not can_be_held(leaning_back(wobbling, 2 * tried)) }
    }

    study = leaning_back(wobbling, 2 * step)
    if not can_be_held(study) { continue }
    if weigh(study.pose).margin() >= 3.0 { return study }
    if barely is none { barely = study }
  }

  barely
}

fn leaning_back(study: Study, degrees: Int) -> Study {
  claim result.directed == study.directed and rests_on_both(result.pose)
  claim result.is_together == study.is_together

  study.refitted(study.line.tilted(F64(degrees) * weigh(study.pose).overhang().sign()))
}

fn can_be_held(study: Study) -> Bool { study.is_balanced() and is_out_of_beam(study.pose) }
