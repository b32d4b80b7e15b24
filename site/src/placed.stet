// Where a study stands on the easel.
import ./skeleton { Skeleton }
import ./study { Study }

// `x` is how far along the beam her first support is.
pub data Placed { study: Study, x: F64 }

// Once a line is finished, her hips move to the middle, where even a phone shows all that she can
// reach.
pub fn centered(study: Study) -> Placed {
  Placed { study, x: -Skeleton(study.pose).hips.x.round() }
}
