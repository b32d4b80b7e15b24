import ./arcs { arc }
import ./curve { Curve }
import ./point { Point }
import ./pose { Stance }
import ./skeleton { Skeleton }
import ./support { pads }

test "she faces so as to arch into a gentle curve" {
  expect Study(Line(arc(160.0, 75.0, bow: 50.0), :foot)).pose.facing == :right
  expect Study(Line(arc(160.0, 105.0, bow: -50.0), :foot)).pose.facing == :left
}

fn scribble(corners: [(i8, u8)]) -> Curve {
  Curve.through([Point {}].list() + corners.map(((x, y)) => Point(F64(x), F64(y) - 20.0)))
}

// How far the lowest part of her is above the beam.
fn lowest_gap(study: Study) -> F64 {
  pads(Skeleton(study.pose)).map(pad => pad.gap).min() else panic("she has no body")
}

test "no scribble puts her through the beam" (stance: Stance, corners: List<(i8, u8)>) {
  expect lowest_gap(Study(Line(scribble(corners), stance))) >= -2.0
}

test "scrubbing to and fro on the beam doesn't bury her in it" {
  expect lowest_gap(Study(Line(scribble([(0, 22), (0, 0), (0, 22), (0, 0)]), :foot))) >= -2.0
}
