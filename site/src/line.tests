import ./arcs { arc }
import ./route { nodes }
import ./skeleton { Skeleton }
import ./study { Study }
import ./weight { weigh }

// How far the joint that's furthest from the line is from it.
fn worst_miss(line: Line) -> F64 {
  curve = line.on_body()
  ink = List.filled_by(200, at => curve.at(F64(at)))
  joints = nodes(line.route(), Skeleton(Study(line).pose))
  joints.filter_map(joint => ink.map(point => point.distance_to(joint)).min()).max()
    else panic("no joints")
}

test "she lies along any gentle C or S" {
  stance = each(Stance.foot, Stance.hand)
  stroke =
    arc(each(130.0, 200.0), each(75.0, 100.0), bow: each(-70.0, 0.0, 50.0), wave: each(0.0, 25.0))
  expect worst_miss(Line(stroke, stance)) < 7.0
}

test "a long line runs out along a limb, and a short one leaves it free" {
  expect Line(arc(190.0, 90.0), :foot).runs_through(:far_arm)
  expect not Line(arc(150.0, 90.0), :foot).runs_through(:far_arm)
  expect Line(arc(190.0, 90.0), :hand).runs_through(:far_leg)
  expect not Line(arc(110.0, 90.0), :hand).runs_through(:far_leg)
}

test "a line is the same when it's drawn from the top, or in midair" {
  stroke = arc(160.0, 80.0, bow: 40.0)
  expect Line(stroke.reversed(), :foot) == Line(stroke, :foot)
  floating = Line(stroke.map(point => point + Point(30.0, 50.0)), :foot)
  expect floating.curve.end().distance_to(stroke.end()) < 1e-9
}

test "a line that comes back to the beam props her up with its far end" {
  weighing = weigh(Study(Line(arc(190.0, 90.0, bow: -180.0), each(Stance.foot, Stance.hand))).pose)
  expect weighing.support.right > 1000 and weighing.is_balanced()
}
