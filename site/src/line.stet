// Fits her to a line of action, which runs from her support through her spine. A long line goes on
// out along a limb.
import json { Json }
import ./anatomy { Part }
import ./curve { Curve }
import ./point { Point }
import ./pose { Facing, Pose, Stance }
import ./route { Route, follow, inward, is_landing, outward, resized }

fn above_beam(point: Point) -> Point { Point(point.x, max(point.y, 0.0)) }

// An end that dives into the beam is only the hand following through, so it's cut off. Anything
// else that's below the top of the beam lies along it.
fn resting_on_beam(stroke: Curve) -> Curve {
  without_run_up(without_run_up(stroke).reversed()).reversed().map(above_beam)
}

// Cuts off the start of a stroke, for as long as it's climbing out of the beam at over 20°.
fn without_run_up(stroke: Curve) -> Curve {
  points = stroke.points
  var first = 0
  while first < points.size - 1 and points[first].y < 0.0 {
    if not (20.0 < (points[first + 1] - points[first]).heading() < 160.0) { break }
    first += 1
  }

  if first == 0 { return stroke }
  (below, next) = (points[first - 1], points[first])
  surfacing = below.mix(next, min(below.y / (below.y - next.y), 1.0))
  Curve.through([surfacing].list() + points[first..])
}

// The end of a stroke that's nearer the beam is her support, whichever way it was drawn. If both
// ends are on the beam, she stands on the first.
pub fn from_support(stroke: Curve) -> Curve {
  above = resting_on_beam(stroke)
  if is_landing(above.start()) or above.start().y <= above.end().y {
    above
  } else {
    above.reversed()
  }
}

// The curve starts at the origin. `has_lead` says whether it runs out along the stance's lead limb.
pub data Line { curve: Curve, stance: Stance, has_lead: Bool }
pub Line is Json

pub fn Line.new(stroke: Curve, stance: Stance) -> Line {
  grounded = from_support(stroke)
  curve = resting_on_beam(grounded.map(point => point - grounded.start()))
  (short, long) = (Line { curve, stance, has_lead: false }, Line { curve, stance, has_lead: true })
  is_long = curve.length() > (short.on_body().length() + long.on_body().length()) / 2.0
  if is_long or is_landing(curve.end()) { long } else { short }
}

pub fn Line.tilted(self, degrees: F64) -> Line {
  Line { ..self, curve: @curve.map(point => above_beam(point.rotated(degrees))) }
}

pub fn Line.runs_through(self, part: Part) -> Bool {
  part == :spine or part == @stance.first or (@has_lead and part == @stance.lead)
}

fn Line.route(self) -> Route {
  spine = match @stance {
    :foot | :both_feet => outward(:spine, count: if @has_lead { 2 } else { 3 })
    :hand | :both_hands => inward(:spine, count: 2)
  }

  inward(@stance.first) + spine + outward(@stance.lead, count: if @has_lead { 3 } else { 0 })
}

// The curve at her size, from her supporting ankle or wrist.
pub fn Line.on_body(self) -> Curve { resized(@curve, @route(), Pose.upright(@stance, :right)) }

// The pose that follows the line best, and its misfit. The limbs that aren't on the line hang limp.
pub fn Line.fit(self, facing: Facing) -> (Pose, F64) {
  var pose = Pose.upright(@stance, facing)

  // Unless the line runs through her head, she lifts her chin, or watches her hand.
  pose.turn(:spine, 2, if @stance.is_on_feet() { -18.0 } else { -40.0 })
  misfit = follow(edit pose, @route(), @curve)
  (pose, misfit)
}
