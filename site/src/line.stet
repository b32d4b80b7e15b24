// Fits her to a line of action, which runs from her support through her spine. A long line goes on
// out along a limb.
import json { Json }
import ./anatomy { Part }
import ./curve { Curve }
import ./point { Point }
import ./pose { Facing, Pose, Stance }
import ./route { Route, follow, inward, is_landing, outward, resized }

pub fn above_beam(point: Point) -> Point { Point(point.x, max(point.y, 0.0)) }

// The end of a stroke that's nearer the beam is her support, whichever way it was drawn. If both
// ends are on the beam, she stands on the first.
pub fn from_support(stroke: Curve) -> Curve {
  above = stroke.map(above_beam)
  if is_landing(above.start()) or above.start().y <= above.end().y {
    above
  } else {
    above.reversed()
  }
}

// The curve starts at the origin. `has_lead` says whether it runs out along the stance's lead limb.
pub data Line { curve: Curve, stance: Stance, has_lead: Bool }
pub Line is Json

pub fn Line.new(stroke: Curve, stance: Stance) -> Line {
  grounded = from_support(stroke)
  curve = grounded.map(point => above_beam(point - grounded.start()))
  (short, long) = (Line { curve, stance, has_lead: false }, Line { curve, stance, has_lead: true })
  is_long = curve.length() > (short.on_body().length() + long.on_body().length()) / 2.0
  if is_long or is_landing(curve.end()) { long } else { short }
}

pub fn Line.tilted(self, degrees: F64) -> Line {
  Line { ..self, curve: @curve.map(point => above_beam(point.rotated(degrees))) }
}

pub fn Line.runs_through(self, part: Part) -> Bool {
  part == :spine or part == @stance.limb or (@has_lead and part == @stance.lead)
}

fn Line.route(self) -> Route {
  spine = match @stance {
    :foot => outward(:spine, count: if @has_lead { 2 } else { 3 })
    :hand => inward(:spine, count: 2)
  }

  inward(@stance.limb) + spine + outward(@stance.lead, count: if @has_lead { 3 } else { 0 })
}

// The curve at her size, from her supporting ankle or wrist.
pub fn Line.on_body(self) -> Curve { resized(@curve, @route(), Pose.upright(@stance, :right)) }

// The pose that follows the line best, and its misfit. The limbs that aren't on the line hang limp.
pub fn Line.fit(self, facing: Facing) -> (Pose, F64) {
  var pose = Pose.upright(@stance, facing)

  // Unless the line runs through her head, she lifts her chin, or watches her hand.
  pose.turn(:spine, 2, if @stance == :foot { -18.0 } else { -40.0 })
  misfit = follow(edit pose, @route(), @curve)
  (pose, misfit)
}
