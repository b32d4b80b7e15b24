// What a stroke on the easel means. Its points are in centimeters from the middle of the beam.
import ./aim { Grip }
import ./curve { Curve }
import ./footing { rests_on_both }
import ./grips { grip_at }
import ./line { Line, from_support }
import ./motion { Position }
import ./placed { Placed }
import ./point { Point }
import ./pose { Stance }
import ./study { Study, leaves_all_but }

const shortest_line = 40.0
const shortest_direction = 6.0

// A line whose lower end is any higher than this has nothing to stand on.
const highest_start = 50.0

pub type Outcome = posed(Placed) | refused(Refusal)

pub table Refusal | advice: Str {
  too_short       | "Sweep a longer curve, from the beam to about her height."
  in_midair       | "She needs somewhere to stand. Start the line at the beam."
  only_a_tap      | "Keep pressing, and draw where that limb should go."
}

// A stroke's purpose is settled as it begins, whatever it crosses later.
type Purpose = line(Stance, is_together: Bool) | direct(Grip, Placed)

pub type Gesture { pub readonly points: List<Point>, purpose: Purpose }
  claim @points.size > 0
  claim if @purpose is :direct(grip, placed) { placed.study.can_direct(grip.limb) }

pub fn Gesture.new(start: Point, stance: Stance, on_easel: Placed?, reached: Position?) -> Gesture {
  claim result.grip()
    == if on_easel is some(placed) { grip_at(placed, reached, start) } else { none }
  claim match result.purpose {
    :line(chosen, is_together) =>
      chosen == stance and is_together == (on_easel?.study.is_together else false)
    :direct(_, placed) => identical(on_easel, some(placed))
  }

  if on_easel is some(placed) and grip_at(placed, reached, start) is some(grip) {
    return Gesture { points: [start], purpose: :direct(grip, placed) }
  }

  Gesture { points: [start], purpose: :line(stance, on_easel?.study.is_together else false) }
}

pub fn Gesture.grip(self) -> Grip? {
  if @purpose is :direct(grip, _) { grip } else { none }
}

// Points that are very close together would only add the hand's tremor to the length.
pub fn Gesture.extend(edit self, point: Point) {
  claim identical(@purpose, old @purpose)

  if point.distance_to(@points[@points.size - 1]) >= 1.5 { @points.push(point) }
}

// What would come of the stroke if it ended now.
pub fn Gesture.outcome(self) -> Outcome {
  // A stroke that holds a limb controls that limb and no other, and only a tap is refused.
  claim if @purpose is :direct(grip, before) {
    is_tap = Curve.through(@points).length() < 6.0
    @grip() == grip and match result {
      :posed(after) => not is_tap
        and after.study.master(grip.limb) == :stroke
        and leaves_all_but([grip.limb], before.study, after.study)
        and identical(after.x, before.x)
      :refused(why) => is_tap and why == :only_a_tap
    }
  }

  // Any other stroke is a new line, which directs no limb, and leaves the switch as it was.
  claim if @purpose is :line(stance, is_together) {
    @grip() is none
      and if result is :posed(after) {
        after.study.directed.is_empty()
          and after.study.pose.stance == stance
          and after.study.is_together == is_together
      }
  }

  // No stroke lifts her second support, wherever the pen has got to.
  claim if result is :posed(after) {
    rests_on_both(after.study.pose)
      or (@purpose is :direct(_, before) and not rests_on_both(before.study.pose))
  }

  match @purpose {
    :line(stance, is_together) => as_line(from_support(Curve.through(@points)), stance, is_together)
    :direct(grip, placed) => as_direction(Curve.through(@points), grip, placed)
  }
}

fn as_line(stroke: Curve, stance: Stance, is_together: Bool) -> Outcome {
  if stroke.length() < shortest_line { return :refused(:too_short) }
  if stroke.start().y > highest_start { return :refused(:in_midair) }
  :posed(Placed {
    study: Study(Line(stroke, stance), is_together: is_together),
    x: stroke.start().x,
  })
}

fn as_direction(stroke: Curve, grip: Grip, take placed: Placed) -> Outcome {
  if stroke.length() < shortest_direction { return :refused(:only_a_tap) }
  support = Point(placed.x, 0.0)
  placed.study.direct(grip, stroke.map(point => point - support))
  :posed(placed)
}
