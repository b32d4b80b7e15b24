import ./aim { Grip }
import ./arcs { arc }
import ./line { Line }
import ./pose { Stance }
import ./pose_helpers { lowest_flesh, stroke_to }

test "steadying tilts her no further than it has to, and keeps a directed limb's bend" {
  side = each(1.0, -1.0)
  var study = Study(Line(arc(155.0, 90.0 - 40.0 * side), each(Stance.foot, Stance.hand)))
  study.direct(Grip { limb: :near_arm, hold: :tip }, stroke_to(0.0, 200.0))
  expect not study.is_balanced()
  steady = steadied(study) else panic("she wasn't steadied")
  expect weigh(steady.pose).margin() >= 3.0
  expect weigh(steady.refitted(steady.line.tilted(-2.0 * side)).pose).margin() < 3.0
  expect steady.pose.bend(:near_arm) == study.pose.bend(:near_arm)
}

// The first is balanced with 2 cm to spare. The second's toes end up just inside the beam.
test "she's steadied even if no tilt does it comfortably" {
  (heading, bow, x, y) = each((60.0, -90.0, -60.0, 40.0), (40.0, 30.0, -40.0, 20.0))
  var study = Study(Line(arc(150.0, heading, bow: bow), :foot))
  study.direct(Grip { limb: :near_leg, hold: :tip }, stroke_to(x, y))
  expect not study.is_balanced()
  steady = steadied(study) else panic("she wasn't steadied")
  expect steady.is_balanced() and lowest_flesh(steady.pose) >= -2.0
}
