// The poses that she passes through. They're ordinary poses, so her joints and bones keep the rules
// while she moves.
import math { pi }
import ./anatomy { Limb, Part }
import ./figure { Outline, outlines }
import ./footing { bend_at, would_rest, nearest_bend, place_of, rests_on_both }
import ./leeway { Leeway, keeps_within }
import ./paths { low_points }
import ./point { Point }
import ./pose { Bend, Facing, Pose, Stance }
import ./skeleton { Skeleton }
import ./support { is_out_of_beam, pad_at }
import ./weight { Weighing, weigh }

// `x` is how far along the beam her support is.
pub data Position { pose: Pose, x: F64 }

// The pose that she first appears in. A pointed foot would reach below the one that she stands on.
pub fn standing(stance: Stance, facing: Facing) -> Pose {
  var pose = Pose.upright(stance, facing)
  pose.set_bend(:near_leg, pose.bend(:far_leg))
  pose
}

// Goes a share of the way to the goal, and the whole way once it's close.
pub fn approach(from: F64, goal: F64, share: F64) -> F64 {
  if (goal - from).abs() < 0.05 { goal } else { from + (goal - from) * share }
}

// Goes a share of the way to the goal, and skips any of the way that would take her through the
// beam.
pub fn eased(from: Pose, goal: Pose, share: F64) -> Pose {
  claim is_out_of_beam(result) or identical(result, goal)
  claim if keeps_both_down(from, goal) { keeps_both_down(result, goal) }

  var pose = between(from, goal, share)
  for _ in 0..20 {
    if is_out_of_beam(pose) { return pose }
    pose = between(pose, goal, 0.15)
  }

  goal
}

// There's no halfway between a hand and a foot, or between left and right, so those are instant.
fn between(from: Pose, goal: Pose, share: F64) -> Pose {
  claim if keeps_both_down(from, goal) { keeps_both_down(result, goal) }

  var pose = goal
  if from.stance.first != goal.stance.first or from.facing != goal.facing { return pose }
  for part in Part.all {
    var bend = from.bend(part)
    for link in 0..3 {
      bend[link] = approach(bend[link], goal.bend(part)[link], share)
    }

    pose.set_bend(part, bend)
  }

  if goal.stance.second is some(second) and keeps_both_down(from, goal) {
    pose.set_bend(second, sliding(pose, second, place_of(from, second), goal, share))
  }

  pose
}

pub fn keeps_both_down(from: Pose, goal: Pose) -> Bool {
  from.stance == goal.stance and rests_on_both(from) and rests_on_both(goal)
}

// Turning its joints evenly would lift her second support. So it goes its share of the way along
// the beam, and skips any of the way that it can't reach.
fn sliding(pose: Pose, second: Limb, start: F64, goal: Pose, share: F64) -> Bend {
  proved require pose.stance.second == second
  claim would_rest(pose, second, result)

  end = place_of(goal, second)
  var place = approach(start, end, share)
  while place != end {
    if bend_at(pose, second, place) is some(bend) { return bend }
    place = approach(place, end, 0.15)
  }

  last = goal.bend(second)
  if would_rest(pose, second, last) { last } else { nearest_bend(pose, second, end) }
}

// How many degrees she rocks toward her fall. It's less than usual if the beam is in the way.
pub fn rocking_angle(pose: Pose, weighing: Weighing) -> Int {
  claim 1 <= result <= 5

  skeleton = Skeleton(pose)
  flesh = Part.all.flat_map(part => outlines(pose, skeleton, part))
  for degrees in reverse 2..=5 {
    if has_room_to_rock(flesh, weighing, F64(degrees)) { return degrees }
  }

  1
}

fn has_room_to_rock(flesh: [Outline], weighing: Weighing, degrees: F64) -> Bool {
  flesh.all(outline => {
    tipped = outline.map(corner => rocked(corner, weighing, degrees))
    low_points(tipped).all(point => pad_at(point).is_out_of_beam())
  })
}

// Tips a point toward her fall, about the edge of her support.
fn rocked(point: Point, weighing: Weighing, degrees: F64) -> Point {
  edge = Point(weighing.pivot(), 0.0)
  edge + (point - edge).rotated(-degrees * weighing.overhang().sign())
}

// The points of her still pose that come under the pen, at each degree of her rock.
pub fn passing_under(pen: Point, pose: Pose) -> List<Point> {
  weighing = weigh(pose)
  if weighing.is_balanced() { return [pen] }
  List.filled_by(rocking_angle(pose, weighing) + 1, degrees => rocked(pen, weighing, -F64(degrees)))
}

const flail_seconds = 0.75

// A dozen of the poses that she flails through, which are close enough to stand for the rest.
pub fn flail_cycle(still: Pose, leeway: Leeway) -> List<Pose> {
  List.filled_by(12, at => flailing(still, leeway, flail_seconds * F64(at) / 12.0))
}

// She fights for her balance with her free limbs, unless one is low enough to hit the beam. A pair
// that's together flails as one.
pub fn flailing(still: Pose, leeway: Leeway, seconds: F64) -> Pose {
  claim is_out_of_beam(result) or identical(result, still)
  claim keeps_within(leeway, still, result)
  claim if leeway.is_together
      and still.is_joined()
      and not leeway.free.has(still.stance.partner()) {
    result.is_joined()
  }

  var pose = still
  for limb in leeway.free {
    if Skeleton(still).chain(limb).any(point => point.y < 45.0) { continue }
    phase = 2.0 * pi * seconds / flail_seconds + 2.0 * F64(Int(limb))
    swing = if limb.is_arm() { 13.0 } else { 6.0 }

    // The two joints flap against each other, so the hand or foot stays where it can be caught.
    pose.turn(limb, 0, swing * (phase.sin() - 0.6 * limb.joints()[1].turn))
    pose.turn(limb, 1, swing * (1.0 - (phase + 0.6).sin() * limb.joints()[1].turn))
    if leeway.is_together and limb == still.stance.lead { pose.join_pair() }
  }

  if is_out_of_beam(pose) { pose } else { still }
}
