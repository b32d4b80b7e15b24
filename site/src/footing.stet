// Puts her second support on the beam. Its place is how many centimeters its ankle or wrist is
// ahead of the first's, the way that she faces.
import ./anatomy { Limb, Link }
import ./point { Point }
import ./pose { Bend, Pose, Stance }
import ./skeleton { Skeleton }
import ./support { sinking }

// Her first support is always on the beam, so this is about the second, if she has one.
pub fn rests_on_both(pose: Pose) -> Bool {
  second = pose.stance.second else return true
  is_down(pose.stance, second, pose.bend(pose.stance.first), pose.bend(second))
}

// The second is beside the first, or else it points the same way with its tip just as low. Its
// wrist is just as low too, and its ankle is no lower. The two hang from one joint, so no other
// part of her matters.
fn is_down(stance: Stance, second: Limb, first_bend: Bend, second_bend: Bend) -> Bool {
  if second_bend == first_bend { return true }
  var pose = Pose.upright(stance, :right)
  pose.set_bend(stance.first, first_bend)
  pose.set_bend(second, second_bend)
  skeleton = Skeleton(pose)
  ([_, _, first_joint, first_tip], [_, _, joint, tip]) =
    (skeleton.chain(stance.first), skeleton.chain(second))
  raised = joint.y - first_joint.y
  tip.x > joint.x
    and (tip.y - first_tip.y).abs() <= 0.01
    and raised >= -0.01
    and (stance.is_on_feet() or raised <= 0.01)
}

// Giving the second this bend would rest it on the beam.
pub fn would_rest(pose: Pose, second: Limb, bend: Bend) -> Bool {
  [root, middle, end] = second.joints()
  root.allows(bend[0])
    and middle.allows(bend[1])
    and end.allows(bend[2])
    and is_down(pose.stance, second, pose.bend(pose.stance.first), bend)
}

pub fn place_of(pose: Pose, second: Limb) -> F64 {
  Skeleton(pose).chain(second)[2].x * pose.facing.sign
}

// Neither ankle can be further than a leg's length from her hips.
pub const longest_stride = 158

// The bend for the whole centimeter nearest to a place that the second can reach. It can always
// go beside the first.
pub fn nearest_bend(pose: Pose, second: Limb, place: F64) -> Bend {
  proved require pose.stance.second == second
  claim would_rest(pose, second, result)

  places = List.filled_by(2 * longest_stride + 1, at => F64(at - longest_stride))
  for tried in places.sorted_by(each => (each - place).abs()) {
    if bend_at(pose, second, tried) is some(bend) { return bend }
  }

  pose.bend(pose.stance.first)
}

// In degrees. Any higher, and her foot would point backward.
const highest_heel = 72

// The bend that puts the second at a place, with its heel as low as it can be. It's none if a joint
// would pass its limit, or if a knee or an elbow would be in the beam.
pub fn bend_at(pose: Pose, second: Limb, place: F64) -> Bend? {
  proved require pose.stance.second == second
  claim if result is some(bend) { would_rest(pose, second, bend) }
  claim if place == 0.0 { result is not none }

  if place == 0.0 { return pose.bend(pose.stance.first) }
  reach = Reach(pose)
  for degrees in 0..=(if pose.stance.is_on_feet() { highest_heel } else { 0 }) by 2 {
    var bend = clear_bend(pose, second, reach, place, F64(degrees)) else continue

    // A knee that's nearly straight would twitch during a slide, if the heel rose in steps.
    var high = F64(degrees), low = max(high - 2.0, 0.0)
    while high - low > 0.01 {
      middle = (low + high) / 2.0
      if clear_bend(pose, second, reach, place, middle) is some(lower) {
        bend = lower
        high = middle
      } else {
        low = middle
      }
    }

    if would_rest(pose, second, bend) { return bend }
  }

  none
}

fn clear_bend(pose: Pose, second: Limb, reach: Reach, place: F64, heel: F64) -> Bend? {
  bend = try reach.bend_to(second, place, heel)
  var trial = copy pose
  trial.set_bend(second, bend)
  if sinking(trial, Skeleton(trial), second) < 1.0 { bend } else { none }
}

// What the second has in common with the first, as if she faced right. `at_rest` is the heading of
// a limb whose angles are all 0, and `flat` is that of a hand or foot that lies on the beam.
data Reach { root: Point, at_rest: F64, flat: F64, tip_height: F64 }

fn Reach.new(pose: Pose) -> Reach {
  first = pose.stance.first
  chain = Skeleton(pose).chain(first).map(point => Point(point.x * pose.facing.sign, point.y))
  Reach {
    root: chain[0],
    at_rest: (chain[1] - chain[0]).heading() - pose.bend(first)[0],
    flat: (chain[3] - chain[2]).heading(),
    tip_height: chain[3].y,
  }
}

// The foot turns about its toes by `heel` degrees, and the law of cosines gives the knee.
fn Reach.bend_to(self, limb: Limb, place: F64, heel: F64) -> Bend? {
  [upper, lower, end] = limb.bones()
  heading = @flat - heel
  span = Point(place, @tip_height - end.length * Point.toward(heading).y) - @root
  cosine = (span.squared_length() - upper.length.powi(2) - lower.length.powi(2))
    / (2.0 * upper.length * lower.length)
  if cosine.abs() > 1.0 { return none }

  fold = cosine.acos().to_degrees()
  turn = fold * limb.joints()[1].turn
  upper_heading =
    span.heading() - (Point(upper.length, 0.0) + Point.toward(turn) * lower.length).heading()
  [
    try allowed(limb, 0, upper_heading - @at_rest),
    try allowed(limb, 1, fold),
    try allowed(limb, 2, heading - upper_heading - turn),
  ]
}

// The same angle, give or take whole turns, if the joint goes that far.
fn allowed(limb: Limb, link: Link, degrees: F64) -> F64? {
  joint = limb.joints()[link]
  angle = joint.low + (degrees - joint.low).floor_mod(360.0)
  if joint.allows(angle) { angle } else { none }
}
