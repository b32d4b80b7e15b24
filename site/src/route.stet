// A route is a run of joints through her body, such as from an ankle to a wrist. This bends one to
// lie along a curve, which serves both for a line of action and for a stroke that directs a limb.
import ./anatomy { Bone, Link, Part }
import ./curve { Curve, length_of }
import ./point { Point }
import ./pose { Pose }
import ./search { Move, Turn, improve }
import ./skeleton { Skeleton }
import ./support { sinking }

// A joint on a route, and whether the route passes it on the way out from the pelvis or back in.
pub data Hinge { part: Part, link: Link, is_outward: Bool }
pub type Route = List<Hinge>

// A part's first joints, outward.
pub fn outward(part: Part, count: Int = 3) -> Route {
  List.filled_by(count, link => Hinge { part, link, is_outward: true })
}

pub fn inward(part: Part, count: Int = 3) -> Route {
  outward(part, count).reversed().map(hinge => Hinge { ..hinge, is_outward: false })
}

// The turn that swings the rest of the route counterclockwise, while she faces right.
fn Hinge.turn(self, share: F64 = 1.0) -> Turn {
  outward_share = share * @part.joints()[@link].turn
  Turn { part: @part, link: @link, share: if @is_outward { outward_share } else { -outward_share } }
}

// Where the route's joints are, and then where its last bone ends.
pub fn nodes(route: Route, skeleton: Skeleton) -> List<Point> {
  var found = route.map(hinge => skeleton.chain(hinge.part)[hinge.link])
  if route.last() is some(last) {
    found.push(
      if last.is_outward { skeleton.chain(last.part)[last.link + 1] } else { skeleton.hips }
    )
  }

  found
}

// A stroke that ends this close to the beam means "put it down here".
pub fn is_landing(point: Point) -> Bool { point.y < 12.0 }

// Whether the curve puts the route's far end down on the beam.
fn lands(curve: Curve, own: [Point]) -> Bool {
  height = curve.placed(own[0], length_of(own)).end().y
  height < if is_landing(curve.end()) { 35.0 } else { 6.0 }
}

// The nodes that lie along the curve. A hand that lands lies flat, so the curve ends at its wrist.
fn nodes_on(curve: Curve, route: Route, pose: Pose) -> List<Point> {
  var own = nodes(route, Skeleton(pose))
  if route[route.size - 1].part.is_arm() and lands(curve, own) { own.pop() }
  own
}

// The curve is resized to fit her, and never the other way around.
pub fn resized(curve: Curve, route: Route, pose: Pose) -> Curve {
  own = nodes_on(curve, route, pose)
  curve.placed(own[0], length_of(own))
}

// Where each node would be if the route lay along the curve.
fn goals_along(curve: Curve, route: Route, pose: Pose) -> List<Point> {
  own = nodes_on(curve, route, pose)
  placed = resized(curve, route, pose)
  var goals = List.filled_by(own.size, at => placed.at(length_of(own[..at + 1])))
  if lands(curve, nodes(route, Skeleton(pose))) { goals[own.size - 1].y = 0.0 }
  if goals.size == route.size { goals.push(fingertips(placed.end(), pose)) }
  goals
}

// Where a hand that lies flat on the beam ends.
pub fn fingertips(wrist: Point, pose: Pose) -> Point {
  Point(wrist.x + Bone.hand.length * pose.facing.sign, 0.0)
}

// Bends the route's joints to lie along the curve, and returns the misfit that's left.
pub fn follow(edit pose: Pose, route: Route, curve: Curve) -> ignorable F64 {
  goals = goals_along(curve, route, pose)
  var aimed = pose
  for at, hinge in route {
    own = nodes(route, Skeleton(aimed))
    error = (goals[at + 1] - own[at]).heading() - (own[at + 1] - own[at]).heading()
    swing(edit aimed, hinge, error)
  }

  refine(edit pose, aimed, route, trial => misfit(trial, route, goals))
  misfit(pose, route, goals)
}

// Improves on a first guess while keeping her out of the beam. If the guess is stuck in the beam,
// this starts again from the pose that she had, and takes no step that goes into it.
pub fn refine(edit pose: Pose, take guess: Pose, route: Route, cost: fn(Pose) -> F64) {
  var parts = route.map(hinge => hinge.part)
  parts.dedup()
  improve(edit guess, moves(route), trial => cost(trial) + 400.0 * sunk(trial, parts))
  if sunk(guess, parts) < 1.0 {
    pose = guess
  } else {
    improve(edit pose, moves(route), trial => if sunk(trial, parts) < 1.0 {
      cost(trial)
    } else {
      F64.infinity()
    })
  }
}

fn sunk(pose: Pose, parts: [Part]) -> F64 {
  skeleton = Skeleton(pose)
  parts.sum(part => sinking(pose, skeleton, part))
}

// Swings what lies past a hinge counterclockwise, going whichever way around the joint prefers.
pub fn swing(edit pose: Pose, hinge: Hinge, degrees: F64) {
  joint = hinge.part.joints()[hinge.link]
  now = pose.bend(hinge.part)[hinge.link]
  wanted = now + degrees * hinge.turn().share * pose.facing.sign
  least = (joint.low + joint.high) / 2.0 - 180.0
  pose.turn(hinge.part, hinge.link, least + (wanted - least).floor_mod(360.0) - now)
}

// Turning one joint moves all that follows it. So two more kinds of move keep the rest steady: one
// tilts a single bone, and one pushes a single joint sideways.
fn moves(route: Route) -> List<Move> {
  var found = List<Move>()
  for at, hinge in route {
    found.push([hinge.turn()])
    if route.get(at + 1) is some(second) {
      found.push([hinge.turn(), second.turn(share: -1.0)])
      if route.get(at + 2) is some(third) {
        found.push([hinge.turn(), second.turn(share: -2.0), third.turn()])
      }
    }
  }

  found
}

fn misfit(pose: Pose, route: Route, goals: [Point]) -> F64 {
  skeleton = Skeleton(pose)
  var total = route.sum(hinge => strain(pose, hinge))
  for at, node in nodes(route, skeleton) {
    total += (node - goals[at]).squared_length()

    // Missing the beam by a little would cost her a support.
    if goals[at].y == 0.0 { total += 12.0 * node.y * node.y }
  }

  total
}

// A gymnast is taught to lock her knees and elbows, point her toes, stay off her heels, fold
// forward over her standing leg, and arch rather than slouch. So she gives up a little accuracy for
// those.
fn strain(pose: Pose, hinge: Hinge) -> F64 {
  angle = pose.bend(hinge.part)[hinge.link]
  match hinge.part.joints()[hinge.link] {
    :knee => 3.0 * min(angle, 30.0)
    :elbow => if hinge.is_outward { 0.0 } else { 3.0 * min(angle, 30.0) }
    :ankle => if hinge.is_outward { angle } else { 0.2 * max(70.0 - angle, 0.0) }
    :hip => if hinge.is_outward { 0.0 } else { 3.0 * max(-20.0 - angle, 0.0) }
    :waist | :back => max(angle, 0.0)
    else => 0.0
  }
}
