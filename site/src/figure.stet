// Puts flesh and a leotard on her skeleton.
import ./anatomy { Limb, Part }
import ./contours { Contour }
import ./paths { rounded }
import ./point { Point }
import ./pose { Pose }
import ./shape { Paint, Shape }
import ./skeleton { Skeleton }

pub fn shapes(pose: Pose) -> List<Shape> {
  skeleton = Skeleton(pose)
  [
    arm(pose, skeleton, :far_arm),
    leg(pose, skeleton, :far_leg),
    head(pose, skeleton),
    leg(pose, skeleton, :near_leg),
    trunk(pose, skeleton),
    arm(pose, skeleton, :near_arm),
  ].flatten()
}

// One bone's own axes.
data Frame { origin: Point, along: Point, front: Point }

// `side` is 1 if her front is counterclockwise from the bone, and -1 if it's clockwise.
fn Frame.new(from: Point, to: Point, side: F64) -> Frame {
  along = (to - from) / from.distance_to(to)
  Frame { origin: from, along, front: Point(-along.y, along.x) * side }
}

fn Frame.place(self, contour: Contour) -> List<Point> {
  contour.map(((along, front)) => @origin + @along * along + @front * front)
}

fn Frame.path(self, contour: Contour) -> Text { rounded(@place(contour)) }

fn frames(pose: Pose, skeleton: Skeleton, part: Part) -> [Frame; 3] {
  [first, second, third, tip] = skeleton.chain(part)
  side = if part == :spine { -pose.facing.sign } else { pose.facing.sign }
  [Frame(first, second, side), Frame(second, third, side), Frame(third, tip, side)]
}

fn leg(pose: Pose, skeleton: Skeleton, part: Limb) -> List<Shape> {
  [thigh, shin, foot] = frames(pose, skeleton, part)
  foot_path =
    foot.path(if part == pose.stance.limb { contours.flat_foot } else { contours.pointed_foot })
  path = thigh.path(contours.thigh) + shin.path(contours.shin) + foot_path
  [outlined("leg", if part == :near_leg { :skin } else { :shaded_skin }, path)]
}

fn arm(pose: Pose, skeleton: Skeleton, part: Limb) -> List<Shape> {
  [upper_arm, forearm, hand] = frames(pose, skeleton, part)
  is_near = part == :near_arm
  sleeve = upper_arm.path(contours.upper_arm) + forearm.path(contours.forearm)
  [
    outlined("hand", if is_near { :skin } else { :shaded_skin }, hand.path(contours.hand)),
    outlined("arm", if is_near { :sleeve } else { :shaded_sleeve }, sleeve),
  ]
}

fn trunk(pose: Pose, skeleton: Skeleton) -> List<Shape> {
  [belly, chest, _] = frames(pose, skeleton, :spine)
  pelvis = Frame(skeleton.hips, belly.origin, -pose.facing.sign)
  corners = [
    pelvis.place(contours.pelvis_front),
    belly.place(contours.belly_front),
    chest.place(contours.chest_around),
    belly.place(contours.belly_back),
    pelvis.place(contours.pelvis_back),
  ]
  [
    outlined("trunk", :leotard, rounded(corners.flatten())),
    Shape { name: "sash", fill: :gold, path: belly.path(contours.sash) },
  ]
}

fn head(pose: Pose, skeleton: Skeleton) -> List<Shape> {
  frame = frames(pose, skeleton, :spine)[2]
  [
    outlined("neck", :skin, frame.path(contours.neck)),
    outlined("face", :skin, frame.path(contours.face)),
    Shape { name: "cheek", fill: :blush, path: frame.path(contours.cheek) },
    Shape { name: "eye", fill: :hair, path: frame.path(contours.eye) },
    outlined("bun", :hair, frame.path(contours.bun)),
    outlined("hair", :hair, frame.path(contours.hair)),
    Shape { name: "ribbon", fill: :gold, path: frame.path(contours.ribbon) },
  ]
}

fn outlined(name: Literal, fill: Paint, take path: Text) -> Shape {
  Shape { name, path, fill, stroke: :ink }
}
