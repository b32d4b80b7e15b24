// Puts flesh and a leotard on her skeleton.
import ./anatomy { Limb, Part }
import ./contours { Contour }
import ./paths { rounded }
import ./point { Point }
import ./pose { Pose }
import ./shape { Paint, Shape }
import ./skeleton { Skeleton }

pub fn shapes(pose: Pose) -> List<Shape> {
  skeleton = Skeleton(pose)
  [
    arm(pose, skeleton, :far_arm),
    leg(pose, skeleton, :far_leg),
    head(pose, skeleton),
    leg(pose, skeleton, :near_leg),
    trunk(pose, skeleton),
    arm(pose, skeleton, :near_arm),
  ].flatten()
}

// The corners of one piece of her flesh, which is drawn rounded.
pub type Outline = List<Point>

// The flesh of one part, outward from her hips. It's what is drawn, and also what meets the beam.
pub fn outlines(pose: Pose, skeleton: Skeleton, part: Part) -> List<Outline> {
  if part == :spine {
    [neck, face, bun, hair] = head_outlines(pose, skeleton)
    return [trunk_outline(pose, skeleton), neck, face, bun, hair]
  }

  [upper, lower, end] = limb_outlines(pose, skeleton, part)
  [upper, lower, end]
}

// One bone's own axes, which its contours are measured along.
data Axes { origin: Point, along: Point, front: Point }

// `side` is 1 if her front is counterclockwise from the bone, and -1 if it's clockwise.
fn Axes.new(from: Point, to: Point, side: F64) -> Axes {
  along = (to - from) / from.distance_to(to)
  Axes { origin: from, along, front: Point(-along.y, along.x) * side }
}

fn Axes.place(self, contour: Contour) -> List<Point> {
  contour.map(((along, front)) => @origin + @along * along + @front * front)
}

fn Axes.path(self, contour: Contour) -> Text { rounded(@place(contour)) }

fn axes_of(pose: Pose, skeleton: Skeleton, part: Part) -> [Axes; 3] {
  [first, second, third, tip] = skeleton.chain(part)
  side = if part == :spine { -pose.facing.sign } else { pose.facing.sign }
  [Axes(first, second, side), Axes(second, third, side), Axes(third, tip, side)]
}

fn limb_outlines(pose: Pose, skeleton: Skeleton, part: Limb) -> [Outline; 3] {
  [upper, lower, end] = axes_of(pose, skeleton, part)
  if part.is_arm() {
    return [
      upper.place(contours.upper_arm),
      lower.place(contours.forearm),
      end.place(contours.hand),
    ]
  }

  foot = if pose.stance.stands_on(part) {
    standing_foot(lower, end)
  } else {
    end.place(contours.pointed_foot)
  }

  [upper.place(contours.thigh), lower.place(contours.shin), foot]
}

// A heel rounds into her leg as its ankle rises between these heights. Any lower, and it could be
// resting on the beam, where a change in its shape would change her support.
const flat_ankle_height = 9.0
const rounded_ankle_height = 11.0

fn standing_foot(shin: Axes, foot: Axes) -> Outline {
  flat = foot.place(contours.flat_foot)
  if foot.origin.y <= flat_ankle_height { return flat }

  raised = shin.place(contours.raised_instep)
    + foot.place(contours.raised_foot)
    + shin.place(contours.raised_tendon)
  share = min((foot.origin.y - flat_ankle_height) / (rounded_ankle_height - flat_ankle_height), 1.0)
  List.filled_by(flat.size, at => flat[at].mix(raised[at], share))
}

fn trunk_outline(pose: Pose, skeleton: Skeleton) -> Outline {
  [belly, chest, _] = axes_of(pose, skeleton, :spine)
  pelvis = Axes(skeleton.hips, belly.origin, -pose.facing.sign)
  [
    pelvis.place(contours.pelvis_front),
    belly.place(contours.belly_front),
    chest.place(contours.chest_around),
    belly.place(contours.belly_back),
    pelvis.place(contours.pelvis_back),
  ].flatten()
}

fn head_outlines(pose: Pose, skeleton: Skeleton) -> [Outline; 4] {
  axes = axes_of(pose, skeleton, :spine)[2]
  [
    axes.place(contours.neck),
    axes.place(contours.face),
    axes.place(contours.bun),
    axes.place(contours.hair),
  ]
}

fn leg(pose: Pose, skeleton: Skeleton, part: Limb) -> List<Shape> {
  [
    outlined(
      "leg",
      if part == :near_leg { :skin } else { :shaded_skin },
      limb_outlines(pose, skeleton, part),
    ),
  ]
}

fn arm(pose: Pose, skeleton: Skeleton, part: Limb) -> List<Shape> {
  [upper_arm, forearm, hand] = limb_outlines(pose, skeleton, part)
  is_near = part == :near_arm
  [
    outlined("hand", if is_near { :skin } else { :shaded_skin }, [hand]),
    outlined("arm", if is_near { :sleeve } else { :shaded_sleeve }, [upper_arm, forearm]),
  ]
}

fn trunk(pose: Pose, skeleton: Skeleton) -> List<Shape> {
  belly = axes_of(pose, skeleton, :spine)[0]
  [
    outlined("trunk", :leotard, [trunk_outline(pose, skeleton)]),
    Shape { name: "sash", fill: :gold, path: belly.path(contours.sash) },
  ]
}

fn head(pose: Pose, skeleton: Skeleton) -> List<Shape> {
  axes = axes_of(pose, skeleton, :spine)[2]
  [neck, face, bun, hair] = head_outlines(pose, skeleton)
  [
    outlined("neck", :skin, [neck]),
    outlined("face", :skin, [face]),
    Shape { name: "cheek", fill: :blush, path: axes.path(contours.cheek) },
    Shape { name: "eye", fill: :hair, path: axes.path(contours.eye) },
    outlined("bun", :hair, [bun]),
    outlined("hair", :hair, [hair]),
    Shape { name: "ribbon", fill: :gold, path: axes.path(contours.ribbon) },
  ]
}

fn outlined(name: Literal, fill: Paint, pieces: [Outline]) -> Shape {
  Shape { name, path: pieces.map(piece => rounded(piece)).join(""), fill, stroke: :ink }
}
