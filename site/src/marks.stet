// What a drawing teacher would add over the figure.
import ./anatomy { Part, limbs }
import ./curve { Curve }
import ./paths { brush, circle, polyline, quarters }
import ./point { Point }
import ./pose { Pose }
import ./shape { Paint, Shape }
import ./skeleton { Skeleton }
import ./study { Study }
import ./support { Support, centimeters, patches }
import ./weight { Weighing, is_over, weigh }

// The line of action, and a line down each limb that's directed.
pub fn strokes(study: Study) -> List<Shape> {
  skeleton = Skeleton(study.pose)
  var shapes = study.directed.map(limb => Shape {
    name: "direction",
    fill: :crayon,
    path: brush(Curve.through(skeleton.chain(limb)).points, 2.2),
  })

  shapes.push(Shape {
    name: "line-of-action",
    fill: :chalk,
    path: brush(study.line.on_body().points, 2.6),
  })

  shapes
}

// Her skeleton, as a student would block it in before drawing the flesh.
pub fn bones(pose: Pose) -> List<Shape> {
  skeleton = Skeleton(pose)
  var runs = limbs.map(limb => skeleton.chain(limb).list())
  runs.push([skeleton.hips].list() + skeleton.chain(:spine).list())
  var shapes =
    runs.map(run => Shape { name: "bones", stroke: :ink, width: 1.5, path: polyline(run) })
  joints = runs.flat_map(run => run[..run.size - 1].map(joint => circle(joint, 1.6)))
  shapes.push(Shape {
    name: "joints",
    fill: :paper,
    stroke: :ink,
    width: 1.6,
    path: joints.join(""),
  })

  shapes
}

// Her flesh fades while her bones show.
pub fn flesh_opacity(shows_bones: Bool) -> F64 {
  if shows_bones { 0.3 } else { 1.0 }
}

// Her support, her center of weight, and a plumb line from one toward the other. The support is a
// thin bar, which is solid where she touches it.
pub fn balance(pose: Pose, radius: F64) -> List<Shape> {
  // The mark is there, and it's green exactly when her center is over her support.
  spec is_held = is_over(weigh(pose).center(), weigh(pose).support)
  claim result.last() is some(mark)
    and mark.name == "center"
    and mark.fill == if is_held { Paint.steady } else { Paint.unsteady }

  weighing = weigh(pose)
  center = weighing.center()
  paint = paint_of(weighing)
  skeleton = Skeleton(pose)
  touched = Part.all.flat_map(part => patches(pose, skeleton, part))
  arrow = [Point(center.x, -3.5), Point(center.x - 3.2, -9.5), Point(center.x + 3.2, -9.5)]
  [
    Shape { name: "support", fill: :steady, path: bar(weighing.support, 1.0) },
    Shape { name: "touch", fill: :steady, path: touched.map(patch => bar(patch, 3.5)).join("") },
    Shape { name: "plumb-line", stroke: paint, width: 0.9, path: polyline([center, arrow[0]]) },
    Shape { name: "plumb-arrow", fill: paint, path: polyline(arrow) },
    Shape {
      name: "ring",
      fill: :paper,
      stroke: paint,
      width: radius * 0.45,
      path: circle(center, radius),
    },
    Shape { name: "center", fill: paint, path: quarters(center, radius) },
  ]
}

fn paint_of(weighing: Weighing) -> Paint {
  if weighing.is_balanced() { :steady } else { :unsteady }
}

// A patch that's a single point is drawn a centimeter wide, so that it shows.
fn bar(stretch: Support, depth: F64) -> Text {
  spread = max(1.0 - centimeters(stretch.right - stretch.left), 0.0) / 2.0
  (left, right) = (centimeters(stretch.left) - spread, centimeters(stretch.right) + spread)
  polyline([Point(left, 0.0), Point(right, 0.0), Point(right, -depth), Point(left, -depth)])
}

// The sheet's pictures are small, and a mark that was large enough would hide her waist. So it's
// small too, and an open circle round it catches the eye.
pub fn for_sheet(study: Study) -> List<Shape> {
  weighing = weigh(study.pose)
  sight = Shape {
    name: "sight",
    stroke: paint_of(weighing),
    width: 1.5,
    path: circle(weighing.center(), 14.0),
  }

  strokes(study) + [sight] + balance(study.pose, 3.2)
}

pub const echo_opacity = 0.16

// The copy only shows inside this, which is all that she could reach above the top of the beam.
pub const above_beam =
  polyline([Point(-500.0, 0.0), Point(500.0, 0.0), Point(500.0, 500.0), Point(-500.0, 500.0)])

// Tips a copy of her over the edge of her support, as an SVG transform.
pub fn echo_transform(weighing: Weighing) -> Text {
  "rotate({9.0 * weighing.overhang().sign()} {weighing.pivot()} 0)"
}
