import ./arcs { arc }
import ./curve { Curve }
import ./line { Line }
import ./motion { flailing, rocking_angle }
import ./placed { centered }
import ./pose { Stance }
import ./pose_helpers { flesh_of, near_support }
import ./weight { Weighing }

const shoulders = Point(0.0, 131.0)

fn grip_on(study: Study, pen: Point) -> Grip? { grip_at(Placed { study, x: 0.0 }, none, pen) }

test "strokes from the shoulders take the arms in turn" {
  var study = Study(Line(arc(each(155.0, 190.0), 90.0), :foot))
  var taken = List<Limb>()
  for _ in 0..3 {
    grip = grip_on(study, shoulders) else panic("no grip")
    taken.push(grip.limb)
    study.direct(grip, arc(60.0, 0.0, from: shoulders))
  }

  expect taken == [:near_arm, :far_arm, :near_arm]
}

test "a leg can be held at the hip, the thigh or the foot" {
  var study = Study(Line(arc(155.0, 90.0), :foot))
  study.direct(Grip { limb: :near_leg, hold: :root }, arc(90.0, 0.0, from: Point(0.0, 85.0)))
  expect grip_on(study, Point(-20.0, 80.0)) == Grip { limb: :near_leg, hold: :root }
  expect grip_on(study, Point(30.0, 80.0)) == Grip { limb: :near_leg, hold: :middle }
  expect grip_on(study, Point(95.0, 90.0)) == Grip { limb: :near_leg, hold: :tip }
  expect grip_on(study, Point(95.0, 60.0)) is none
}

test "her supporting leg can't be taken from under her" {
  study = Study(Line(arc(155.0, 90.0), :foot))
  expect grip_on(study, Point(0.0, each(0.0, 20.0, 45.0))) is none
}

test "a flailing hand can be caught wherever it has swung to" {
  study = Study(Line(arc(190.0, 68.0, bow: -25.0), :foot))
  drawn = flailing(study.pose, study.leeway(), F64(each(0..15)) / 20.0)
  expect grip_on(study, Skeleton(drawn).chain(:near_arm)[3]) == Grip { limb: :near_arm, hold: :tip }
}

test "a stroke from her first support is a new line, even with the second beside it" {
  stance = each(Stance.both_feet, Stance.both_hands)
  study = Study(Line(arc(155.0, 90.0), stance))
  expect grip_on(study, Point(each(-5.0, 0.0, 10.0, 17.0), each(0.0, 4.0))) is none
  expect grip_on(study, Point(0.0, 20.0))?.limb == near_support(stance)
}

test "a second foot that's clear of the first can be dragged" {
  var study = Study(Line(arc(155.0, 90.0), :both_feet))
  study.direct(Grip { limb: :near_leg, hold: :root }, Curve.through([Point(20.0, 0.0)]))
  expect grip_on(study, Point(24.0, 4.0)) == Grip { limb: :near_leg, hold: :tip }
  expect grip_on(study, Point(15.0, 0.0)) is none
}

test "a flailing pair can be caught by its near limb, wherever it has swung to" {
  study = Study(Line(arc(155.0, each(50.0, 130.0)), :foot), is_together: true)
  drawn = flailing(study.pose, study.leeway(), F64(each(0..15)) / 20.0)
  expect grip_on(study, Skeleton(drawn).chain(:far_arm)[3]) == Grip { limb: :near_arm, hold: :tip }
}

type Corners = List<(i8, u8)> where 1 <= it.size <= 3
type Drags = List<(Limb, i8, u8)> where it.size <= 2

// Any pose that a student could draw, at any moment of its wobble.
data Scene {
  stance: Stance,
  is_together: Bool,
  corners: Corners,
  drags: Drags,
  flail: u8,
  rock: u8,
}

fn Scene.study(self) -> Study {
  line = Curve.through([Point {}].list() + @corners.map(((x, y)) => Point(F64(x), F64(y))))
  var study = Study(Line(line, @stance), is_together: @is_together)
  for (limb, x, y) in @drags {
    pen = Curve.through([Point(F64(x), F64(y))])
    if study.can_direct(limb) { study.direct(Grip { limb, hold: :tip }, pen) }
  }

  study
}

// Points a few centimeters apart, all round each piece of a limb, as model.stet and drawing.css
// have it on the screen.
fn Scene.on_screen(self, study: Study, limb: Limb) -> List<List<Point>> {
  weighing = weigh(study.pose)
  if weighing.is_balanced() {
    return flesh_of(study.pose, limb).map(piece => thinned(piece))
  }

  seconds = F64(@flail) / 100.0
  drawn = flailing(study.pose, study.leeway(), seconds)
  degrees = F64(rocking_angle(drawn, weighing) * (255 - @rock)) / 255.0
  flesh_of(drawn, limb).map(piece => tipped(thinned(piece), weighing, degrees))
}

fn tipped(points: [Point], weighing: Weighing, degrees: F64) -> List<Point> {
  edge = Point(weighing.pivot(), 0.0)
  turn = if weighing.overhang() < 0.0 { degrees } else { -degrees }
  points.map(point => edge + (point - edge).rotated(turn))
}

fn thinned(points: [Point]) -> List<Point> { points.chunks(12).map(chunk => chunk[0]) }

// A rock can lift her first foot or hand, so this goes by all the places that it passes through.
fn is_beside_first_support(study: Study, point: Point) -> Bool {
  weighing = weigh(study.pose)
  end = Skeleton(study.pose).chain(study.line.stance.first)[2..].list()
  reach = if weighing.is_balanced() { 0 } else { rocking_angle(study.pose, weighing) }
  for degrees in 0..=reach {
    if distance_to_path(point, tipped(end, weighing, F64(degrees))) <= 10.0 { return true }
  }

  point.distance_to(Point {}) <= 14.0
}

test "a press on a limb, wherever it's drawn, is never a new line" (scene: Scene) {
  set_time_limit(2m)
  study = scene.study()
  for limb in limbs.filter(each => each != scene.stance.first) {
    for point in scene.on_screen(study, limb).flatten() {
      expect grip_on(study, point) is not none or is_beside_first_support(study, point)
    }
  }
}

test "a press that just misses a flailing hand takes it, but one that's well clear doesn't" {
  study = Study(Line(arc(190.0, 68.0, bow: -25.0), :foot))
  [_, _, wrist, tip] = Skeleton(study.pose).chain(:near_arm)
  expect grip_on(study, wrist.mix(tip, 2.2)) == Grip { limb: :near_arm, hold: :tip }
  expect grip_on(study, wrist.mix(tip, 3.0)) is none
}

fn expect_line_from_first_support(scene: Scene) {
  study = scene.study()
  [_, _, end] = scene.on_screen(study, scene.stance.first) else panic("a limb has three pieces")
  for point in end { expect grip_on(study, point) is none }
}

test "a press on her first foot or hand, wherever it's drawn, is a new line" (scene: Scene) {
  set_time_limit(2m)
  expect_line_from_first_support(scene)
}

test "a press on her first foot or hand is a new line, with the other anywhere across it" {
  stance = Stance.all[each(0..4)]
  limb = near_support(stance)
  corners: Corners = each([(0, 160)], [(100, 125)])
  for x in 0..=30 by 2 {
    drags: Drags = [(limb, i8(x), 0)]
    expect_line_from_first_support(Scene {
      stance,
      is_together: false,
      corners,
      drags,
      flail: 0,
      rock: 0,
    })
  }
}

// She lies along the beam, and rocks on something far from her hand, which lifts it.
test "a press on her first hand is a new line when a rock has lifted her thumb" {
  corners: Corners = [(1, 0), (2, 2)]
  expect_line_from_first_support(Scene {
    stance: :hand,
    is_together: true,
    corners,
    drags: [],
    flail: 0,
    rock: 0,
  })
}

test "while she's moving, a stroke from where her foot has got to is a new line" {
  var placed = centered(Study(Line(arc(155.0, 90.0), :foot)))
  toes = Curve.through([Point(60.0, 0.0)])
  placed.study.direct(Grip { limb: :near_leg, hold: :tip }, toes)
  pen = Point(Skeleton(placed.study.pose).chain(:near_leg)[3].x, 8.0)
  expect grip_at(placed, none, pen)?.limb == :near_leg
  expect grip_at(placed, Position { pose: placed.study.pose, x: pen.x }, pen) is none
}
