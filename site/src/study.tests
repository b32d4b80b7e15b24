import ./aim { Hold }
import ./arcs { arc }
import ./captions
import ./curve { Curve }
import ./point { Point }
import ./pose { Stance }
import ./pose_helpers { expect_both_down, expect_together, lowest_flesh, near_support, stroke_to }
import ./skeleton { Skeleton }
import ./steady { steadied }

test "she faces so as to arch into a gentle curve" {
  expect Study(Line(arc(160.0, 75.0, bow: 50.0), :foot)).pose.facing == :right
  expect Study(Line(arc(160.0, 105.0, bow: -50.0), :foot)).pose.facing == :left
}

test "she takes a deep bend at the hip forward, as a scale" {
  side = each(1.0, -1.0)
  expect captions.title(
    Study(
      Line(Curve.through([Point {}, Point(-12.0 * side, 82.0), Point(100.0 * side, 95.0)]), :foot)
    ).pose
  ) == "Scale"
}

fn scribble(corners: [(i8, u8)]) -> Curve {
  Curve.through([Point {}].list() + corners.map(((x, y)) => Point(F64(x), F64(y) - 20.0)))
}

fn lowest_gap(study: Study) -> F64 { lowest_flesh(study.pose) }

test "no scribble puts her through the beam" (stance: Stance, corners: List<(i8, u8)>) {
  expect lowest_gap(Study(Line(scribble(corners), stance))) >= -2.0
}

test "scrubbing to and fro on the beam doesn't bury her in it" {
  expect lowest_gap(Study(Line(scribble([(0, 22), (0, 0), (0, 22), (0, 0)]), :foot))) >= -2.0
}

// On the way, the search tries a piece whose two lowest corners are level but for rounding.
test "flesh with a flat bottom isn't let into the beam" {
  corners: List<(i8, u8)> =
    each([(0, 23), (0, 0), (3, 0), (1, 0)], [(0, 115), (0, 0), (-40, 0), (0, 0), (0, 68), (-7, 32)])
  study = Study(Line(scribble(corners), :foot))
  expect lowest_gap(study) >= -2.0 and lowest_gap(study.turned_around()) >= -2.0
}

fn upright() -> Study { Study(Line(arc(155.0, 90.0), :foot)) }
fn node(study: Study, limb: Limb, at: Int) -> Point { Skeleton(study.pose).chain(limb)[at] }

test "a stroke from the hip lays the leg along it, corner and all" {
  var study = upright()
  stroke = Curve.through([Point(0.0, 85.0), Point(40.0, 85.0), Point(40.0, 28.0)])
  study.direct(Grip { limb: :near_leg, hold: :root }, stroke)
  expect node(study, :near_leg, 1).distance_to(Point(40.0, 85.0)) < 3.0
  expect node(study, :near_leg, 3).distance_to(Point(40.0, 28.0)) < 3.0
}

test "a hand that's dragged goes to the pen, or as near as her arm reaches" {
  var study = upright()
  study.direct(Grip { limb: :far_arm, hold: :tip }, stroke_to(40.0, 150.0))
  expect node(study, :far_arm, 3).distance_to(Point(40.0, 150.0)) < 1.0
  study.direct(Grip { limb: :far_arm, hold: :tip }, stroke_to(300.0, 131.0))
  expect node(study, :far_arm, 3).distance_to(Point(66.0, 131.0)) < 1.0
  expect study.directed == [:far_arm]
}

test "a thigh that's dragged points at the pen" {
  var study = upright()
  study.direct(Grip { limb: :near_leg, hold: :middle }, stroke_to(200.0, 85.0))
  expect node(study, :near_leg, 1).distance_to(Point(40.0, 85.0)) < 1.0
}

test "a free hand that's put on the beam lies flat, and widens her support" {
  var study = Study(Line(arc(190.0, 90.0), :hand))
  study.direct(Grip { limb: :near_arm, hold: :tip }, stroke_to(-12.0, 0.0))
  expect weigh(study.pose).support.left < -80 and node(study, :near_arm, 3).y < 3.0
}

test "releasing a limb puts her back as she was" {
  before = Study(Line(arc(190.0, 80.0, bow: 40.0), :foot))
  limb: Limb = each(:near_leg, :far_arm)
  var study = copy before
  study.direct(Grip { limb, hold: :tip }, stroke_to(-50.0, 60.0))
  expect study.pose != before.pose
  study.release(limb)
  expect study == before
}

test "no directing stroke puts a limb through the beam" (
  stance: Stance,
  corners: List<(i8, u8)>,
  limb: Limb,
  hold: Hold,
  stroke: List<(i8, u8)>,
) {
  var study = Study(Line(scribble(corners), stance))
  expect_both_down(study.pose)
  if limb != stance.first { study.direct(Grip { limb, hold }, scribble(stroke)) }
  expect lowest_gap(study) >= -2.0
  expect_both_down(study.pose)
}

type Change =
  | direct(Limb, Hold, i8, u8)
  | release(Limb)
  | turn_around
  | stand_on(Stance)
  | steady
  | switch

type Changes = List<Change> where it.size <= 6

test "no run of changes leaves her in the beam, a support off it, or a pair apart" (
  first: Stance,
  is_together: Bool,
  corners: List<(i8, u8)>,
  changes: Changes,
) {
  set_time_limit(2m)
  var study = Study(Line(scribble(corners), first), is_together: is_together)
  for change in changes {
    match change {
      :direct(limb, hold, x, y) => if study.can_direct(limb) {
        study.direct(Grip { limb, hold }, scribble([(x, y)]))
      }
      :release(limb) => study.release(limb)
      :turn_around => study = study.turned_around()
      :stand_on(stance) => study = study.standing_on(stance)
      :steady => if not study.is_balanced() and steadied(study) is some(steady) { study = steady }
      :switch => study = switched(study)
    }

    expect lowest_gap(study) >= -2.0
    expect_both_down(study.pose)
    if study.is_together { expect_together(study.pose) }
  }
}

// Expects the switch to leave her spine and her first support just where they were.
fn switched(before: Study) -> Study {
  after = before.with_together(not before.is_together)
  for part in [Part.spine, before.line.stance.first] {
    expect Skeleton(after.pose).chain(part) == Skeleton(before.pose).chain(part)
  }

  after
}

test "turning around keeps the line, and so does changing her support" {
  study = Study(Line(arc(190.0, 80.0, bow: 40.0), :foot))
  expect study.turned_around().pose.facing == :left
    and study.turned_around().turned_around() == study
  on_hand = study.standing_on(:hand)
  expect on_hand.pose.stance == :hand and on_hand.line.curve == study.line.curve
}

test "going between one support and two keeps all but the near limb's stroke" {
  (one, both, other) = each(
    (Stance.foot, Stance.both_feet, Limb(:near_arm)),
    (Stance.hand, Stance.both_hands, Limb(:near_leg)),
  )
  second = near_support(one)

  // She has been turned around, so fitting her afresh would turn her back.
  var before = Study(Line(arc(190.0, 80.0, bow: 40.0), one)).turned_around()
  for limb in [other, second] {
    before.direct(Grip { limb, hold: :tip }, stroke_to(60.0, 120.0))
  }

  on_both = before.standing_on(both)
  for after in [on_both, on_both.standing_on(one)] {
    expect after.line.curve == before.line.curve and after.pose.facing == before.pose.facing
    expect after.directed == [other]
    for part in [Part.spine, one.first, one.lead, other] {
      expect after.pose.bend(part) == before.pose.bend(part)
    }
  }

  expect on_both.master(second) == :second and on_both.standing_on(one).master(second) == :balance
}

test "a second support that was slid stays put, whatever else is directed or steadied" {
  side = each(1.0, -1.0)
  var study = Study(Line(arc(160.0, 90.0 - 38.0 * side), :both_feet))
  study.direct(
    Grip { limb: :near_leg, hold: each(Hold.root, Hold.middle, Hold.tip) },
    stroke_to(12.0 * side, 70.0),
  )
  study.direct(Grip { limb: :near_arm, hold: :tip }, stroke_to(200.0 * side, 100.0))
  expect not study.is_balanced()
  for after in [study, steadied(study) else panic("she wasn't steadied")] {
    expect node(after, :near_leg, 2).x.is_near(12.0 * side, 1e-9)
      and after.master(:near_leg) == :stroke
    expect_both_down(after.pose)
  }
}

test "the switch stays on until she goes between her feet and her hands" {
  (one, both, other) = each(
    (Stance.foot, Stance.both_feet, Stance.hand),
    (Stance.hand, Stance.both_hands, Stance.foot),
  )
  study = switched(Study(Line(arc(each(110.0, 190.0), 50.0), one)))
  steady = steadied(study) else panic("she wasn't steadied")
  on_both = study.standing_on(both)
  for after in [study, study.turned_around(), steady, on_both, on_both.standing_on(one)] {
    expect after.is_together and after.master(one.partner()) == :partner
    expect_together(after.pose)
  }

  expect study.standing_on(other) == Study(Line(study.line.curve, other))
}

test "switching on and off again puts her back as she was" (
  stance: Stance,
  corners: List<(i8, u8)>,
) {
  set_time_limit(2m)
  before = Study(Line(scribble(corners), stance))
  expect switched(switched(before)) == before
}

test "both limbs of a pair forget their strokes to be joined, and another limb keeps its own" {
  stance = Stance.all[each(0..4)]
  other = near_support(stance)
  var plain = Study(Line(arc(each(110.0, 190.0), 90.0), stance))
  plain.direct(Grip { limb: other, hold: :tip }, stroke_to(30.0, 100.0))
  var before = copy plain
  before.direct(Grip { limb: stance.lead, hold: :tip }, stroke_to(200.0, 131.0))
  if each(true, false) {
    before.direct(Grip { limb: stance.partner(), hold: :tip }, stroke_to(-200.0, 131.0))
  }

  study = switched(before)
  expect study == switched(plain) and study.directed == [other]
  expect switched(study) == plain
}

test "a pair stays together while it answers another limb's stroke" {
  before = Study(Line(arc(155.0, 90.0), :foot), is_together: true)
  var study = copy before
  study.direct(Grip { limb: :near_leg, hold: :tip }, stroke_to(-200.0, 85.0))
  expect study.is_together and study.pose.bend(:far_arm) != before.pose.bend(:far_arm)
  expect_together(study.pose)
}
