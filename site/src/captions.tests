import ./aim { Grip }
import ./arcs { arc }
import ./curve { Curve }
import ./line { Line }
import ./pose { Bend, Stance }
import ./pose_helpers { AnyPose }
import ./study { Study }

fn with_leg(stance: Stance, facing: Facing, bend: Bend) -> Pose {
  var pose = Pose.upright(stance, facing)
  pose.set_bend(:near_leg, bend)
  pose
}

test "a pose is named for its free leg, whichever way she faces" {
  facing = each(Facing.right, Facing.left)
  expect title(with_leg(:foot, facing, [0.0, 10.0, 90.0])) == "Stand"
  expect title(with_leg(:foot, facing, [-70.0, 0.0, 0.0])) == "Arabesque"
  expect title(with_leg(:foot, facing, [-70.0, 80.0, 0.0])) == "Attitude"
  expect title(with_leg(:foot, facing, [80.0, 130.0, 0.0])) == "Passé"
  expect title(with_leg(:foot, facing, [140.0, 0.0, 0.0])) == "High kick"
  expect title(with_leg(:hand, facing, [0.0, 0.0, 0.0])) == "Handstand"
  expect title(with_leg(:hand, facing, [140.0, 0.0, 0.0])) == "Split handstand"
}

test "an arch is a bridge only with her belly up" {
  study = Study(Line(arc(190.0, 90.0, bow: -180.0), :foot))
  expect title(study.pose) == "Bridge" and title(study.turned_around().pose) == "Two-point hold"
}

fn through(corners: [(Int, Int)], side: Int, stance: Stance) -> Study {
  points = corners.map(((x, y)) => Point(F64(x * side), F64(y)))
  Study(Line(Curve.through([Point {}].list() + points), stance))
}

test "on both feet, a pose is named for her trunk and her legs, whichever way she faces" {
  side = each(1, -1)
  expect title(through([(0, 160)], side, :both_feet).pose) == "Stand"
  expect title(through([(100, 125)], side, :both_feet).pose) == "Lunge"
  expect title(through([(30, 30), (-15, 45), (25, 110)], side, :both_feet).pose) == "Squat"
  expect title(through([(-12, 82), (100, 95)], side, :both_feet).pose) == "Forward fold"
  arch = arc(160.0, 90.0 - 30.0 * F64(side), bow: 110.0 * F64(side))
  expect title(Study(Line(arch, :both_feet)).pose) == "Layback"
}

test "an arch on both feet is a Bridge, or with her belly down a Forward fold" {
  study = Study(Line(arc(190.0, 90.0, bow: -180.0), :foot)).standing_on(:both_feet)
  expect title(study.pose) == "Bridge" and title(study.turned_around().pose) == "Forward fold"
}

test "a fold that goes on past upside down is still a fold" {
  var pose = Pose.upright(:both_feet, :right)
  for limb in [Part.near_leg, :far_leg] { pose.set_bend(limb, [155.0, 0.0, 74.0]) }
  pose.set_bend(:spine, [50.0, 35.0, 0.0])
  expect trunk_lean(pose, Skeleton(pose)) < 0.0 and title(pose) == "Forward fold"
}

test "on both feet, she only ever has one of six names" (generated: AnyPose) {
  name = title(AnyPose { ..generated, stance: :both_feet }.pose())
  expect name is "Stand" | "Lunge" | "Squat" | "Forward fold" | "Layback" | "Bridge"
}

test "a second hand doesn't change a pose's name, however far it steps" {
  study = Study(Line(arc(190.0, each(40.0, 60.0, 90.0)), :hand))
  both = study.standing_on(:both_hands).pose
  var lifted = both.standing_on(:hand)
  lifted.set_bend(:near_arm, [0.0, 0.0, 0.0])
  expect title(both) == title(lifted) and title(both) != "Two-point hold"
}

// weight.tests works out these two distances.
test "the explanation gives the distance and the side" {
  expect explanation(weigh(Pose.upright(:foot, :right)))
    == "Her weight is over her support, 5 cm from its edge."
  expect explanation(weigh(with_leg(:foot, :right, [-75.0, 0.0, 0.0])))
    == "Her weight is 2 cm to the left of her support."
}

test "only a joint that's bent as far as it goes is called strained" {
  expect strained(with_leg(:foot, :right, [154.0, 0.0, 0.0])) is none
  expect strained(with_leg(:foot, :right, [-99.0, 170.0, 0.0])) == "Bent to the limit: hip, knee."
}

fn with_stroke(take study: Study, from: Point, to: Point) -> Pose {
  hips = Point(Skeleton(study.pose).hips.x.round(), 0.0)
  study.direct(Grip { limb: :near_leg, hold: :root }, Curve.through([from + hips, to + hips]))
  study.pose
}

test "a lean with her straight leg raised behind her is an Arabesque, and with it down a Stand" {
  side = each(1, -1)
  lean = through([(0, 85), (60, 130)], side, :foot)
  raised = with_stroke(lean, Point(0.0, 85.0), Point(-90.0 * F64(side), 55.0))
  expect title(raised) == "Arabesque" and weigh(raised).is_balanced()

  slant = through([(-77, 130)], side, :foot)
  beside = with_stroke(slant, Point(0.0, 74.0), Point(34.0 * F64(side), 19.0))
  expect title(beside) == "Stand" and not weigh(beside).is_balanced()
}

test "a fold past upside down is still a Forward fold when she goes onto one foot" {
  study = through([(20, 85), (40, 60), (-30, 0)], each(1, -1), :both_feet)
  expect title(study.pose) == "Forward fold"
    and title(study.standing_on(:foot).pose) == "Forward fold"
}

test "a backbend past upside down is a Layback" {
  study = through([(0, 85), (40, 70), (30, 30), (-40, 0)], 1, :both_feet)
  expect study.pose.facing == :left and study.pose.bend(:far_leg)[0] == -75.0
  expect title(study.pose) == "Layback"
}

// How far forward her trunk has come round, found by following her bones up from the beam. No bone
// turns half a circle from the one below it, so this can count past upside down.
fn degrees_round(pose: Pose) -> F64 {
  skeleton = Skeleton(pose)
  [hips, knee, ankle, _] = skeleton.chain(:far_leg)
  var total = 0.0, below = Point(0.0, 1.0)
  for bone in [
    knee - ankle,
    hips - knee,
    skeleton.chain(:spine)[0] - hips,
    skeleton.shoulders() - hips,
  ] {
    total += (bone.x * below.y - bone.y * below.x).atan2(bone.dot(below)).to_degrees()
    below = bone
  }

  total * pose.facing.sign
}

// Stands her on her foot or feet with these joints, and expects the name that README.md gives.
fn expect_name(facing: Facing, stance: Stance, spine: Bend, standing: Bend, free: Bend) {
  var pose = Pose.upright(stance, facing)
  pose.set_bend(:spine, spine)
  pose.set_bend(:far_leg, standing)
  pose.set_bend(:near_leg, if stance == :foot { free } else { standing })
  if is_propped(pose, Skeleton(pose)) { return }

  (name, round) = (title(pose), degrees_round(pose))
  if (round - 60.0).abs() < 1e-6 or (round + 40.0).abs() < 1e-6 { return }
  expect (name == "Layback") == (round < -40.0)
  expect (name is "Scale" | "Forward fold") == (round > 60.0)
  if stance != :foot { return }
  expect (name == "Scale") == (round > 60.0 and free[0] < 20.0)
  if name is not "Stand" | "Arabesque" | "Attitude" { return }

  // A thigh is 45° behind hanging down when its knee is as far behind her hips as it is below them.
  [hips, knee, _, _] = Skeleton(pose).chain(:near_leg)
  (behind, below) = ((hips.x - knee.x) * facing.sign, hips.y - knee.y)
  if (behind - below).abs() < 1e-6 { return }
  is_raised = free[0] < -25.0 or (behind > 0.0 and behind > below)
  expect name
    == if not is_raised { "Stand" } else if free[1] > 40.0 { "Attitude" } else { "Arabesque" }
}

// Generated poses are nearly all propped, so this goes through her joints' ranges in steps.
test "from her deepest backbend to her deepest fold, she's named for her trunk and her free thigh" {
  (stance, facing) = (each(Stance.foot, Stance.both_feet), each(Facing.right, Facing.left))
  (knee, ankle) = each((0.0, 35.0), (0.0, 74.0), (0.0, 115.0), (50.0, 50.0), (50.0, 115.0))
  for hip in -75..=155 by 10 {
    for waist in [-40.0, 0.0, 50.0] {
      for free in [[-20.0, 40.0, 0.0], [0.0, 41.0, 0.0], [19.0, 0.0, 0.0], [90.0, 0.0, 0.0]] {
        expect_name(facing, stance, [waist, waist, 0.0], [F64(hip), knee, ankle], free)
      }
    }
  }
}
