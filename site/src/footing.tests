import ./arcs { arc }
import ./curve { Curve }
import ./line { Line }
import ./pose { Facing }
import ./pose_helpers { AnyPose, expect_both_down, slid_to, slid_toward }

// Her hips are 85 cm up, so a straight leg of 97 cm meets the beam 48.5 cm ahead.
test "upright, her second foot goes out as far as its toes reach" {
  facing = each(Facing.right, Facing.left)
  [_, _, ankle, toes] =
    Skeleton(slid_toward(Pose.upright(:both_feet, facing), 100.0)).chain(:near_leg)
  expect 46.0 < toes.x * facing.sign < 48.6 and ankle.y > 15.0
}

test "a foot lies flat where it can, and raises its heel no more than it must" {
  leaning = Line(Curve.through([Point {}, Point(100.0, 125.0)]), :both_feet).fit(:right).0
  place = F64(each(1..=98))
  expect Skeleton(slid_toward(leaning, place)).chain(:near_leg)[2].distance_to(Point(place, 6.0))
      < 1e-9
    or slid_toward(leaning, place).bend(:near_leg)[2].is_near(115.0, 0.05)

  // A straight leg of 79 cm, from hips that are 85 cm up.
  ankle = Skeleton(slid_toward(Pose.upright(:both_feet, :right), -20.0)).chain(:near_leg)[2]
  expect ankle.distance_to(Point(-20.0, 85.0 - F64(79 * 79 - 20 * 20).sqrt())) < 0.01
}

test "under a straight, upright arm, the second hand can only go beside the first" {
  pose = Pose.upright(:both_hands, :right)
  expect slid_toward(pose, each(-50.0, 50.0)) == pose
}

test "in any pose, her second support comes to rest at the nearest place that it can reach" (
  generated: AnyPose,
  place: i8,
) {
  pose = generated.pose()
  second = pose.stance.second else return
  after = slid_toward(pose, F64(place))
  expect_both_down(after)
  expect rests_on_both(after)
  miss = (place_of(after, second) - F64(place)).abs()
  for other in -200..=200 {
    if F64((other - Int(place)).abs()) < miss - 1e-6 {
      expect bend_at(pose, second, F64(other)) is none
    }
  }
}

test "only a second support that's on the beam is said to rest on it" (
  generated: AnyPose,
  link: Link,
) {
  if generated.stance.second is not some(second) { return }
  var pose = slid_toward(generated.pose(), 30.0)
  pose.turn(second, link, each(-20.0, 20.0))
  if rests_on_both(pose) { expect_both_down(pose) }
}

// Tries her hip and knee at every degree, and notes where a flat foot lands on the beam.
fn flat_places_by_brute_force(take pose: Pose) -> List<F64> {
  var found = List<F64>()
  for hip in -73..=153 {
    for knee in 8..=143 {
      pose.set_bend(:near_leg, [F64(hip), F64(knee), 0.0])
      [_, kneecap, ankle, _] = Skeleton(pose).chain(:near_leg)
      flexed = -16.0 - (ankle - kneecap).heading()
      if ankle.y.is_near(6.0, 0.05) and 2.0 < flexed < 113.0 and kneecap.y > 8.0 {
        found.push(ankle.x)
      }
    }
  }

  found
}

test "her second foot lies flat wherever brute force can lay it" {
  pose = Line(arc(155.0, each(50.0, 70.0, 120.0), bow: each(0.0, -40.0)), :both_feet).fit(:right).0
  places = flat_places_by_brute_force(pose)
  expect places.size > 0
  for place in places {
    slid = slid_to(pose, place) else panic("it's said to be out of reach")
    expect Skeleton(slid).chain(:near_leg)[2].distance_to(Point(place, 6.0)) < 1e-9
  }
}
