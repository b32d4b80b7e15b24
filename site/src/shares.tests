import ./aim { Grip }
import ./anatomy { Part }
import ./curve { Curve }
import ./point { Point }
import ./pose_helpers { AnyPose, flesh_of }
import ./samples { sample_sheet }
import ./study { Study }
import ./weight { Load, loads }

// The share of a support whose middle is at 0, when the other's is so many millimeters along.
fn share_at_origin(center: Int, other: Int) -> Int {
  all_of_her = loads(Skeleton(Pose.upright(:foot, :right))).map(each => Load { ..each, x: center })
  weighing = Weighing(all_of_her, Support { left: -999, right: 999 })
  lever(weighing, Support { left: -80, right: 80 }, Support { left: other - 5, right: other + 5 })
}

test "the shares follow the lever rule, to the nearest percent" {
  side = each(1, -1)
  (center, other, expected) = each(
    (200, 800, 75),
    (400, 800, 50),
    (100, 300, 67),
    (200, 300, 33),
    (0, 300, 100),
    (-40, 300, 100),
    (300, 300, 0),
    (304, 300, 0),
  )
  expect share_at_origin(center * side, other * side) == expected
}

test "middles that are under 5 cm apart get half each" {
  side = each(1, -1)
  expect share_at_origin(-60 * side, 49 * side) == 50 and share_at_origin(-60 * side, 0) == 50
  expect share_at_origin(-60 * side, 50 * side) == 100
}

fn percents(pose: Pose) -> List<(Limb, Int)> { shares(pose).map(each => (each.limb, each.percent)) }
fn bridge() -> Study { sample_sheet().entries[3].study }

// Her foot's middle is at -6.2, her hand's at 101.8, and her center at 65.9.
test "of the samples, only the Bridge has shares, with two thirds on her hand" {
  expect percents(bridge().pose) == [(:far_arm, 67), (:far_leg, 33)]
  expect sample_sheet().entries.count(entry => shares(entry.study.pose).is_empty()) == 4
}

test "a third limb on the beam takes the shares away" {
  var study = bridge()
  study.direct(Grip { limb: :near_arm, hold: :tip }, Curve.through([Point(100.0, 0.0)]))
  expect contact(study.pose, Skeleton(study.pose), :near_arm) is not none and study.is_balanced()
  expect shares(study.pose).is_empty()
}

// Where a part's drawn flesh is this near to the top of the beam.
fn drawn_touches(pose: Pose, part: Part, within: F64) -> List<F64> {
  flesh = flesh_of(pose, part).flatten()
  flesh.filter(point => point.y.abs() <= within).map(point => point.x).sorted()
}

test "in any pose, the shares are those of the flesh that's drawn" (generated: AnyPose) {
  pose = generated.pose()
  weighing = weigh(pose)
  down = Part.all.filter(part => not drawn_touches(pose, part, 2.05).is_empty())

  // Flesh that's at the very edge of touching could count either way.
  if down.any(part => drawn_touches(pose, part, 1.95).is_empty()) { return }
  has_shares = weighing.is_balanced() and down.size == 2 and not down.has(:spine)
  bearers: List<Part> = shares(pose).map(each => each.limb)
  expect bearers == if has_shares { down } else { [] }

  [one, other] = shares(pose) else return
  for share in [one, other] {
    // Each end is between the flesh that may touch and the flesh that must. The slack is for the
    // gaps between the points that are measured.
    (may, must) = (drawn_touches(pose, share.limb, 2.05), drawn_touches(pose, share.limb, 1.95))
    (left, right) = (F64(share.contact.left) / 10.0, F64(share.contact.right) / 10.0)
    expect may[0] - 1.0 <= left <= must[0] + 3.2
    expect must[must.size - 1] - 3.2 <= right <= may[may.size - 1] + 1.0
    expect share.contact.middle().is_near((left + right) / 2.0, 1e-9)
  }

  (from, to) = (other.contact.middle(), one.contact.middle())
  exact = 100.0 * ((weighing.center().x - from) / (to - from)).clamp(0.0, 1.0)
  expect F64(one.percent).is_near(if (to - from).abs() < 4.99 { 50.0 } else { exact }, 0.501)
}
