import ./pose { Facing }
import ./support { Pad }

test "upright, her center of weight is just above her hips" {
  weighing = weigh(Pose.upright(:foot, :right))

  // By hand: the trunk and head give 55,740.5, the arms 9,195, and the legs 21,694.5.
  expect weighing.center().y.is_near(86.63, 0.01)
  expect weighing.center().x.is_near(0.11, 0.01)
  expect weighing.is_balanced() and weighing.overhang() == 0.0
  expect weighing.margin().is_near(5.11, 0.01)
}

test "a leg held out behind pulls her weight past her heel" {
  facing = each(Facing.right, Facing.left)
  var pose = Pose.upright(:foot, facing)
  pose.set_bend(:near_leg, [-75.0, 0.0, 0.0])
  weighing = weigh(pose)

  // The leg moves the center back by (148 * 20 + 48 * 59.5 + 13 * 88) / 1000 * sin 75°, or 6.72.
  expect weighing.overhang().is_near(-1.61 * facing.sign, 0.02)
  expect not weighing.is_balanced()
}

test "the very edge of the support is balanced, and a hair past it isn't" {
  support = Support { left: -50, right: 170 }
  (edge, past) = each((170, 171), (-50, -51))
  on_edge = Load { bone: :chest, x: edge, y: 900 }
  expect Weighing([on_edge], support).is_balanced()
  expect not Weighing([on_edge, Load { bone: :hand, x: past, y: 900 }], support).is_balanced()
}

test "only what rests on the beam widens the support" {
  (resting, hovering, below) =
    (Pad { x: -40.0, gap: 1.0 }, Pad { x: 60.0, gap: 3.0 }, Pad { x: 80.0, gap: -9.0 })
  support = Support.under(Pose.upright(:foot, :right), [resting, hovering, below])
  expect support == Support { left: -400, right: 173 }
}
