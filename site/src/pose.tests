test "a joint stops at its limit" {
  var pose = Pose.upright(:foot, :right)
  pose.set_bend(:near_leg, [400.0, -30.0, 20.0])
  expect pose.bend(:near_leg) == [155.0, 0.0, 20.0]
  pose.turn(:near_leg, 0, -55.0)
  expect pose.bend(:near_leg) == [100.0, 0.0, 20.0]
}

test "an angle that isn't a number is still brought into range" {
  var pose = Pose.upright(:hand, :left)
  pose.set_bend(:spine, [F64.nan(), F64.infinity(), -F64.infinity()])
  expect pose.bend(:spine) == [-40.0, 35.0, -55.0]
}

test "every joint goes all the way to each of its limits" {
  (part, lowest, highest) = each(
    (Part.spine, [-40.0, -35.0, -55.0], [50.0, 35.0, 45.0]),
    (Part.near_arm, [-85.0, 0.0, -70.0], [220.0, 145.0, 115.0]),
    (Part.far_arm, [-85.0, 0.0, -70.0], [220.0, 145.0, 115.0]),
    (Part.near_leg, [-75.0, 0.0, 0.0], [155.0, 145.0, 115.0]),
    (Part.far_leg, [-75.0, 0.0, 0.0], [155.0, 145.0, 115.0]),
  )
  var pose = Pose.upright(:foot, :right)
  pose.set_bend(part, [-360.0; 3])
  expect pose.bend(part) == lowest
  pose.set_bend(part, [360.0; 3])
  expect pose.bend(part) == highest
}
