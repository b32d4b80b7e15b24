const corner = [
  Point(0.0, 0.0), Point(0.0, 1.0), Point(0.0, 1.0), Point(0.0, 60.0), Point(60.0, 60.0),
]

test "the points are evenly spaced, however the hand hurried or paused" {
  curve = Curve.through(corner)
  expect curve.points[3] == Point(0.0, 15.0) and curve.points[18] == Point(30.0, 60.0)
  expect curve.end() == Point(60.0, 60.0)
  expect curve.length().is_near(120.0, 1e-9)
}

test "a placed curve keeps its shape" {
  curve = Curve.through(corner).reversed().placed(Point(5.0, 5.0), 60.0)
  expect curve.at(30.0).distance_to(Point(-25.0, 5.0)) < 1e-9
  expect curve.at(999.0).distance_to(Point(-25.0, -25.0)) < 1e-9
}

test "a dot stays a dot" {
  dot = Curve.through([Point(3.0, 4.0)]).placed(Point(1.0, 1.0), 50.0)
  expect dot.length() == 0.0 and dot.at(10.0) == Point(1.0, 1.0)
}
