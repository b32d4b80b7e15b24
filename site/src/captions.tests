import ./arcs { arc }
import ./line { Line }
import ./pose { Bend, Facing, Stance }
import ./study { Study }

fn with_leg(stance: Stance, facing: Facing, bend: Bend) -> Pose {
  var pose = Pose.upright(stance, facing)
  pose.set_bend(:near_leg, bend)
  pose
}

test "a pose is named for its free leg, whichever way she faces" {
  facing = each(Facing.right, Facing.left)
  expect title(with_leg(:foot, facing, [0.0, 10.0, 90.0])) == "Stand"
  expect title(with_leg(:foot, facing, [-70.0, 0.0, 0.0])) == "Arabesque"
  expect title(with_leg(:foot, facing, [-70.0, 80.0, 0.0])) == "Attitude"
  expect title(with_leg(:foot, facing, [80.0, 130.0, 0.0])) == "Passé"
  expect title(with_leg(:foot, facing, [140.0, 0.0, 0.0])) == "High kick"
  expect title(with_leg(:hand, facing, [0.0, 0.0, 0.0])) == "Handstand"
  expect title(with_leg(:hand, facing, [140.0, 0.0, 0.0])) == "Split handstand"
}

test "an arch is a bridge only with her belly up" {
  study = Study(Line(arc(190.0, 90.0, bow: -180.0), :foot))
  expect title(study.pose) == "Bridge" and title(study.turned_around().pose) == "Two-point hold"
}

// weight.tests works out these two distances.
test "the explanation gives the distance and the side" {
  expect explanation(weigh(Pose.upright(:foot, :right)))
    == "Her weight is over her support, 5 cm from its edge."
  expect explanation(weigh(with_leg(:foot, :right, [-75.0, 0.0, 0.0])))
    == "Her weight is 2 cm to the left of her support."
}

test "only a joint that's bent as far as it goes is called strained" {
  expect strained(with_leg(:foot, :right, [154.0, 0.0, 0.0])) is none
  expect strained(with_leg(:foot, :right, [-99.0, 170.0, 0.0])) == "Bent to the limit: hip, knee."
}
