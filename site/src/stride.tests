import ./aim { Grip }
import ./arcs { arc }
import ./footing { place_of }
import ./line { Line }
import ./pose { Stance }
import ./pose_helpers { expect_both_down, near_support, slid_to }
import ./shares { shares }
import ./study { Study }

type Lean = Int where -55 <= it <= 55
type Bow = Int where -80 <= it <= 80
type Length = Int where 130 <= it <= 200

fn posed(stance: Stance, lean: Lean, bow: Bow, length: Length) -> Study {
  Study(Line(arc(F64(length), F64(90 - lean - bow / 2), bow: F64(bow)), stance))
}

test "a second foot balances an ordinary lean, and takes about three quarters of her weight" {
  one = posed(:foot, each(-40, -30, 30, 40), each(-30, 0, 30), each(150, 190))
  both = one.standing_on(:both_feet)
  expect not one.is_balanced() and both.is_balanced()
  [second, first] = shares(both.pose) else panic("she has no shares")
  expect second.limb == :near_leg and 23 <= first.percent <= 27
}

test "her second support stays by the first if that balances her, or steps toward her fall" (
  is_on_feet: Bool,
  lean: Lean,
  bow: Bow,
  length: Length,
) {
  set_time_limit(2m)
  study = posed(if is_on_feet { :both_feet } else { :both_hands }, lean, bow, length)
  second = near_support(study.pose.stance)
  expect_both_down(study.pose)
  var beside = slid_to(study.pose, 0.0) else panic("beside is always possible")
  counterpoise(edit beside, study.leeway())
  if weigh(beside).is_balanced() {
    expect study.pose == beside
    return
  }

  step = place_of(study.pose, second) * study.pose.facing.sign
  expect step * weigh(beside).overhang() >= -1e-9

  // She only wobbles if no place would do, whichever way it's from the first.
  if study.is_balanced() { return }
  for place in -160..=160 {
    if slid_to(study.pose, F64(place)) is some(other) { expect not weigh(other).is_balanced() }
  }
}

test "a hand that can't reach far enough goes as far as it can" {
  study = Study(Line(arc(190.0, each(40.0, 50.0), bow: each(0.0, 30.0)), :both_hands))
  reached = (place_of(study.pose, :near_arm).round().to_int() else panic("not a number"))
  expect shares(study.pose)[1].percent < 20 and reached.abs() > 50
  expect slid_to(study.pose, F64(reached + reached.sign())) is none
}

test "her second foot answers her directed arms, and goes back when they're freed" {
  before = posed(:both_feet, 38, 0, 160)
  var study = copy before
  arms: List<Limb> = [:near_arm, :far_arm]
  for limb in arms { study.direct(Grip { limb, hold: :root }, arc(60.0, 0.0)) }
  expect place_of(study.pose, :near_leg) > place_of(before.pose, :near_leg) + 1.0
  for limb in arms { study.release(limb) }
  expect study == before
}
