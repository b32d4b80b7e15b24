import random
import ./curve { Curve }
import ./point { Point }

// A smooth stroke, as an arm would sweep it. It sets off on a heading and turns by `bow` degrees in
// all, which makes a C. `wave` adds a turn that's taken back by the end, which makes an S.
pub fn arc(
  length: F64,
  heading: F64,
  bow: F64 = 0.0,
  wave: F64 = 0.0,
  from: Point = Point {},
) -> Curve {
  steps = 48
  var points: List<Point> = [from]
  for at in 0..steps {
    share = (F64(at) + 0.5) / F64(steps)
    along = Point.toward(heading + bow * share + wave * 4.0 * share * (1.0 - share))
    points.push(points[at] + along * (length / F64(steps)))
  }

  Curve.through(points)
}

// A lively line of action. It sets off against its own bend, so that it usually has a chance.
pub fn improvised(seed: u32) -> Curve {
  var dice = random.new(seed)
  bow = (20.0 + 170.0 * dice.float()) * (if dice.below(2) == 0 { 1.0 } else { -1.0 })
  wave = 130.0 * dice.float() - 65.0
  arc(125.0 + 90.0 * dice.float(), 90.0 - 0.27 * bow - 0.55 * wave, bow: bow, wave: wave)
}

expect arc(157.08, 90.0, bow: -180.0).end().distance_to(Point(100.0, 0.0)) < 0.1
