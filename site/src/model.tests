// These measure the picture itself, against figures that are written out again here.
import test_tabs { BrowserTab, css, open_blank_tab, open_tab, wait }
import ./anatomy { Part }
import ./point { Point }
import ./pose_helpers { LimbShape, outline }
import ./tab_helpers { begin, corners, joints, limb_path, masters, path, point_at, shift, sweep }

with test_tabs

// Each bone's length and mass, for the two arms, the two legs and the spine.
const arm: List<(F64, F64)> = [(27.0, 25.0), (23.0, 14.0), (16.0, 5.0)]
const leg: List<(F64, F64)> = [(40.0, 148.0), (39.0, 48.0), (18.0, 13.0)]
const spine: List<(F64, F64)> = [(14.0, 125.0), (14.0, 147.0), (18.0, 155.0), (29.0, 67.0)]

// Checks that each bone is drawn at its length and above the beam, and returns their center of
// weight.
fn measure_bones(tab: BrowserTab) -> Point {
  var center = Point {}
  for part in Part.all {
    bones = if part == :spine { spine } else if part.is_arm() { arm } else { leg }
    ends = joints(tab, part)
    for at, (length, mass) in bones {
      expect ends[at].distance_to(ends[at + 1]).is_near(length, 0.02)
      expect ends[at + 1].y >= -1.0
      center += (ends[at] + ends[at + 1]) * (mass / 2000.0)
    }
  }

  center
}

test "her center of weight is marked where her drawn bones put it" {
  set_time_limit(2m)
  tab = open_tab("/")
  tab.click("Show her bones")
  for stance in ["Foot", "Hand"] {
    tab.click(stance)
    sweep(tab, [(-180, 0), (-195, 60), (-170, 130), (-120, 170)])
    expect tab.texts(css(".verdict h2")) == ["Balanced"]
    expect measure_bones(tab).distance_to(corners(tab, "#easel .plumb-line")[0]) < 0.1
  }
}

test "her bones keep their lengths on the way into a wild pose, and while she flails" {
  set_time_limit(2m)
  tab = open_tab("/")
  tab.click("Show her bones")
  begin(tab, [(-180, 0), (-60, 30), (-120, 90), (20, 60), (60, 200)])
  for _ in 0..4 {
    wait(50ms)
    _ = measure_bones(tab)
  }

  expect tab.texts(css(".verdict h2")) == ["Wobbling"] and tab.is_visible(css(".strained"))
}

test "both of her feet are on the beam in the page's first frame" {
  set_time_limit(2m)

  // A hidden tab gets no further frames.
  tab = open_blank_tab()
  tab.hide()
  tab.visit("/")

  // The near foot is drawn pointed, so its toes curl 4 mm lower.
  for (shape, height) in [(LimbShape.far_leg, 0.0), (LimbShape.near_leg, -0.4)] {
    pieces = limb_path(tab, shape).split('M').list()[1..].map(outline)
    lowest = pieces.flatten().map(point => point.y).min() else panic("there's no leg")
    expect lowest.is_near(height, 0.1)
  }
}

test "her bones stay above the beam while a leg swings past it" {
  set_time_limit(2m)
  tab = open_tab("/")
  tab.click("Show her bones")
  for number in [1, 2, 5] {
    tab.click("Edit pose {number}")
    for _ in 0..12 {
      _ = measure_bones(tab)
      wait(17ms)
    }
  }
}

test "a limb can be taken where it's drawn, while she's still on her way to a pose" {
  set_time_limit(2m)
  tab = open_tab("/")
  tab.click("Show her bones")
  begin(tab, [(-150, 0), (-150, 195)])
  wait(1s)
  line = path(tab, "#easel .line-of-action")

  // She starts back toward the middle as soon as the pen is lifted.
  tab.pointer_up()
  wait(each(0ms, 50ms))
  expect shift(tab) < -60.0
  point_at(tab, joints(tab, :far_arm)[3] + Point(shift(tab), 0.0))
  tab.pointer_down()
  point_at(tab, Point(-60.0, 40.0))
  tab.pointer_up()
  expect masters(tab)[1] == "far arm follows your stroke"
  expect path(tab, "#easel .line-of-action") == line
}
