import test_tabs { css, open_tab, wait }
import ./tab_helpers {
  begin, captions_on, corners, drawn, is_wobbling, limb_path, masters, path, point_at, sweep,
}

with test_tabs

test "a slight lean is balanced, with the plumb line over her foot" {
  set_time_limit(2m)
  tab = open_tab("/")
  sweep(tab, [(-100, 0), (-80, 155)])
  expect tab.count(css("#easel .arm")) == 2 and tab.count(css("#easel .leg")) == 2
  expect corners(tab, "#easel .support")[..2] == [Point(-5.0, 0.0), Point(17.3, 0.0)]
  center = corners(tab, "#easel .plumb-line")[0]
  expect -5.0 < center.x < 17.3 and 85.0 < center.y < 105.0
  expect not is_wobbling(tab) and tab.count(css("#easel .echo")) == 0
  expect tab.attribute(css("#easel .center"), "fill") == "#1d7a46"
}

test "a steep lean wobbles on the edge that she would fall over" {
  set_time_limit(2m)
  tab = open_tab("/")
  side = each(1, -1)
  sweep(tab, [(-100 * side, 0), (-5 * side, 125)])
  expect corners(tab, "#easel .plumb-line")[0].x * F64(side) > 30.0
  expect is_wobbling(tab) and (tab.count(css("#easel .leftward")) == 1) == (side < 0)
  expect tab.attribute(css("#easel .echo"), "transform")
    == "rotate({9 * side} {17.3 * F64(side)} 0)"
  expect tab.attribute(css("#easel .center"), "fill") == "#c2183f"
}

test "she stands under the stroke while it's drawn, and then moves to the middle" {
  set_time_limit(2m)
  tab = open_tab("/")
  begin(tab, [(-100, 0), (-100, 155)])
  wait(1s)
  expect tab.attribute(css(".model"), "transform") == "translate(-100.00)"
  tab.pointer_up()
  wait(1s)
  expect tab.attribute(css(".model"), "transform") == "translate(0.00)"
}

test "a stroke that can't be a line of action says why, and leaves her alone" {
  set_time_limit(2m)
  tab = open_tab("/")
  before = path(tab, "#easel .line-of-action")
  sweep(tab, [(-150, 0), (-150, 20)])
  expect tab.is_visible("Sweep a longer curve, from the beam to about her height.")
  sweep(tab, [(-150, 90), (-150, 200)])
  expect tab.is_visible("She needs somewhere to stand. Start the line at the beam.")
  expect path(tab, "#easel .line-of-action") == before
}

test "Escape abandons a stroke" {
  set_time_limit(2m)
  tab = open_tab("/")
  before = path(tab, "#easel .line-of-action")
  begin(tab, [(-100, 0), (0, 120)])
  expect path(tab, "#easel .line-of-action") != before and tab.count(css(".wet-ink")) == 1
  tab.press("escape")
  tab.pointer_up()
  expect path(tab, "#easel .line-of-action") == before and tab.count(css(".wet-ink")) == 0
}

test "a second finger doesn't disturb the first" {
  set_time_limit(2m)
  tab = open_tab("/")
  tab.finger_down(css("#easel"), -100.0, 0.0)
  tab.finger_down(css("#easel"), 120.0, 0.0, finger: 2)
  tab.finger_move(css("#easel"), 120.0, -160.0, finger: 2)
  tab.finger_up(finger: 2)
  tab.finger_move(css("#easel"), 0.0, -120.0)
  tab.finger_up()
  wait(1s)
  expect is_wobbling(tab)
}

test "a touch that's interrupted leaves her as she was" {
  set_time_limit(2m)
  tab = open_tab("/")
  before = path(tab, "#easel .line-of-action")
  tab.finger_down(css("#easel"), -100.0, 0.0)
  tab.finger_move(css("#easel"), 0.0, -120.0)
  tab.cancel_touch()
  expect path(tab, "#easel .line-of-action") == before and tab.count(css(".wet-ink")) == 0
}

test "the limb that lights up is the one that a stroke directs" {
  set_time_limit(2m)
  tab = open_tab("/")
  sweep(tab, [(-100, 0), (-100, 155)])
  expect tab.count(css(".halo")) == 0
  point_at(tab, Point(0.0, 85.0))
  expect tab.is_visible("Draw from here to direct her near leg.")

  // The stroke goes on up past an arm, which it mustn't pick up.
  begin(tab, [(0, 85), (80, 145)])
  wait(1s)
  expect corners(tab, ".halo")[3].distance_to(Point(77.6, 143.2)) < 1.0
  tab.pointer_up()
  expect tab.count(css("#easel .direction")) == 1
}

test "dragging a foot behind her leaves her line alone" {
  set_time_limit(2m)
  tab = open_tab("/")
  sweep(tab, [(-100, 0), (-100, 155)])
  (line, trunk) = (path(tab, "#easel .line-of-action"), path(tab, "#easel .trunk"))
  sweep(tab, [(0, 85), (90, 85)])
  begin(tab, [(95, 85), (0, 130), (-70, 50)])
  wait(1s)
  expect corners(tab, ".halo")[3].distance_to(Point(-70.0, 50.0)) < 1.5
  tab.pointer_up()
  expect path(tab, "#easel .line-of-action") == line and path(tab, "#easel .trunk") == trunk
  expect tab.count(css("#easel .direction")) == 1
}

test "a tap on a shoulder directs nothing" {
  set_time_limit(2m)
  tab = open_tab("/")
  sweep(tab, [(-100, 0), (-100, 155)])
  sweep(tab, [(0, 131)])
  expect tab.is_visible("Keep pressing, and draw where that limb should go.")
  expect tab.count(css("#easel .direction")) == 0
}

test "she flails while she wobbles, and holds still once she's balanced" {
  set_time_limit(2m)
  tab = open_tab("/")
  for (stroke, moves) in [([(-100, 0), (0, 120)], true), ([(-180, 0), (-180, 155)], false)] {
    sweep(tab, stroke)
    before = limb_path(tab, :near_sleeve)
    wait(200ms)
    expect (limb_path(tab, :near_sleeve) != before) == moves
  }
}

test "with motion turned off she doesn't flail, but her fall still shows" {
  set_time_limit(2m)
  tab = open_tab("/")
  tab.set_reduced_motion(true)
  sweep(tab, [(-100, 0), (0, 120)])
  before = limb_path(tab, :near_sleeve)
  wait(200ms)
  expect limb_path(tab, :near_sleeve) == before and tab.is_visible(css("#easel .echo"))
}

test "when she stands off center, a limb and the ink still go where they were drawn" {
  set_time_limit(2m)
  tab = open_tab("/")

  // At 30°, her hips are 39.5 cm ahead of her ankle and 74.4 cm up, and her crown is 154 cm along.
  sweep(tab, [(-180, 0), (-100, 138)])
  expect tab.attribute(css(".model"), "transform") == "translate(-40.00)"
  expect corners(tab, "#easel .line-of-action")
    .any(point => point.distance_to(Point(77.2, 139.2)) < 0.5)

  begin(tab, [(0, 74), (-80, 74)])
  wait(1s)
  toes = Point(39.5 - 97.0, 74.4)
  expect corners(tab, ".halo")[3].distance_to(toes) < 1.0
  tab.pointer_up()
  expect corners(tab, "#easel .direction").any(point => point.distance_to(toes) < 1.0)

  begin(tab, [(-95, 74), (-70, 90)])
  wait(1s)
  expect corners(tab, ".halo")[3].distance_to(Point(-30.0, 90.0)) < 1.5
}

// She doesn't rock in a page test, so test/wobble.py also presses where her hand really is.
test "her raised hand can be dragged from either end of a rock" {
  set_time_limit(2m)
  tab = open_tab("/")
  tab.click("Edit pose 5")
  wait(1s)
  (line, trunk) = (path(tab, "#easel .line-of-action"), path(tab, "#easel .gymnast .trunk"))
  sweep(tab, [each((79, 148), (67, 156)), (75, 45)])
  expect masters(tab)[1] == "far arm follows your stroke"
  expect path(tab, "#easel .line-of-action") == line
    and path(tab, "#easel .gymnast .trunk") == trunk
  expect captions_on(tab)[4] == "5. Arabesque Wobbling"

  sweep(tab, [(0, 0), (0, 160)])
  expect captions_on(tab)[4] == "5. High kick Balanced"
}

test "a sweep from her standing toes is a new line, though her free foot is just ahead" {
  set_time_limit(2m)
  tab = open_tab("/")
  tab.click("New pose")
  for stroke in [[(0, 0), (0, 160)], [(0, 85), (25, 0)], [(45, 5), (22, 0)]] { sweep(tab, stroke) }
  line = path(tab, "#easel .line-of-action")
  if each(true, false) {
    sweep(tab, [(15, 2), (35, 90), (15, 170)])
    expect captions_on(tab)[5] == "6. Arabesque Balanced"
    expect masters(tab)[1..3] == ["far arm follows the line", "near leg balances her"]
  } else {
    leg = path(tab, "#easel .direction")
    sweep(tab, [(24, 8), (70, 60)])
    expect path(tab, "#easel .line-of-action") == line and path(tab, "#easel .direction") != leg
    expect masters(tab)[2] == "near leg follows your stroke"
  }
}

test "the hint says what a press would take, which is never her standing leg" {
  set_time_limit(2m)
  tab = drawn("Foot", [(0, 0), (0, 205)])
  for (height, hint, halos) in [
    (190.0, "Drag to direct her far arm.", 1),
    (131.0, "Draw from here to direct her near arm.", 1),
    (40.0, "Sweep one curve up from the beam, and she takes the pose.", 0),
  ] {
    point_at(tab, Point(0.0, height))
    expect tab.texts(css(".hint")) == [hint] and tab.count(css(".halo")) == halos
  }
}

test "a right click on the easel changes nothing, and brings no advice" {
  set_time_limit(2m)
  tab = drawn("Foot", [(0, 0), (0, 205)])
  tab.hover(css("#easel"))
  before = (tab.stored(:local, "sheet"), tab.screen())
  tab.right_click(css("#easel"))
  wait(1s)
  expect (tab.stored(:local, "sheet"), tab.screen()) == before

  // A left click there does bring some.
  tab.click(css("#easel"))
  expect tab.screen() != before.1
}
