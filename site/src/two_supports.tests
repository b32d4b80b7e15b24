// These play through standing her on both feet or both hands, and read back what the easel shows.
import test_tabs { BrowserTab, css, open_tab, wait }
import ./anatomy { Part }
import ./point { Point }
import ./tab_helpers {
  begin, captions_on, corners, drawn, is_wobbling, joints, masters, path, percent_on, press,
  shares_in_panel, shift, sweep,
}

with test_tabs

fn caption(tab: BrowserTab) -> Text { captions_on(tab)[5] }

fn has_no_shares(tab: BrowserTab) -> Bool {
  tab.count(css("aside .share, #easel .share, .poses li:nth-child(6) .share")) == 0
}

fn expect_even_stand(tab: BrowserTab) {
  expect caption(tab) == "6. Stand Balanced" and joints(tab, :near_leg) == joints(tab, :far_leg)
  expect masters(tab)[2..] == ["near leg holds her up too", "far leg holds her up"]
  expect shares_in_panel(tab) == ["", "", "50%", "50%"]
  expect tab.texts(css("#easel .share")) == ["50%", "50%"]
}

test "an upright line on both feet is a Stand, and on one is a High kick" {
  set_time_limit(2m)
  tab = drawn("Both feet", [(0, 0), (0, 160)], shows_bones: true)
  expect_even_stand(tab)
  press(tab, "Foot")
  expect caption(tab) == "6. High kick Balanced" and has_no_shares(tab)
  press(tab, "Undo")
  expect_even_stand(tab)
  tab.reload()
  press(tab, "Show her bones")
  expect_even_stand(tab)
  expect tab.attribute("Both feet", "aria-pressed") == "true"
}

test "Both feet brings down the Attitude's leg, and forgets its stroke" {
  set_time_limit(2m)
  tab = open_tab("/")
  for control in ["Show her bones", "Edit pose 2"] { press(tab, control) }
  expect masters(tab)[2] == "near leg follows your stroke"
  press(tab, "Both feet")
  expect masters(tab)[2] == "near leg holds her up too" and tab.count(css("#easel .direction")) == 0
  expect joints(tab, :near_leg)[3].y.is_near(1.04, 0.01)
}

fn expect_toes_to_stay_down(tab: BrowserTab) {
  for _ in 0..12 {
    wait(17ms)
    expect joints(tab, :near_leg)[3].y == 1.04
  }
}

test "a slide that begins before her foot has come down keeps it on the beam" {
  set_time_limit(2m)
  tab = drawn("Foot", [(0, 0), (0, 160)], shows_bones: true)
  tab.click("Both feet")
  wait(50ms)
  expect joints(tab, :near_leg)[3].y > 10.0
  begin(tab, [(0, 85), (-100, 60)])
  expect_toes_to_stay_down(tab)
}

test "a stroke from her hip slides her near foot out to its toes, and Free puts it back" {
  set_time_limit(2m)
  tab = drawn("Both feet", [(0, 0), (0, 160)], shows_bones: true)
  before = (joints(tab, :spine), joints(tab, :far_leg))
  begin(tab, [(0, 85), (100, 60)])
  expect_toes_to_stay_down(tab)
  tab.pointer_up()
  wait(1s)
  [_, _, ankle, toes] = joints(tab, :near_leg) else panic("a leg has four points")
  expect 44.0 <= toes.x <= 52.0 and toes.y == 1.04 and ankle.y > 12.0
  expect (joints(tab, :spine), joints(tab, :far_leg)) == before
  expect caption(tab) == "6. Stand Balanced" and percent_on(tab, :far_leg) >= 85
  expect masters(tab)[2] == "near leg follows your stroke"

  // The bar is solid under each foot, and only there.
  solid = corners(tab, "#easel .touch").map(corner => corner.x)
  expect solid.size == 8 and solid[0] > 40.0 and solid[4..6] == [-5.0, 17.3]
  press(tab, "Free her near leg")
  expect_even_stand(tab)
}

// Where a drawn joint is on the easel, to the nearest centimeter.
fn on_easel(tab: BrowserTab, point: Point) -> (Int, Int) {
  (x, y) = (point.x + shift(tab), point.y)
  (x.round().to_int_clamped(-999, 999), y.round().to_int_clamped(-999, 999))
}

test "a second foot turns a wobbling lean into a Lunge, and an arm keeps its stroke" {
  set_time_limit(2m)
  tab = drawn("Foot", [(0, 0), (100, 125)], shows_bones: true)
  before = (joints(tab, :spine), joints(tab, :far_leg))
  expect caption(tab).ends_with("Wobbling") and joints(tab, :far_leg)[3].x > 0.0
  press(tab, "Both feet")
  expect caption(tab) == "6. Lunge Balanced"
    and (joints(tab, :spine), joints(tab, :far_leg)) == before
  [hip, _, ankle, toes] = joints(tab, :near_leg) else panic("a leg has four points")
  expect 65.0 <= ankle.x <= 85.0
    and (ankle.y, toes.y) == (6.0, 1.04)
    and hip.distance_to(ankle) < 72.0
  expect 70 <= percent_on(tab, :near_leg) <= 80

  (x, y) = on_easel(tab, joints(tab, :near_arm)[0])
  sweep(tab, [(x, y), (x + 27, y), (x + 27, y + 39)])
  arm = joints(tab, :near_arm)
  for control in ["Foot", "Both feet"] {
    press(tab, control)
    expect joints(tab, :near_arm) == arm and masters(tab)[0] == "near arm follows your stroke"
  }
}

test "a foot that's slid back stays there while she wobbles, and when she's steadied" {
  set_time_limit(2m)
  tab = drawn("Foot", [(0, 0), (100, 125)], shows_bones: true)
  press(tab, "Both feet")
  sweep(tab, [on_easel(tab, joints(tab, :near_leg)[2]), on_easel(tab, joints(tab, :far_leg)[2])])
  expect is_wobbling(tab) and has_no_shares(tab) and joints(tab, :near_leg) == joints(tab, :far_leg)
  press(tab, "Steady her")
  expect caption(tab).ends_with("Balanced") and joints(tab, :near_leg) == joints(tab, :far_leg)
  expect masters(tab)[2] == "near leg follows your stroke"
}

fn expect_hands_flat(tab: BrowserTab) {
  for arm in [Part.near_arm, :far_arm] {
    expect joints(tab, arm)[2..].map(joint => joint.y) == [2.1, 0.98]
  }
}

test "both hands stay down in a handstand, after Turn around, and after Surprise me" {
  set_time_limit(3m)
  tab = drawn("Both hands", [(0, 0), (0, 195)], shows_bones: true)
  expect caption(tab) == "6. Handstand Balanced" and joints(tab, :near_arm) == joints(tab, :far_arm)
  expect shares_in_panel(tab) == ["50%", "50%", "", ""]
    and masters(tab)[0] == "near arm holds her up too"
  expect_hands_flat(tab)

  // With motion off, she's in each pose at once.
  tab.set_reduced_motion(true)
  for turn in 0..=20 {
    tab.click(if turn == 0 { "Turn around" } else { "Surprise me" })
    wait(100ms)
    expect path(tab, "#easel .plumb-line") == path(tab, ".poses li:nth-child(6) .plumb-line")
    expect_hands_flat(tab)
  }
}

test "a second hand that can't get under her weight stays down, and doesn't flail" {
  set_time_limit(2m)
  tab = drawn("Hand", [(0, 0), (0, 50), (140, 60)], shows_bones: true)
  press(tab, "Both hands")
  expect caption(tab) == "6. Planche Wobbling"
    and has_no_shares(tab)
    and tab.is_visible(css("#easel .echo"))
  expect_hands_flat(tab)
  (arm, leg) = (joints(tab, :near_arm), joints(tab, :near_leg))
  wait(200ms)
  expect joints(tab, :near_arm) == arm and joints(tab, :near_leg) != leg
}

test "a squat is called one on either one foot or both" {
  set_time_limit(2m)
  tab = drawn("Foot", [(0, 0), (30, 30), (-15, 45), (25, 110)], shows_bones: true)
  expect caption(tab) == "6. Squat Balanced" and joints(tab, :near_leg)[3].y > 45.0
  press(tab, "Both feet")
  expect caption(tab) == "6. Squat Balanced" and joints(tab, :near_leg) == joints(tab, :far_leg)
}
