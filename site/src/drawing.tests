// figure.tests measures her shapes. These check that those are what each picture shows.
import test_tabs { BrowserTab, css, open_tab, wait }
import ./point { Point }
import ./pose_helpers { LimbShape, outline }
import ./samples { sample_sheet }
import ./tab_helpers { drawn, limb_path, path, sweep }

with test_tabs

fn flesh_in(tab: BrowserTab, picture: Str) -> List<Text> {
  selector = "{picture} .gymnast path"
  List.filled_by(tab.count(css(selector)), at => path(tab, "{selector}:nth-child({at + 1})"))
}

test "the easel, the sheet and the saved file all draw her whole figure" {
  set_time_limit(2m)
  tab = open_tab("/")
  tab.click("Edit pose 2")
  tab.click("Save SVG")
  wait(1s)
  flesh = figure.shapes(sample_sheet().entries[1].study.pose).map(shape => shape.path)
  expect flesh_in(tab, "#easel") == flesh and flesh_in(tab, ".poses li:nth-child(2)") == flesh
  [file] = tab.downloads() else panic("there should be one file")
  expect flesh.all(shape => file.body.contains(shape))
}

test "on the screen, she stands on the beam and is 160 cm tall" {
  set_time_limit(2m)
  tab = open_tab("/")
  sweep(tab, [(-100, 0), (-100, 155)])

  // The easel shows 225 cm above the beam, and 35 below. Her hair and her outline add a little.
  easel = tab.bounding_box(css("#easel"))
  centimeters_a_pixel = 260.0 / easel.height
  (hair, her) = (tab.bounding_box(css("#easel .hair")), tab.bounding_box(css("#easel .gymnast")))
  expect (225.0 - (hair.y - easel.y) * centimeters_a_pixel).is_near(161.0, 1.0)
  expect (225.0 - (her.y + her.height - easel.y) * centimeters_a_pixel).is_near(0.0, 1.0)
}

test "where she can't rock, a faint copy of her still shows the fall" {
  set_time_limit(2m)
  tab = open_tab("/")
  if each(true, false) { tab.set_printing(true) } else { tab.set_reduced_motion(true) }
  row = ".poses li:nth-child(5)"
  expect tab.count(css(".poses .echo")) == 1
  expect tab.attribute(css("{row} .echo"), "opacity") == "0.16"
  face = tab.bounding_box(css("{row} .gymnast .face"))
  expect tab.bounding_box(css("{row} .echo .face")).x > face.x + face.width / 2.0
  expect tab.is_visible(css("{row} .center"))
}

test "if motion is turned off while she flails, she goes back to her pose" {
  set_time_limit(2m)
  tab = open_tab("/")
  tab.click("Edit pose 5")
  wait(1s)
  expect flesh_in(tab, "#easel") != flesh_in(tab, ".poses li:nth-child(5)")
  tab.set_reduced_motion(true)
  wait(1s)
  expect flesh_in(tab, "#easel") == flesh_in(tab, ".poses li:nth-child(5)")
}

test "with motion off, the easel shows each pose as the sheet does, whatever it showed before" {
  set_time_limit(2m)
  tab = open_tab("/")
  for number in each([1, 1], [5, 1], [1, 5]) {
    tab.click("Edit pose {number}")
    wait(500ms)
  }

  tab.set_reduced_motion(true)
  for number in 1..=5 {
    tab.click("Edit pose {number}")
    wait(100ms)
    expect flesh_in(tab, "#easel") == flesh_in(tab, ".poses li:nth-child({number})")
  }
}

test "the Bridge's shares are by her foot and her hand, on the easel, on the sheet and in print" {
  set_time_limit(2m)
  tab = open_tab("/")
  expect tab.count(css("#easel .share")) == 0
  tab.click("Edit pose 4")
  wait(1s)
  (picture, is_printing) =
    each(("#easel", false), (".poses li:nth-child(4)", false), (".poses li:nth-child(4)", true))
  tab.set_printing(is_printing)
  expect tab.texts(css("{picture} .share")) == ["33%", "67%"]
    and tab.count(css(".poses .share")) == 2

  bar = tab.bounding_box(css("{picture} .support"))
  foot = tab.bounding_box(css("{picture} .share", text: "33%"))
  hand = tab.bounding_box(css("{picture} .share", text: "67%"))
  expect foot.y > bar.y and hand.y == foot.y
  expect (foot.x + foot.width / 2.0).is_near(bar.x + 0.087 * bar.width, 1.0)
  expect (hand.x + hand.width / 2.0).is_near(bar.x + 0.928 * bar.width, 1.0)
}

fn foot_on_easel(tab: BrowserTab, leg: LimbShape) -> List<Point> {
  outline(limb_path(tab, leg).cut_last('M').1 else panic("a leg has pieces"))
}

test "a foot that's slid onto its toes has no spur, and the flat one is unchanged" {
  set_time_limit(2m)
  tab = drawn("Both feet", [(0, 0), (0, 160)])
  flat = foot_on_easel(tab, :far_leg)
  expect flat == foot_on_easel(tab, :near_leg)
    and flat.any(point => point.x < -5.0 and point.y < 2.0)

  sweep(tab, [(0, 85), (100, 60)])
  expect foot_on_easel(tab, :far_leg) == flat
  (ankle, toes, raised) = (Point(40.0, 16.98), Point(48.35, 1.04), foot_on_easel(tab, :near_leg))
  expect raised.any(point => point.distance_to(toes) < 1.0)

  // The spur stood 7 cm out from the bone.
  behind = (toes - ankle).rotated(-90.0) / 18.0
  expect raised.all(point => (point - ankle).dot(behind) < 5.3)
}

test "Show her bones reaches the sheet and the saved file, but isn't a step, and isn't kept" {
  set_time_limit(2m)
  tab = open_tab("/")
  for control in ["Edit pose 2", "Show her bones", "Save SVG"] { tab.click(control) }
  for number in 1..=5 {
    expect tab.count(css(".poses li:nth-child({number}) .bones")) == 5
    expect tab.count(css(".poses li:nth-child({number}) g[opacity='0.3'] > .trunk")) == 1
  }

  [file] = tab.downloads() else panic("there should be one file")
  pictures = file.text().split_text("</text></g>").list()
  expect pictures.size == 6 and tab.is_disabled("Undo")
  for picture in pictures[..5] {
    expect picture.contains(`<g opacity="0.3">`) and picture.contains(`class="bones"`)
  }

  tab.reload()
  expect tab.attribute("Edit pose 2", "aria-pressed") == "true"
  expect not tab.is_checked("Show her bones") and tab.count(css(".bones")) == 0
}
