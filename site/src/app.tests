import test_tabs { css, open_tab, wait }
import ./tab_helpers { begin, captions_on, clear_sheet, sweep }

with test_tabs

test "a stroke is one step to undo and redo, and so is clearing the sheet" {
  set_time_limit(2m)
  tab = open_tab("/")
  first = captions_on(tab)
  sweep(tab, [(-180, 0), (-180, 80), (-180, 155)])
  drawn = captions_on(tab)
  clear_sheet(tab)
  tab.click("Undo")
  expect captions_on(tab) == drawn and drawn != first
  tab.press("ctrl+z")
  expect captions_on(tab) == first and tab.is_disabled("Undo")
  tab.press("ctrl+shift+z")
  expect captions_on(tab) == drawn
}

test "the sheet outlasts a reload, with its directed limbs" {
  tab = open_tab("/")
  tab.click("Remove pose 1")
  tab.click("Edit pose 1")
  before = captions_on(tab)
  tab.reload()
  expect captions_on(tab) == before and before.size == 4
  expect tab.is_visible("Free her near leg")
}

test "a saved pose with a broken joint isn't believed" {
  set_time_limit(2m)
  tab = open_tab("/")
  tab.click("Remove pose 1")
  saved = tab.stored(:local, "sheet") else panic("nothing was saved")
  (head, some(angles)) = saved.cut_text(`"bends":[[`) else panic("there are no angles")
  (_, some(tail)) = angles.cut(',') else panic("there's only one angle")
  (waist, poses) = each((50, 4), (51, 5))
  tab.store(:local, "sheet", head + `"bends":[[` + "{waist},{tail}")
  tab.reload()
  expect captions_on(tab).size == poses
}

test "Undo in the middle of a stroke drops the stroke" {
  set_time_limit(2m)
  tab = open_tab("/")
  first = captions_on(tab)
  clear_sheet(tab)
  begin(tab, [(-100, 0), (0, 120)])
  tab.press("ctrl+z")
  tab.pointer_up()
  expect captions_on(tab) == first
}

test "two tabs share the sheet, and neither's stroke or Undo spoils the other's work" {
  set_time_limit(2m)
  (tab, other) = (open_tab("/"), open_tab("/"))
  tab.click("Turn around")
  begin(tab, [(-180, 0), (-80, 120)])
  other.click("Remove pose 1")
  other.click("Edit pose 1")
  wait(1s)
  tab.pointer_up()
  expect captions_on(tab) == captions_on(other) and captions_on(tab)[0] == "1. Attitude Balanced"
  expect tab.is_disabled("Undo") and not other.is_disabled("Undo")
}

test "clicking about at random breaks nothing" {
  set_time_limit(3m)
  open_tab("/").run_random_steps(60)
}

test "the easel keeps its size while a stroke fills the panel" {
  set_time_limit(2m)
  tab = open_tab("/")
  tab.resize(1200, 600)
  tab.click("New pose")
  before = tab.bounding_box(css("#easel"))
  begin(tab, [(-180, 0), (-60, 30), (-120, 90), (20, 60)])
  expect tab.is_visible(css(".strained")) and tab.bounding_box(css("#easel")) == before
}

test "the page fits a phone, and so does she" {
  set_time_limit(2m)
  tab = open_tab("/")
  tab.resize(360, 740)
  wait(1s)
  expect not tab.overflows_horizontally(css("html"))
  (easel, her) = (tab.bounding_box(css("#easel")), tab.bounding_box(css("#easel .gymnast")))
  expect easel.x < her.x and her.x + her.width < easel.x + easel.width
}

test "an upright tablet shows all of an arabesque" {
  set_time_limit(2m)
  tab = open_tab("/")
  tab.resize(820, 1180)
  tab.click("Edit pose 5")
  wait(1s)
  (easel, her) = (tab.bounding_box(css("#easel")), tab.bounding_box(css("#easel .gymnast")))
  expect easel.x < her.x and her.x + her.width < easel.x + easel.width
}

// Her hips are in the middle, and her fingertips can be 113 cm from them.
test "in a window of any shape, the easel shows all that she can reach" {
  set_time_limit(2m)
  tab = open_tab("/")
  for width in [320, 500, 800, 801, 900, 1024, 1280, 1536, 2560, 3840] {
    for height in [320, 800, 1180, 1440, 2160] {
      tab.resize(width, height)
      easel = tab.bounding_box(css("#easel"))
      centimeters_across = 260.0 * easel.width / easel.height
      expect centimeters_across >= 240.0
    }
  }
}
