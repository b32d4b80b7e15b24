import test_tabs { BrowserTab, css, open_blank_tab, open_tab, wait }
import ./tab_helpers { captions_on, clear_sheet, corners, path, sweep }

with test_tabs

test "each pose on the sheet is marked by where its weight falls" {
  tab = open_tab("/")
  expect captions_on(tab) == [
    "1. Front balance Balanced",
    "2. Attitude Balanced",
    "3. Split handstand Balanced",
    "4. Bridge Balanced",
    "5. Arabesque Wobbling",
  ]
  expect tab.texts(css(".tally")) == ["5 poses, 4 balanced"]
  for number in 1..=5 {
    row = ".poses li:nth-child({number})"
    (bar, center) = (corners(tab, "{row} .support"), corners(tab, "{row} .plumb-line")[0])
    expect (bar[0].x <= center.x <= bar[1].x) == (number != 5)
    expect (tab.count(css("{row} .wobbling")) == 1) == (number == 5)
  }
}

test "a stroke redraws the open pose, and no other" {
  set_time_limit(2m)
  tab = open_tab("/")
  var expected = captions_on(tab)
  tab.click("Edit pose 4")
  sweep(tab, [(-180, 0), (-180, 155)])
  expected[3] = "4. High kick Balanced"
  expect captions_on(tab) == expected
  expect path(tab, ".poses li:nth-child(4) .plumb-line") == path(tab, "#easel .plumb-line")
}

test "New pose adds nothing until a line is drawn, even if it's pressed twice" {
  set_time_limit(2m)
  tab = open_tab("/")
  tab.double_click("New pose")
  expect tab.is_visible("An empty beam") and tab.is_disabled("Turn around")
  expect tab.count(css("#easel .trunk")) == 0 and captions_on(tab).size == 5
  tab.click("Hand")
  sweep(tab, [(0, 0), (0, 195)])
  expect captions_on(tab)[5..] == ["6. Handstand Balanced"]
}

test "poses can be reordered, removed and cleared" {
  set_time_limit(2m)
  tab = open_tab("/")
  tab.focus("Move Front balance")
  for name in ["space", "right", "right", "space"] { tab.press(name) }
  expect captions_on(tab)[..3]
    == ["1. Attitude Balanced", "2. Split handstand Balanced", "3. Front balance Balanced"]
  tab.click("Remove pose 3")
  expect captions_on(tab)[2] == "3. Bridge Balanced" and tab.is_visible("4 poses, 3 balanced")
  clear_sheet(tab)
  expect tab.is_visible("The poses that you draw will line up here.") and tab.is_disabled("Clear")
}

test "the saved file has the same poses, marks and captions as the sheet" {
  tab = open_tab("/")
  tab.click("Save SVG")
  [file] = tab.downloads() else panic("there should be one file")
  expect file.name == "reference-sheet.svg"
  for number in 1..=5 {
    for shape in ["trunk", "center", "line-of-action"] {
      expect file.body.contains(path(tab, ".poses li:nth-child({number}) g:not(.echo) > .{shape}"))
    }
  }

  expect file.body.contains("4. Bridge · Balanced")
    and file.body.contains("5. Arabesque · Wobbling")
}

test "a printout has the sheet, without the easel or the buttons" {
  set_time_limit(2m)
  tab = open_tab("/")
  tab.set_printing(true)
  expect captions_on(tab).size == 5
  expect not tab.is_visible(css("#easel")) and not tab.is_visible("Save SVG")
}

test "a pose can be dragged along the beam" {
  set_time_limit(2m)
  tab = open_tab("/")
  tab.drag("Edit pose 1", "Edit pose 3")
  expect captions_on(tab)[2] == "3. Front balance Balanced"
}

test "Clear asks first, and saying no keeps the sheet as it was" {
  set_time_limit(2m)
  tab = open_tab("/")
  tab.click("New pose")
  tab.click("Surprise me")
  six = captions_on(tab)
  tab.click("Clear")
  expect captions_on(tab) == six
  expect tab.is_visible("Clear 6 poses from the sheet?") and tab.is_focused("Cancel")
  if each(true, false) { tab.click("Cancel") } else { tab.press("escape") }
  expect tab.count(css("dialog")) == 0
  tab.reload()
  expect captions_on(tab) == six and tab.attribute("Edit pose 6", "aria-pressed") == "true"
}

test "none of the sheet's own buttons loses a pose, even if Enter is pressed twice" {
  set_time_limit(2m)
  tab = open_tab("/")
  tab.press_in(css(".actions button:nth-child({each(1..=4)})"), "enter")
  tab.press("enter")
  tab.reload()
  expect captions_on(tab).size == 5
}

test "a clearing is one step to undo, and to redo without being asked" {
  set_time_limit(2m)
  tab = open_tab("/")
  samples = captions_on(tab)
  clear_sheet(tab)
  expect captions_on(tab).is_empty()
  tab.click("Undo")
  expect captions_on(tab) == samples and tab.is_disabled("Undo")
  tab.click("Redo")
  expect captions_on(tab).is_empty() and tab.count(css("dialog")) == 0
  tab.reload()
  expect captions_on(tab).is_empty()
}

fn phone() -> BrowserTab {
  tab = open_blank_tab()
  tab.add_touch_screen()
  tab.resize(390, 800)
  tab.visit("/")
  tab
}

// `x` and `y` are pixels from the top left corner of the pose's picture.
fn tap_picture(tab: BrowserTab, number: Int, x: F64, y: F64) {
  tab.finger_down(css(".poses li:nth-child({number})"), x, y)
  tab.finger_up()
  wait(1s)
}

fn is_open(tab: BrowserTab, number: Int) -> Bool {
  tab.attribute("Edit pose {number}", "aria-pressed") == "true"
}

test "a tap on a top corner opens a pose, and then its Remove button works" {
  set_time_limit(2m)
  tab = phone()
  width = tab.bounding_box("Edit pose 2").width
  (x, y) = each((width - 20.0, 20.0), (width - 5.0, 5.0), (width - 35.0, 35.0), (20.0, 20.0))
  tap_picture(tab, 2, x, y)
  expect captions_on(tab).size == 5 and captions_on(tab)[1] == "2. Attitude Balanced"
  expect is_open(tab, 2)
  tab.tap("Remove pose 2")
  expect captions_on(tab).size == 4 and captions_on(tab)[1] == "2. Split handstand Balanced"
}

test "an empty sheet has nothing to clear, print or save, and then counts its first pose" {
  set_time_limit(2m)
  tab = open_tab("/")
  clear_sheet(tab)
  expect tab.texts(css(".tally")) == ["No poses yet"] and tab.is_enabled("New pose")
  for control in ["Clear", "Print", "Save SVG"] { expect tab.is_disabled(control) }
  sweep(tab, [(0, 0), (100, 125)])
  expect tab.texts(css(".tally")) == ["1 pose, 0 balanced"]
  tab.click("Steady her")
  expect tab.texts(css(".tally")) == ["1 pose, 1 balanced"]
  tab.click("Clear")
  expect tab.is_visible("Clear 1 pose from the sheet?")
}
