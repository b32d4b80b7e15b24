// Follows the example in README.md, with a steady hand and with two that wander.
import test_tabs { open_tab }
import ./tab_helpers { captions_on, press, sweep }

with test_tabs

test "the README's example goes from a first visit to a saved sheet of two poses" {
  set_time_limit(2m)
  (lean, upright) = each(
    ([(0, 0), (40, 69), (80, 138)], [(0, 0), (0, 100), (0, 205)]),
    ([(-60, 4), (-35, 60), (-8, 120)], [(50, -4), (48, 90), (58, 180)]),
    ([(30, -5), (90, 75), (140, 155)], [(-70, 3), (-72, 110), (-82, 220)]),
  )
  tab = open_tab("/")
  expect captions_on(tab).size == 5 and tab.attribute("Edit pose 1", "aria-pressed") == "true"

  for control in ["Clear", "Clear the sheet"] { press(tab, control) }
  expect tab.is_visible("No poses yet")

  sweep(tab, lean)
  expect captions_on(tab) == ["1. Arabesque Wobbling"]

  press(tab, "Steady her")
  expect captions_on(tab) == ["1. Arabesque Balanced"]

  for control in ["New pose", "Both hands"] { press(tab, control) }
  sweep(tab, upright)
  press(tab, "Legs together")
  expect captions_on(tab) == ["1. Arabesque Balanced", "2. Handstand Balanced"]

  press(tab, "Save SVG")
  [file] = tab.downloads() else panic("there should be one file")
  expect file.name == "reference-sheet.svg"
  expect file.body.contains("1. Arabesque · Balanced")
    and file.body.contains("2. Handstand · Balanced")
}
