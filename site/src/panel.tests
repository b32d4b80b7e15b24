import test_tabs { BrowserTab, css, open_tab, wait }
import ./tab_helpers {
  captions_on, corners, drawn, is_wobbling, masters, path, shares_in_panel, sweep,
}

with test_tabs

test "the verdict agrees with the picture, and Steady her mends a wobble" {
  set_time_limit(2m)
  tab = open_tab("/")
  sweep(tab, [(-100, 0), (-5, 125)])
  past_toes = corners(tab, "#easel .plumb-line")[0].x - 17.3
  expect tab.texts(css(".verdict h2")) == ["Wobbling"]
  expect tab.is_visible("Her weight is {past_toes.to_fixed(0)} cm to the right of her support.")
  tab.click("Steady her")
  wait(1s)
  expect tab.texts(css(".verdict h2")) == ["Balanced"]
  expect not is_wobbling(tab) and not tab.is_visible("Steady her")
}

test "the list says what moves each limb, and a directed limb can be freed" {
  set_time_limit(2m)
  tab = open_tab("/")
  sweep(tab, [(-100, 0), (-100, 195)])
  sweep(tab, [(0, 131), (60, 131)])
  directed: List<Text> = [
    "near arm follows your stroke",
    "far arm follows the line",
    "near leg balances her",
    "far leg holds her up",
  ]
  expect masters(tab) == directed

  // She's already on her foot, so this mustn't cost her the stroke.
  tab.click("Foot")
  expect masters(tab) == directed
  tab.click("Free her near arm")
  expect masters(tab)[0] == "near arm balances her" and tab.count(css("#easel .direction")) == 0
}

test "on her hand, the next line is a handstand too, and she can turn around" {
  set_time_limit(2m)
  tab = open_tab("/")
  tab.click("Hand")
  sweep(tab, [(-100, 0), (-100, 195)])
  expect masters(tab)[1] == "far arm holds her up" and masters(tab)[3] == "far leg follows the line"
  expect corners(tab, "#easel .support")[..2].map(corner => corner.x) == [-2.0, 16.0]
  tab.click("Turn around")
  wait(1s)
  expect corners(tab, "#easel .support")[..2].map(corner => corner.x) == [-16.0, 2.0]
}

test "Surprise me draws a different line each time" {
  tab = open_tab("/")
  var lines = Set<Text>()
  for _ in 0..3 {
    tab.click("Surprise me")
    lines.add(path(tab, "#easel .line-of-action"))
  }

  expect lines.size == 3
}

// Expects every sign of her balance to agree with where the plumb line falls, and returns that.
fn is_drawn_balanced(tab: BrowserTab) -> Bool {
  (bar, center) = (corners(tab, "#easel .support"), corners(tab, "#easel .plumb-line")[0])
  is_over = bar[0].x <= center.x <= bar[1].x
  (word, color) = if is_over { ("Balanced", "#1d7a46") } else { ("Wobbling", "#c2183f") }
  expect tab.texts(css(".verdict h2")) == [word]
  expect tab.has_text(css(".verdict p"), "is over her support") == is_over
  expect tab.count(css(if is_over { ".verdict.steady" } else { ".verdict.unsteady" })) == 1
  expect tab.attribute(css("#easel .center"), "fill") == color
  expect is_wobbling(tab) != is_over and tab.is_visible(css("#easel .echo")) != is_over
  is_over
}

test "the words, the mark and the wobble agree in every frame of a move" {
  set_time_limit(2m)
  tab = open_tab("/")
  sweep(tab, [(-100, 0), (-5, 125)])
  for (pose, ends_balanced) in [("Edit pose 2", true), ("Edit pose 1", false)] {
    tab.click(pose)
    expect is_drawn_balanced(tab) != ends_balanced
    expect tab.attribute(css(".verdict h2"), "aria-busy") == "true"
    for _ in 0..15 {
      wait(16ms)
      _ = is_drawn_balanced(tab)
    }

    wait(1s)
    expect is_drawn_balanced(tab) == ends_balanced
    expect tab.attribute(css(".verdict h2"), "aria-busy") == "false"
  }
}

test "the panel gives the Bridge's shares beside her hand and her foot, and no other sample's" {
  set_time_limit(2m)
  tab = open_tab("/")
  for number in 1..=5 {
    tab.click("Edit pose {number}")
    wait(1s)
    expect shares_in_panel(tab)
      == if number == 4 { ["", "67%", "", "33%"] } else { ["", "", "", ""] }
  }
}

test "the four stances fit a phone, and the panel of a wide window" {
  set_time_limit(2m)
  tab = open_tab("/")
  tab.resize(each(320, 390, 1280), 740)
  expect not tab.overflows_horizontally(css("html"))
    and not tab.overflows_horizontally(css("aside"))
  expect not tab.overflows_horizontally(css(".segmented"))
  for label in ["Foot", "Both feet", "Hand", "Both hands"] {
    expect not tab.overflows_horizontally(label) and tab.bounding_box(label).width >= 44.0
  }
}

fn verdict(tab: BrowserTab) -> List<Text> { tab.texts(css(".verdict h2, .verdict p")) }

test "Steady her gives up on a lean with a directed leg, and balances it once that's freed" {
  set_time_limit(2m)
  tab = drawn("Foot", [(0, 0), (-77, 130)])
  sweep(tab, [(0, 74), (34, 19)])
  saved = tab.stored(:local, "sheet")
  tab.click("Steady her")
  expect tab.is_visible("No tilt of this line balances her. Free a limb, or draw a gentler curve.")
  expect tab.stored(:local, "sheet") == saved and captions_on(tab)[5] == "6. Stand Wobbling"
  for control in ["Free her near leg", "Steady her"] { tab.click(control) }
  expect captions_on(tab)[5] == "6. Arabesque Balanced"
}

test "on her hand, Turn around makes a Planche a Hollowback, and a Bridge a Two-point hold" {
  set_time_limit(2m)
  (line, before, after) = each(
    ([(0, 0), (0, 50), (140, 60)].list(), "6. Planche Wobbling", "6. Hollowback Wobbling"),
    (
      [(0, 0), (0, 60), (60, 100), (120, 60), (120, 0)].list(),
      "6. Bridge Balanced",
      "6. Two-point hold Balanced",
    ),
  )
  tab = drawn("Hand", line)
  expect captions_on(tab)[5] == before
  tab.click("Turn around")
  expect captions_on(tab)[5] == after
}

test "on either side of her support's edge, the panel says less than 1 cm" {
  set_time_limit(2m)
  (x, word, explanation) = each(
    (46, "Balanced", "Her weight is over her support, less than 1 cm from its edge."),
    (49, "Wobbling", "Her weight is less than 1 cm to the right of her support."),
  )
  tab = drawn("Foot", [(0, 0), (x, 155)])
  expect verdict(tab) == [word, explanation]
}

fn pressed_stance(tab: BrowserTab) -> List<Text> {
  tab.texts(css(".segmented [aria-pressed=true]"))
}

test "an empty beam has the stance that was last pressed, until a reload" {
  set_time_limit(2m)
  tab = open_tab("/")
  for (control, stance) in [
    ("Edit pose 3", "Hand"),
    ("New pose", "Foot"),
    ("Both hands", "Both hands"),
    ("Edit pose 1", "Foot"),
    ("New pose", "Both hands"),
  ] {
    tab.click(control)
    expect pressed_stance(tab) == [stance] and tab.is_disabled("Undo")
  }

  tab.reload()
  expect tab.is_visible("An empty beam") and pressed_stance(tab) == ["Foot"]
}
