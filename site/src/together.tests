// The switch that keeps her arms or her legs together, as a student uses it.
import test_tabs { BrowserTab, css, open_tab, wait }
import ./pose_helpers { LimbShape, points_in }
import ./tab_helpers {
  begin, captions_on, corners, drawn, is_wobbling, limb_path, masters, path, press, shares_in_panel,
  sweep,
}

with test_tabs

const arms = "Arms together"
const legs = "Legs together"

// The paths of her far limb, and then of her near one. `piece` is "arm", "hand" or "leg".
fn flesh(tab: BrowserTab, piece: Str, place: Str = "#easel") -> (Text, Text) {
  [near, far] = LimbShape.all.filter(shape => shape.class == piece) else panic("it isn't a pair")
  (limb_path(tab, far, picture: place), limb_path(tab, near, picture: place))
}

fn are_together(tab: BrowserTab, label: Str, place: Str = "#easel") -> Bool {
  pieces: List<Text> = if label == arms { ["arm", "hand"] } else { ["leg"] }
  pieces.all(piece => {
    (far, near) = flesh(tab, piece, place: place)
    far == near
  })
}

const open_pose = ".pose[aria-pressed=true]"

fn expect_switch(tab: BrowserTab, label: Str, is_on: Bool) {
  expect tab.is_checked(label) == is_on
  expect are_together(tab, label) == is_on and are_together(tab, label, place: open_pose) == is_on
}

test "a handstand's legs are joined in one step, which outlasts a reload" {
  set_time_limit(2m)
  tab = open_tab("/")
  tab.click("New pose")
  expect tab.is_disabled(arms) and not tab.is_checked(arms)
  tab.click("Both hands")
  expect tab.is_disabled(legs)
  sweep(tab, [(0, 0), (0, 195)])
  expect_switch(tab, legs, false)
  spread = flesh(tab, "leg")

  press(tab, legs)
  expect_switch(tab, legs, true)
  expect flesh(tab, "leg").1 == spread.0
  expect points_in(limb_path(tab, :near_leg)).all(corner => corner.x.abs() < 11.0)
  expect captions_on(tab)[5] == "6. Handstand Balanced"
  expect shares_in_panel(tab) == ["50%", "50%", "", ""]
  expect masters(tab)[2..] == ["near leg goes with the far one", "far leg follows the line"]

  press(tab, "Undo")
  expect not tab.is_checked(legs) and flesh(tab, "leg") == spread
  press(tab, "Redo")
  expect_switch(tab, legs, true)
  tab.reload()
  wait(1s)
  expect_switch(tab, legs, true)
}

test "her arms balance her as a pair, and go back when they're let go" {
  set_time_limit(2m)
  tab = drawn("Both feet", [(0, 0), (0, 160)])
  before = tab.stored(:local, "sheet")
  press(tab, arms)
  expect_switch(tab, arms, true)
  expect captions_on(tab)[5] == "6. Stand Balanced"
  expect masters(tab)[..2] == ["near arm goes with the far one", "far arm balances her"]
  press(tab, arms)
  expect_switch(tab, arms, false)
  expect tab.stored(:local, "sheet") == before
}

test "closing a split makes her wobble, and she's steadied with her legs together" {
  set_time_limit(2m)
  tab = drawn("Hand", [(0, 0), (0, 100), (95, 100)])
  expect corners(tab, "#easel .support")[..2].map(corner => corner.x) == [-16.0, 2.0]
  expect captions_on(tab)[5] == "6. Split handstand Balanced"
  (trunk, far_leg) = (path(tab, "#easel .gymnast .trunk"), flesh(tab, "leg").0)

  press(tab, legs)
  expect_switch(tab, legs, true)
  expect path(tab, "#easel .gymnast .trunk") == trunk and flesh(tab, "leg").0 == far_leg
  expect captions_on(tab)[5] == "6. Handstand Wobbling" and is_wobbling(tab)
  expect [8, 9, 10, 11].any(
    gap => tab.is_visible("Her weight is {gap} cm to the right of her support.")
  )

  press(tab, "Steady her")
  expect tab.texts(css(".verdict h2")) == ["Balanced"]
  expect_switch(tab, legs, true)
}

test "her arms flail as a pair, and stay together when her second foot comes down" {
  set_time_limit(2m)
  tab = drawn("Foot", [(0, 0), (100, 125)])
  tab.click(arms)
  var seen = Set<Text>()
  for _ in 0..50 {
    wait(17ms)
    expect is_wobbling(tab) and are_together(tab, arms)
    seen.add(flesh(tab, "arm").0)
  }

  expect seen.size > 40
  press(tab, "Both feet")
  expect captions_on(tab)[5] == "6. Lunge Balanced"
  expect_switch(tab, arms, true)
}

test "a bridge on all fours has no shares, and the switch belongs to its pose" {
  set_time_limit(2m)
  tab = open_tab("/")
  for label in ["Edit pose 4", "Both feet", arms] { press(tab, label) }
  expect captions_on(tab)[3] == "4. Bridge Balanced"
  expect shares_in_panel(tab) == ["", "", "", ""] and tab.count(css(".share")) == 0
  for piece in ["hand", "leg"] {
    (far, near) = flesh(tab, piece)
    for limb in [far, near] { expect points_in(limb).any(corner => corner.y.abs() < 1.0) }
  }

  for (number, label, is_on) in [
    (1, arms, false),
    (2, arms, false),
    (3, legs, false),
    (5, arms, false),
    (4, arms, true),
  ] {
    press(tab, "Edit pose {number}")
    expect_switch(tab, label, is_on)
  }

  tab.click("New pose")
  press(tab, "Surprise me")
  expect not tab.is_checked(arms) and tab.is_enabled(arms)
}

test "joining the Attitude's arms leaves her directed leg alone" {
  set_time_limit(2m)
  tab = open_tab("/")
  press(tab, "Edit pose 2")
  (far_arm, both_legs) = (flesh(tab, "arm").0, flesh(tab, "leg"))
  press(tab, arms)
  expect_switch(tab, arms, true)
  expect flesh(tab, "arm").1 == far_arm and flesh(tab, "leg") == both_legs
  expect masters(tab)[..3] == [
    "near arm goes with the far one",
    "far arm follows the line",
    "near leg follows your stroke",
  ]
  expect captions_on(tab)[1] == "2. Attitude Balanced"
}

test "the switch stays on through new lines and a turn, until she goes onto her hand" {
  set_time_limit(3m)
  tab = drawn("Both feet", [(0, 0), (0, 160)])
  press(tab, arms)
  sweep(tab, [(0, 0), (0, 205)])
  expect_switch(tab, arms, true)
  expect masters(tab)[1] == "far arm follows the line"
  expect points_in(flesh(tab, "hand").1).all(corner => corner.y > 175.0 and corner.x.abs() < 8.0)

  tab.set_frame_rate(4)
  for label in ["Turn around"].list() + List.filled(20, "Surprise me") {
    press(tab, label)
    expect_switch(tab, arms, true)
  }

  press(tab, "Hand")
  expect not tab.is_checked(legs) and tab.count(arms) == 0
}

test "the switch goes off under a stroke that parts her arms, and comes back if that's abandoned" {
  set_time_limit(2m)
  tab = drawn("Foot", [(0, 0), (0, 205)])
  press(tab, arms)
  raised = flesh(tab, "arm").0
  begin(tab, [(0, 131), (60, 131)])
  wait(1s)
  expect not tab.is_checked(arms) and not are_together(tab, arms)
  tab.press("escape")
  tab.pointer_up()
  wait(1s)
  expect_switch(tab, arms, true)

  sweep(tab, [(0, 131), (60, 131)])
  expect_switch(tab, arms, false)
  expect masters(tab)[..2] == ["near arm follows your stroke", "far arm follows the line"]
  expect flesh(tab, "arm").0 == raised
  press(tab, "Undo")
  expect_switch(tab, arms, true)
}

test "pressing the switch in mid-stroke doesn't show it on while her arms are apart" {
  set_time_limit(2m)
  tab = drawn("Foot", [(0, 0), (0, 205)])
  press(tab, arms)
  begin(tab, [(0, 131), (60, 131)])
  tab.press_in(arms, "space")
  wait(1s)
  expect tab.is_checked(arms) == are_together(tab, arms)
  tab.pointer_up()
  wait(1s)
  expect tab.is_checked(arms) == are_together(tab, arms)
}

test "pressing the switch in a tab that has missed another's work leaves it off" {
  set_time_limit(2m)
  (tab, other) = (open_tab("/"), open_tab("/", browser: "other"))
  other.press_in("Remove pose 5", "enter")
  tab.store(:local, "sheet", other.stored(:local, "sheet"), is_heard: false)
  press(tab, arms)
  expect captions_on(tab).size == 4
  expect_switch(tab, arms, false)
}

test "the switch works by keyboard, and keeps the focus" {
  set_time_limit(2m)
  tab = open_tab("/")
  tab.focus("Surprise me")
  tab.press("tab")
  for (keys, is_on) in [("space", true), ("space", false), ("ctrl+z", true)] {
    tab.press(keys)
    wait(1s)
    expect tab.is_focused(arms)
    expect_switch(tab, arms, is_on)
  }
}

test "a pair is together on paper and in the saved file" {
  set_time_limit(2m)
  tab = open_tab("/")
  (number, label, piece) = each((1, arms, "arm"), (5, arms, "arm"), (3, legs, "leg"))
  for control in ["Edit pose {number}", label, "Save SVG"].list() { press(tab, control) }
  tab.set_printing(true)
  expect tab.is_visible(css(open_pose)) and are_together(tab, label, place: open_pose)

  // A pose that wobbles has a faint copy too.
  [file] = tab.downloads() else panic("there should be one file")
  copies = file.text().split_text(flesh(tab, piece, place: open_pose).0).list().size - 1
  expect copies == 2 + 2 * tab.count(css("{open_pose} .echo"))
}

test "the switch fits a phone, and the panel of a wide window" {
  set_time_limit(2m)
  tab = open_tab("/")
  tab.resize(each(320, 390, 1280), 740)
  press(tab, arms)
  for part in ["html", "aside", ".limbs"] { expect not tab.overflows_horizontally(css(part)) }
  expect tab.is_checked(arms)
}

// Her near arm takes the first stroke from her shoulder, and her far arm the second.
fn with_both_arms_directed(height: Int) -> BrowserTab {
  tab = drawn("Both feet", [(0, 0), (0, height)])
  for end in [(-70, 131), (50, 85)] { sweep(tab, [(0, 131), end]) }
  expect masters(tab)[..2] == ["near arm follows your stroke", "far arm follows your stroke"]
  tab
}

test "the switch forgets the strokes of both arms, and Undo brings them back" {
  set_time_limit(2m)
  (height, job) = each((160, "far arm balances her"), (205, "far arm follows the line"))
  tab = with_both_arms_directed(height)
  directed = (masters(tab), flesh(tab, "arm"))
  press(tab, arms)
  expect_switch(tab, arms, true)
  expect masters(tab)[..2] == ["near arm goes with the far one", job]
  expect tab.count(css(".limbs button")) == 0 and tab.count(css("#easel .direction")) == 0
  expect captions_on(tab)[5] == "6. Stand Balanced"
  if height == 205 {
    expect points_in(flesh(tab, "hand").1).all(corner => corner.y > 175.0 and corner.x.abs() < 8.0)
  }

  press(tab, "Undo")
  expect (masters(tab), flesh(tab, "arm")) == directed and tab.count(css(".limbs button")) == 2
}

// The page used to save this after both arms were directed, and then joined.
fn pose_on_one_stroke() -> Text {
  points = List.filled_by(25, at => `{"x":0,"y":` + "{F64(at) * 160.0 / 24.0}" + "}").join(",")
  `{"id":5,"study":{"line":{"curve":{"points":[`
    + points
    + `]},"stance":"both_feet","has_lead":false},"pose":{"stance":"both_feet","facing":"right",`
    + saved_bends
    + `},"directed":["far_arm"],"is_together":true}}`
}

const saved_bends =
  `"bends":[[0,0,0],[47.3859511673387,0,0],[47.3859511673387,0,0],[0,0,74],[0,0,74]]`

test "a pair that was saved on one stroke keeps its angles, and opens with its switch off" {
  set_time_limit(2m)
  tab = open_tab("/")
  press(tab, arms)
  saved = tab.stored(:local, "sheet") else panic("nothing was saved")
  samples = saved.cut_last(']').0
  tab.store(:local, "sheet", samples + "," + pose_on_one_stroke() + `],"open":5}`)
  tab.reload()
  wait(1s)
  expect captions_on(tab).size == 6 and tab.count(css(".notice")) == 0
  expect not tab.is_checked(arms) and are_together(tab, arms)
  expect masters(tab)[..2] == ["near arm balances her", "far arm follows your stroke"]

  // A pair that had no stroke is still joined. Opening it saves the sheet afresh.
  press(tab, "Edit pose 1")
  expect_switch(tab, arms, true)
  expect tab.stored(:local, "sheet") is some(text) and text.contains(saved_bends)
}
