// A tab that's frozen, or in the back/forward cache, doesn't hear what other tabs save.
import random
import test_tabs { BrowserTab, css, open_tab, wait }
import ./tab_helpers { captions_on, clear_sheet, sweep }

with test_tabs

// Adds a sixth pose to the samples, as another tab would, and returns the captions that it sees.
fn add_pose_unheard(tab: BrowserTab) -> List<Text> {
  other = open_tab("/", browser: "other")
  other.click("New pose")
  other.click("Surprise me")
  tab.store(:local, "sheet", other.stored(:local, "sheet"), is_heard: false)
  captions_on(other)
}

test "a tab that missed another's new pose doesn't save over it" {
  set_time_limit(2m)
  tab = open_tab("/")
  newest = add_pose_unheard(tab)
  tab.click("Turn around")
  expect tab.is_visible("Another tab had changed the sheet. Look it over, and try again.")
  tab.click("Turn around")
  tab.reload()
  expect captions_on(tab).size == 6 and captions_on(tab) != newest
}

fn use_control(tab: BrowserTab, control: Str) {
  match control {
    "a stroke" => sweep(tab, [(-180, 0), (-180, 155)])
    "a clearing" => clear_sheet(tab)
    "a move" => {
      tab.focus("Move Attitude")
      for name in ["space", "right", "space"] { tab.press(name) }
    }
    else => tab.press_in(control, "enter")
  }
}

fn expect_to_catch_up(control: Str) {
  tab = open_tab("/")
  for step in ["Edit pose 2", "Remove pose 3", "Remove pose 3", "Undo"] { use_control(tab, step) }
  newest = add_pose_unheard(tab)
  use_control(tab, control)
  expect captions_on(tab) == newest and tab.is_disabled("Undo") and tab.is_disabled("Redo")
  tab.reload()
  expect captions_on(tab) == newest
}

test "whatever is pressed in a tab that's behind, the newest poses stay, and it shows them" {
  set_time_limit(2m)
  expect_to_catch_up(
    each(
      "Turn around",
      "Hand",
      "Surprise me",
      "Free her near leg",
      "Remove pose 2",
      "a clearing",
      "Undo",
      "Redo",
      "New pose",
      "Edit pose 1",
    )
  )
}

// These need Chromium, which is slower.
test "a stroke or a move in a tab that's behind leaves the newest poses, and it shows them" {
  set_time_limit(2m)
  expect_to_catch_up(each("a stroke", "a move"))
}

test "poses that a full browser can't save stay on the sheet, and are saved once there's room" {
  set_time_limit(2m)
  tab = open_tab("/")
  tab.click("Turn around")
  tab.set_storage_full(true)
  for _ in 0..2 {
    tab.click("New pose")
    tab.click("Surprise me")
  }

  expect captions_on(tab).size == 7
  tab.set_storage_full(false)
  tab.click("Turn around")
  tab.reload()
  expect captions_on(tab).size == 7
}

fn is_asking(tab: BrowserTab) -> Bool { tab.count(css("dialog")) == 1 }

test "Clear's question closes when another tab changes the poses, and only then" {
  set_time_limit(3m)
  (tab, other) = (open_tab("/"), open_tab("/"))
  tab.click("Clear")
  (controls, count, are_changed) = each(
    (["New pose", "Surprise me"].list(), 6, true),
    (["Turn around"].list(), 5, true),
    (["a move"].list(), 5, true),
    (["Remove pose 1"].list(), 4, true),
    (["Edit pose 3"].list(), 5, false),
    (["New pose"].list(), 5, false),
  )
  for control in controls { use_control(other, control) }
  wait(1s)
  expect captions_on(other).size == count and captions_on(tab) == captions_on(other)
  expect is_asking(tab) != are_changed

  if are_changed { tab.click("Clear") }
  expect tab.is_visible("Clear {count} poses from the sheet?")
  tab.click("Clear the sheet")
  wait(1s)
  expect captions_on(other).is_empty()
}

test "a yes doesn't clear a pose that was added, unheard, while the question was up" {
  set_time_limit(2m)
  tab = open_tab("/")
  tab.click("Clear")
  newest = add_pose_unheard(tab)
  tab.click("Clear the sheet")
  tab.reload()
  expect captions_on(tab) == newest and newest.size == 6
}

test "looking at a pose in another tab doesn't take away Undo" {
  set_time_limit(2m)
  (tab, other) = (open_tab("/"), open_tab("/"))
  samples = captions_on(tab)
  use_control(tab, "Remove pose 2")
  other.click("Edit pose 3")
  other.click("New pose")
  wait(1s)
  expect tab.is_enabled("Undo")
  tab.click("Undo")
  wait(1s)
  expect captions_on(tab) == samples and captions_on(other) == samples
  expect samples[1] == "2. Attitude Balanced"
}

test "a pose that's drawn in another tab turns Undo off" {
  set_time_limit(2m)
  (tab, other) = (open_tab("/"), open_tab("/"))
  use_control(tab, "Remove pose 2")
  four = captions_on(tab)
  other.click("New pose")
  other.click("Surprise me")
  wait(1s)
  expect tab.is_disabled("Undo") and captions_on(tab) == captions_on(other)
  expect captions_on(tab).size == 5 and captions_on(tab)[..4] == four
}

test "a tab that only missed another's look at a pose can still undo and redo" {
  set_time_limit(2m)
  (tab, other) = (open_tab("/"), open_tab("/", browser: "other"))
  use_control(tab, "Remove pose 2")
  look = each("Edit pose 3", "New pose")
  for (control, count) in [("Undo", 5), ("Redo", 4)] {
    other.store(:local, "sheet", tab.stored(:local, "sheet"))
    other.click(look)
    tab.store(:local, "sheet", other.stored(:local, "sheet"), is_heard: false)
    tab.click(control)
    expect captions_on(tab).size == count
  }
}

// The poses as they're saved, without which one is open.
fn saved_poses(tab: BrowserTab) -> Text {
  text = tab.stored(:local, "sheet") else panic("nothing was saved")
  text.cut_last(']').0
}

// The poses that one tab's Undo and Redo should bring back, with the next one last.
data Trail { back: List<Text> = [], ahead: List<Text> = [] }

const repertoire: List<Text> = [
  "Undo",
  "Undo",
  "Redo",
  "Redo",
  "Edit pose 1",
  "Edit pose 2",
  "New pose",
  "Surprise me",
  "Turn around",
  "Remove pose 3",
]

test "whatever two tabs do, each can undo and redo just its steps since the other changed a pose" {
  set_time_limit(5m)
  var rng = random.new(each(1, 2, 3))
  tabs = [open_tab("/"), open_tab("/")]
  for tab in tabs { tab.set_frame_rate(1) }
  tabs[0].click("New pose")
  var trails = [Trail {}, Trail {}], who = 0
  for _ in 0..80 {
    if rng.below(3) == 0 { who = 1 - who }
    (tab, control) = (tabs[who], repertoire[rng.below(repertoire.size)])
    if tab.count(control) == 0 or tab.is_disabled(control) { continue }
    before = saved_poses(tab)
    use_control(tab, control)
    wait(100ms)

    after = saved_poses(tab)
    edit trail = trails[who]
    if control == "Undo" {
      expect trail.back.pop() == after
      trail.ahead.push(before)
    } else if control == "Redo" {
      expect trail.ahead.pop() == after
      trail.back.push(before)
    } else if after != before {
      trail.back.push(before)
      trail.ahead.clear()
    }

    if after != before { trails[1 - who] = Trail {} }
    for at, it in tabs {
      expect it.is_disabled("Undo") == trails[at].back.is_empty()
      expect it.is_disabled("Redo") == trails[at].ahead.is_empty()
    }
  }
}

test "a step that's refused can't be undone, even if the other tab has put the poses back" {
  set_time_limit(2m)
  tab = open_tab("/")
  tab.click("New pose")
  five = tab.stored(:local, "sheet")
  use_control(tab, "Remove pose 2")
  four = tab.stored(:local, "sheet")
  tab.store(:local, "sheet", five)
  tab.store(:local, "sheet", four, is_heard: false)
  use_control(tab, "Remove pose 1")
  expect captions_on(tab).size == 4 and tab.is_disabled("Undo")
}

test "Undo goes back 200 steps, and no further" {
  set_time_limit(5m)
  tab = open_tab("/")
  tab.set_frame_rate(1)
  tab.click("Turn around")
  after_first_turn = saved_poses(tab)
  for _ in 0..200 { tab.click("Turn around") }
  for _ in 0..200 {
    expect tab.is_enabled("Undo")
    tab.click("Undo")
  }

  expect tab.is_disabled("Undo") and saved_poses(tab) == after_first_turn
  expect captions_on(tab)[0] == "1. Arabesque Balanced"
}
