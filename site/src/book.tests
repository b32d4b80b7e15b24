// A tab that's frozen, or in the back/forward cache, doesn't hear what other tabs save.
import test_tabs { BrowserTab, open_tab }
import ./helpers { captions_on, sweep }

with test_tabs

// Adds a sixth pose to the samples, as another tab would, and returns the captions that it sees.
fn add_pose_unheard(tab: BrowserTab) -> List<Text> {
  other = open_tab("/", browser: "other")
  other.click("New pose")
  other.click("Surprise me")
  tab.store(:local, "sheet", other.stored(:local, "sheet"), is_heard: false)
  captions_on(other)
}

test "a tab that missed another's new pose doesn't save over it" {
  tab = open_tab("/")
  _ = add_pose_unheard(tab)
  tab.click("Turn around")
  tab.reload()
  expect captions_on(tab).size == 6
}

fn use_control(tab: BrowserTab, control: Str) {
  match control {
    "a stroke" => sweep(tab, [(-180, 0), (-180, 155)])
    "a move" => {
      tab.focus("Move Attitude")
      for name in ["space", "right", "space"] { tab.press(name) }
    }
    else => tab.press_in(control, "enter")
  }
}

test "whatever is done in a tab that's behind, the newest poses stay, and it shows them" {
  set_time_limit(2m)
  tab = open_tab("/")
  for step in ["Edit pose 2", "Remove pose 3", "Remove pose 3", "Undo"] { use_control(tab, step) }
  control = each(
    "a stroke",
    "a move",
    "Turn around",
    "Hand",
    "Surprise me",
    "Free her near leg",
    "Remove pose 2",
    "Clear",
    "Undo",
    "Redo",
    "New pose",
    "Edit pose 1",
  )
  newest = add_pose_unheard(tab)
  use_control(tab, control)
  expect captions_on(tab) == newest and tab.is_disabled("Undo") and tab.is_disabled("Redo")
  tab.reload()
  expect captions_on(tab) == newest
}
