// A tab that's frozen, or in the back/forward cache, doesn't hear what other tabs save.
import test_tabs { BrowserTab, open_tab }
import ./helpers { captions_on }

with test_tabs

// Adds a sixth pose to the samples, as another tab would, and returns the captions that it sees.
fn add_pose_unheard(tab: BrowserTab) -> List<Text> {
  other = open_tab("/", browser: "other")
  other.click("New pose")
  other.click("Surprise me")
  tab.store(:local, "sheet", other.stored(:local, "sheet"), is_heard: false)
  captions_on(other)
}

test "a tab that missed another's new pose doesn't save over it" {
  tab = open_tab("/")
  _ = add_pose_unheard(tab)
  tab.click("Turn around")
  tab.reload()
  expect captions_on(tab).size == 6
}
