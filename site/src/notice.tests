import test_tabs { BrowserTab, css, open_blank_tab, open_tab, wait }
import ./helpers { captions_on, clear_sheet }

with test_tabs

const cut_short = `{"entries": [1`

fn open_with_saved(text: Str) -> BrowserTab {
  tab = open_blank_tab()
  tab.store(:local, "sheet", text)
  tab.visit("/")
  tab
}

fn has_notice(tab: BrowserTab) -> Bool {
  tab.is_visible(
    "Your saved sheet couldn't be read, so these are the samples, with any changes that you've made."
  )
}

// Presses the notice's button, and reads the file.
fn rescued(tab: BrowserTab) -> Text {
  tab.click("Save the unread text")
  (tab.downloads().last() else panic("there's no file")).text()
}

test "a sheet that can't be read gets a notice, which saves its text even after a change" {
  set_time_limit(2m)
  tab = open_with_saved(cut_short)
  expect has_notice(tab) and captions_on(tab).size == 5
  wait(1m)
  tab.click("Turn around")
  expect has_notice(tab) and rescued(tab) == cut_short
}
