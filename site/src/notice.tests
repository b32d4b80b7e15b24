import test_tabs { BrowserTab, css, open_blank_tab, open_tab, wait }
import ./tab_helpers { captions_on, clear_sheet }

with test_tabs

const cut_short = `{"entries": [1`

fn open_with_saved(text: Str) -> BrowserTab {
  tab = open_blank_tab()
  tab.store(:local, "sheet", text)
  tab.visit("/")
  tab
}

fn has_notice(tab: BrowserTab) -> Bool {
  tab.is_visible(
    "Your saved sheet couldn't be read, so these are the samples, with any changes that you've made."
  )
}

// Presses the notice's button, and reads the file.
fn rescued(tab: BrowserTab) -> Text {
  tab.click("Save the unread text")
  (tab.downloads().last() else panic("there's no file")).text()
}

test "a sheet that can't be read gets a notice, which saves its text even after a change" {
  set_time_limit(2m)
  tab = open_with_saved(cut_short)
  expect has_notice(tab) and captions_on(tab).size == 5
  wait(1m)
  tab.click("Turn around")
  expect has_notice(tab) and rescued(tab) == cut_short
}

fn saved_samples() -> Text {
  tab = open_tab("/", browser: "other")
  tab.click("Edit pose 2")
  tab.stored(:local, "sheet") else panic("nothing was saved")
}

test "however the sheet is damaged, its text can be had exactly, until the notice is dismissed" {
  set_time_limit(3m)
  whole = saved_samples()
  damaged: Text = each(
    "",
    "null",
    whole[..whole.size - 1],
    whole.replace(`"open":1`, `"open":5`),
    whole.replace(`"id":1`, `"id":0`),
    "\u{feff} é\r\n\0\"\\🤸\n",
  )
  tab = open_with_saved(damaged)
  expect has_notice(tab) and rescued(tab) == damaged
  tab.click("Surprise me")
  tab.reload()
  expect has_notice(tab) and rescued(tab) == damaged
  tab.click("Dismiss")
  expect not has_notice(tab)
  tab.reload()
  expect not has_notice(tab)
}

test "text that turns unreadable under an open tab isn't saved over without a word" {
  set_time_limit(3m)
  tab = open_tab("/")
  tab.store(:local, "sheet", cut_short, is_heard: each(true, false))
  tab.click(each("Turn around", "Edit pose 2", "New pose"))
  expect has_notice(tab) and rescued(tab) == cut_short
}

test "a dismissed notice only comes back if the samples stand in for that text again" {
  set_time_limit(2m)
  tab = open_with_saved(cut_short)
  tab.click("Dismiss")
  tab.reload()
  tab.click("Dismiss")
  tab.click("Turn around")
  expect not has_notice(tab)
  tab.reload()
  expect not has_notice(tab) and tab.stored(:local, "sheet.unread") == cut_short
}

test "a full browser still gives the notice and the text" {
  set_time_limit(2m)
  tab = open_with_saved(saved_samples())
  tab.store(:local, "sheet", cut_short, is_heard: false)
  tab.set_storage_full(true)
  tab.reload()
  tab.click("Turn around")
  expect has_notice(tab) and rescued(tab) == cut_short
}

test "a first visit, a good sheet and a cleared one get no notice" {
  set_time_limit(2m)
  tab = open_tab("/")
  expect not has_notice(tab)
  tab.click("Turn around")
  tab.reload()
  expect not has_notice(tab)
  clear_sheet(tab)
  tab.reload()
  expect not has_notice(tab) and captions_on(tab).is_empty()
}

test "the notice fits a phone, and isn't printed" {
  set_time_limit(2m)
  tab = open_with_saved(cut_short)
  tab.resize(320, 740)
  expect has_notice(tab) and not tab.overflows_horizontally(css("html"))
  tab.set_printing(true)
  expect not has_notice(tab) and not tab.is_visible("Dismiss") and captions_on(tab).size == 5
}
