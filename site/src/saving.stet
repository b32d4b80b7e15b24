// Keeps the sheet in the browser, where every tab shares it.
import storage
import ./book
import ./samples { sample_sheet }
import ./sheet { Sheet }
import ./unread

live slot = storage.slot("sheet", sample_sheet(), on.outside_change: book.forget_stale_steps())
pub live sheet = @slot.value

// Returns false if this tab had missed another's work, as a frozen tab can. Then it catches up,
// and saves nothing.
pub fn save(changed: Sheet) -> Bool {
  seen = copy @sheet.entries
  change_newest(newest => {
    if newest.entries != seen { return false }
    newest = changed
    true
  })
}

// Turning to another pose alters none, so even a tab that's behind may do it.
pub fn select(id: Int) { change_newest(it => it.select(id)) }
pub fn deselect() { change_newest(it => it.deselect()) }

// Every save comes through here, since it would replace text that can't be read.
fn change_newest<R: Owned>(make_change: pure fn(edit Sheet) -> R) -> R {
  look_for_unread()
  @slot.change(make_change)
}

fn look_for_unread() {
  @slot.read_again()
  unread.report(if @slot.is_unreadable { Storage.get(:local, "sheet") } else { none })
}

task watch_for_unread {
  restart on @slot.is_unreadable

  look_for_unread()
}
