// The work that has been done so far. Each change to its poses is a step that can be undone.
import extra/undo { History }
import widgets/toasts
import ./saving
import ./sheet { Entry, Sheet }
import ./study { Study }

pub live sheet = saving.sheet
pub live poses = @sheet.entries
pub live current = @sheet.current()

var history = History<Sheet>.new(max_steps: 200)
var poses_after_last_step: List<Entry> = []
pub live can_undo = @history.can_undo()
pub live can_redo = @history.can_redo()

pub fn put(study: Study) { take_step(it => it.put(study)) }
pub fn remove(id: Int) { take_step(it => it.remove(id)) }
pub fn move(id: Int, to: Size) { take_step(it => it.move(id, to)) }

// A yes is only for the poses that it asked about.
pub fn clear(asked_about: List<Entry>) {
  if @poses == asked_about { take_step(it => it = Sheet()) }
}

// Turning to another pose isn't a step to undo.
pub fn select(id: Int) { saving.select(id) }
pub fn deselect() { saving.deselect() }

fn take_step(make_change: fn(edit Sheet)) {
  var changed = copy @sheet
  @history.change(edit changed, make_change)
  save_step(changed)
}

pub fn step_back() {
  var changed = copy @sheet
  if @history.undo(edit changed) { save_step(changed) }
}

pub fn step_forward() {
  var changed = copy @sheet
  if @history.redo(edit changed) { save_step(changed) }
}

fn save_step(changed: Sheet) {
  if saving.save(changed) {
    @poses_after_last_step = changed.entries
  } else {
    @history.clear()
    toasts.show("Another tab had changed the sheet. Look it over, and try again.")
  }
}

// Undo mustn't erase another tab's work. Just opening a pose there leaves none to erase.
pub fn forget_stale_steps() {
  if @poses != @poses_after_last_step { @history.clear() }
}
