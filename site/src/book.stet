// The work that has been done so far. It's kept in the browser, and each change can be undone.
import storage
import extra/undo { History }
import widgets/dialog
import widgets/toasts
import ./anatomy { Limb }
import ./arcs { improvised }
import ./line { Line }
import ./pose { Stance }
import ./samples { sample_sheet }
import ./sheet { Entry, Sheet }
import ./steady { steadied }
import ./study { Study }

var history = History<Sheet>.new(max_steps: 200)
var poses_after_last_step: List<Entry> = []
live saved = storage.slot("sheet", sample_sheet(), on.outside_change: forget_stale_steps())

pub live sheet = @saved.value
live poses = @sheet.entries
pub live can_undo = @history.can_undo()
pub live can_redo = @history.can_redo()
pub live current = @sheet.current()

// What she will stand on in the next line that's drawn.
var stance_for_empty_beam = Stance.foot
pub live stance = @current?.line.stance else @stance_for_empty_beam

pub var shows_bones = false

pub fn show_bones(is_on: Bool) { @shows_bones = is_on }

// The text of a sheet that couldn't be read. It's kept until its notice is dismissed.
live notice = storage.slot<Text?>("notice", none, shows_notice: false)
pub live unread_text = @notice.value

// What the last look found, so that a dismissed notice doesn't come straight back.
var last_unread: Text? = none

pub fn dismiss_notice() { @notice.set(none) }

fn look_for_unread() {
  @saved.read_again()
  text = if @saved.is_unreadable { Storage.get(:local, "sheet") } else { none }
  if text is not none and text != @last_unread { @notice.set(text) }
  @last_unread = text
}

task watch_for_unread {
  restart on @saved.is_unreadable

  look_for_unread()
}

// Every save comes through here, since it would replace text that can't be read.
fn change_saved<R: Owned>(make_change: pure fn(edit Sheet) -> R) -> R {
  look_for_unread()
  @saved.change(make_change)
}

// Undo mustn't erase another tab's work. Just opening a pose there leaves none to erase.
fn forget_stale_steps() {
  if @poses != @poses_after_last_step { @history.clear() }
}

// A tab that was frozen may have missed another's work. Then it catches up, and saves nothing.
fn save(changed: Sheet) {
  seen = copy @poses
  was_behind = change_saved(newest => {
    if newest.entries != seen { return true }
    newest = changed
    false
  })

  if was_behind {
    @history.clear()
    toasts.show("Another tab had changed the sheet. Look it over, and try again.")
  } else {
    @poses_after_last_step = changed.entries
  }
}

fn change(make_change: fn(edit Sheet)) {
  var changed = copy @sheet
  @history.change(edit changed, make_change)
  save(changed)
}

pub fn step_back() {
  var changed = copy @sheet
  if @history.undo(edit changed) { save(changed) }
}

pub fn step_forward() {
  var changed = copy @sheet
  if @history.redo(edit changed) { save(changed) }
}

pub fn put(study: Study) { change(it => it.put(study)) }
pub fn remove(id: Int) { change(it => it.remove(id)) }
pub fn move(id: Int, to: Size) { change(it => it.move(id, to)) }

// A yes is only for the poses that it asked about.
pub fn clear(asked_about: List<Entry>) {
  if @poses == asked_about { change(it => it = Sheet()) }
}

pub action ask_to_clear() {
  skip if running

  asked_about = copy @poses
  question = "Clear {asked_about.size.with_noun("pose", "poses")} from the sheet?"
  detail = "You can undo this, but not after a reload."
  if await dialog.confirm(
    question,
    detail: detail,
    accept: "Clear the sheet",
    is_destructive: true,
  ) {
    clear(asked_about)
  }
}

task withdraw_question {
  restart on @poses

  ask_to_clear.stop()
}

// Turning to another pose isn't a step to undo.
pub fn select(id: Int) { change_saved(it => it.select(id)) }
pub fn deselect() { change_saved(it => it.deselect()) }

pub fn stand_on(chosen: Stance) {
  @stance_for_empty_beam = chosen
  if @current is some(study) and chosen != @stance { put(study.standing_on(chosen)) }
}

pub fn turn_around() {
  if @current is some(study) { put(study.turned_around()) }
}

pub fn keep_together(is_on: Bool) {
  if @current is some(study) and is_on != study.is_together { put(study.with_together(is_on)) }
}

pub fn surprise() {
  line = Line(improvised(u32(Random.below(1_000_000))), @stance)
  put(Study(line, is_together: @current?.is_together else false))
}

pub fn release(limb: Limb) {
  var study = copy @current else return
  study.release(limb)
  put(study)
}

pub fn steady() {
  study = @current else return
  if study.is_balanced() { return }
  match steadied(study) {
    some(tilted) => put(tilted)
    none => toasts.show("No tilt of this line balances her. Free a limb, or draw a gentler curve.")
  }
}
