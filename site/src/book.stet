// The work that has been done so far.
import widgets/toasts
import ./anatomy { Limb }
import ./arcs { improvised }
import ./line { Line }
import ./pose { Stance }
import ./samples { sample_sheet }
import ./sheet { Sheet }
import ./study { Study }

pub var sheet = sample_sheet()
pub live current = @sheet.current()

// What she will stand on in the next line that's drawn.
var stance_for_empty_beam = Stance.foot
pub live stance = @current?.line.stance else @stance_for_empty_beam

pub fn put(study: Study) { @sheet.put(study) }
pub fn remove(id: Int) { @sheet.remove(id) }
pub fn move(id: Int, to: Size) { @sheet.move(id, to) }
pub fn clear() { @sheet = Sheet() }
pub fn select(id: Int) { @sheet.select(id) }
pub fn deselect() { @sheet.deselect() }

pub fn stand_on(chosen: Stance) {
  @stance_for_empty_beam = chosen
  if @current is some(study) and chosen != @stance { put(study.standing_on(chosen)) }
}

pub fn turn_around() {
  if @current is some(study) { put(study.turned_around()) }
}

pub fn surprise() {
  put(Study(Line(improvised(u32(Random.below(1_000_000))), @stance)))
}

pub fn release(limb: Limb) {
  var study = copy @current else return
  study.release(limb)
  put(study)
}

pub fn steady() {
  study = @current else return
  if study.is_balanced() { return }
  match study.steadied() {
    some(steadied) => put(steadied)
    none => toasts.show("No tilt of this line balances her. Free a limb, or draw a gentler curve.")
  }
}
