// What the panel's controls do to the pose that's open.
import widgets/toasts
import ./anatomy { Limb }
import ./arcs { improvised }
import ./book
import ./line { Line }
import ./pose { Stance }
import ./steady { steadied }
import ./study { Study }

// What she will stand on in the next line that's drawn.
var stance_for_empty_beam = Stance.foot
pub live stance = book.current?.line.stance else @stance_for_empty_beam

pub fn stand_on(chosen: Stance) {
  @stance_for_empty_beam = chosen
  if book.current is some(study) and chosen != @stance { book.put(study.standing_on(chosen)) }
}

pub fn turn_around() {
  if book.current is some(study) { book.put(study.turned_around()) }
}

pub fn keep_together(is_on: Bool) {
  if book.current is some(study) and is_on != study.is_together {
    book.put(study.with_together(is_on))
  }
}

pub fn surprise() {
  line = Line(improvised(u32(Random.below(1_000_000))), @stance)
  book.put(Study(line, is_together: book.current?.is_together else false))
}

pub fn release(limb: Limb) {
  var study = copy book.current else return
  study.release(limb)
  book.put(study)
}

pub fn steady() {
  study = book.current else return
  if study.is_balanced() { return }
  match steadied(study) {
    some(tilted) => book.put(tilted)
    none => toasts.show("No tilt of this line balances her. Free a limb, or draw a gentler curve.")
  }
}
