// The stroke that's being drawn. It changes nothing in the book until the pen is lifted.
import widgets/toasts
import ./book
import ./gesture { Gesture, Placed, centered }
import ./point { Point }

data Press { pointer: Int, gesture: Gesture }

var press: Press? = none

pub live stroke: Gesture? = @press?.gesture
live outcome = @stroke?.outcome()

// She follows the stroke while it's being drawn.
pub live shown: Placed? = if @outcome is some(:posed(placed)) {
  placed
} else {
  book.current.map(centered)
}

// A second finger, or the side of a hand, doesn't interrupt the first.
pub fn put_down(pointer: Int, point: Point) {
  if @press is some(held) and held.pointer != pointer { return }
  @press = Press { pointer, gesture: Gesture(point, :foot) }
}

pub fn move(pointer: Int, point: Point) {
  if edit @press is some(held) and held.pointer == pointer { held.gesture.extend(point) }
}

pub fn lift(pointer: Int) {
  if @press?.pointer != pointer { return }
  finished = copy @outcome
  cancel()
  match finished {
    some(:posed(placed)) => book.put(placed.study)
    some(:too_short) => toasts.show("Sweep a longer curve, from the beam to about her height.")
    some(:in_midair) => toasts.show("She needs somewhere to stand. Start the line at the beam.")
    none => {}
  }
}

// The browser has taken this pointer away.
pub fn lose(pointer: Int) {
  if @press?.pointer == pointer { cancel() }
}

pub fn cancel() { @press = none }
