// The stroke that's being drawn. It changes nothing in the book until the pen is lifted.
import widgets/toasts
import ./aim { Grip }
import ./book
import ./controls
import ./gesture { Gesture }
import ./grips { grip_at }
import ./placed { Placed, centered }
import ./point { Point }
import ./sheet { Sheet }
import ./stage

data Press { pointer: Int, gesture: Gesture, begun_on: Sheet }

var press: Press? = none
var hover: Point? = none

// If Undo or another tab changes the sheet under a stroke, it would land on the wrong pose.
pub live stroke: Gesture? = if @press is some(press) and press.begun_on == book.sheet {
  press.gesture
} else {
  none
}

live outcome = @stroke?.outcome()
live at_rest = book.current.map(centered)

// She follows the stroke while it's being drawn.
pub live shown: Placed? = if @outcome is some(:posed(placed)) { placed } else { @at_rest }

// The limb that the pen is directing, or that it would direct if it came down.
pub live grip: Grip? = if @stroke is some(stroke) { stroke.grip() } else { hovered_grip() }

pub live is_sliding = @stroke?.grip() is some(held) and controls.stance.second == held.limb

fn hovered_grip() -> Grip? { grip_at(try @at_rest, stage.position, try @hover) }

// A second finger, or the side of a hand, doesn't interrupt the first.
pub fn put_down(pointer: Int, point: Point) {
  if @press is some(held) and held.pointer != pointer { return }
  gesture = Gesture(point, controls.stance, @at_rest, stage.position)
  @press = Press { pointer, gesture, begun_on: book.sheet }
}

pub fn move(pointer: Int, point: Point) {
  @hover = point
  if edit @press is some(held) and held.pointer == pointer { held.gesture.extend(point) }
}

pub fn lift(pointer: Int) {
  if @press?.pointer != pointer { return }
  finished = copy @outcome
  cancel()
  match finished {
    some(:posed(placed)) => book.put(placed.study)
    some(:refused(refusal)) => toasts.show(refusal.advice)
    none => {}
  }
}

// The browser has taken this pointer away.
pub fn lose(pointer: Int) {
  if @press?.pointer == pointer { cancel() }
}

pub fn cancel() { @press = none }
pub fn leave() { @hover = none }
