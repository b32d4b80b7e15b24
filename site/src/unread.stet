// The text of a saved sheet that couldn't be read. It's kept until its notice is dismissed.
import storage

live slot = storage.slot<Text?>("notice", none, shows_notice: false)
pub live text = @slot.value

// What the last look found, so that a dismissed notice doesn't come straight back.
var last_found: Text? = none

// `found` is what a look at the saved sheet found, which is none if it could be read.
pub fn report(found: Text?) {
  if found is not none and found != @last_found { @slot.set(found) }
  @last_found = found
}

pub fn dismiss() { @slot.set(none) }
