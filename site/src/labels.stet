// Lays out the shares of her weight in a row below the beam, each under its own support.
import ./shares { Share }

// `x` is the middle of the text, and `width` is the room that it may need, in centimeters.
pub data Label { text: Text, x: F64, width: F64 }

// `size` is the height of the type. If the two would overlap, they move apart equally.
pub fn share_labels(borne: [Share], size: F64) -> List<Label> {
  labels = borne.map(share => label(share, size)).sorted_by(each => each.x)
  [left, right] = labels else return []
  overlap = max((left.width + right.width) / 2.0 - (right.x - left.x), 0.0)
  [Label { ..left, x: left.x - overlap / 2.0 }, Label { ..right, x: right.x + overlap / 2.0 }]
}

// In a wide, bold face, a digit takes 0.7 of the type's size, and a percent sign takes 1. The rest
// is a margin.
fn label(share: Share, size: F64) -> Label {
  digits = "{share.percent}"
  Label {
    text: "{digits}%",
    x: share.contact.middle(),
    width: size * (0.7 * F64(digits.size) + 1.2),
  }
}
