// The room that a pose takes up on the reference sheet, where they're all drawn to one scale.
import ./anatomy { Part }
import ./labels { share_labels }
import ./shares { shares }
import ./skeleton { Skeleton }
import ./study { Study }

// This is in centimeters, like the frame, and is enough for her tallest stretch.
pub const headroom = 205.0
pub const beam_depth = 11.0

// The sheet's pictures are small, so their shares are in large type.
pub const label_size = 19.0

pub data Frame { left: F64, width: F64 }

pub fn frame_of(study: Study) -> Frame {
  skeleton = Skeleton(study.pose)
  var left = -35.0, right = 35.0
  for point in Part.all.flat_map(part => skeleton.chain(part).list())
      + study.line.on_body().points {
    left = min(left, point.x)
    right = max(right, point.x)
  }

  // She needs more room if she's going to rock.
  padding = if study.is_balanced() { 22.0 } else { 36.0 }

  // Her shares mustn't run into a neighbor's.
  for label in share_labels(shares(study.pose), label_size) {
    left = min(left, label.x - label.width / 2.0 + padding)
    right = max(right, label.x + label.width / 2.0 - padding)
  }

  Frame { left: (left - padding).floor(), width: (right - left + 2.0 * padding).ceil() }
}
