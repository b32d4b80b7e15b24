// How far she has got toward the pose on the easel. The picture and the panel both judge her
// balance from here, so they agree while she moves.
import ./motion { Position, approach, eased, keeps_both_down, standing }
import ./pen
import ./shares { Share, shares }

// In this many milliseconds, she gets about two thirds of the way to a new pose.
const easing_time = 65.0

var reached: Position? = none

live goal = pen.shown.map(placed => Position { pose: placed.study.pose, x: placed.x })

// It's none while the easel is empty.
pub live position = @goal.map(it => @reached else entrance(it))
pub live is_moving = @reached != @goal

// A foot that only brushes the beam, on her way to a pose that has no shares, doesn't get one.
live goal_has_shares = @goal is some(it) and not shares(it.pose).is_empty()

pub live borne: List<Share> = if @goal_has_shares and @position is some(it) {
  shares(it.pose)
} else {
  []
}

fn entrance(to: Position) -> Position {
  Position { ..to, pose: standing(to.pose.stance, to.pose.facing) }
}

pub fn wants_stillness() -> Bool { Window.matches_media("(prefers-reduced-motion: reduce)") }

task move_into_pose {
  run while @is_moving

  var last_frame = await Window.next_frame()
  loop {
    now = await Window.next_frame()
    share = if wants_stillness() { 1.0 } else { 1.0 - ((last_frame - now) / easing_time).exp() }
    last_frame = now
    @reached = advanced(share)
  }
}

fn advanced(share: F64) -> Position? {
  (from, to) = (try @position, try @goal)

  // If a slide begins while her second support is still coming down, it lands at once.
  if pen.is_sliding and not keeps_both_down(from.pose, to.pose) { return to }
  Position { pose: eased(from.pose, to.pose, share), x: approach(from.x, to.x, share) }
}
