// The gymnast on the easel, who moves into each pose and flails if she can't hold it.
import ./drawing { Gymnast, Shapes }
import ./gesture { Placed }
import ./marks
import ./motion { approach, eased, flailing, standing }
import ./paths { circle, polyline }
import ./pen
import ./skeleton { Skeleton }
import ./weight { weigh }

// In this many milliseconds, she gets about two thirds of the way to a new pose.
const easing_time = 65.0

fn wants_stillness() -> Bool { Window.matches_media("(prefers-reduced-motion: reduce)") }

pub view Model(placed: Placed) {
  var pose = standing(placed.study.pose.stance, placed.study.pose.facing)
  var x = placed.x
  var seconds: F64? = none

  live weighing = weigh(placed.study.pose)
  live drawn = if not @weighing.is_balanced() and @seconds is some(seconds) {
    flailing(@pose, placed.study.free_limbs(), seconds)
  } else {
    @pose
  }

  live skeleton = Skeleton(@drawn)
  live strokes = marks.strokes(placed.study)
  live balance = marks.balance(@pose, 4.5)

  task move_into_pose {
    run while @pose != placed.study.pose or @x != placed.x

    var last_frame = await Window.next_frame()
    loop {
      now = await Window.next_frame()
      share = if wants_stillness() { 1.0 } else { 1.0 - ((last_frame - now) / easing_time).exp() }
      last_frame = now
      @pose = eased(@pose, placed.study.pose, share)
      @x = approach(@x, placed.x, share)
    }
  }

  task flail {
    run while not @weighing.is_balanced()

    while not wants_stillness() { @seconds = (await Window.next_frame()) / 1000.0 }
  }

  <g class="model" transform="translate({@x.to_fixed(2)})">
    if pen.grip is some(grip) {
      <path class="halo" d={polyline(@skeleton.chain(grip.limb))}/>
    }
    <Gymnast pose={@drawn} weighing={@weighing}/>
    // The ink under the pen stands in for these while a stroke is being drawn.
    <Shapes shapes={@strokes} opacity={if pen.stroke is none { 1.0 } else { 0.25 }}/>
    <Shapes shapes={@balance}/>
    <path class="handles" d={circle(@skeleton.shoulders(), 2.2) + circle(@skeleton.hips, 2.2)}/>
  </g>
}
