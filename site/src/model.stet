// The gymnast on the easel, who flails if she can't hold her pose.
import ./drawing { Gymnast, Shapes, Shares }
import ./marks
import ./motion { Position, flailing }
import ./paths { circle, polyline }
import ./pen
import ./skeleton { Skeleton }
import ./stage { wants_stillness }
import ./study { Study }
import ./weight { weigh }

pub view Model(study: Study, position: Position) {
  var seconds: F64? = none

  live weighing = weigh(position.pose)

  // She doesn't fight for her balance on the way to a pose that has it.
  live is_fighting = not @weighing.is_balanced() and not study.is_balanced()
  live drawn = if @is_fighting and @seconds is some(seconds) {
    flailing(position.pose, study.leeway(), seconds)
  } else {
    position.pose
  }

  live skeleton = Skeleton(@drawn)
  live strokes = marks.strokes(study)
  live balance = marks.balance(position.pose, 4.5)

  task flail {
    run while @is_fighting

    while not wants_stillness() { @seconds = (await Window.next_frame()) / 1000.0 }
    @seconds = none
  }

  <g class="model" transform="translate({position.x.to_fixed(2)})">
    if pen.grip is some(grip) {
      <path class="halo" d={polyline(@skeleton.chain(grip.limb))}/>
    }
    <Gymnast pose={@drawn} weighing={@weighing}/>
    // The ink under the pen stands in for these while a stroke is being drawn.
    <Shapes shapes={@strokes} opacity={if pen.stroke is none { 1.0 } else { 0.25 }}/>
    <Shapes shapes={@balance}/>
    <Shares borne={stage.borne} size={9.5} depth={15.0}/>
    <path class="handles" d={circle(@skeleton.shoulders(), 2.2) + circle(@skeleton.hips, 2.2)}/>
  </g>
}
