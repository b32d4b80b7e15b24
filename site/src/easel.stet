// The big picture, which is the one that's drawn on.
import ./aim { Grip }
import ./drawing { Gymnast, Shapes }
import ./gesture { Placed }
import ./marks
import ./paths { brush, circle, polyline }
import ./pen
import ./point { Point }
import ./pose { Pose }
import ./shape { Paint }
import ./skeleton { Skeleton }

// The picture always shows these many centimeters above and below the top of the beam. It's far
// wider than any window, and is cut off evenly at both sides.
const headroom = 225.0
const footroom = 35.0
const width = 1600.0

fn point_of(event: PointerEvent) -> Point {
  scale = (headroom + footroom) / event.height
  Point((event.x - event.width / 2.0) * scale, headroom - event.y * scale)
}

pub view Easel() {
  live ink: Paint = if pen.grip is none { :chalk } else { :crayon }

  <div class="easel" class.gripping={pen.grip is not none}>
    <svg
      id="easel"
      viewBox="{-width / 2.0} {-headroom} {width} {headroom + footroom}"
      preserveAspectRatio="xMidYMid slice"
      role="img"
      aria-label="The easel"
      on.pointerdown={if event.button == 0 { pen.put_down(event.id, point_of(event)) }}
      on.pointermove={pen.move(event.id, point_of(event))}
      on.pointerup={pen.lift(event.id)}
      on.pointercancel={pen.lose(event.id)}
      on.pointerleave={pen.leave()}
    >
      <Beam/>
      if pen.shown is some(placed) { <Model placed={placed}/> }
      if pen.stroke is some(stroke) {
        <path class="wet-ink" d={brush(stroke.points, 2.6)} fill={@ink.color}/>
      }
    </svg>
    <p class="hint">{hint(pen.grip)}</p>
  </div>
}

fn hint(grip: Grip?) -> Text {
  Grip { limb, hold } = grip else return "Sweep one curve up from the beam, and she takes the pose."
  if hold == :root {
    "Draw from here to direct her {limb.label}."
  } else {
    "Drag to direct her {limb.label}."
  }
}

view Model(placed: Placed) {
  <g class="model" transform="translate({placed.x.to_fixed(2)})">
    if pen.grip is some(grip) {
      <path class="halo" d={polyline(Skeleton(placed.study.pose).chain(grip.limb))}/>
    }
    <Gymnast pose={placed.study.pose}/>
    <Shapes
      shapes={marks.strokes(placed.study)}
      opacity={if pen.stroke is none { 1.0 } else { 0.25 }}
    />
    <Handles pose={placed.study.pose}/>
    <Shapes shapes={marks.balance(placed.study.pose, 4.5)}/>
  </g>
}

// These show where a directing stroke can begin.
view Handles(pose: Pose) {
  skeleton = Skeleton(pose)

  <path class="handles" d={circle(skeleton.shoulders(), 2.2) + circle(skeleton.hips, 2.2)}/>
}

view Beam() {
  for x in [-110, 110] {
    <path class="trestle" d="M{x - 4},12h8l7,{footroom}h-6l-5,-26l-5,26h-6z"/>
  }
  <rect x={-width / 2.0} width={width} height="13" fill={Paint.beam.color}/>
  <rect class="underside" x={-width / 2.0} y="10" width={width} height="3"/>
}
