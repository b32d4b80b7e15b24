// The big picture, which is the one that's drawn on.
import ./aim { Grip }
import ./model { Model }
import ./paths { brush }
import ./pen
import ./point { Point }
import ./shape { Paint }
import ./stage

// The picture always shows this many centimeters above and below the top of the beam. It's far
// wider than any window, and is cut off evenly at both sides.
const headroom = 225.0
const footroom = 35.0
const width = 1600.0

fn point_of(event: PointerEvent) -> Point {
  scale = (headroom + footroom) / event.height
  Point((event.x - event.width / 2.0) * scale, headroom - event.y * scale)
}

pub view Easel() {
  live ink: Paint = if pen.grip is none { :chalk } else { :crayon }

  <div class="easel" class.gripping={pen.grip is not none}>
    <svg
      id="easel"
      viewBox="{-width / 2.0} {-headroom} {width} {headroom + footroom}"
      preserveAspectRatio="xMidYMid slice"
      role="img"
      aria-label="The easel"
      on.pointerdown={if event.button == 0 { pen.put_down(event.id, point_of(event)) }}
      on.pointermove={pen.move(event.id, point_of(event))}
      on.pointerup={pen.lift(event.id)}
      on.pointercancel={pen.lose(event.id)}
      on.pointerleave={pen.leave()}
    >
      <Beam/>
      if pen.shown is some(placed) and stage.position is some(position) {
        <Model study={placed.study} position={position}/>
      } else if pen.stroke is none {
        <Guide/>
      }
      if pen.stroke is some(stroke) {
        <path class="wet-ink" d={brush(stroke.points, 2.6)} fill={@ink.color}/>
      }
    </svg>
    <p class="hint">{hint(pen.grip)}</p>
  </div>
}

fn hint(grip: Grip?) -> Text {
  Grip { limb, hold } = grip else return "Sweep one curve up from the beam, and she takes the pose."
  if hold == :root {
    "Draw from here to direct her {limb.label}."
  } else {
    "Drag to direct her {limb.label}."
  }
}

// An empty easel shows the kind of stroke to make.
view Guide() {
  <path class="guide" d="M0,0 Q45,-105 -45,-178"/>
  <circle class="guide-start" r="3.5"/>
}

view Beam() {
  for x in [-110, 110] {
    <path class="trestle" d="M{x - 4},12h8l7,{footroom}h-6l-5,-26l-5,26h-6z"/>
  }
  <rect x={-width / 2.0} width={width} height="13" fill={Paint.beam.color}/>
  <rect class="underside" x={-width / 2.0} y="10" width={width} height="3"/>
}
