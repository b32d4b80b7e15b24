// The big picture, which is the one that's drawn on.
import ./drawing { Gymnast, Shapes }
import ./gesture { Placed }
import ./marks
import ./paths { brush }
import ./pen
import ./point { Point }
import ./shape { Paint }

// The picture always shows these many centimeters above and below the top of the beam. It's far
// wider than any window, and is cut off evenly at both sides.
const headroom = 225.0
const footroom = 35.0
const width = 1600.0

fn point_of(event: PointerEvent) -> Point {
  scale = (headroom + footroom) / event.height
  Point((event.x - event.width / 2.0) * scale, headroom - event.y * scale)
}

pub view Easel() {
  <div class="easel">
    <svg
      id="easel"
      viewBox="{-width / 2.0} {-headroom} {width} {headroom + footroom}"
      preserveAspectRatio="xMidYMid slice"
      role="img"
      aria-label="The easel"
      on.pointerdown={if event.button == 0 { pen.put_down(event.id, point_of(event)) }}
      on.pointermove={pen.move(event.id, point_of(event))}
      on.pointerup={pen.lift(event.id)}
      on.pointercancel={pen.lose(event.id)}
    >
      <Beam/>
      if pen.shown is some(placed) { <Model placed={placed}/> }
      if pen.stroke is some(stroke) {
        <path class="wet-ink" d={brush(stroke.points, 2.6)} fill={Paint.chalk.color}/>
      }
    </svg>
  </div>
}

view Model(placed: Placed) {
  <g class="model" transform="translate({placed.x.to_fixed(2)})">
    <Gymnast pose={placed.study.pose}/>
    <Shapes
      shapes={marks.strokes(placed.study)}
      opacity={if pen.stroke is none { 1.0 } else { 0.25 }}
    />
    <Shapes shapes={marks.balance(placed.study.pose)}/>
  </g>
}

view Beam() {
  for x in [-110, 110] {
    <path class="trestle" d="M{x - 4},12h8l7,{footroom}h-6l-5,-26l-5,26h-6z"/>
  }
  <rect x={-width / 2.0} width={width} height="13" fill={Paint.beam.color}/>
  <rect class="underside" x={-width / 2.0} y="10" width={width} height="3"/>
}
