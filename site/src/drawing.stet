import ./bones
import ./figure
import ./labels { share_labels }
import ./marks
import ./motion { rocking_angle }
import ./pose { Pose }
import ./weight { Weighing }
import ./shape { Paint, Shape }
import ./shares { Share }

// The fill covers the inner half of the stroke, so the bones of one limb share one outline.
pub view Shapes(shapes: List<Shape>, ...g) {
  <g paint-order="stroke" stroke-linejoin="round" stroke-linecap="round" ...>
    for at, shape in shapes key at {
      <path
        class={shape.name}
        d={shape.path}
        fill={shape.fill.color}
        stroke={shape.stroke.color}
        stroke-width={shape.width}
      />
    }
  </g>
}

// `depth` is how far the top of the type is below the top of the beam.
pub view Shares(borne: List<Share>, size: F64, depth: F64) {
  <g class="shares" font-size={size} fill={Paint.steady.color}>
    for at, label in share_labels(borne, size) key at {
      <text class="share" x={label.x} y={depth + 0.9 * size}>{label.text}</text>
    }
  </g>
}

// Every Gymnast uses this. It's drawn once, and never hidden, since a hidden clip doesn't cut.
pub view BeamClip() {
  <svg class="beam-clip" width="0" height="0" aria-hidden="true">
    <clipPath id="above-beam"><path d={marks.above_beam}/></clipPath>
  </svg>
}

// If the pose isn't balanced, she rocks on the edge of her support. A faint copy shows where she's
// going, which also works on paper and for people who have turned motion off.
pub view Gymnast(pose: Pose, weighing: Weighing) {
  live shapes = figure.shapes(pose)
  live reach = if weighing.is_balanced() { 0 } else { rocking_angle(pose, weighing) }

  if not weighing.is_balanced() {
    <g clip-path="url(#above-beam)">
      <Shapes
        class="echo"
        shapes={@shapes}
        opacity={marks.echo_opacity}
        transform={marks.echo_transform(weighing)}
      />
    </g>
  }
  <g
    class="gymnast"
    class.wobbling={not weighing.is_balanced()}
    class.leftward={weighing.overhang() < 0.0}
    style.transform-origin="{weighing.pivot()}px 0"
    style.--reach="{@reach}deg"
  >
    <Shapes shapes={@shapes} opacity={marks.flesh_opacity(bones.are_shown)}/>
    if bones.are_shown { <Shapes shapes={marks.bones(pose)}/> }
  </g>
}
