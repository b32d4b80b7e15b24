import ./shape { Shape }

// The fill covers the inner half of the stroke, so the bones of one limb share one outline.
pub view Shapes(shapes: List<Shape>, ...g) {
  <g paint-order="stroke" stroke-linejoin="round" stroke-linecap="round" ...>
    for at, shape in shapes key at {
      <path
        class={shape.name}
        d={shape.path}
        fill={shape.fill.color}
        stroke={shape.stroke.color}
        stroke-width={shape.width}
      />
    }
  </g>
}
