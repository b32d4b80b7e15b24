// Writes the reference sheet as an SVG file that needs nothing from the page.
import markup
import ./captions
import ./figure
import ./frame { Frame, beam_depth, frame_of, headroom }
import ./labels { Label, share_labels }
import ./marks
import ./shape { Paint, Shape }
import ./shares { shares }
import ./sheet { Sheet }
import ./study { Study }
import ./weight { weigh }

const poses_per_beam = 5
const type_size = 8.0
const row_height: F64 = headroom + beam_depth + 42.0

pub fn sheet_as_svg(sheet: Sheet, shows_bones: Bool) -> Text {
  var poses = List<Html>(), x = 0.0, width = 0.0
  for at, entry in sheet.entries {
    if at % poses_per_beam == 0 { x = 0.0 }
    frame = frame_of(entry.study)
    picture = captioned(entry.study, at + 1, frame, shows_bones)
    poses.push(
      "<g transform='translate({x - frame.left} {beam_top(at / poses_per_beam)})'>{picture}</g>"
    )
    x += frame.width
    width = max(width, x)
  }

  rows = sheet.entries.size.ceil_div(poses_per_beam)
  beams = List.filled_by(rows, row => beam(row))
  file: Html = """
    <svg xmlns="http://www.w3.org/2000/svg" viewBox="0 0 {width} {F64(rows) * row_height}"
      paint-order="stroke" stroke-linejoin="round" stroke-linecap="round"
      font-family="Georgia, serif" font-size="{type_size}" text-anchor="middle">
    <clipPath id="above-beam"><path d="{marks.above_beam}"/></clipPath>
    <rect width="100%" height="100%" fill="{Paint.paper.color}"/>{beams}{poses}</svg>
    """
  file.text()
}

fn beam_top(row: Int) -> F64 { F64(row) * row_height + headroom + 8.0 }

fn beam(row: Int) -> Html {
  "<rect y='{beam_top(row)}' width='100%' height='{beam_depth}' fill='{Paint.beam.color}'/>"
}

fn captioned(study: Study, number: Int, frame: Frame, shows_bones: Bool) -> Html {
  weighing = weigh(study.pose)
  flesh = paths(figure.shapes(study.pose))
  echo: Html = if weighing.is_balanced() {
    ""
  } else {
    """
      <g clip-path="url(#above-beam)">
      <g opacity='{marks.echo_opacity}' transform='{marks.echo_transform(weighing)}'>{flesh}</g></g>
      """
  }

  bones: List<Shape> = if shows_bones { marks.bones(study.pose) } else { [] }
  labels = share_labels(shares(study.pose), type_size)
  caption = "{number}. {captions.title(study.pose)} · {captions.verdict(weighing)}"
  """
    {echo}<g opacity="{marks.flesh_opacity(shows_bones)}">{flesh}</g>
    {paths(bones + marks.for_sheet(study))}{labels.map(share)}
    <text x="{frame.left + frame.width / 2.0}" y="{beam_depth + 22.0}">{caption}</text>
    """
}

fn share(label: Label) -> Html {
  """
    <text class="share" x="{label.x}" y="{beam_depth + 9.0}" fill="{Paint.steady.color}"
      font-weight="bold">{label.text}</text>
    """
}

fn paths(shapes: [Shape]) -> List<Html> { shapes.map(path) }

fn path(shape: Shape) -> Html {
  """
    <path class="{shape.name}" fill="{shape.fill.color}" stroke="{shape.stroke.color}"
      stroke-width="{shape.width}" d="{shape.path}"/>
    """
}
