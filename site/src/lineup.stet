// The reference sheet as it's drawn: every pose, side by side on one beam.
import icons { Icon }
import extra/sortable { Sortable }
import ./bones
import ./book
import ./captions
import ./clearing
import ./drawing { Gymnast, Shapes, Shares }
import ./export { sheet_as_svg }
import ./frame { beam_depth, frame_of, headroom, label_size }
import ./marks
import ./shares { shares }
import ./sheet { Entry }
import ./weight { weigh }

pub view Lineup() {
  // A laptop may have both a mouse and a touch screen, so no media query can tell this. Only a
  // mouse that moves ends it, since the browser may say that one has come over in mid-tap.
  var is_touched = false

  <section
    class="lineup"
    class.touched={@is_touched}
    aria-labelledby="lineup-title"
    tabindex="-1"
    on.pointerover={if event.touch or event.pen { @is_touched = true }}
    on.pointermove={@is_touched = event.touch or event.pen}
  >
    <header>
      <h2 id="lineup-title">"Reference sheet"</h2>
      <p class="tally">{captions.tally(book.sheet)}</p>
      <Actions/>
    </header>
    if book.sheet.entries.is_empty() {
      <p class="bare">"The poses that you draw will line up here."</p>
    } else {
      <Sortable
        class="poses"
        items={book.sheet.entries}
        id={entry => entry.id}
        name={entry => name_of(entry)}
        label="Poses"
        flow={:across}
        on.move={book.move(value.id, value.to.index)}
      >
        view row(entry) { <Thumbnail entry={entry}/> }
      </Sortable>
    }
  </section>
}

view Actions() {
  live is_empty = book.sheet.entries.is_empty()

  <div class="actions">
    <button class="ghost small" disabled={@is_empty} on.click={clearing.ask()}>
      <Icon name={icons.eraser}/>"Clear"
    </button>
    <button class="ghost small" disabled={@is_empty} on.click={Window.print()}>
      <Icon name={icons.printer}/>"Print"
    </button>
    <button class="ghost small" disabled={@is_empty} on.click={download()}>
      <Icon name={icons.download}/>"Save SVG"
    </button>
    <button class="primary small" on.click={start_pose()}>
      <Icon name={icons.plus}/>"New pose"
    </button>
  </div>
}

fn download() {
  picture = sheet_as_svg(book.sheet, bones.are_shown)
  Files.download(Files.from_bytes("reference-sheet.svg", "image/svg+xml", picture))
}

// On a phone, or under a long sheet, the easel may be out of sight.
fn start_pose() {
  book.deselect()
  Window.scroll_into_view("easel")
}

fn open_pose(id: Int) {
  book.select(id)
  Window.scroll_into_view("easel")
}

fn name_of(entry: Entry) -> Text { captions.title(entry.study.pose) }

view Thumbnail(entry: Entry) {
  live study = entry.study
  live frame = frame_of(@study)
  live weighing = weigh(@study.pose)
  live number = (book.sheet.position(entry.id) else 0) + 1

  <button
    class="plain pose"
    aria-label="Edit pose {@number}"
    aria-pressed={book.sheet.open_id() == entry.id}
    on.click={open_pose(entry.id)}
  >
    <svg
      viewBox="{@frame.left} {-headroom} {@frame.width} {headroom + beam_depth}"
      aria-hidden="true"
    >
      <Gymnast pose={@study.pose} weighing={@weighing}/>
      <Shapes shapes={marks.for_sheet(@study)}/>
      <Shares borne={shares(@study.pose)} size={label_size} depth={beam_depth}/>
    </svg>
  </button>
  <p class="caption">
    "{@number}. {name_of(entry)} "
    <b class.unsteady={not @weighing.is_balanced()}>{captions.verdict(@weighing)}</b>
  </p>
  <button
    class="ghost icon small remove"
    aria-label="Remove pose {@number}"
    on.click={book.remove(entry.id)}
  >
    <Icon name={icons.x}/>
  </button>
}
