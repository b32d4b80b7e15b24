// Sweep a line of action, and a gymnast takes that pose on a balance beam.
import icons { Icon }
import widgets/dialog
import widgets/shortcuts { Command }
import widgets/toasts
import widgets/tooltips
import ./book
import ./drawing { BeamClip }
import ./easel { Easel }
import ./lineup { Lineup }
import ./notice { Notice }
import ./panel { Panel }
import ./pen

// No handler, action or task clears the sheet without a yes.
claim before book.clear { dialog.confirm returned true }

type Action = undo | redo | drop_stroke

// As a constant, this would stop the claim above from being proved.
fn commands() -> List<Command<Action>> {
  [
    Command { id: Action.undo, label: "Undo", keys: "mod+z" },
    Command { id: Action.redo, label: "Redo", keys: "mod+shift+z" },
    Command { id: Action.drop_stroke, label: "Abandon the stroke", keys: "escape" },
  ]
}

fn run(chosen: Action) {
  match chosen {
    :undo => book.step_back()
    :redo => book.step_forward()
    :drop_stroke => pen.cancel()
  }
}

view Page() {
  var listener = shortcuts.Listener()

  <main class="light" on.keydown={if @listener.press(event, commands()) is some(id) { run(id) }}>
    <header>
      <h1>"One Stroke, " <em>"One Gymnast"</em></h1>
      <button
        class="ghost icon"
        aria-label="Undo"
        data-tip="Undo"
        disabled={not book.can_undo}
        on.click={run(:undo)}
      >
        <Icon name={icons.undo_2}/>
      </button>
      <button
        class="ghost icon"
        aria-label="Redo"
        data-tip="Redo"
        disabled={not book.can_redo}
        on.click={run(:redo)}
      >
        <Icon name={icons.redo_2}/>
      </button>
    </header>
    <Notice/>
    <div class="studio"><Easel/><Panel/></div>
    <Lineup/>
    <BeamClip/>
    <dialog.ConfirmDialog/>
    <toasts.ToastList/>
    <tooltips.Tooltips/>
  </main>
}
