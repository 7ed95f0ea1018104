// Keyboard shortcuts, with which a sequence can be drawn without a pointer.
import icons { Icon }
import widgets/dialog
import widgets/shortcuts { Command }
import ./desk
import ./pen
import ./plan
import ./point { Point }

type Deed = add | remove | select(Int) | nudge(F64) | nudge_start(F64) | let_go | undo | redo

const commands: List<Command<Deed>> = [
  Command { id: :add, label: "Add a lobe, by the chosen turn", keys: "a" },
  Command { id: :remove, label: "Remove the selected step", keys: "delete" },
  Command { id: :select(-1), label: "Select the previous step", keys: "p" },
  Command { id: :select(1), label: "Select the next step", keys: "n" },
  Command { id: :nudge(180.0), label: "Move its end left", keys: "shift+left" },
  Command { id: :nudge(0.0), label: "Move its end right", keys: "shift+right" },
  Command { id: :nudge(-90.0), label: "Move its end up", keys: "shift+up" },
  Command { id: :nudge(90.0), label: "Move its end down", keys: "shift+down" },
  Command { id: :nudge_start(180.0), label: "Move the start left", keys: "alt+shift+left" },
  Command { id: :nudge_start(0.0), label: "Move the start right", keys: "alt+shift+right" },
  Command { id: :nudge_start(-90.0), label: "Move the start up", keys: "alt+shift+up" },
  Command { id: :nudge_start(90.0), label: "Move the start down", keys: "alt+shift+down" },
  Command { id: :let_go, label: "Cancel a drag", keys: "escape" },
  Command { id: :undo, label: "Undo", keys: "mod+z" },
  Command { id: :redo, label: "Redo", keys: "mod+shift+z" },
]

var listener = shortcuts.Listener()

pub fn press(event: KeyEvent) {
  // Unlike a dialog, a menu passes on the keys that it doesn't use.
  if Window.find(`[role^="menu"]`, "role").any(((_, has_focus)) => has_focus) { return }

  // A text field has no Undo of its own, so the page's works there too.
  is_for_field =
    event.in_text_field and shortcuts.keys_of(event) is not some("mod+z" | "mod+shift+z")
  deed = @listener.press(KeyEvent { ..event, in_text_field: is_for_field }, commands) else return
  match deed {
    :add => pen.add_ahead()
    :remove => pen.remove_selected()
    :select(offset) => if pen.selected is some(index) { pen.select(index + offset) }
    :nudge(angle) => if pen.selected is some(index) {
      pen.nudge(index + 1, half_meter_toward(angle))
    }
    :nudge_start(angle) => pen.nudge(0, half_meter_toward(angle))
    :let_go => pen.let_go()
    :undo => desk.undo_change()
    :redo => desk.redo_change()
  }
}

// For a part of the page where she writes, so that a letter or Delete is never meant as a shortcut.
pub fn hold_back_typing(event: KeyEvent) {
  is_typing = event.key.char_count() == 1 or event.key is "Delete" | "Backspace"
  if is_typing and not (event.ctrl or event.meta) { event.stop_propagation() }
}

// The angle is on the screen, where the rink may stand on its end.
fn half_meter_toward(angle: F64) -> Point {
  Point.toward(angle - plan.stage.camera.angle).times(5.0)
}

pub view KeysButton() {
  var is_open = false

  <button class="ghost wide-only" on.click={@is_open = true}>
    <Icon name={icons.keyboard}/>"Keys"
  </button>
  if @is_open {
    <dialog.Dialog aria-label="Keyboard shortcuts" on.close={@is_open = false}>
      <h2>"Keyboard shortcuts"</h2>
      <shortcuts.Sheet commands={commands}/>
      <footer><button on.click={@is_open = false}>"Close"</button></footer>
    </dialog.Dialog>
  }
}
