// The keyboard shortcuts.
import widgets/shortcuts { Command, Listener }
import ./canvas/dragging
import ./rules/editing
import ./state/design
import ./state/selection

type Action = undo | redo | delete | escape

const commands: List<Command<Action>> = [
  Command { id: :undo, label: "Undo", keys: "mod+z" },
  Command { id: :redo, label: "Redo", keys: "mod+shift+z" },
  Command { id: :delete, label: "Delete the selected card", keys: "delete" },
  Command { id: :delete, label: "Delete the selected card", keys: "backspace" },
  Command { id: :escape, label: "Cancel or close", keys: "escape" },
]

var listener = Listener()

pub fn press(key: KeyEvent) {
  chosen = @listener.press(key, commands) else return
  match chosen {
    :undo => design.step_back()
    :redo => design.step_forward()
    :delete => if selection.card?.id is some(id) {
      design.change(it => editing.remove(edit it, id))
    }
    :escape if dragging.is_dragging => dragging.cancel()
    :escape if selection.card is not none => selection.select_card(none)
    :escape => selection.close_inbox()
  }
}
