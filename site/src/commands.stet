// The keyboard shortcuts.
import page
import widgets/shortcuts { Command, Listener }
import widgets/toasts
import ./canvas/dragging
import ./rules/editing
import ./state/design
import ./state/selection

type Action = undo | redo | delete | escape

const commands: List<Command<Action>> = [
  Command { id: :undo, label: "Undo", keys: "mod+z" },
  Command { id: :redo, label: "Redo", keys: "mod+shift+z" },
  Command { id: :delete, label: "Delete the selected card", keys: "delete" },
  Command { id: :delete, label: "Delete the selected card", keys: "backspace" },
  Command { id: :escape, label: "Cancel or close", keys: "escape" },
]

var listener = Listener()

pub fn press(key: KeyEvent) {
  chosen = @listener.press(key, commands) else return
  match chosen {
    :undo => design.step_back()
    :redo => design.step_forward()
    :delete => if is_working_on_the_canvas() { delete_selected_card() }
    :escape if dragging.is_dragging => dragging.cancel()
    :escape if selection.card is not none => selection.select_card(none)
    :escape => selection.close_inbox()
  }
}

// The widgets keep their own state, so this asks what's drawn, which covers any menu or question.
fn is_working_on_the_canvas() -> Bool {
  page.exists("#canvas") and not page.exists("[role=menu], dialog")
}

fn delete_selected_card() {
  card = copy selection.card else return
  if design.change(it => editing.remove(edit it, card.id)) {
    toasts.show("Deleted “{card.step.title()}”. Undo brings it back.")
  }
}
