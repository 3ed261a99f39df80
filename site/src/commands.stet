// What the keyboard can do.
import browser
import widgets/shortcuts { Command }
import ./rules/edits
import ./rules/geometry
import ./rules/plan { Kind }
import ./state/document
import ./state/editor
import ./state/pointer

pub type Action = undo | redo | cancel | delete | draw(Kind) | nudge(east: Int, south: Int)

const always: List<Command<Action>> = [
  Command { id: :draw(:building), label: "Draw a building", keys: "b" },
  Command { id: :draw(:paving), label: "Draw paving", keys: "p" },
  Command { id: :draw(:pond), label: "Draw a pond", keys: "w" },
  Command { id: :draw(:ditch), label: "Draw a new ditch", keys: "d" },
  Command { id: :draw(:fill), label: "Fill a ditch", keys: "f" },
  Command { id: :draw(:culvert), label: "Lay a culvert", keys: "c" },
  Command { id: :cancel, label: "Cancel a drag, a tool or the selection", keys: "escape" },
  Command { id: :delete, label: "Delete the shape, or take back a corner", keys: "backspace" },
  Command { id: :delete, label: "Delete the shape", keys: "delete" },
  Command { id: :undo, label: "Undo", keys: "mod+z" },
  Command { id: :redo, label: "Redo", keys: "mod+shift+z" },
]

const nudges: List<Command<Action>> = [
  Command { id: :nudge(-1, 0), label: "Move the shape 0.5 m west", keys: "left" },
  Command { id: :nudge(1, 0), label: "Move the shape 0.5 m east", keys: "right" },
  Command { id: :nudge(0, -1), label: "Move the shape 0.5 m north", keys: "up" },
  Command { id: :nudge(0, 1), label: "Move the shape 0.5 m south", keys: "down" },
]

pub const all = always + nudges

pub live available = if editor.selected is none { always } else { all }

// Any command ends a drag first, so that letting go afterward can't undo what the command did.
pub fn run(action: Action) {
  // A menu keeps the arrows and the letters to itself, but lets Backspace and Delete through.
  if action == :delete and browser.document.query_selector("[role=menu]") is not none { return }

  was_dragging = pointer.let_go()
  match action {
    :undo => if editor.sketch.is_empty() { document.step_back() } else { editor.delete() }
    :redo => document.step_forward()
    :cancel => if not was_dragging { editor.choose_tool(none) }
    :delete => editor.delete()
    :draw(kind) => {
      editor.choose_tool(kind)
      Window.focus("map")
    }
    :nudge(east, south) => if editor.selected is some(shape) {
      editor.change(edits.moved(shape, east * geometry.meter / 2, south * geometry.meter / 2))
    }
  }
}
