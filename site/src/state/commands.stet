// The keyboard's shortcuts.
import widgets/shortcuts { Command }
import ./document
import ./drag
import ./platform
import ./tools { Tool }

pub type Action = undo | redo | remove | escape | take_up(Tool)

pub const commands: List<Command<Action>> = [
  Command { id: :take_up(:move), label: "Move things", keys: "m" },
  Command { id: :take_up(:edge), label: "Draw the edge", keys: "e" },
  Command { id: :take_up(:pillar), label: "Add pillars", keys: "p" },
  Command { id: :take_up(:barrier), label: "Add barriers", keys: "b" },
  Command { id: :take_up(:exit), label: "Add exits", keys: "x" },
  Command { id: :remove, label: "Remove what's selected", keys: "delete" },
  Command { id: :remove, label: "Remove it, with the other key", keys: "backspace" },
  Command { id: :escape, label: "Call off a drag, or put the tool down", keys: "escape" },
  Command { id: :undo, label: "Undo", keys: "mod+z" },
  Command { id: :redo, label: "Redo", keys: "mod+shift+z" },
]

var listener = shortcuts.Listener()

pub fn press(key: KeyEvent) {
  action = @listener.press(key, commands) else return
  if drag.call_off_for_a_shortcut() { return }

  match action {
    :undo => document.undo()
    :redo => document.redo()
    :remove => platform.remove_by_key()
    :escape => tools.take_up(:move)
    :take_up(tool) => tools.take_up(tool)
  }
}
