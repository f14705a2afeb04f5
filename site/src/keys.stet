import widgets/shortcuts { Command }
import ./desk

pub type Shortcut = rename | undo | redo

pub const commands = [
  Command { id: Shortcut.rename, label: "Rename the symbol at the cursor", keys: "f2" },
  Command { id: Shortcut.undo, label: "Undo", keys: "mod+z" },
  Command { id: Shortcut.redo, label: "Redo", keys: "mod+shift+z" },
]

// A Listener would leave undo to the textarea, whose own history knows nothing of renames.
pub fn press(event: KeyEvent) {
  keys = shortcuts.keys_of(event) else return
  command = commands.first_where(it => it.keys == keys) else return
  event.prevent_default()
  match command.id {
    :rename => desk.start_renaming()
    :undo => desk.step_back()
    :redo => desk.step_forward()
  }
}
