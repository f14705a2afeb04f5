import extra/panes { Pane, Panes }
import widgets/dialog
import widgets/shortcuts { Command }
import widgets/toasts
import widgets/tooltips
import ./desk
import ./ui/editor { Editor }
import ./ui/inspector { Inspector }
import ./ui/rename_dialog { RenameDialog }
import ./ui/top_bar { TopBar }
import ./ui/warning_list { WarningList }

const side_by_side = [
  Pane { label: "Editor", least: 420 },
  Pane { label: "Inspector", size: 400, least: 280 },
]

const stacked = [
  Pane { label: "Editor", least: 200 },
  Pane { label: "Inspector", size: 230, least: 48 },
]

const narrow = "(max-width: 760px)"

var is_narrow = Window.matches_media(narrow)

task follow_width {
  loop {
    await Window.wait_for(["resize"])
    @is_narrow = Window.matches_media(narrow)
  }
}

type Shortcut = rename | undo | redo

const commands = [
  Command { id: Shortcut.rename, label: "Rename the symbol at the cursor", keys: "f2" },
  Command { id: Shortcut.undo, label: "Undo", keys: "mod+z" },
  Command { id: Shortcut.redo, label: "Redo", keys: "mod+shift+z" },
]

// A Listener would leave undo to the textarea, whose own history knows nothing of renames.
fn press(event: KeyEvent) {
  keys = shortcuts.keys_of(event) else return
  command = commands.first_where(it => it.keys == keys) else return
  event.prevent_default()
  match command.id {
    :rename => desk.start_renaming()
    :undo => desk.step_back()
    :redo => desk.step_forward()
  }
}

view Page() {
  <div class="app" on.keydown={press(event)}>
    <TopBar/>
    <main>
      <Panes
        key={@is_narrow}
        panes={if @is_narrow { stacked } else { side_by_side }}
        is_stacked={@is_narrow}
      >
        view pane(index) {
          if index == 0 {
            <div class="column"><Editor/><WarningList/></div>
          } else {
            <Inspector is_narrow={@is_narrow}/>
          }
        }
      </Panes>
    </main>
    if desk.renaming is some(id) { <RenameDialog id={id}/> }
    <dialog.ConfirmDialog/>
    <toasts.ToastList/>
    <tooltips.Tooltips/>
  </div>
}
