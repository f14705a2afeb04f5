import extra/panes { Pane, Panes }
import widgets/dialog
import widgets/toasts
import widgets/tooltips
import ./desk
import ./keys
import ./ui/editor { Editor }
import ./ui/inspector { Inspector }
import ./ui/rename_dialog { RenameDialog }
import ./ui/sign_bar { SignBar }
import ./ui/top_bar { TopBar }
import ./ui/warning_list { WarningList }

const side_by_side = [
  Pane { label: "Editor", least: 420 },
  Pane { label: "Inspector", size: 400, least: 280 },
]

const stacked = [
  Pane { label: "Editor", least: 200 },
  Pane { label: "Inspector", size: 230, least: 48 },
]

const narrow = "(max-width: 760px)"

var is_narrow = Window.matches_media(narrow)

task follow_width {
  loop {
    await Window.wait_for(["resize"])
    @is_narrow = Window.matches_media(narrow)
  }
}

view Page() {
  <div class="app" on.keydown={keys.press(event)}>
    <TopBar/>
    <main>
      <Panes
        key={@is_narrow}
        panes={if @is_narrow { stacked } else { side_by_side }}
        is_stacked={@is_narrow}
      >
        view pane(index) {
          if index == 0 {
            <div class="column"><SignBar/><Editor/><WarningList/></div>
          } else {
            <Inspector is_narrow={@is_narrow}/>
          }
        }
      </Panes>
    </main>
    if desk.renaming is some(id) { <RenameDialog id={id}/> }
    <dialog.ConfirmDialog/>
    <toasts.ToastList/>
    <tooltips.Tooltips/>
  </div>
}
