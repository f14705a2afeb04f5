import extra/panes { Pane, Panes }
import ./ui/editor { Editor }
import ./ui/in_force { InForce }
import ./ui/warning_list { WarningList }

const side_by_side = [
  Pane { label: "Editor", least: 420 },
  Pane { label: "Inspector", size: 400, least: 280 },
]

const stacked = [
  Pane { label: "Editor", least: 200 },
  Pane { label: "Inspector", size: 230, least: 48 },
]

const narrow = "(max-width: 760px)"

var is_narrow = Window.matches_media(narrow)

task follow_width {
  loop {
    await Window.wait_for(["resize"])
    @is_narrow = Window.matches_media(narrow)
  }
}

view Page() {
  <div class="app">
    <header class="bar">
      <h1><span class="mark" aria-hidden="true">"⊢"</span>"Scoped Symbols"</h1>
    </header>
    <main>
      <Panes
        key={@is_narrow}
        panes={if @is_narrow { stacked } else { side_by_side }}
        is_stacked={@is_narrow}
      >
        view pane(index) {
          if index == 0 { <div class="column"><Editor/><WarningList/></div> } else { <Inspector/> }
        }
      </Panes>
    </main>
  </div>
}

view Inspector() {
  <aside class="column"><div class="inspected"><InForce/></div></aside>
}
