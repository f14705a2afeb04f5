import extra/panes { Pane, Panes }
import widgets/tabs
import ../desk
import ./dependence_map { DependenceMap }
import ./in_force { InForce }
import ./symbol_card { SymbolCard }

table Part   | label: Str {
  in_force   | "In force"
  dependence | "Dependence"
  selection  | "Symbol"
}

const both = [
  Pane { label: Part.in_force.label, least: 100 },
  Pane { label: Part.dependence.label, size: 260, collapses: true },
]

// A narrow screen has room for only one part at a time.
pub view Inspector(is_narrow: Bool) {
  var shown = Part.in_force

  <aside class="column">
    if is_narrow {
      <tabs.Tabs
        id="parts"
        aria-label="Inspector"
        items={Part.all}
        selected={@shown}
        on.select={@shown = value}
      >
        view label(part) { {part.label} }
      </tabs.Tabs>
      <tabs.Panel id="parts" class="parts"><PartView part={@shown}/></tabs.Panel>
    } else {
      <div class="parts">
        <Panes panes={both} is_stacked={true}>
          view pane(index) { <PartView part={Part.all[index]}/> }
        </Panes>
      </div>
      <PartView part={:selection}/>
    }
  </aside>
}

view PartView(part: Part) {
  match part {
    :in_force => <div class="inspected"><InForce/></div>
    :dependence => <DependenceMap/>
    :selection => <Selection/>
  }
}

view Selection() {
  <div class="selection">
    if desk.selected is some(id) {
      <SymbolCard id={id}/>
    } else {
      <p class="nothing">"Click a symbol to trace it or rename it."</p>
    }
  </div>
}
