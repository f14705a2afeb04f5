import icons { Icon }
import ../desk
import ../rules/analysis { Analysis }
import ./symbols { Symbol, SymbolList }

fn lifetime(current: Analysis, id: Int) -> Text {
  (first, last) = current.lines_in_force(id)
  if first == last { "in force on line {first}" } else { "in force on lines {first}–{last}" }
}

// All about the selected symbol or assumption.
pub view SymbolCard(id: Int) {
  binding = desk.current.scopes.bindings.get(id) else return
  is_symbol = binding.role != :assumed
  (origins, products) = (desk.current.origins_of(id), desk.current.products_of(id))

  <section class="symbol-card" aria-label="Selection">
    <div class="portrait">
      if is_symbol { <Symbol id={id}/> } else { "◇" }
    </div>
    <div class="story">
      <button
        class="plain quote"
        data-tip="Go to its introduction"
        on.click={desk.go_to(binding.at.start)}
      >
        {desk.current.quote(binding.phrase)}
      </button>
      <div class="facts">
        "{binding.role_label()} · {lifetime(desk.current, id)}"
        if is_symbol {
          " · {desk.current.uses_of(id).size.with_noun("use", "uses")}"
        }
      </div>
      if not origins.is_empty() {
        <div class="facts">"depends on " <SymbolList ids={origins}/></div>
      }
      if not products.is_empty() {
        <div class="facts">"goes into " <SymbolList ids={products}/></div>
      }
    </div>
    if is_symbol {
      <button
        class="small"
        data-tip="Rename this symbol"
        data-tip-keys="F2"
        on.click={desk.start_renaming()}
      >
        <Icon name={icons.pencil}/>"Rename"
      </button>
    }
  </section>
}
