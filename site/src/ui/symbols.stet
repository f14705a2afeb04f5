import ../desk
import ./colors { hue_of }

// A symbol's name, in its own color.
pub view Symbol(id: Int) {
  binding = desk.current.scopes.bindings.get(id) else return

  <span class="symbol" style.--hue={hue_of(id)}>{binding.name}</span>
}

pub view SymbolList(ids: [Int]) {
  for i, id in ids key id {
    if i > 0 { ", " }
    <Symbol id={id}/>
  }
}
