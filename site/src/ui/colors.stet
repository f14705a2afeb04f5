import ../desk
import ../rules/scopes { Binding }

// Neighbors differ a lot, and none is the red of a warning.
const lasting_hues = [255, 150, 315, 65, 205, 345, 285]
const dummy_hue = 110

fn assign_hues(bindings: [Binding]) -> List<Int> {
  var hues = List<Int>(), used = 0
  for binding in bindings {
    if binding.role is :bound | :assumed {
      hues.push(dummy_hue)
    } else {
      hues.push(lasting_hues[used % lasting_hues.size])
      used += 1
    }
  }

  hues
}

live assigned = assign_hues(desk.current.scopes.bindings)

// A symbol has the same hue wherever it's shown.
pub fn hue_of(id: Int) -> Int { @assigned.get(id) else dummy_hue }
