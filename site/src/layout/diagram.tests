import ../half_typed { Keys, any_words }
import ../rules/analysis { analyze }

test "whatever is half typed, each symbol can be quoted and drawn" (keys: Keys) {
  found = analyze("Fix y. " + any_words(keys.first_items(30)))
  drawn = lay_out(found, section_at(found, 0))
  expect not drawn.arrows.any(arrow => arrow.path(drawn.height).contains("NaN"))
  for binding in found.scopes.bindings { _ = found.quote(binding.phrase) }
}
