// What the page answers about a text, for the tests that go from a whole proof to its warnings.
import ./rules/analysis { analyze }
import ./rules/renaming
import ./rules/warnings { find_warnings }

pub fn messages(text: Str) -> List<Text> { find_warnings(analyze(text)).map(it => it.message) }

// Every warning, cut down to its chain if it has one.
pub fn chains(text: Str) -> List<Text> { messages(text).map(it => "{it.cut_text(": ").1 else it}") }

// The line of each warning's first place.
pub fn warned_lines(text: Str) -> List<Int> {
  found = analyze(text)
  find_warnings(found).map(it => found.line_of(it.places[0].start))
}

// Renames the first symbol called `from`, and gives the new text or the reason for refusing.
pub fn renamed(text: Str, from: Str, to: Str) -> Text {
  before = analyze(text)
  id = before.scopes.bindings.find_where(it => it.name == from) else panic("it's introduced")
  after = renaming.rename(before, id, to) catch refusal { return refusal.explain(before, id) }
  after.text
}
