// What the page answers about a text, for the tests that go from a whole proof to its warnings.
import ./rules/analysis { analyze }
import ./rules/constants { find_conflicts }
import ./rules/renaming
import ./rules/warnings { find_warnings }

pub fn messages(text: Str) -> List<Text> { find_warnings(analyze(text)).map(it => it.message) }

// Every warning, cut down to its chain if it has one.
pub fn chains(text: Str) -> List<Text> { messages(text).map(it => "{it.cut_text(": ").1 else it}") }

// The chain of each broken promise, as "C M n". Unlike `chains`, this leaves out other warnings,
// and has one that's found twice there twice.
pub fn conflicts(text: Str) -> List<Text> {
  found = analyze(text)
  find_conflicts(found).map(conflict => conflict.chain.map(id => found.binding(id).name).join(" "))
}

// Each place that's warned of, as its line and its words, and the chain that the warning ends with.
pub fn warned_places(text: Str) -> List<Text> {
  found = analyze(text)
  find_warnings(found).flat_map(warning => {
    chain = warning.message.cut_text(": ").1 else warning.message
    warning.places.map(at => "{found.line_of(at.start)} {found.quote(at)}: {chain}")
  })
}

// The line of each warning's first place.
pub fn warned_lines(text: Str) -> List<Int> {
  found = analyze(text)
  find_warnings(found).map(it => found.line_of(it.places[0].start))
}

// The symbols that are used where they aren't in force.
pub fn strays(text: Str) -> Text {
  analyze(text).uses.filter(use => use.meaning is none).map(use => use.mention.name).join(" ")
}

// Renames the first symbol called `from`, or the first on that `line`. It gives the new text, or
// the reason for refusing.
pub fn renamed(text: Str, from: Str, to: Str, line: Int? = none, is_joint: Bool = false) -> Text {
  before = analyze(text)
  id = before.scopes.bindings.find_where(
    it => it.name == from and (line is none or line == before.line_of(it.at.start))
  ) else panic("it's introduced")
  after = renaming.rename(before, id, to, is_joint) catch refusal {
    return refusal.explain(before, id)
  }

  after.text
}
