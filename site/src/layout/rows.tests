import ../rules/analysis { analyze }
import ../rules/renaming
import ./diagram

fn sheet_of(text: Str) -> Sheet {
  found = analyze(text)
  lay_out(found, warnings.find_warnings(found))
}

test "a lifeline stops with its case, and its lane is then used again" {
  sheet = sheet_of("Fix n.\nCase 1.\nPick k.\nDouble k.\n\nCase 2. Pick j.\n")
  expect sheet.rows.map(row => row.lifelines.map(it => "{it.name}{it.lane}").join(" "))
    == ["n0", "n0", "n0 k1", "n0 k1", "n0", "n0 j1", ""]
  expect sheet.rows.map(row => row.bands.size) == [0, 1, 1, 1, 0, 1, 0]
}

const vocabulary = """
  Let|Choose|Set|Write|Suppose|If|Case|Case 1|Theorem.|Claim:|Proof.|∎|This ends the case|Conversely|
  a contradiction|for all|for some|there is|where|such that|with|and|since|is|be|a|the|that|so|as|
  independent of|depends only on|depends on|absolute constant|induction hypothesis|has|(H)|x|y|x_|f(|ε|
  aₙ|1|=|∈|→|↦|∑_|∫|dx|(|)|\{|}|,|:|;|.|...|$|\n|#|\\bar|\\hat\{x|\\vec\{y_x}|\\bar\{y}|x_0|<|
  x_\{k+1}|\\label\{|\\item[|]|\\paragraph\{|\\\\
  """.split_text("|")
  .map(word => if word == "\n" { "\n\n" } else { "{word.trim()}" })

type Picks = List<u8> where it.size <= 200

test "whatever is half typed, the rows show exactly its text" (picks: Picks, is_spaced: Bool) {
  text =
    picks.map(pick => vocabulary[pick % vocabulary.size]).join(if is_spaced { " " } else { "" })
  expect sheet_of(text).rows.map(row => row.pieces.map(it => it.text).join("")).join("\n") == text
}

test "whatever is half typed, the warnings are in order, and just their places are underlined" (
  picks: Picks,
) {
  text = picks.map(pick => vocabulary[pick % vocabulary.size]).join(" ")
  found = warnings.find_warnings(analyze(text))
  firsts = found.map(warning => warning.places[0].start)
  expect firsts == firsts.sorted()

  places = found.flat_map(warning => warning.places)
  var start = 0
  for row in sheet_of(text).rows {
    for piece in row.pieces {
      for offset in start..start + piece.text.size {
        is_warned = piece.paint.ink != :aside and places.any(it => it.start <= offset < it.end)
        expect piece.paint.is_flagged == is_warned
      }

      start += piece.text.size
    }

    start += 1
  }
}

// These come together too seldom among the other words.
const fragments: List<List<Text>> = [
  `$ \int \max \sum \frac _ ^ { } \{ ( ) [ | ∣ d d dx x y / + , : < ² \mathbf and`.words()
    .list()
    .map(it => "{it}"),
  "Case|Proof|of|Theorem|Claim|1|III|I|a|(v)|(|)|1)|•|-|:|.|.|∎|\n|and|This completes|Step|\\begin\{proof}|[|]|\\label\{k}|\\ref\{k}|%|Fix x".split_text(
    "|"
  ).map(it => "{it}"),
  "There are|Choose|Let|absolute|constants|be|x|y|x > y|1|<|,|and|(|)|...|a|for|independent of x|.".split_text(
    "|"
  ).map(it => "{it}"),
]

test "a half-typed formula, heading or list can be drawn and renamed" (
  picks: Picks,
  kind: u8,
  is_spaced: Bool,
) {
  words = fragments[kind % fragments.size]
  text = "Fix d. " + picks.first_items(40)
    .map(pick => words[pick % words.size])
    .join(if is_spaced { " " } else { "" })
  expect sheet_of(text).rows.map(row => row.pieces.map(it => it.text).join("")).join("\n") == text
  renamed = renaming.rename(analyze(text), 0, "w") catch _ { return }
  expect renamed.binding(0).name == "w"
}

test "whatever is half typed, each symbol can be quoted, drawn and renamed" (picks: Picks) {
  found = analyze(
    "Fix y. " + picks.first_items(30).map(pick => vocabulary[pick % vocabulary.size]).join(" ")
  )
  drawn = diagram.lay_out(found, diagram.section_at(found, 0))
  expect not drawn.arrows.any(arrow => arrow.path(drawn.height).contains("NaN"))
  for id, binding in found.scopes.bindings {
    _ = found.quote(binding.phrase)
    if binding.role == :assumed { continue }
    renamed = renaming.rename(found, id, "w") catch _ { continue }
    expect renamed.binding(id).name == "w"
  }
}
