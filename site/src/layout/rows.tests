import ../half_typed { Keys, any_fragment, any_words }
import ../rules/analysis { analyze }

fn sheet_of(text: Str) -> Sheet {
  found = analyze(text)
  lay_out(found, warnings.find_warnings(found))
}

fn shown(text: Str) -> Text {
  sheet_of(text).rows.map(row => row.pieces.map(it => it.text).join("")).join("\n")
}

test "a lifeline stops with its case, and its lane is then used again" {
  sheet = sheet_of("Fix n.\nCase 1.\nPick k.\nDouble k.\n\nCase 2. Pick j.\n")
  expect sheet.rows.map(row => row.lifelines.map(it => "{it.name}{it.lane}").join(" "))
    == ["n0", "n0", "n0 k1", "n0 k1", "n0", "n0 j1", ""]
  expect sheet.rows.map(row => row.bands.size) == [0, 1, 1, 1, 0, 1, 0]
}

test "whatever is half typed, the rows show exactly its text" (keys: Keys, is_spaced: Bool) {
  text = any_words(keys, is_spaced)
  expect shown(text) == text
}

test "so they do of a half-typed formula, heading or list" (keys: Keys, kind: u8, is_spaced: Bool) {
  text = any_fragment(keys, kind, is_spaced)
  expect shown(text) == text
}

test "whatever is half typed, the warnings are in order, and just their places are underlined" (
  keys: Keys,
) {
  text = any_words(keys)
  found = warnings.find_warnings(analyze(text))
  firsts = found.map(warning => warning.places[0].start)
  expect firsts == firsts.sorted()

  places = found.flat_map(warning => warning.places)
  var start = 0
  for row in sheet_of(text).rows {
    for piece in row.pieces {
      for offset in start..start + piece.text.size {
        is_warned = piece.paint.ink != :aside and places.any(it => it.start <= offset < it.end)
        expect piece.paint.is_flagged == is_warned
      }

      start += piece.text.size
    }

    start += 1
  }
}
