// Notes are compared with a plain model, and tried on whatever may be half typed.
import ./layout/rows
import ./rules/analysis { Analysis, analyze }
import ./rules/partners
import ./rules/remedies { remedy_for }
import ./rules/renaming
import ./rules/scopes
import ./rules/warnings { find_warnings }

type Letter = p | q | r | s
type Letters = List<Letter> where it.size <= 2

// A line that names some letters may have a note about any of them.
type Step =
  | fix(Letter)
  | begin_case
  | end_case
  | line(
    first: Letter,
    second: Letter,
    third: Letter,
    asked: Letters,
    from: Letters,
    is_chosen: Bool,
  )

type Steps = List<Step> where it.size <= 14

data Symbol { letter: Letter, built_from: List<Int> = [], has_ended: Bool = false }

type Model {
  symbols: List<Symbol> = [],
  case_start: Int? = none,
  // What each letter of the text means, outside the notes.
  meanings: List<Int?> = [],
  idle_count: Int = 0,
}

fn Model.meaning(self, letter: Letter) -> Int? {
  @symbols.find_last_where(it => it.letter == letter and not it.has_ended)
}

fn Model.end_case(edit self) {
  start = @case_start.take() else return
  for edit symbol in @symbols[start..] { symbol.has_ended = true }
}

fn Model.read_line(edit self, named: [Letter], asked: [Letter], from: [Letter], is_chosen: Bool) {
  @idle_count += asked.count(letter => not named.has(letter) or @meaning(letter) is not none)
  for i, letter in named {
    if asked.has(letter) and @meaning(letter) is none {
      // An older symbol that's only mentioned after the place counts too.
      mentioned: List<Letter> = if is_chosen { named.list() } else { [] }
      built_from = (mentioned + from).filter_map(other => @meaning(other))
      @symbols.push(Symbol { letter, built_from })
      if from.has(letter) { @idle_count += 1 }
    }

    @meanings.push(@meaning(named[i]))
  }
}

fn Model.origins(self, id: Int) -> List<Int> {
  direct = @symbols[id].built_from
  Set.of(direct + direct.flat_map(other => @origins(other))).keys().sorted()
}

fn spelled(letters: [Letter]) -> Text { letters.map(it => "{it.name}").join(", ") }

test "any proof with notes agrees with a plain model" (steps: Steps) {
  var model = Model {}, text = ""
  for step in steps {
    match step {
      :fix(letter) => {
        text += "Fix {letter.name}.\n"
        model.symbols.push(Symbol { letter })
        model.meanings.push(model.meaning(letter))
      }
      :begin_case => {
        text += "Case 1.\n"
        model.end_case()
        model.case_start = model.symbols.size
      }
      :end_case => {
        text += "This ends the case.\n"
        model.end_case()
      }
      :line(first, second, third, drawn, drawn_from, is_chosen) => {
        (asked, from) = (Set.of(drawn).keys(), Set.of(drawn_from).keys())
        if not asked.is_empty() {
          text += "% scoped: {if is_chosen { "chosen" } else { "arbitrary" }} {spelled(asked)}"
          text += if from.is_empty() { "\n" } else { " from {spelled(from)}\n\n" }
        }

        text += "Then {first.name} + {second.name} > {third.name}.\n"
        model.read_line([first, second, third], asked, from, is_chosen)
      }
    }
  }

  found = analyze(text)
  in_text = found.uses.filter(use => not found.notes.any(note => note.at.has(use.mention.at.start)))
  expect (text, in_text.map(use => use.meaning)) == (text, model.meanings)
  for id in 0..model.symbols.size {
    expect (text, found.origins_of(id)) == (text, model.origins(id))
  }

  idle = find_warnings(found).filter(it => it.problem == :idle_note).sum(it => it.places.size)
  expect (text, idle) == (text, model.idle_count)
}

// Each @ is the start of a note, and each ⏎ a line break.
const pieces = """
  Let|Choose|Set|Write|Suppose|If|. Case 1.|. Theorem.|. Proof.|∎|. This ends the case|, a contradiction, so|
  for all|for some|for|there is|where|such that|with|and|is|be|a|of|then|independent of|depends only on|
  x|x|x|y|y|z|x_1|x_y|y(|xₖ|k|\\bar x|\\bar x_1|\\vec\{y_x}|x_1, ..., x_k|R|∈|1|=|<|<|,|,|.|.|;|∑_|(|)|$|⏎|⏎|⏎|⏎⏎|
  @chosen x⏎|@arbitrary x, y⏎|@chosen y from x⏎|@chosen z, x from y⏎|@chosen x_1⏎|@arbitrary \\bar x from k⏎|@x⏎|
  @chosen y from x⏎Let y|@chosen z from x, y⏎Fix x, y, z
  """.split_text("|")
  .map(piece => piece.trim().replace("@", "⏎% scoped: ").replace("⏎", "\n"))

type Picks = List<u8> where it.size <= 40

fn typed(picks: [u8]) -> Text { picks.map(pick => pieces[pick % pieces.size]).join(" ") }

test "whatever is half typed, a name takes effect on its line or gets a warning" (picks: Picks) {
  found = analyze(typed(picks))
  warned = find_warnings(found).flat_map(it => it.places)
  for note in found.notes {
    if note.names.is_empty() { expect warned.has(note.at) }
    for name in note.names {
      own = found.scopes.bindings.filter(it => it.note == name.at)
      is_told = warned.has(name.at)
      if own.is_empty() and not note.sources.is_empty() and not is_told {
        id = found.symbol_at(name.at.start) else panic("it adds its sources to a symbol")
        expect found.uses_of(id).any(use => note.line.has(use.mention.at.start))
        for source in note.sources {
          expect warned.has(source.at) or not found.graph.ingredients[id].is_empty()
        }
      } else {
        expect (found.text, own.size) == (found.text, if is_told { 0 } else { 1 })
        expect own.all(it => note.line.has(it.at.start) and it.role == note.role)
      }
    }
  }
}

// Whether the use at `offset` has a meaning once this note is above its line.
fn is_settled_by(note: Str, found: Analysis, offset: Int) -> Bool {
  var lines = found.text.split('\n').list().map(line => "{line}")
  lines.insert(found.line_of(offset) - 1, note)
  after = analyze(lines.join("\n"))
  after.uses.any(use => use.mention.at.start == offset + note.size + 1 and use.meaning is not none)
}

test "whatever is half typed, there are buttons just where their note would settle the warning" (
  picks: Picks,
) {
  found = analyze(typed(picks))
  for warning in find_warnings(found) {
    offset = warning.places[0].start
    if remedy_for(found, warning) is some(remedy) {
      for role in [scopes.Role.arbitrary, scopes.Role.chosen] {
        expect (found.text, is_settled_by(remedy.note(role), found, offset)) == (found.text, true)
        expect remedy.apply(found.text, role).size == found.text.size + remedy.note(role).size + 1
      }
    } else if warning.problem == :unknown {
      name = warning.message.cut(' ').0.replace("x\u{304}", `\bar x`).replace("y\u{20d7}", `\vec y`)
      note = "% scoped: chosen {name}"
      expect (found.text, is_settled_by(note, found, offset)) == (found.text, false)
    }
  }
}

test "whatever is half typed around notes, it can be drawn and renamed" (picks: Picks) {
  found = analyze(typed(picks))
  sheet = rows.lay_out(found, find_warnings(found))
  expect sheet.rows.map(row => row.pieces.map(it => it.text).join("")).join("\n") == found.text
  for id, binding in found.scopes.bindings {
    if binding.role == :assumed { continue }
    renamed = renaming.rename(found, id, "w") catch _ { continue }
    expect renamed.scopes.bindings.map(it => it.role_label())
      == found.scopes.bindings.map(it => it.role_label())
  }
}

test "whatever is half typed in a theorem, a joint rename keeps what goes together" (
  said: Picks,
  done: Picks,
) {
  found = analyze("Theorem. There is a x {typed(said)}.\nProof. {typed(done)}.\nSet x = 1.")
  for id in 0..found.scopes.bindings.size {
    if not partners.has_partner(found.scopes, id) { continue }
    to = if found.binding(id).name.ends_with("₁") { "w_1" } else { "w" }
    renamed = renaming.rename(found, id, to, is_joint: true) catch _ { continue }
    together = partners.tied_to(found.scopes, id)
    expect partners.tied_to(renamed.scopes, id) == together
    expect together.all(it => renamed.binding(it).name.starts_with("w"))
  }
}
