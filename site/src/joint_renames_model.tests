// Joint renames against a plain model, on generated papers.
import ./rules/analysis { Analysis, analyze }
import ./rules/partners
import ./rules/renaming
import ./rules/warnings { find_warnings }

type Letter = c | k
type Place = main_line | case | inner_claim

// Each wording introduces @, and says whether it's a kind of symbol that can have a partner.
const statements: List<(Text, Bool)> = [
  ("There is a @ > n, independent of n.", true),
  ("For every x there is a @ > n with @ > x, depending only on x.", true),
  ("For every x there is an absolute constant @.", true),
  ("For every x, we have 1 < x + @ for some @.", true),
  ("There is no @ < 0.", false),
  ("If there is a @ < 0, then 1 < 0.", false),
]

const steps: List<(Text, Bool)> = [
  ("Set @ = 2n.", true),
  ("Set @ = 1. So @ > 0.", true),
  ("Choose @ > n.", true),
  ("There is a prime @ with @ > 5.", true),
  ("Let @ > n. So @ > 0.", false),
  ("For all @, we have @ = @.", false),
]

table setting(place: Place) -> Str {
  :main_line   => "#"
  :case        => "Case 1. # This ends the case."
  :inner_claim => "Claim. 1 > 0. Proof. # This proves the claim."
}

data Pick { letter: Letter, wording: u8, place: Place }
type Picks = List<Pick> where 1 <= it.size <= 3
data Theorem { said: Picks, done: Picks }
type Paper = List<Theorem> where 1 <= it.size <= 2

// A line has at most one c or k. If that could have a partner, `side` has its theorem's number and
// whether it's in the proof.
data Line { words: Text, letter: Letter? = none, side: (Int, Bool)? = none }

fn lines_of(paper: Paper) -> List<Line> {
  var lines = List<Line>()
  for number, theorem in paper {
    lines.push(Line { words: "Theorem. Let n > 0." })
    for pick in theorem.said {
      (words, counts) = statements[pick.wording % statements.size]
      side: (Int, Bool)? = if counts { (number, false) } else { none }
      lines.push(Line { words, letter: pick.letter, side })
    }

    lines.push(Line { words: "Proof." })
    for pick in theorem.done {
      (words, counts) = steps[pick.wording % steps.size]
      side: (Int, Bool)? = if counts and pick.place != :inner_claim { (number, true) } else { none }
      lines.push(Line { words: setting(pick.place).replace("#", words), letter: pick.letter, side })
    }

    lines.push(Line { words: "That is all. ∎" })
  }

  lines
}

fn written_out(lines: [Line], changed: [Int], to: Str) -> Text {
  List
    .filled_by(lines.size, i => {
      lines[i].words.replace("@", if changed.has(i) { to } else { lines[i].letter?.name else "" })
    })
    .join("\n")
}

// The lines whose symbols go together with that of this one, or nothing if it has no partner.
fn together_with(lines: [Line], picked: Int) -> List<Int> {
  (theorem, _) = lines[picked].side else return []
  [said, done] = [false, true].map(is_in_proof => List.filled_by(lines.size, i => i).filter(i => {
    lines[i].side == (theorem, is_in_proof) and lines[i].letter == lines[picked].letter
  }))[..] else panic("there are two")

  if said.is_empty() or done.is_empty() { [] } else { said + done }
}

fn blamed_lines(found: Analysis) -> List<Int> {
  find_warnings(found)
    .filter(it => it.problem == :dependent)
    .flat_map(it => it.places.map(at => found.line_of(at.start)))
}

test "just the constant is renamed, from any of its symbols, and no warning goes" (paper: Paper) {
  lines = lines_of(paper)
  before = analyze(written_out(lines, [], ""))
  blamed = blamed_lines(before)
  for id, symbol in before.scopes.bindings {
    if symbol.name is not "c" | "k" { continue }
    together = together_with(lines, before.line_of(symbol.at.start) - 1)
    expect partners.has_partner(before.scopes, id) == not together.is_empty()
    if together.is_empty() { continue }

    for to in ["c", "k", "x", `\delta`] {
      after = renaming.rename(before, id, to, is_joint: true) catch _ {
        // A letter that the paper doesn't have is never refused.
        expect before.uses.any(use => use.mention.name == to)
        continue
      }

      expect after.text == written_out(lines, together, to)
      left = blamed_lines(after)
      expect blamed.all(line => left.count(it => it == line) >= blamed.count(it => it == line))
    }
  }
}
