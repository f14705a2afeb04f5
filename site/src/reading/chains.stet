// A chain of inequalities, such as 0 < δ < 1/n, in a phrase that introduces symbols.
import ./clauses
import ./lists
import ./sentences { Run, Sentence }

pub fn is_inequality(sentence: Sentence, i: Int) -> Bool {
  sentence.text(i) is "<" | ">" | "≤" | "≥" | "≪" | "≫" | "ll" | "gg"
}

// The symbols that the chain at `from` introduces, unless they're in force. Its last side is
// usually just a bound.
pub fn candidates(sentence: Sentence, from: Int, takes_last: Bool = false) -> List<Int> {
  var sides = read_sides(sentence, Run { from, to: clauses.formula_end(sentence, from) })
  if sides.size < 2 { return [] }
  if not takes_last { sides.truncate(sides.size - 1) }
  sides.filter(side => stands_alone(sentence, side)).map(side => side.from)
}

// The candidates that follow `symbol`, if it's the first symbol of the chain at `from`.
pub fn bounded_by(sentence: Sentence, from: Int, symbol: Int) -> List<Int> {
  is_first = sentence.seek(from, i => sentence.kind(i) == :name) == symbol
  if is_first { candidates(sentence, from).filter(i => i > symbol) } else { [] }
}

// Whether the chain at `from` has a symbol between two of its signs.
pub fn is_long(sentence: Sentence, from: Int) -> Bool {
  candidates(sentence, from).any(i => i != from)
}

// The chain stops at any other relation.
fn read_sides(sentence: Sentence, formula: Run) -> List<Run> {
  var sides = List<Run>(), from = formula.from, i = formula.from
  while i < formula.to {
    if is_inequality(sentence, i) {
      sides.push(Run { from, to: i })
      from = i + 1
    } else if sentence.kind(i) == :relation {
      break
    }

    i = sentence.after(i)
  }

  sides + [Run { from, to: i }]
}

// A symbol may have an index, but no arguments. Nobody introduces π.
fn stands_alone(sentence: Sentence, side: Run) -> Bool {
  sentence.kind(side.from) == :name
    and sentence.text(side.from) != "π"
    and lists.head_at(sentence, side.from) == side
    and sentence.text(side.to - 1) != ")"
}
