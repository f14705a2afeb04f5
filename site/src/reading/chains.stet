// A chain of inequalities, such as 0 < δ < 1/n, in a phrase that introduces symbols.
import ./clauses
import ./lists
import ./sentences { Run, Sentence }

// `symbols` has the one that stands alone on a side, or those that are listed there.
pub data Side { run: Run, symbols: List<Int> }

// `run` goes on to the end of the formula, even if the chain stops at another relation.
pub data Chain { run: Run, sides: List<Side> }

pub fn is_inequality(sentence: Sentence, i: Int) -> Bool {
  points_up(sentence, i) or sentence.text(i) is ">" | "≥" | "≫" | "gg"
}

fn points_up(sentence: Sentence, i: Int) -> Bool { sentence.text(i) is "<" | "≤" | "≪" | "ll" }

// `may_list` says whether a chain that has come this far may go on through a list.
pub fn read_chain(sentence: Sentence, from: Int, may_list: fn(Chain, Side) -> Bool) -> Chain {
  var chain = read_formula(sentence, from)
  while chain.sides.size > 1 and list_at(sentence, chain.last_side().run.from) is some(list) {
    rest = read_formula(sentence, list.run.to + 1)
    longer = Chain {
      run: Run { from, to: rest.run.to },
      sides: chain.sides[..chain.sides.size - 1] + [list] + rest.sides,
    }

    if not is_in_order(sentence, longer, list) or not may_list(chain, list) { break }
    chain = longer
  }

  chain
}

fn Chain.last_side(self) -> read Side { @sides[@sides.size - 1] }

// The symbols that a chain introduces, unless they're in force. Its last side is usually just a
// bound.
pub fn Chain.candidates(self, takes_last: Bool = false) -> List<Int> {
  if @sides.size < 2 { return [] }
  @sides[..if takes_last { @sides.size } else { @sides.size - 1 }].flat_map(side => side.symbols)
}

// Whether a chain has a symbol between two of its signs.
pub fn Chain.is_long(self) -> Bool { @candidates().any(i => i != @run.from) }

pub fn Chain.has_list(self) -> Bool { @sides.any(side => side.symbols.size > 1) }

// The symbols on a chain's lists, if it begins with a symbol. Where that one is new, "p > k, q > n"
// may well be two formulas.
pub fn Chain.listed_after_symbol(self) -> List<Int> {
  if @sides[0].symbols.is_empty() { return [] }
  @sides.filter(side => side.symbols.size > 1).flat_map(side => side.symbols)
}

// The candidates on later sides, if `symbol` is the chain's first or is listed with that.
pub fn Chain.bounded_by(self, sentence: Sentence, symbol: Int) -> List<Int> {
  first = sentence.names_in(@run).first() else return []
  side = @sides.first_where(it => it.run.has(first)) else return []
  if symbol != first and not side.symbols.has(symbol) { return [] }
  @candidates().filter(i => i >= side.run.to)
}

// The chain stops at any other relation.
fn read_formula(sentence: Sentence, start: Int) -> Chain {
  run = Run { from: start, to: clauses.formula_end(sentence, start) }
  var sides = List<Side>(), from = start, i = start
  while i < run.to {
    if is_inequality(sentence, i) {
      sides.push(plain_side(sentence, Run { from, to: i }))
      from = i + 1
    } else if sentence.kind(i) == :relation {
      break
    }

    i = sentence.after(i)
  }

  Chain { run, sides: sides + [plain_side(sentence, Run { from, to: i })] }
}

fn plain_side(sentence: Sentence, run: Run) -> Side {
  Side { run, symbols: if stands_alone(sentence, run) { [run.from] } else { [] } }
}

// A symbol may have an index, but no arguments. Nobody introduces π.
fn stands_alone(sentence: Sentence, side: Run) -> Bool {
  sentence.kind(side.from) == :name
    and sentence.text(side.from) != "π"
    and lists.head_at(sentence, side.from) == side
    and sentence.text(side.to - 1) != ")"
}

// The "i, j", "i, j and k" or "x₁, …, xₙ" that starts at `from`, if an inequality follows it.
fn list_at(sentence: Sentence, from: Int) -> Side? {
  var item = lists.head_at(sentence, from)
  if not stands_alone(sentence, item) or sentence.text(item.to) != "," { return none }
  var symbols: List<Int> = [from], next = item.to + 1
  while next > item.to {
    item = lists.head_at(sentence, next)
    if stands_alone(sentence, item) {
      symbols.push(next)
    } else if sentence.text(next) != "…" {
      return none
    }

    next = clauses.after_separator(sentence, item.to)
  }

  if is_inequality(sentence, next) { Side { run: Run { from, to: next }, symbols } } else { none }
}

// The list between two signs that has position `i` on it.
pub fn list_around(sentence: Sentence, i: Int) -> Side? {
  sign = try sentence.outside_brackets(Run { from: 0, to: i })
    .last_where(at => is_inequality(sentence, at))
  list = try list_at(sentence, sign + 1)
  if list.run.has(i) and points_up(sentence, sign) == points_up(sentence, list.run.to) {
    list
  } else {
    none
  }
}

// Whether the signs all point one way, and no symbol comes back, as the k of "p > k, q > k" and the
// m of "m ≥ n, xₘ ≥ 1" do. A formula that only a space parts from the list's has no say.
fn is_in_order(sentence: Sentence, chain: Chain, list: Side) -> Bool {
  gaps =
    sentence.outside_brackets(chain.run).filter(i => clauses.starts_second_formula(sentence, i))
  own = Run {
    from: gaps.last_where(i => i < list.run.from) else chain.run.from,
    to: gaps.first_where(i => i > list.run.to) else chain.run.to,
  }

  signs = chain.sides[1..].map(side => side.run.from - 1).filter(i => own.has(i))
  symbols = chain.candidates(takes_last: true).filter(i => own.has(i))
  earlier = symbols.filter(i => i < list.run.from).map(i => "{sentence.text(i)}")
  signs.all(i => points_up(sentence, i) == points_up(sentence, list.run.to))
    and Set.of(symbols.map(i => "{sentence.text(i)}")).size == symbols.size
    and not sentence.names_in(list.run).any(i => earlier.has(sentence.text(i)))
}
