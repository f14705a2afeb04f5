// The dummies under a sum, a limit or an extremum, as in \sum_{k=1}^n and \max_x f(x).
import ./calculus
import ./chains { Chain }
import ./clauses { formula_end }
import ./drafts { Condition, Draft, dummy }
import ./latex
import ./lists
import ./notation { word_set }
import ./quantifiers
import ./sentences { Run, Sentence }

// The subscript of the operator at `i`, with its braces. It's empty if there's none.
fn subscript(sentence: Sentence, i: Int) -> Run {
  Run { from: i + 2, to: if sentence.text(i + 1) == "_" { sentence.after(i + 2) } else { i + 2 } }
}

// What follows the subscript of the operator at `i`, as far as the next = or ≤.
fn expression_after(sentence: Sentence, i: Int) -> Run {
  (from, limit) = (subscript(sentence, i).to, formula_end(sentence, i))
  var to = from
  while to < limit and sentence.kind(to) != :relation { to = sentence.after(to) }
  Run { from, to }
}

// The index under a sum or a limit lasts as long as its expression.
pub fn read_index(sentence: Sentence, i: Int) -> List<Draft> {
  first = sentence.names_in(subscript(sentence, i)).first() else return []
  listed = lists.plain_list(sentence, first).0
  is_one_letter = first == i + 2
  symbols: List<Int> = if is_one_letter or listed.is_empty() { [first] } else { listed }
  run = Run { ..expression_after(sentence, i), from: i }
  range = chains_under(sentence, i)
  indexes = symbols.map(symbol => {
    may_bound =
      range.flat_map(it => it.bounded_by(sentence, symbol)).map(at => sentence.mention(at))
    Draft { ..dummy(sentence, symbol, run, :always), may_bound }
  })

  indexes + range.flat_map(chain => {
    quantifiers.chained_dummies(
      sentence,
      chain,
      :explicit,
      (symbol, condition) => dummy(sentence, symbol, run, condition),
    )
  })
}

// Each formula in the braces under the sum at `i`, read as a chain.
fn chains_under(sentence: Sentence, i: Int) -> List<Chain> {
  if sentence.kind(i + 2) != :opener { return [] }
  var found = List<Chain>(), from = if sentence.text(i + 3) == "substack" { i + 5 } else { i + 3 }
  loop {
    chain = chains.read_chain(sentence, from, (_, _) => true)
    found.push(chain)
    if sentence.text(chain.run.to) is not "," | "and" { return found }
    from = chain.run.to + 1
  }
}

pub fn is_extremum(sentence: Sentence, i: Int) -> Bool {
  sentence.text(i) is "max" | "min" | "sup" | "inf"
}

// These are mere signs elsewhere, but they relate the Q of \sup_{Q \ni x} just as ∈ would.
const other_relations = word_set("""
  | ni ∋ ll ≪ gg ≫ leqq geqq lesssim gtrsim prec preceq succ succeq perp ⊥ subsetneq supsetneq Subset ⋐
  """)

pub fn has_relation_under(sentence: Sentence, i: Int) -> Bool {
  under = subscript(sentence, i)
  sentence.seek(
    under.from,
    at => sentence.kind(at) == :relation or other_relations.has(sentence.text(at)),
  ) < min(under.to, sentence.size())
}

// With no relation under it, a maximum is either over a dummy, as in \max_x f(x), or over a set, as
// in \max_K f. Where it could be either, a symbol that the proof already has is a use.
pub fn read_extremum(sentence: Sentence, i: Int) -> List<Draft> {
  (under, expression) = (subscript(sentence, i), expression_after(sentence, i))
  inside = if sentence.text(under.from) == `{` { under.inside() } else { under }
  may_be_interval = sentence.text(inside.from) == "(" and sentence.text(inside.to - 1) == ")"
  term_end = first_term_end(sentence, expression)
  listed = lone_symbols(sentence, if may_be_interval { inside.inside() } else { inside })
  listed.filter_map(symbol => {
    mentions = sentence.namesakes_in(expression, symbol)
    if mentions.is_empty() { return none }

    is_sure = not may_be_interval
      and sentence.text(symbol + 1) != "_"
      and mentions.any(at => at < term_end and not is_domain(sentence, at))
    condition: Condition = if is_sure { :always } else { :unless_ended }
    dummy(sentence, symbol, Run { ..expression, from: i }, condition)
  })
}

// The symbols that stand alone in a run or on its list, perhaps with an index or in another font.
fn lone_symbols(sentence: Sentence, run: Run) -> List<Int> {
  var found = List<Int>(), from = run.from
  for to in sentence.outside_brackets(run) + [run.to] {
    if to < run.to and sentence.kind(to) is not :punctuation | :word { continue }
    symbol = sentence.seek(
      from,
      at => sentence.text(at) != `{` and not latex.one_argument.has(sentence.text(at)),
    )
    end = sentence.after_index(symbol)
    if symbol < to
        and sentence.kind(symbol) == :name
        and sentence.seek(end, at => sentence.text(at) != "}") >= to {
      found.push(symbol)
    }

    from = to + 1
  }

  found
}

// The first + or − of an expression that's outside any brackets or bars, or else its end.
fn first_term_end(sentence: Sentence, expression: Run) -> Int {
  var is_in_bars = false
  for at in sentence.outside_brackets(expression) {
    if sentence.text(at) == "|" { is_in_bars = not is_in_bars }
    if at > expression.from and sentence.is_plus_or_minus(at) and not is_in_bars { return at }
  }

  expression.to
}

// Whether the symbol at `i` is all that's under an integral or an extremum.
fn is_domain(sentence: Sentence, i: Int) -> Bool {
  sign = if sentence.text(i - 1) == `{` and sentence.text(i + 1) == "}" { i - 2 } else { i - 1 }
  sentence.text(sign) == "_"
    and (is_extremum(sentence, sign - 1) or calculus.is_integral(sentence, sign - 1))
}
