// Symbols that last only for a sentence or a formula: "for all n", ∑ over k, the x of f(x) = x².
import ../rules/span { Span }
import ./calculus
import ./chains { Chain }
import ./clauses { clause_around, formula_end, formula_start, starts_second_formula }
import ./cues
import ./drafts { Condition, Draft }
import ./grammar
import ./independence
import ./latex
import ./lists
import ./notation { word_set }
import ./sentences { Run, Sentence }

// `introduced` has the lasting symbols of the same sentence, which may have parameters.
pub fn read_dummies(sentence: Sentence, introduced: [Draft]) -> List<Draft> {
  var found = List<Draft>(), implied = List<Draft>()
  for i in 0..sentence.size() {
    match sentence.text(i) {
      "every" | "each" | "all" | "any" | "some" | "no" | "∀" =>
        found += read_quantifier(sentence, i)
      "for" | "whenever" => found += read_range(sentence, i)
      "as" if sentence.kind(i + 1) == :name and sentence.text(i + 2) is "→" | "tends" =>
        found.push(quantified(sentence, i, i + 1, :unless_in_force))
      "∑" | "∏" | "⋃" | "⋂" | "lim" | "limsup" | "liminf" => found += read_index(sentence, i)
      _ if is_extremum(sentence, i) and has_relation_under(sentence, i) =>
        found += read_index(sentence, i)
      _ if is_extremum(sentence, i) or calculus.is_integral(sentence, i) => {
        // A symbol that may be a use goes last, since the rest of the sentence may introduce it.
        drafts = if is_extremum(sentence, i) {
          read_extremum(sentence, i)
        } else {
          read_integral(sentence, i)
        }

        found += drafts.filter(it => it.condition == :always)
        implied += drafts.filter(it => it.condition != :always)
      }
      `{` => found += read_set(sentence, i)
      _ if sentence.kind(i) == :name => {
        implied += read_parameters(sentence, i, introduced) + read_running_index(sentence, i)
      }
      else => {}
    }
  }

  found + implied
}

fn dummy(sentence: Sentence, i: Int, run: Run, condition: Condition) -> Draft {
  var made = Draft(sentence, i, :bound, run, condition)
  made.binding.scope = sentence.span_of(run)
  made
}

// Only the first symbol is sure to be new, since "for every n, C > n" lists just one.
fn read_quantifier(sentence: Sentence, i: Int) -> List<Draft> {
  start = if sentence.word(i - 1) == "for" { i - 1 } else { i }
  is_explicit = (start < i and sentence.word(i) != "some") or sentence.text(i) == "∀"
  rest = Run { ..clause_around(sentence, i), from: i + 1 }
  items = lists.read_list(sentence, rest, _ => :in_force).items
  chain = chain_after(sentence, start, lists.after_description(sentence, rest.from))

  var found = List<Draft>()
  for number, item in items {
    if number > 0 and not continues_list(sentence, items[number - 1], item) { break }
    follows_comma = number > 0 and sentence.text(item.own.from) == ","
    if follows_comma and is_statement(sentence, start, item.head) { break }
    condition: Condition = if number > 0 {
      :unless_in_force
    } else if is_explicit {
      :always
    } else {
      :unless_seen
    }

    found.push(Draft {
      ..quantified(sentence, start, item.head.from, condition),
      is_declared: true,
      bounded: chain.bounded_by(sentence, item.head.from).map(at => sentence.mention(at)),
    })
  }

  force: Force = if is_explicit { :explicit } else { :loose }
  if rest.has(chain.run.from) { found += read_chains(sentence, start, chain, force) }
  found
}

// "For all x, y" and "for all x > 0 and y > 0" go on, but "for all x > 0, y > 0" and "for all x, we
// have x > 0 and y > 0" don't.
fn continues_list(sentence: Sentence, before: lists.Item, item: lists.Item) -> Bool {
  is_map_or_list = sentence.text(before.head.to) is ":" | "="
  has_statement = sentence.outside_brackets(Run { ..before.own, from: before.head.to }).any(i => {
    sentence.word(i) is "we" | "there"
      or (sentence.kind(i) == :punctuation and not is_map_or_list)
      or (starts_second_formula(sentence, i)
        and sentence.seek(i, at => sentence.kind(at) == :relation or grammar.is_verb(sentence, at))
          < before.own.to)
  })

  not has_statement
    and item.head.to == item.head.from + 1
    and sentence.text(item.head.to) != "="
    and (before.own.to == before.head.to or sentence.word(item.own.from) == "and")
}

// The "k > n" of "for all n, k > n" has to be the statement, since no other follows.
fn is_statement(sentence: Sentence, start: Int, side: Run) -> Bool {
  sign = side.to
  if sentence.kind(sign) != :relation { return false }

  end = clause_around(sentence, start).to
  is_followed = sentence.outside_brackets(Run { from: sign, to: end }).any(i => {
    (sentence.kind(i) is :punctuation | :word and sentence.word(i) != "and")
      or starts_second_formula(sentence, i)
  })

  next = clauses.after_separator(sentence, end)
  is_in_front(sentence, start, side.from)
    and sentence.word(next) is not "since" | "because" | "then"
    and not (is_followed or clauses.is_command(sentence, next) or cues.is_supposing(sentence, next))
}

// Few words may follow a bare "for", since "for example 0 < k < 1" has no dummy.
const kinds =
  word_set("integer integers real reals number numbers indices primes positive distinct fixed")

// Reads "for n ≥ 1", "for 1 ≤ i ≤ n" and "whenever x > 0".
fn read_range(sentence: Sentence, i: Int) -> List<Draft> {
  if sentence.says(i, "whenever |") and sentence.kind(i + 2) == :name {
    return [quantified(sentence, i, i + 2, :unless_seen)]
  }

  is_between = sentence.kind(i + 1) == :number and sentence.kind(i + 2) == :relation
  (symbols, end) = lists.plain_list(sentence, if is_between { i + 3 } else { i + 1 })
  chain = chain_after(sentence, i, sentence.seek(i + 1, at => not kinds.has(sentence.word(at))))
  chained = read_chains(sentence, i, chain, if sentence.word(i) == "for" { :plain } else { :loose })
  if sentence.kind(end) != :relation { return chained }
  symbols.map(symbol => quantified(sentence, i, symbol, :unless_seen)) + chained
}

// How sure a quantifier is to make dummies: "for all" or a sum, a plain "for", or a word like the
// "each" of "at each step", which covers up no ended symbol.
type Force = explicit | plain | loose

// The chain at `from`, in the range of the quantifier at `start`. In "for all 1 ≤ i ≤ n, k ≤ 2i",
// the range is whole at the comma, and the rest has to be the statement.
fn chain_after(sentence: Sentence, start: Int, from: Int) -> Chain {
  chains.read_chain(sentence, from, (chain, list) => {
    end = formula_end(sentence, list.run.to)
    has_remark = sentence.word(end) is "by" | "which" or sentence.says(end, ", which")
    chain.candidates().is_empty()
      or not (is_statement(sentence, start, list.run)
        or (has_remark and is_in_front(sentence, start, list.run.from)))
  })
}

// The dummies of a quantifier's first chain, and of those that are joined to it.
fn read_chains(sentence: Sentence, start: Int, first: Chain, force: Force) -> List<Draft> {
  range_chains(sentence, start, first).flat_map(chain => {
    chained_dummies(
      sentence,
      chain,
      force,
      (symbol, condition) => quantified(sentence, start, symbol, condition),
    )
  })
}

// A lone "k > n" may well be about a k whose case has ended, or about a conjugate.
table condition_in_chain(force: Force, is_long: Bool, is_first: Bool) -> Condition {
  :loose | _     | _    => :unless_seen
  _      | false | _    => :unless_seen
  :plain | _     | true => :unless_ended
  _      | _     | _    => :unless_in_force
}

fn chained_dummies(
  sentence: Sentence,
  chain: Chain,
  force: Force,
  make: fn(Int, Condition) -> Draft,
) -> List<Draft> {
  chained = chain.candidates()
    .map(symbol => (symbol, condition_in_chain(force, chain.is_long(), symbol == chain.run.from)))
  of_member: Condition = if force == :explicit { :unless_in_force } else { :unless_seen }
  listed = chain.listed_after_symbol().map(i => sentence.mention(i))
  (chained + members_after(sentence, chain).map(symbol => (symbol, of_member))).map(
    ((symbol, condition)) => Draft {
      ..make(symbol, condition),
      is_declared: condition != :unless_seen,
      listed: if symbol == chain.run.from { listed } else { [] },
    }
  )
}

// The x and y of "1 ≤ i ≤ n and x, y ∈ A", unless the chain has run on into its statement.
fn members_after(sentence: Sentence, chain: Chain) -> List<Int> {
  var found = List<Int>(), link = chain.run.to
  if chain.sides.size < 2
      or sentence.outside_brackets(chain.run).any(i => starts_second_formula(sentence, i)) {
    return found
  }

  while sentence.word(link) == "and" {
    (symbols, sign) = lists.plain_list(sentence, link + 1)
    if sentence.text(sign) != "∈" { break }
    found += symbols.filter(symbol => lists.head_at(sentence, symbol).to == symbol + 1)
    link = formula_end(sentence, sign)
  }

  found
}

// Each chain of a quantifier's range. The range stops short of the statement, which in "for all
// 1 ≤ i ≤ n, 0 < b < 1" follows the comma.
fn range_chains(sentence: Sentence, start: Int, first: Chain) -> List<Chain> {
  var found: List<Chain> = [first], chain = first
  loop {
    link = chain.run.to
    if link == chain.run.from or sentence.text(link) is not "," | "and" { return found }

    was_long = chain.is_long()
    chain = chain_after(sentence, start, link + 1)
    sequel = sentence.seek(chain.run.to, at => sentence.text(at) != ",")
    if sentence.word(link) == "and" {
      if chain.is_long() or (was_long and chains.is_inequality(sentence, link + 2)) {
        found.push(chain)
      }
    } else if was_long
        and chain.is_long()
        and (sentence.word(sequel) is "we" | "there"
          or not is_in_front(sentence, start, first.run.from)) {
      found.push(chain)
    } else if is_comma_before_formula(sentence, link)
        or sentence.text(link + 2) is not "," | "and" | "∈" {
      return found
    }
  }
}

// A quantifier in front governs the rest of its sentence, and one behind governs its clause.
fn quantified(sentence: Sentence, start: Int, symbol: Int, condition: Condition) -> Draft {
  clause = clause_around(sentence, start)
  if not is_in_front(sentence, start, symbol) { return dummy(sentence, symbol, clause, condition) }
  var made = dummy(sentence, symbol, Run { ..clause, from: start }, condition)

  // "There is a C, independent of n, such that for all n …" means the same n both times.
  first = independence.disclaimed(sentence)
      .first_where(i => i < symbol and sentence.text(i) == sentence.text(symbol))
    else symbol
  made.binding.scope = Span { start: sentence.tokens[first].at.start, end: sentence.span.end }
  made
}

fn is_in_front(sentence: Sentence, start: Int, symbol: Int) -> Bool {
  match sentence.text(start - 1) {
    "" | "that" | "st" | "and" | ":" | "if" => true
    "," => sentence.seek(
      symbol,
      i => sentence.text(i) is "we" | "there"
        or (is_comma_before_formula(sentence, i) and not lists_earlier_symbols(sentence, start, i)),
    ) < sentence.size()
    else => start <= clause_around(sentence, start).from + 1 or sentence.text(start) == "∀"
  }
}

// Whether `i` is at the last comma of "i + j > 0, for all 1 ≤ i, j ≤ n".
fn lists_earlier_symbols(sentence: Sentence, start: Int, i: Int) -> Bool {
  earlier = sentence.names_in(Run { ..clause_around(sentence, start), to: start })
  chains.list_around(sentence, i) is some(list)
    and list.symbols.all(symbol => earlier.any(at => sentence.text(at) == sentence.text(symbol)))
}

// This tells the comma of "for all x ∈ A, f(x) > 0" from that of "for all x, y ∈ A".
fn is_comma_before_formula(sentence: Sentence, i: Int) -> Bool {
  sentence.text(i) == ","
    and (formula_start(sentence, i) < i - 1
      or sentence.kind(i + 1) != :name
      or sentence.kind(i + 2) is :opener | :operator)
}

// The subscript of the operator at `i`, with its braces. It's empty if there's none.
fn subscript(sentence: Sentence, i: Int) -> Run {
  Run { from: i + 2, to: if sentence.text(i + 1) == "_" { sentence.after(i + 2) } else { i + 2 } }
}

// What follows the subscript of the operator at `i`, as far as the next = or ≤.
fn expression_after(sentence: Sentence, i: Int) -> Run {
  (from, limit) = (subscript(sentence, i).to, formula_end(sentence, i))
  var to = from
  while to < limit and sentence.kind(to) != :relation { to = sentence.after(to) }
  Run { from, to }
}

// The index under a sum or a limit lasts as long as its expression.
fn read_index(sentence: Sentence, i: Int) -> List<Draft> {
  first = sentence.names_in(subscript(sentence, i)).first() else return []
  listed = lists.plain_list(sentence, first).0
  is_one_letter = first == i + 2
  symbols: List<Int> = if is_one_letter or listed.is_empty() { [first] } else { listed }
  run = Run { ..expression_after(sentence, i), from: i }
  range = chains_under(sentence, i)
  indexes = symbols.map(symbol => {
    bounded = range.flat_map(it => it.bounded_by(sentence, symbol)).map(at => sentence.mention(at))
    Draft { ..dummy(sentence, symbol, run, :always), bounded }
  })

  indexes + range.flat_map(chain => {
    chained_dummies(
      sentence,
      chain,
      :explicit,
      (symbol, condition) => dummy(sentence, symbol, run, condition),
    )
  })
}

// Each formula in the braces under the sum at `i`, read as a chain.
fn chains_under(sentence: Sentence, i: Int) -> List<Chain> {
  if sentence.kind(i + 2) != :opener { return [] }
  var found = List<Chain>(), from = if sentence.text(i + 3) == "substack" { i + 5 } else { i + 3 }
  loop {
    chain = chains.read_chain(sentence, from, (_, _) => true)
    found.push(chain)
    if sentence.text(chain.run.to) is not "," | "and" { return found }
    from = chain.run.to + 1
  }
}

fn is_extremum(sentence: Sentence, i: Int) -> Bool {
  sentence.text(i) is "max" | "min" | "sup" | "inf"
}

// These are mere signs elsewhere, but they relate the Q of \sup_{Q \ni x} just as ∈ would.
const other_relations = word_set("""
  | ni ∋ ll ≪ gg ≫ leqq geqq lesssim gtrsim prec preceq succ succeq perp ⊥ subsetneq supsetneq Subset ⋐
  """)

fn has_relation_under(sentence: Sentence, i: Int) -> Bool {
  under = subscript(sentence, i)
  sentence.seek(
    under.from,
    at => sentence.kind(at) == :relation or other_relations.has(sentence.text(at)),
  ) < min(under.to, sentence.size())
}

// With no relation under it, a maximum is either over a dummy, as in \max_x f(x), or over a set, as
// in \max_K f. Where it could be either, a symbol that the proof already has is a use.
fn read_extremum(sentence: Sentence, i: Int) -> List<Draft> {
  (under, expression) = (subscript(sentence, i), expression_after(sentence, i))
  inside = if sentence.text(under.from) == `{` { under.inside() } else { under }
  may_be_interval = sentence.text(inside.from) == "(" and sentence.text(inside.to - 1) == ")"
  term_end = first_term_end(sentence, expression)
  listed = lone_symbols(sentence, if may_be_interval { inside.inside() } else { inside })
  listed.filter_map(symbol => {
    mentions = sentence.namesakes_in(expression, symbol)
    if mentions.is_empty() { return none }

    is_sure = not may_be_interval
      and sentence.text(symbol + 1) != "_"
      and mentions.any(at => at < term_end and not is_domain(sentence, at))
    condition: Condition = if is_sure { :always } else { :unless_ended }
    dummy(sentence, symbol, Run { ..expression, from: i }, condition)
  })
}

// The symbols that stand alone in a run or on its list, perhaps with an index or in another font.
fn lone_symbols(sentence: Sentence, run: Run) -> List<Int> {
  var found = List<Int>(), from = run.from
  for to in sentence.outside_brackets(run) + [run.to] {
    if to < run.to and sentence.kind(to) is not :punctuation | :word { continue }
    symbol = sentence.seek(
      from,
      at => sentence.text(at) != `{` and not latex.one_argument.has(sentence.text(at)),
    )
    end = sentence.after_index(symbol)
    if symbol < to
        and sentence.kind(symbol) == :name
        and sentence.seek(end, at => sentence.text(at) != "}") >= to {
      found.push(symbol)
    }

    from = to + 1
  }

  found
}

// The first + or − of an expression that's outside any brackets or bars, or else its end.
fn first_term_end(sentence: Sentence, expression: Run) -> Int {
  var is_in_bars = false
  for at in sentence.outside_brackets(expression) {
    if sentence.text(at) == "|" { is_in_bars = not is_in_bars }
    if at > expression.from and sentence.is_plus_or_minus(at) and not is_in_bars { return at }
  }

  expression.to
}

// Whether the symbol at `i` is all that's under an integral or an extremum.
fn is_domain(sentence: Sentence, i: Int) -> Bool {
  sign = if sentence.text(i - 1) == `{` and sentence.text(i + 1) == "}" { i - 2 } else { i - 1 }
  sentence.text(sign) == "_"
    and (is_extremum(sentence, sign - 1) or calculus.is_integral(sentence, sign - 1))
}

// The t of ∫ f(t) dt is a dummy, and so is the x of dμ(x). The μ of ∫ f dμ is only one if no μ is
// in force.
fn read_integral(sentence: Sentence, i: Int) -> List<Draft> {
  integral = sentence.integrals.first_where(it => it.sign == i) else return []

  // The limits are outside a dummy's reach, unless they give its range, as |x| < 1 does.
  has_range = sentence.seek(i, at => sentence.kind(at) == :relation) < integral.body.from
  run = if has_range { Run { ..integral.body, from: i } } else { integral.body }
  integral.differentials.flat_map(d => {
    arguments = calculus.arguments(sentence, d)
    if not arguments.is_empty() {
      return arguments.map(at => dummy(sentence, at, run, :always))
    }

    is_mentioned = sentence.namesakes_in(integral.body, d + 1)
      .any(at => not sentence.integrals.any(it => it.differentials.has(at - 1)))
    [dummy(sentence, d + 1, run, if is_mentioned { :always } else { :unless_in_force })]
  })
}

// Reads {x ∈ A : x > 0} and {2x : x ∈ A}.
fn read_set(sentence: Sentence, i: Int) -> List<Draft> {
  run = Run { from: i, to: sentence.after(i) }
  if sentence.kind(i - 1) is :standard | :closer and sentence.is_glued(i) { return [] }
  if sentence.text(i - 1) is "_" | "^" { return [] }
  bar = such_that(sentence, run) else return []

  // The y of {2y : |y| < 1} is the set's own, but the x of {2y : y < |x|} isn't.
  members = Run { from: i, to: bar }
  conditioned = sentence.names_in(Run { ..run, from: bar }).filter(at => {
    at == bar + 1
      or sentence.text(at - 1) is ":" | ","
      or (sentence.text(at - 1) is "|" | "∣" and sentence.is_named_in(members, at))
  })

  is_conjugate = sentence.tokens[i + 1].plain is some(plain)
    and conditioned.any(at => sentence.text(at) == plain.name)
  has_range = sentence.kind(i + 2) == :relation and (sentence.text(i + 2) != "∣" or bar == i + 2)
  if sentence.kind(i + 1) == :name and ((bar == i + 2 and not is_conjugate) or has_range) {
    return [dummy(sentence, i + 1, run, :always)]
  }

  conditioned.map(at => dummy(sentence, at, run, :unless_in_force))
}

// The colon or the bar that starts the condition of the set in these braces, if it's one.
fn such_that(sentence: Sentence, braces: Run) -> Int? {
  var from = braces.from + 1
  for to in sentence.outside_brackets(Run { ..braces, from }) {
    is_break = sentence.kind(to) is :relation | :punctuation or sentence.word(to) == "and"
    if to < braces.to - 1 and (not is_break or sentence.text(to) == "∣") { continue }
    if unpaired_bar(sentence, braces, Run { from, to }) is some(bar) { return bar }
    if sentence.text(to) == ":" { return to }
    from = to + 1
  }

  none
}

// The bar on one side of a relation that's no part of an absolute value.
fn unpaired_bar(sentence: Sentence, braces: Run, side: Run) -> Int? {
  for sign in ["∣", "|"] {
    bars = sentence.outside_brackets(side).filter(at => sentence.text(at) == sign)
    last = bars.last() else continue
    leads_to_symbol = sentence.kind(last + 1) == :name
    if bars.size % 2 == 0 {
      // The second sign of {d ∣ d ∣ n} is "divides".
      if sign == "∣" and (leads_to_symbol or sentence.kind(last + 1) == :number) { return bars[0] }
      continue
    }

    // It's the last bar of {t|x| | x ∈ A}, and the first of {x | 2|x| < 1}.
    starts_condition = leads_to_symbol
      and (sentence.text(last + 2) == "∈" or sentence.text(last - 1) == sign)
      and last + 2 == side.to
      and sentence.is_named_in(Run { ..side, to: last }, last + 1)
    members_return = sentence.names_in(Run { ..braces, to: bars[0] })
      .any(at => sentence.is_named_in(Run { ..braces, from: bars[0] }, at))
    return if members_return and not starts_condition { bars[0] } else { last }
  }

  none
}

// The x of "define f(x) = x²", and the n of "let (aₙ) be a sequence".
fn read_parameters(sentence: Sentence, i: Int, introduced: [Draft]) -> List<Draft> {
  owner = introduced.first_where(it => it.binding.name == sentence.text(i)) else return []
  head = lists.head_at(sentence, i)
  is_definition = owner.binding.role == :defined and sentence.text(head.to) == "="
  if not is_definition and owner.binding.at != sentence.tokens[i].at { return [] }

  // In "set Cₙ = 2n", an n that's in force is that n. An argument in brackets is always new.
  sentence.names_in(Run { ..head, from: i + 1 }).map(at => {
    is_argument = sentence.text(i + 1) == "(" and is_definition and owner.condition == :always
    dummy(
      sentence,
      at,
      Run { ..clause_around(sentence, i), from: i },
      if is_argument { :always } else { :unless_in_force },
    )
  })
}

// The n of "the sequence (aₙ)" or of "aₙ → L", and the x of "x ↦ x²".
fn read_running_index(sentence: Sentence, i: Int) -> List<Draft> {
  if sentence.text(i + 1) == "↦" {
    return [dummy(sentence, i, Run { from: i, to: formula_end(sentence, i) }, :always)]
  }

  is_bracketed =
    sentence.text(i - 3) == "(" and sentence.text(i + 1) == ")" and not sentence.is_glued(i - 3)
  if sentence.text(i - 1) == "_"
      and (is_bracketed or sentence.text(i + 1) is "→" | "converges" | "tends") {
    return [
      dummy(sentence, i, Run { from: formula_start(sentence, i), to: i + 1 }, :unless_in_force),
    ]
  }

  []
}
