// The dummies of "for all n", "for 1 ≤ i ≤ n" and "as n → ∞", and how far they reach.
import ../rules/span { Span }
import ./chains { Chain }
import ./clauses { clause_around, formula_end, formula_start, starts_second_formula }
import ./cues
import ./drafts { Condition, Draft, dummy }
import ./grammar
import ./independence
import ./lists
import ./notation { word_set }
import ./sentences { Run, Sentence }

// Only the first symbol is sure to be new, since "for every n, C > n" lists just one.
pub fn read_quantifier(sentence: Sentence, i: Int) -> List<Draft> {
  start = if sentence.word(i - 1) == "for" { i - 1 } else { i }
  is_explicit = (start < i and sentence.word(i) != "some") or sentence.text(i) == "∀"
  rest = Run { ..clause_around(sentence, i), from: i + 1 }
  items = lists.read_list(sentence, rest, _ => :in_force).items
  chain = chain_after(sentence, start, lists.after_description(sentence, rest.from))

  var found = List<Draft>()
  for number, item in items {
    if number > 0 and not continues_list(sentence, items[number - 1], item) { break }
    follows_comma = number > 0 and sentence.text(item.own.from) == ","
    if follows_comma and is_statement(sentence, start, item.head) { break }
    condition: Condition = if number > 0 {
      :unless_in_force
    } else if is_explicit {
      :always
    } else {
      :unless_seen
    }

    found.push(Draft {
      ..quantified(sentence, start, item.head.from, condition),
      is_declared: true,
      may_bound: chain.bounded_by(sentence, item.head.from).map(at => sentence.mention(at)),
    })
  }

  force: Force = if is_explicit { :explicit } else { :loose }
  if rest.has(chain.run.from) { found += read_chains(sentence, start, chain, force) }
  found
}

// "For all x, y" and "for all x > 0 and y > 0" go on, but "for all x > 0, y > 0" and "for all x, we
// have x > 0 and y > 0" don't.
fn continues_list(sentence: Sentence, before: lists.Item, item: lists.Item) -> Bool {
  is_map_or_list = sentence.text(before.head.to) is ":" | "="
  has_statement = sentence.outside_brackets(Run { ..before.own, from: before.head.to }).any(i => {
    sentence.word(i) is "we" | "there"
      or (sentence.kind(i) == :punctuation and not is_map_or_list)
      or (starts_second_formula(sentence, i)
        and sentence.seek(i, at => sentence.kind(at) == :relation or grammar.is_verb(sentence, at))
          < before.own.to)
  })

  not has_statement
    and item.head.to == item.head.from + 1
    and sentence.text(item.head.to) != "="
    and (before.own.to == before.head.to or sentence.word(item.own.from) == "and")
}

// The "k > n" of "for all n, k > n" has to be the statement, since no other follows.
fn is_statement(sentence: Sentence, start: Int, side: Run) -> Bool {
  sign = side.to
  if sentence.kind(sign) != :relation { return false }

  end = clause_around(sentence, start).to
  is_followed = sentence.outside_brackets(Run { from: sign, to: end }).any(i => {
    (sentence.kind(i) is :punctuation | :word and sentence.word(i) != "and")
      or starts_second_formula(sentence, i)
  })

  next = clauses.after_separator(sentence, end)
  is_in_front(sentence, start, side.from)
    and sentence.word(next) is not "since" | "because" | "then"
    and not (is_followed or clauses.is_command(sentence, next) or cues.is_supposing(sentence, next))
}

// The n of "as n → ∞", if `i` is at the "as".
pub fn read_tending(sentence: Sentence, i: Int) -> List<Draft> {
  is_tending = sentence.kind(i + 1) == :name and sentence.text(i + 2) is "→" | "tends"
  if is_tending { [quantified(sentence, i, i + 1, :unless_in_force)] } else { [] }
}

// Few words may follow a bare "for", since "for example 0 < k < 1" has no dummy.
const kinds =
  word_set("integer integers real reals number numbers indices primes positive distinct fixed")

// Reads "for n ≥ 1", "for 1 ≤ i ≤ n" and "whenever x > 0".
pub fn read_range(sentence: Sentence, i: Int) -> List<Draft> {
  if sentence.says(i, "whenever |") and sentence.kind(i + 2) == :name {
    return [quantified(sentence, i, i + 2, :unless_seen)]
  }

  is_between = sentence.kind(i + 1) == :number and sentence.kind(i + 2) == :relation
  (symbols, end) = lists.plain_list(sentence, if is_between { i + 3 } else { i + 1 })
  chain = chain_after(sentence, i, sentence.seek(i + 1, at => not kinds.has(sentence.word(at))))
  chained = read_chains(sentence, i, chain, if sentence.word(i) == "for" { :plain } else { :loose })
  if sentence.kind(end) != :relation { return chained }
  symbols.map(symbol => quantified(sentence, i, symbol, :unless_seen)) + chained
}

// How sure a quantifier is to make dummies: "for all" or a sum, a plain "for", or a word like the
// "each" of "at each step", which covers up no ended symbol.
pub type Force = explicit | plain | loose

// The chain at `from`, in the range of the quantifier at `start`. In "for all 1 ≤ i ≤ n, k ≤ 2i",
// the range is whole at the comma, and the rest has to be the statement.
fn chain_after(sentence: Sentence, start: Int, from: Int) -> Chain {
  chains.read_chain(sentence, from, (chain, list) => {
    end = formula_end(sentence, list.run.to)
    has_remark = sentence.word(end) is "by" | "which" or sentence.says(end, ", which")
    chain.candidates().is_empty()
      or not (is_statement(sentence, start, list.run)
        or (has_remark and is_in_front(sentence, start, list.run.from)))
  })
}

// The dummies of a quantifier's first chain, and of those that are joined to it.
fn read_chains(sentence: Sentence, start: Int, first: Chain, force: Force) -> List<Draft> {
  range_chains(sentence, start, first).flat_map(chain => {
    chained_dummies(
      sentence,
      chain,
      force,
      (symbol, condition) => quantified(sentence, start, symbol, condition),
    )
  })
}

// A lone "k > n" may well be about a k whose case has ended, or about a conjugate.
table condition_in_chain(force: Force, is_long: Bool, is_first: Bool) -> Condition {
  :loose | _     | _    => :unless_seen
  _      | false | _    => :unless_seen
  :plain | _     | true => :unless_ended
  _      | _     | _    => :unless_in_force
}

pub fn chained_dummies(
  sentence: Sentence,
  chain: Chain,
  force: Force,
  make: fn(Int, Condition) -> Draft,
) -> List<Draft> {
  chained = chain.candidates()
    .map(symbol => (symbol, condition_in_chain(force, chain.is_long(), symbol == chain.run.from)))
  of_member: Condition = if force == :explicit { :unless_in_force } else { :unless_seen }
  listed = chain.listed_after_symbol().map(i => sentence.mention(i))
  (chained + members_after(sentence, chain).map(symbol => (symbol, of_member))).map(
    ((symbol, condition)) => Draft {
      ..make(symbol, condition),
      is_declared: condition != :unless_seen,
      on_its_lists: if symbol == chain.run.from { listed } else { [] },
    }
  )
}

// The x and y of "1 ≤ i ≤ n and x, y ∈ A", unless the chain has run on into its statement.
fn members_after(sentence: Sentence, chain: Chain) -> List<Int> {
  var found = List<Int>(), link = chain.run.to
  if chain.sides.size < 2
      or sentence.outside_brackets(chain.run).any(i => starts_second_formula(sentence, i)) {
    return found
  }

  while sentence.word(link) == "and" {
    (symbols, sign) = lists.plain_list(sentence, link + 1)
    if sentence.text(sign) != "∈" { break }
    found += symbols.filter(symbol => lists.head_at(sentence, symbol).to == symbol + 1)
    link = formula_end(sentence, sign)
  }

  found
}

// Each chain of a quantifier's range. The range stops short of the statement, which in "for all
// 1 ≤ i ≤ n, 0 < b < 1" follows the comma.
fn range_chains(sentence: Sentence, start: Int, first: Chain) -> List<Chain> {
  var found: List<Chain> = [first], chain = first
  loop {
    link = chain.run.to
    if link == chain.run.from or sentence.text(link) is not "," | "and" { return found }

    was_long = chain.is_long()
    chain = chain_after(sentence, start, link + 1)
    sequel = sentence.seek(chain.run.to, at => sentence.text(at) != ",")
    if sentence.word(link) == "and" {
      if chain.is_long() or (was_long and chains.is_inequality(sentence, link + 2)) {
        found.push(chain)
      }
    } else if was_long
        and chain.is_long()
        and (sentence.word(sequel) is "we" | "there"
          or not is_in_front(sentence, start, first.run.from)) {
      found.push(chain)
    } else if is_comma_before_formula(sentence, link)
        or sentence.text(link + 2) is not "," | "and" | "∈" {
      return found
    }
  }
}

// A quantifier in front governs the rest of its sentence, and one behind governs its clause.
fn quantified(sentence: Sentence, start: Int, symbol: Int, condition: Condition) -> Draft {
  clause = clause_around(sentence, start)
  if not is_in_front(sentence, start, symbol) { return dummy(sentence, symbol, clause, condition) }
  var made = dummy(sentence, symbol, Run { ..clause, from: start }, condition)

  // "There is a C, independent of n, such that for all n …" means the same n both times.
  first = independence.disclaimed(sentence)
      .first_where(i => i < symbol and sentence.text(i) == sentence.text(symbol))
    else symbol
  made.binding.scope = Span { start: sentence.tokens[first].at.start, end: sentence.span.end }
  made
}

fn is_in_front(sentence: Sentence, start: Int, symbol: Int) -> Bool {
  match sentence.text(start - 1) {
    "" | "that" | "st" | "and" | ":" | "if" => true
    "," => sentence.seek(
      symbol,
      i => sentence.text(i) is "we" | "there"
        or (is_comma_before_formula(sentence, i) and not lists_earlier_symbols(sentence, start, i)),
    ) < sentence.size()
    else => start <= clause_around(sentence, start).from + 1 or sentence.text(start) == "∀"
  }
}

// Whether `i` is at the last comma of "i + j > 0, for all 1 ≤ i, j ≤ n".
fn lists_earlier_symbols(sentence: Sentence, start: Int, i: Int) -> Bool {
  earlier = sentence.names_in(Run { ..clause_around(sentence, start), to: start })
  chains.list_around(sentence, i) is some(list)
    and list.symbols.all(symbol => earlier.any(at => sentence.text(at) == sentence.text(symbol)))
}

// This tells the comma of "for all x ∈ A, f(x) > 0" from that of "for all x, y ∈ A".
fn is_comma_before_formula(sentence: Sentence, i: Int) -> Bool {
  sentence.text(i) == ","
    and (formula_start(sentence, i) < i - 1
      or sentence.kind(i + 1) != :name
      or sentence.kind(i + 2) is :opener | :operator)
}
