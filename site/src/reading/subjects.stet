// Which symbols a promise is about. The words point to a subject, and the promise then takes in the
// whole list that the subject stands on.
import ../rules/scopes { Scopes }
import ./chains
import ./clauses { formula_start }
import ./grammar
import ./independence
import ./lists { Item }
import ./sentences { Run, Sentence }

// `words` are those from the subject to the promise.
type Subject =
  // It's named from this position on, as in "absolute constants c and C".
  | named(from: Int)
  // It's one of the items that a command lists, as in "choose C > M independent of n".
  | commanded(items: List<Item>, described: List<Item>, words: Run)
  // It's in the formula before the promise, as in "2C is independent of n".
  | formula(start: Int, symbols: List<Int>, words: Run)

// The symbols that "absolute constant" or "absolute constants" goes on to name, from `from` on.
pub fn after(sentence: Sentence, from: Int, scopes: Scopes) -> List<Int> {
  is_list = sentence.word(from - 1) == "constants" and sentence.kind(from) is :name | :number
  if is_list { return whole_list(sentence, :named(from), scopes) }
  if sentence.kind(from) == :name { [from] } else { [] }
}

// The symbols that the promise at `i` is about. There are none for "it" or "this constant". Each of
// `clause_subjects` has ended an earlier promise's list, and has its clause to itself.
pub fn before(sentence: Sentence, i: Int, scopes: Scopes, clause_subjects: [Int]) -> List<Int> {
  var from = i
  while lead_up_to(sentence, from) is some(lead) {
    if clause_subject(sentence, lead, clause_subjects) is some(symbol) { return [symbol] }
    if commanded(sentence, lead, scopes) is some(subject) {
      return whole_list(sentence, subject, scopes)
    }

    from = earlier_statement(sentence, lead)
      else return whole_list(sentence, in_formula(sentence, lead, scopes), scopes)
  }

  []
}

// The words between a formula and what's said of it at `to`, such as "is a constant that does not".
type Lead {
  from: Int,
  to: Int,
  has_verb: Bool,
  // They have a comma, a bracket or a "which".
  is_aside: Bool,
  // They name no subject of their own, as "and is" doesn't.
  goes_on: Bool,
}

// It's none if the words have an "it" or a "this".
fn lead_up_to(sentence: Sentence, to: Int) -> Lead? {
  var from = to, is_aside = false
  var has_verb =
    sentence.word(to) == "depends" and [to + 1, to + 2].any(at => sentence.word(at) == "neither")
  while sentence.kind(from - 1) is :word | :punctuation | :opener {
    from -= 1
    if sentence.text(from) is "it" | "this" { return none }
    if sentence.text(from) is "," | "which" | "(" { is_aside = true }
    if grammar.is_promising_verb(sentence, from) { has_verb = true }
  }

  link = if sentence.text(from) == "," { from + 1 } else { from }
  goes_on =
    sentence.word(link) is "but" | "and" and (link + 1 == to or grammar.is_verb(sentence, link + 1))
  Lead { from, to, has_verb, is_aside, goes_on }
}

// The D of "C is independent of n and D is independent of m".
fn clause_subject(sentence: Sentence, lead: Lead, clause_subjects: [Int]) -> Int? {
  symbol = try clause_subjects.last_where(at => at < lead.from)
  verb = lists.head_at(sentence, symbol).to
  is_own = verb == lead.from or (lead.goes_on and end_of_statement(sentence, verb) >= lead.from)
  if is_own { symbol } else { none }
}

// "Choose C > M independent of n" is about C, and not about M.
fn commanded(sentence: Sentence, lead: Lead, scopes: Scopes) -> Subject? {
  clause = clauses.clause_around(sentence, lead.to)
  if not clauses.is_command(sentence, clause.from) or (lead.has_verb and not lead.is_aside) {
    return none
  }

  from = clauses.after_command(sentence, clause.from)
  listing = listing_in(sentence, Run { ..clause, from }, scopes)
  described = listing.items.filter(
    item => item.described_by.has(lead.to) or (listing.condition.has(lead.to) and lead.is_aside)
  )
  words = Run { from: min((try described.first()).own.to, lead.to), to: lead.to + 1 }
  :commanded(listing.items, described, words)
}

// Where to look back from instead, if the promise goes on from something else that's said of its
// subject.
fn earlier_statement(sentence: Sentence, lead: Lead) -> Int? {
  // "C depends on m but is independent of n" is still about C.
  start = formula_start(sentence, lead.from)
  if sentence.word(start - 2) == "depends" and independence.is_on(sentence, start - 1) {
    return start - 1
  }

  // So it is after a longer list, and in "C is above D and is independent of n".
  if not lead.goes_on { return none }
  if independence.dependence_before(sentence, lead.from) is some(verb) { return verb }
  clause = clauses.clause_around(sentence, lead.to)
  1 + try statement_verb(sentence, Run { ..clause, to: lead.from })
}

// The verb whose statement lasts to the end of `run`, unless its subject is in words.
fn statement_verb(sentence: Sentence, run: Run) -> Int? {
  verb = try sentence.outside_brackets(run).last_where(at => grammar.is_verb(sentence, at))
  has_subject = sentence.word(verb - 1) is "" | "and" | "but" | "it"
  if has_subject and end_of_statement(sentence, verb) >= run.to { verb } else { none }
}

// What `verb` says goes on as far as a comma, or the verb of another symbol.
fn end_of_statement(sentence: Sentence, verb: Int) -> Int {
  sentence.seek(verb + 1, at => {
    sentence.text(at) is "," | ";"
      or (sentence.kind(at - 1) != :word and grammar.is_verb(sentence, at))
  })
}

// "There is a C > M independent of n" is about the value that its formula introduces. If there's
// none, the promise is about one side of the formula.
fn in_formula(sentence: Sentence, lead: Lead, scopes: Scopes) -> Subject {
  start = formula_start(sentence, lead.from)
  values = sentence.names_in(Run { from: chain_start(sentence, start, scopes), to: lead.from })
    .filter(at => introduces_value(sentence, at, scopes))
  symbols = if values.is_empty() {
    side_before(sentence, lead.from, lead.has_verb and not lead.is_aside)
  } else {
    values
  }

  :formula(start, symbols, Run { from: lead.from, to: lead.to + 1 })
}

fn introduces_value(sentence: Sentence, i: Int, scopes: Scopes) -> Bool {
  scopes.bindings.any(symbol => {
    symbol.at == sentence.tokens[i].at
      and (symbol.is_said_to_exist
        or not symbol.ingredients.is_empty()
        or (symbol.note is not none and symbol.role == :chosen))
  })
}

// Where "0 < c, C < 1" starts, if `start` is at its C and it introduces that list.
fn chain_start(sentence: Sentence, start: Int, scopes: Scopes) -> Int {
  var from = start
  while chains.list_around(sentence, from) is some(list)
      and list.symbols.any(at => at < from and is_introduced(sentence, at, scopes)) {
    from = formula_start(sentence, list.run.from)
  }

  from
}

// The symbols of "C" or "2C + D". Of "f(n) ≤ 2C, which is …", it's just the last side.
fn side_before(sentence: Sentence, end: Int, prefers_first_side: Bool) -> List<Int> {
  var sides: List<List<Int>> = [[]]
  for i in formula_start(sentence, end)..end {
    if sentence.kind(i) == :relation { sides.push([]) }
    if sentence.kind(i) == :name { sides[sides.size - 1].push(i) }
  }

  sides.retain(side => not side.is_empty())
  (if prefers_first_side { sides.first() } else { sides.last() }) else []
}

// A subject and the rest of its list, each symbol once. Bare symbols, as in "C and D", make a list
// by standing together. Those with bounds, as in "c > 0 and C > 0", only do so if they share a
// plural.
fn whole_list(sentence: Sentence, subject: Subject, scopes: Scopes) -> List<Int> {
  all = match subject {
    :named(from) => sentence.names_in(Run { from, to: from + 1 })
      + independence.described_list(sentence, from).symbols
      + after_plural(sentence, Run { ..clauses.clause_around(sentence, from), from }, scopes)
    :commanded(items, described, words) => sharing_earlier_plural(
      sentence,
      described[0].head.from,
      words,
      scopes,
    )
      + sharing_later_plural(sentence, items, described)
      + described.map(item => item.head.from)
    :formula(start, symbols, words) => symbols.first_items(1)
        .flat_map(at => sharing_earlier_plural(sentence, at, words, scopes))
      + bare_symbols_before(sentence, start, words)
      + symbols
  }

  Set.of(all).keys()
}

// The C of "C and D are" or "constants C and D", if `start` is at the D.
fn bare_symbols_before(sentence: Sentence, start: Int, words: Run) -> List<Int> {
  var found = List<Int>(), first = start
  while sentence.text(first - 1) is "and" | ","
      and sentence.kind(first - 2) == :name
      and formula_start(sentence, first - 1) == first - 2 {
    first -= 2
    found.insert(0, first)
  }

  if grammar.is_plural_promising_verb(sentence, words.from) { return found }

  // With no such verb, a list has to be announced, as by "there are" or "for some".
  opener = sentence.word(first - 1)
  is_announced = opener is "with" | "are" | "exist" | "some" or grammar.is_plural(opener)
  if is_announced and not is_singular(sentence, words) { found } else { [] }
}

// The c of "constants c > 0 and C > 0", if `last` is at the C.
fn sharing_earlier_plural(sentence: Sentence, last: Int, words: Run, scopes: Scopes) -> List<Int> {
  clause = clauses.clause_around(sentence, last)
  plural = sentence.outside_brackets(Run { ..clause, to: last })
      .last_where(at => grammar.is_plural(sentence.word(at)))
    else return []
  listed = after_plural(sentence, Run { from: plural + 1, to: words.from }, scopes)
  if not listed.has(last) or is_singular(sentence, words) { return [] }

  // "Gives" and "exists" only look like plurals, and "for integers k, C and D are" lists just k.
  is_noun = lists.plurals.has(sentence.word(plural))
    or sentence.word(plural - 1) is "the" | "these" | "two" | "with"
    or (is_introduced(sentence, listed[0], scopes) and not grammar.is_verb(sentence, plural))
  is_range = grammar.is_verb(sentence, words.from)
    and sentence.seek(clause.from, at => sentence.word(at) is "for" | "given") < plural
  if is_noun and not is_range { listed.filter(at => at < last) } else { [] }
}

// The c of "let c > 0 and C > 0 be constants", if just C is `described`. In "let k > n and c, C be
// constants", those that are described make up the list already.
fn sharing_later_plural(sentence: Sentence, items: [Item], described: [Item]) -> List<Int> {
  last = described[0]
  if described.get(1)?.described_by == last.described_by { return [] }
  verb = sentence.seek(last.described_by.from, at => sentence.word(at) == "be")
  if not lists.is_plural_phrase(sentence, Run { ..last.described_by, from: verb + 1 }) { return [] }

  earlier = items.filter(item => item.head.from < last.head.from)
  with_own_noun = earlier.find_last_where(item => {
    sentence.seek(item.own.from, at => sentence.word(at) is "be" | "a" | "an" | "the") < item.own.to
  })

  earlier[(with_own_noun else -1) + 1..].map(item => item.head.from)
}

// The symbols that `run` lists after a plural. An item with words of its own, such as "a constant
// C", is no longer the plural's, and nor is one after the comma of "j and k, and C".
fn after_plural(sentence: Sentence, run: Run, scopes: Scopes) -> List<Int> {
  var found = List<Int>(), has_and = false
  for item in listing_in(sentence, run, scopes).items {
    link = item.own.from
    if link > run.from {
      from = clauses.after_separator(sentence, link)
      if sentence.kind(from) == :word or (has_and and sentence.says(link, ", and")) { break }
      has_and = sentence.word(from - 1) == "and"
    }

    found.push(item.head.from)
  }

  found
}

fn is_singular(sentence: Sentence, words: Run) -> Bool {
  sentence.seek(words.from, i => grammar.is_singular_verb(sentence, i)) < words.to
}

fn is_introduced(sentence: Sentence, i: Int, scopes: Scopes) -> Bool {
  scopes.bindings.any(it => it.at == sentence.tokens[i].at)
}

// The list in `run`, as it was read when its symbols were introduced.
fn listing_in(sentence: Sentence, run: Run, scopes: Scopes) -> lists.Listing {
  lists.read_list(sentence, run, at => if is_introduced(sentence, at, scopes) {
    :new
  } else {
    :in_force
  })
}
