// The phrases that introduce a lasting symbol: "let", "choose", "there is", "for some" and so on.
import ../rules/scopes { Scopes }
import ./clauses { clause_around }
import ./cues
import ./drafts { Condition, Draft }
import ./dummies
import ./lists { Item, Standing }
import ./phrases { Phrase, draft, draft_as_worded, role_of }
import ./sentences { Run, Sentence }

// `scopes` has what the earlier sentences introduced, and `noted` what notes do in this one.
// `statement_end` is where the proof begins, if the sentence is in the statement of a theorem.
pub fn read_introductions(
  sentence: Sentence,
  scopes: Scopes,
  noted: [Draft],
  statement_end: Int?,
) -> List<Draft> {
  var found = List<Draft>()
  for i in 0..sentence.size() {
    if clauses.is_command(sentence, i) {
      found += read_command(sentence, i, at => standing_of(sentence, at, scopes, noted, found))
    } else if existence_size(sentence, i) is some(size) {
      found += read_existence(
        sentence,
        i,
        size,
        statement_end,
        at => standing_of(sentence, at, scopes, noted, found),
      )
    } else if sentence.word(i) == "where" or is_written_with(sentence, i) {
      found += read_afterthought(sentence, i, at => standing_of(sentence, at, scopes, noted, found))
    } else if cues.is_supposing(sentence, i)
        or (statement_end is not none and sentence.word(i) == "if") {
      found += read_supposed(sentence, i)
    } else if sentence.says(i, "… ,")
        and sentence.text(i + 3) == "_"
        and sentence.kind(i + 4) == :name {
      // "Let p₁, …, pₙ be the primes" brings in their number too.
      if not found.is_empty() {
        found.push(Draft(sentence, i + 4, :chosen, clause_around(sentence, i), :unless_seen))
      }
    }
  }

  found
}

// The symbol at `i` may be in force from an earlier sentence, or from this one.
fn standing_of(
  sentence: Sentence,
  i: Int,
  scopes: Scopes,
  noted: [Draft],
  found: [Draft],
) -> Standing {
  mention = sentence.mention(i)
  if scopes.has_in_force(mention) { return :in_force }

  is_in_force = (dummies.read_dummies(sentence, found) + found + noted).any(it => {
    is_settled = it.mention.at.start < mention.at.start
      or (it.condition == :always and it.mention.at != mention.at)
    is_settled and it.binding.scope.has(mention.at.start) and it.binding.answers_to(mention)
  })

  if is_in_force { :in_force } else if scopes.has_outlived_case(mention) { :ended } else { :new }
}

fn read_command(sentence: Sentence, i: Int, standing: fn(Int) -> Standing) -> List<Draft> {
  run = clause_around(sentence, i)
  from = clauses.after_command(sentence, i)
  listing = lists.read_list(sentence, Run { ..run, from }, standing)
  phrase = Phrase { run, listing, context: reason_before(sentence, i, i) }
  condition: Condition = match sentence.word(i) {
    "write" | "consider" | "given" => :unless_in_force
    else => :always
  }

  listing.items.map(
    item => draft_as_worded(sentence, phrase, item, role_of(sentence, phrase, item), condition)
  ) + read_components(sentence, phrase, standing)
}

// The k of "write n = 2k + 1", and the V and E of "let G = (V, E) be a graph". If n is new,
// "write" only defines it.
fn read_components(
  sentence: Sentence,
  phrase: Phrase,
  standing: fn(Int) -> Standing,
) -> List<Draft> {
  [item] = phrase.listing.items[..] else return []
  formula = Run { from: item.head.to, to: clauses.formula_end(sentence, item.head.to) }
  is_explained = phrase.listing.condition.from < phrase.listing.condition.to
  is_written = sentence.word(phrase.run.from) == "write"
    and not is_explained
    and standing(item.head.from) == :in_force
  is_tuple = sentence.says(formula.from, "= (") and sentence.word(formula.to) == "be"
  if not is_written and not is_tuple { return [] }

  sentence.names_in(formula).map(i => {
    var made = Draft(sentence, i, :chosen, phrase.run, :unless_in_force)
    made.binding.ingredients = [sentence.mention(item.head.from)]
      + sentence.names_in(formula).filter(at => at != i).map(at => sentence.mention(at))
    made
  })
}

// In "Since n is composite, choose a prime factor p", only the reason ties p to n.
fn reason_before(sentence: Sentence, clause_start: Int, to: Int) -> Run {
  is_reason = sentence.word(0) is "since" | "because" | "as" | "by" | "applying" | "for"
    and sentence.seek(
      0,
      i => clauses.is_command(sentence, i) or existence_size(sentence, i) is not none,
    ) >= to
  Run { from: if is_reason { 0 } else { clause_start }, to }
}

// How many tokens the "there is" or "for some" at `i` takes up.
fn existence_size(sentence: Sentence, i: Int) -> Int? {
  if sentence.text(i) == "∃" { return 1 }
  if sentence.says(i, "for some") { return 2 }
  if is_possession(sentence, i) { return 1 }
  if sentence.word(i) != "there" { return none }
  verb = if sentence.word(i + 1) is "must" | "also" { 2 } else { 1 }
  if sentence.word(i + verb) is "is" | "are" | "be" | "exists" | "exist" { verb + 1 } else { none }
}

// "N has a prime factor q" says that q exists, though "we get a multiple k" may be about an old k.
fn is_possession(sentence: Sentence, i: Int) -> Bool {
  sentence.word(i) is "has" | "contains" | "admits" | "gives" | "yields" | "get" | "obtain"
    and sentence.word(i + 1) is "a" | "an"
}

fn read_existence(
  sentence: Sentence,
  i: Int,
  size: Int,
  statement_end: Int?,
  standing: fn(Int) -> Standing,
) -> List<Draft> {
  clause = clause_around(sentence, i)
  reaches_back = sentence.word(i) == "for"
  listing = lists.read_list(sentence, Run { ..clause, from: i + size }, standing)
  run = if reaches_back or is_possession(sentence, i) { clause } else { Run { ..clause, from: i } }
  reason = reason_before(sentence, clause.from, i)
  context = if reaches_back { Run { ..reason, to: clause.to } } else { reason }
  phrase = Phrase { run, listing, context }

  var found = List<Draft>()
  for item in listing.items {
    condition: Condition = if is_possession(sentence, i) {
      :unless_seen
    } else if found.is_empty() {
      :always
    } else {
      :unless_in_force
    }

    var made = draft(sentence, phrase, item, :chosen, condition)
    made.binding.is_said_to_exist = sentence.word(i + size) != "no" and not is_assumed(sentence, i)
    if reaches_back { made.binding.scope.start = made.binding.phrase.start }
    if leaves_symbol(sentence, i, size) {
      // What a theorem says exists isn't at hand in its own proof.
      is_conclusion = not cues.is_supposing(sentence, clause.from)
      if is_conclusion and statement_end is some(end) { made.binding.scope.end = end }
    } else {
      made.binding.role = :bound
      made.binding.scope.end = sentence.span.end
    }

    found.push(made)
  }

  found
}

// "For every ε there is a δ" and "we show that there is a δ" leave no δ to use afterward.
fn leaves_symbol(sentence: Sentence, i: Int, size: Int) -> Bool {
  hedge = sentence.seek(0, at => {
    sentence.text(at) is "∀" | "every" | "each" | "whenever" | "if" | "whether" | "show" | "prove"
      or ["for all", "for any", "we claim"].any(phrase => sentence.says(at, phrase))
  })

  resumed =
    sentence.seek(hedge, at => sentence.text(at) is ";" | "so" | "hence" | "thus" | "therefore")
  sentence.word(i + size) != "no" and (hedge > i or resumed < i)
}

// Whether the "there is" at `i` is a hypothesis. That of "if n > 0, there is a C" isn't.
fn is_assumed(sentence: Sentence, i: Int) -> Bool {
  clause = clause_around(sentence, i)
  cues.is_supposing(sentence, clause.from)
    or (sentence.word(i - 1) is "if" | "whenever" and sentence.word(i - 2) != "only")
    or (sentence.seek(clause.from, at => sentence.word(at) == "if") < i
      and sentence.word(clauses.after_separator(sentence, clause.to)) == "then")
}

// "Write x = p/q with p, q coprime" uses "with" as others use "where".
fn is_written_with(sentence: Sentence, i: Int) -> Bool {
  sentence.word(i) == "with" and sentence.word(clause_around(sentence, i).from) == "write"
}

// "… = 2M, where M is the maximum" explains a symbol that its clause has already used.
fn read_afterthought(sentence: Sentence, i: Int, standing: fn(Int) -> Standing) -> List<Draft> {
  clause = clause_around(sentence, i)
  listing = lists.read_list(sentence, Run { ..clause, from: i + 1 }, standing)
  alone = Phrase { run: Run { ..clause, from: i }, listing, context: Run { from: i, to: i } }
  whole = Phrase { run: clause, listing, context: Run { ..clause, to: i } }
  listing.items.map(item => {
    role = role_of(sentence, alone, item)
    is_free_standing =
      role == :defined or sentence.has(at => item.own.has(at) and sentence.word(at) == "constant")
    var made = draft_as_worded(
      sentence,
      if is_free_standing { alone } else { whole },
      item,
      role,
      :unless_in_force,
    )
    made.binding.scope.start = sentence.span_of(clause).start
    made
  })
}

// "Suppose f is a function" introduces f, but "suppose n is even" only uses n.
fn read_supposed(sentence: Sentence, i: Int) -> List<Draft> {
  clause = clause_around(sentence, i)
  var found = List<Draft>(), start = i
  while start < clause.to and declared_after(sentence, start) is some((symbols, end)) {
    next = sentence.seek(
      end,
      at => sentence.word(at) == "and" and declared_after(sentence, at) is not none,
    )
    run = Run { from: start, to: min(next, clause.to) }
    items = symbols.map(symbol => {
      head = lists.head_at(sentence, symbol)
      Item { head, own: head, described_by: Run { from: end, to: max(end, run.to) } }
    })

    nothing = Run { from: run.to, to: run.to }
    phrase = Phrase { run, listing: lists.Listing { items, condition: nothing }, context: nothing }
    found += items.map(item => {
      Draft { ..draft(sentence, phrase, item, :arbitrary, :unless_seen), is_declared: false }
    })

    start = next
  }

  found
}

// The symbols after `i`, if the text goes on to say what they are, and the position where it does.
fn declared_after(sentence: Sentence, i: Int) -> (List<Int>, Int)? {
  from = if sentence.word(i + 1) == "that" { i + 2 } else { i + 1 }
  (symbols, end) = lists.plain_list(sentence, from)
  is_declared = ["is a", "is an", "are", "∈", ":"].any(phrase => sentence.says(end, phrase))
  if is_declared { (symbols, end) } else { none }
}
