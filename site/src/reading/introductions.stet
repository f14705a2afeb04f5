// The phrases that introduce a lasting symbol: "let", "choose", "there is", "for some" and so on.
import ./clauses { clause_around }
import ./cues
import ./drafts { Condition, Draft }
import ./lists { Item }
import ./phrases { Phrase, draft, role_of }
import ./sentences { Run, Sentence }

// `statement_end` is where the proof begins, if the sentence is in the statement of a theorem.
pub fn read_introductions(sentence: Sentence, statement_end: Int?) -> List<Draft> {
  var found = List<Draft>()
  for i in 0..sentence.size() {
    if clauses.is_command(sentence, i) {
      found += read_command(sentence, i)
    } else if existence_size(sentence, i) is some(size) {
      found += read_existence(sentence, i, size, statement_end)
    } else if sentence.word(i) == "where" or is_written_with(sentence, i) {
      found += read_afterthought(sentence, i)
    } else if cues.is_supposing(sentence, i)
        or (statement_end is not none and sentence.word(i) == "if") {
      found += read_supposed(sentence, i)
    }
  }

  found
}

fn read_command(sentence: Sentence, i: Int) -> List<Draft> {
  run = clause_around(sentence, i)
  listing = lists.read_list(sentence, Run { ..run, from: i + 1 })
  phrase = Phrase { run, listing, context: reason_before(sentence, i, i) }
  condition: Condition = match sentence.word(i) {
    "write" | "consider" | "given" => :unless_in_force
    else => :always
  }

  listing.items.map(
    item => draft(sentence, phrase, item, role_of(sentence, phrase, item), condition)
  )
}

// In "Since n is composite, choose a prime factor p", only the reason ties p to n.
fn reason_before(sentence: Sentence, clause_start: Int, to: Int) -> Run {
  is_reason = sentence.word(0) is "since" | "because" | "as" | "by" | "applying" | "for"
    and sentence.seek(
      0,
      i => clauses.is_command(sentence, i) or existence_size(sentence, i) is not none,
    ) >= to
  Run { from: if is_reason { 0 } else { clause_start }, to }
}

// How many tokens the "there is" or "for some" at `i` takes up.
fn existence_size(sentence: Sentence, i: Int) -> Int? {
  if sentence.text(i) == "∃" { return 1 }
  if sentence.says(i, "for some") { return 2 }
  if sentence.word(i) != "there" { return none }
  verb = if sentence.word(i + 1) is "must" | "also" { 2 } else { 1 }
  if sentence.word(i + verb) is "is" | "are" | "be" | "exists" | "exist" { verb + 1 } else { none }
}

fn read_existence(sentence: Sentence, i: Int, size: Int, statement_end: Int?) -> List<Draft> {
  clause = clause_around(sentence, i)
  reaches_back = sentence.word(i) == "for"
  listing = lists.read_list(sentence, Run { ..clause, from: i + size })
  run = if reaches_back { clause } else { Run { ..clause, from: i } }
  phrase = Phrase { run, listing, context: reason_before(sentence, clause.from, i) }

  var found = List<Draft>()
  for item in listing.items {
    condition: Condition = if found.is_empty() { :always } else { :unless_in_force }
    var made = draft(sentence, phrase, item, :chosen, condition)
    if reaches_back { made.binding.scope.start = made.binding.phrase.start }
    if is_asserted(sentence, i, size) {
      // What a theorem promises isn't at hand in its own proof.
      is_promise = not cues.is_supposing(sentence, clause.from)
      if is_promise and statement_end is some(end) { made.binding.scope.end = end }
    } else {
      made.binding.role = :bound
      made.binding.scope.end = sentence.span.end
    }

    found.push(made)
  }

  found
}

// "For every ε there is a δ" and "we show that there is a δ" leave no δ to use afterward.
fn is_asserted(sentence: Sentence, i: Int, size: Int) -> Bool {
  hedge = sentence.seek(0, at => {
    sentence.text(at) is "∀" | "every" | "each" | "whenever" | "if" | "whether" | "show" | "prove"
      or ["for all", "for any", "we claim"].any(phrase => sentence.says(at, phrase))
  })

  resumed =
    sentence.seek(hedge, at => sentence.text(at) is ";" | "so" | "hence" | "thus" | "therefore")
  sentence.word(i + size) != "no" and (hedge > i or resumed < i)
}

// "Write x = p/q with p, q coprime" uses "with" as others use "where".
fn is_written_with(sentence: Sentence, i: Int) -> Bool {
  sentence.word(i) == "with" and sentence.word(clause_around(sentence, i).from) == "write"
}

// "… = 2M, where M is the maximum" explains a symbol that its clause has already used.
fn read_afterthought(sentence: Sentence, i: Int) -> List<Draft> {
  clause = clause_around(sentence, i)
  listing = lists.read_list(sentence, Run { ..clause, from: i + 1 })
  alone = Phrase { run: Run { ..clause, from: i }, listing, context: Run { from: i, to: i } }
  whole = Phrase { run: clause, listing, context: Run { ..clause, to: i } }
  listing.items.map(item => {
    role = role_of(sentence, alone, item)
    is_free_standing =
      role == :defined or sentence.has(at => item.own.has(at) and sentence.word(at) == "constant")
    var made =
      draft(sentence, if is_free_standing { alone } else { whole }, item, role, :unless_in_force)
    made.binding.scope.start = sentence.span_of(clause).start
    made
  })
}

// "Suppose f is a function" introduces f, but "suppose n is even" only uses n.
fn read_supposed(sentence: Sentence, i: Int) -> List<Draft> {
  from = if sentence.word(i + 1) == "that" { i + 2 } else { i + 1 }
  (symbols, end) = lists.plain_list(sentence, from)
  if not ["is a", "is an", "are", "∈", ":"].any(phrase => sentence.says(end, phrase)) { return [] }

  run = Run { ..clause_around(sentence, i), from: i }
  described_by = Run { from: end, to: run.to }
  items = symbols.map(symbol => {
    head = lists.head_at(sentence, symbol)
    Item { head, own: head, described_by }
  })

  nothing = Run { from: run.to, to: run.to }
  phrase = Phrase { run, listing: lists.Listing { items, condition: nothing }, context: nothing }
  items.map(item => draft(sentence, phrase, item, :arbitrary, :unless_seen))
}
