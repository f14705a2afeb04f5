// The phrases that promise what a value doesn't depend on.
import ../rules/scopes { Mention, Scopes }
import ../rules/span { Span }
import ./chains
import ./clauses { formula_start }
import ./grammar
import ./lists
import ./notation { word_set }
import ./sentences { Run, Sentence }

// "Independent of n" rules out what it lists, and "depends only on f" rules out everything else.
pub type Limit = independent_of | only_on

// A phrase such as "independent of n". `subjects` is empty for "it" or "this constant", which mean
// the value that was introduced last.
pub data Promise { limit: Limit, at: Span, subjects: List<Mention>, listed: List<Mention> }

// The symbols after a phrase, and the position after them. In "of n and D is small", the list stops
// short of D, which is the `next_subject`.
type Listed { symbols: List<Int> = [], end: Int, next_subject: Int? = none }

pub fn read_promises(sentence: Sentence, scopes: Scopes) -> List<Promise> {
  var found = List<Promise>(), clause_subjects = List<Int>()
  for i in 0..sentence.size() {
    (limit, size) = limit_at(sentence, i) else continue
    Listed { symbols, end, next_subject } = list_after(sentence, i, size)
    if symbols.is_empty() and not is_absolute(sentence, i) { continue }
    if next_subject is some(at) { clause_subjects.push(at) }

    var subjects = if is_absolute(sentence, i) {
      absolute_constants(sentence, end, scopes)
    } else {
      []
    }

    if subjects.is_empty() {
      subjects = subjects_before(sentence, denied_verb(sentence, i) else i, scopes, clause_subjects)
    }

    var promise = Promise {
      limit,
      at: sentence.span_of(Run { from: i, to: end }),
      subjects: subjects.map(at => sentence.mention(at)),
      listed: symbols.map(at => sentence.mention(at)),
    }

    // "C is independent of m and independent of n" is about C both times.
    earlier = found.find_last_where(other => promise.subjects.any(it => other.at.has(it.at.start)))
    if earlier is some(at) { promise.subjects = found[at].subjects }

    found.push(promise)
  }

  found
}

// The positions of the symbols after "independent of". Naming them doesn't make them ingredients.
pub fn disclaimed(sentence: Sentence) -> List<Int> {
  var found = List<Int>()
  for i in 0..sentence.size() {
    some((:independent_of, size)) = limit_at(sentence, i) else continue
    listed = list_after(sentence, i, size)
    found += listed.symbols

    // Nor does going on to a promise about another value.
    subject = listed.next_subject else continue
    next = sentence.seek(
      lists.head_at(sentence, subject).to,
      at => sentence.kind(at) != :word or limit_at(sentence, at) is not none,
    )
    if limit_at(sentence, next) is not none { found.push(subject) }
  }

  found
}

// The phrase that starts at `i`, and how many tokens it has.
fn limit_at(sentence: Sentence, i: Int) -> (Limit, Int)? {
  match sentence.word(i) {
    "not" if denied_verb(sentence, i) is not none =>
      (:independent_of, if is_on(sentence, i + 1) { 2 } else { 1 })
    _ if is_depending(sentence, i) => dependence_limit(sentence, i)
    _ if is_denied(sentence, i) => none
    "independent" | "independently" if sentence.word(i + 1) is "of" | "from" => (:independent_of, 2)
    "independent" if sentence.says(i + 1, "both of") => (:independent_of, 3)
    _ if is_absolute(sentence, i) => (:only_on, 2)
    else => none
  }
}

// What the "depends" at `i` promises, and how many tokens come before its list.
fn dependence_limit(sentence: Sentence, i: Int) -> (Limit, Int)? {
  has_adverb = sentence.word(i + 1) is "neither" | "either" or is_only(sentence, i + 1)
  size = if has_adverb { 3 } else { 2 }
  if not is_on(sentence, i + size - 1) { return none }

  // The "only" of "depends on m only through k" isn't about the list.
  end = list_after(sentence, i, size).end
  ends_with_only = (is_only(sentence, end) or sentence.word(end) == "alone")
    and (sentence.kind(end + 1) != :word or sentence.word(end + 1) is "and" | "but" | "so" | "such")
  if ends_with_only or [i - 1, i + 1, i + size].any(at => is_only(sentence, at)) {
    verb = if is_only(sentence, i - 1) { i - 1 } else { i }
    if is_denied(sentence, verb) { return none }
    return (:only_on, if is_only(sentence, i + size) { size + 1 } else { size })
  }

  has_neither = [i + 1, i + 2].any(at => sentence.word(at) == "neither")
  if has_neither or is_denied(sentence, i) { (:independent_of, size) } else { none }
}

fn is_only(sentence: Sentence, i: Int) -> Bool { sentence.word(i) is "only" | "solely" }

// Whether words such as "not" or "cannot be an" come before `i`.
fn is_denied(sentence: Sentence, i: Int) -> Bool {
  var at = i - 1
  while sentence.word(at) is "be" | "a" | "an" { at -= 1 }
  sentence.word(at) is "not" | "doesn" | "don" | "isn" | "cannot" | "never" | "neither" | "nor"
    or sentence.says(at - 1, "no longer")
    or (sentence.says(at - 1, "not necessarily") and not is_depending(sentence, i))
}

// The "depends" of "depends on m but not on n" or "but not n", if `i` is at its "not".
fn denied_verb(sentence: Sentence, i: Int) -> Int? {
  is_denial = sentence.word(i) == "not"
    and if is_on(sentence, i + 1) {
      sentence.text(i - 1) is "but" | "and" | ","
    } else {
      sentence.word(i - 1) == "but" and sentence.word(i + 1) is "" | "the" | "our"
    }

  if is_denial { dependence_before(sentence, i) } else { none }
}

// The "depends" whose list runs up to `end`. That list may have words, as "m and the dimension"
// does.
fn dependence_before(sentence: Sentence, end: Int) -> Int? {
  for i in reverse 0..end {
    before = sentence.text(i - 1)
    if is_on(sentence, i) {
      verb = if before == "both" or is_only(sentence, i - 1) { i - 2 } else { i - 1 }
      if is_depending(sentence, verb) { return verb }
      if before is not "," | "and" | "or" | "nor" | "also" | "as" | "not" { return none }
    } else if sentence.text(i) is ";" | "we"
        or (grammar.is_verb(sentence, i) and before != "which") {
      return none
    }
  }

  none
}

fn is_depending(sentence: Sentence, i: Int) -> Bool {
  sentence.word(i) is "depend" | "depends" | "depending" | "dependent"
}

fn is_on(sentence: Sentence, i: Int) -> Bool { sentence.word(i) is "on" | "upon" }

fn is_absolute(sentence: Sentence, i: Int) -> Bool {
  sentence.word(i) is "absolute" | "universal" and sentence.word(i + 1) is "constant" | "constants"
}

// The symbols that "absolute constant" or "absolute constants" goes on to name, from `from` on.
fn absolute_constants(sentence: Sentence, from: Int, scopes: Scopes) -> List<Int> {
  named: List<Int> = if sentence.kind(from) == :name { [from] } else { [] }
  if sentence.word(from - 1) != "constants" or sentence.kind(from) is not :name | :number {
    return named
  }

  bounded = plural_list(sentence, Run { ..clauses.clause_around(sentence, from), from }, scopes)
  named + described_list(sentence, from).symbols + bounded
}

fn is_introduced(sentence: Sentence, i: Int, scopes: Scopes) -> Bool {
  scopes.bindings.any(it => it.at == sentence.tokens[i].at)
}

// The list in `run`, as it was read when its symbols were introduced.
fn listing_in(sentence: Sentence, run: Run, scopes: Scopes) -> lists.Listing {
  lists.read_list(sentence, run, at => if is_introduced(sentence, at, scopes) {
    :new
  } else {
    :in_force
  })
}

// The symbols that `run` lists after a plural. An item with words of its own, such as "a constant
// C", is no longer the plural's, and nor is one after the comma of "j and k, and C".
fn plural_list(sentence: Sentence, run: Run, scopes: Scopes) -> List<Int> {
  var found = List<Int>(), has_and = false
  for item in listing_in(sentence, run, scopes).items {
    link = item.own.from
    if link > run.from {
      from = clauses.after_separator(sentence, link)
      if sentence.kind(from) == :word or (has_and and sentence.says(link, ", and")) { break }
      has_and = sentence.word(from - 1) == "and"
    }

    found.push(item.head.from)
  }

  found
}

// The c of "constants c > 0 and C > 0", if `last` is at the C. `words` are those from C's formula
// to the promise.
fn sharing_plural(sentence: Sentence, last: Int, words: Run, scopes: Scopes) -> List<Int> {
  clause = clauses.clause_around(sentence, last)
  plural = sentence.outside_brackets(Run { ..clause, to: last })
      .last_where(at => grammar.is_plural(sentence.word(at)))
    else return []
  listed = plural_list(sentence, Run { from: plural + 1, to: words.from }, scopes)
  if not listed.has(last) or is_singular(sentence, words) { return [] }

  // "Gives" and "exists" only look like plurals, and "for integers k, C and D are" lists just k.
  is_noun = lists.plurals.has(sentence.word(plural))
    or sentence.word(plural - 1) is "the" | "these" | "two" | "with"
    or (is_introduced(sentence, listed[0], scopes) and not grammar.is_verb(sentence, plural))
  is_range = grammar.is_verb(sentence, words.from)
    and sentence.seek(clause.from, at => sentence.word(at) is "for" | "given") < plural
  if is_noun and not is_range { listed.filter(at => at < last) } else { [] }
}

// The c of "let c > 0 and C > 0 be constants", if `last` is the item of C.
fn sharing_description(sentence: Sentence, items: [lists.Item], last: lists.Item) -> List<Int> {
  verb = sentence.seek(last.described_by.from, at => sentence.word(at) == "be")
  if not lists.is_plural_phrase(sentence, Run { ..last.described_by, from: verb + 1 }) { return [] }

  earlier = items.filter(item => item.head.from < last.head.from)
  with_own_noun = earlier.find_last_where(item => {
    sentence.seek(item.own.from, at => sentence.word(at) is "be" | "a" | "an" | "the") < item.own.to
  })

  earlier[(with_own_noun else -1) + 1..].map(item => item.head.from)
}

fn is_singular(sentence: Sentence, words: Run) -> Bool {
  sentence.seek(words.from, i => grammar.is_singular_verb(sentence, i)) < words.to
}

fn list_after(sentence: Sentence, i: Int, size: Int) -> Listed {
  if is_absolute(sentence, i) { return Listed { end: i + size } }
  var listed = described_list(sentence, i + size)
  while not listed.symbols.is_empty() and continuation(sentence, listed.end) is some(more) {
    listed.symbols += more.symbols
    listed.end = more.end
    listed.next_subject = more.next_subject
  }

  listed
}

// Reads "m and n", "the choice of m" or "the index m".
fn described_list(sentence: Sentence, start: Int) -> Listed {
  from = sentence.seek(start, at => {
    sentence.word(at) is not "both" | "either" | "neither" | "the" | "our" | "choice" | "value"
      | "of"
  })

  (symbols, end) = lists.plain_list(sentence, lists.find_symbol(sentence, from, from + 2) else from)
  last = symbols.size - 1
  if last < 1 or not grammar.is_verb(sentence, end) { return Listed { symbols, end } }
  Listed {
    symbols: symbols[..last],
    end: lists.head_at(sentence, symbols[last - 1]).to,
    next_subject: symbols[last],
  }
}

// More of a list that has paused at `end`, such as "or on n", "and the index n" or ", …, n".
fn continuation(sentence: Sentence, end: Int) -> Listed? {
  link_end = if sentence.says(end, "as well as") {
    end + 3
  } else {
    sentence.seek(end, at => sentence.text(at) is not "," | "…" | "and" | "or" | "nor" | "also")
  }

  is_repeated = is_on(sentence, link_end) or sentence.word(link_end) is "of" | "from"
  from = if is_repeated { link_end + 1 } else { link_end }
  if link_end == end or sentence.word(from) is not "" | "the" | "our" { return none }

  // "… and the integer n is even" and "… and on A we have" begin another statement.
  more = described_list(sentence, from)
  first = try more.symbols.first()
  is_statement = sentence.word(more.end) == "we"
    or (not is_repeated
      and sentence.kind(more.end) is :word | :relation
      and not list_sequels.has(sentence.word(more.end)))

  // So does the whole of "… and the constants D and E are small".
  is_joint_subject = not is_repeated
    and grammar.is_plural(sentence.word(first - 1))
    and more.next_subject is some(last)
    and not grammar.is_singular_verb(sentence, lists.head_at(sentence, last).to)
  if is_statement or is_joint_subject { none } else { more }
}

const list_sequels = word_set("and or nor as but such so with for")

// Walks back over words such as "is a constant that does not", to the formula that they're about.
// Each of `clause_subjects` has ended a list, and has its clause to itself.
fn subjects_before(
  sentence: Sentence,
  i: Int,
  scopes: Scopes,
  clause_subjects: [Int],
) -> List<Int> {
  var end = i, is_aside = false
  var has_verb =
    sentence.word(i) == "depends" and [i + 1, i + 2].any(at => sentence.word(at) == "neither")
  while sentence.kind(end - 1) is :word | :punctuation | :opener {
    end -= 1
    match sentence.text(end) {
      "it" | "this" => return []
      "is" | "are" | "does" | "do" | "doesn" | "don" | "depends" => has_verb = true
      "," | "which" | "(" => is_aside = true
      else => {}
    }
  }

  // "… and is independent of n" names no subject of its own.
  link = if sentence.text(end) == "," { end + 1 } else { end }
  goes_on =
    sentence.word(link) is "but" | "and" and (link + 1 == i or grammar.is_verb(sentence, link + 1))
  if clause_subjects.last_where(at => at < end) is some(subject) {
    verb = lists.head_at(sentence, subject).to
    if verb == end or (goes_on and end_of_statement(sentence, verb) >= end) { return [subject] }
  }

  // "Choose C > M independent of n" is about C, and not about M.
  clause = clauses.clause_around(sentence, i)
  if clauses.is_command(sentence, clause.from) and (is_aside or not has_verb) {
    from = clauses.after_command(sentence, clause.from)
    listing = listing_in(sentence, Run { ..clause, from }, scopes)
    described = listing.items.filter(
      item => item.described_by.has(i) or (listing.condition.has(i) and is_aside)
    )
    if described.first() is some(first) {
      // In "let k > n and c, C be constants", the list is just c and C.
      is_whole_list = described.size > 1 and first.described_by == described[1].described_by
      words = Run { from: min(first.own.to, i), to: i + 1 }
      earlier = sharing_plural(sentence, first.head.from, words, scopes)
        + if is_whole_list { [] } else { sharing_description(sentence, listing.items, first) }
      return earlier + described.map(item => item.head.from)
    }
  }

  // "C depends on m but is independent of n" is still about C.
  start = formula_start(sentence, end)
  if sentence.word(start - 2) == "depends" and is_on(sentence, start - 1) {
    return subjects_before(sentence, start - 1, scopes, clause_subjects)
  }

  // So it is after a longer list.
  if goes_on and dependence_before(sentence, end) is some(verb) {
    return subjects_before(sentence, verb, scopes, clause_subjects)
  }

  // And so it is in "C is above D and is independent of n".
  if goes_on and statement_verb(sentence, Run { ..clause, to: end }) is some(verb) {
    return subjects_before(sentence, verb + 1, scopes, clause_subjects)
  }

  // "There is a C > M independent of n" is about the value that its formula introduces.
  built = sentence.names_in(Run { from: chain_start(sentence, start, scopes), to: end })
    .filter(at => {
      scopes.bindings.any(
        it => it.at == sentence.tokens[at].at
          and (it.is_said_to_exist
            or not it.ingredients.is_empty()
            or (it.note is not none and it.role == :chosen))
      )
    })

  last = if built.is_empty() {
    side_before(sentence, end, has_verb and not is_aside)
  } else {
    built
  }

  words = Run { from: end, to: i + 1 }
  shared = last.first_items(1).flat_map(at => sharing_plural(sentence, at, words, scopes))
  shared + listed_before(sentence, start, words) + last
}

// Where "0 < c, C < 1" starts, if `start` is at its C and it introduces that list.
fn chain_start(sentence: Sentence, start: Int, scopes: Scopes) -> Int {
  var from = start
  while chains.list_around(sentence, from) is some(list)
      and list.symbols.any(at => at < from and is_introduced(sentence, at, scopes)) {
    from = formula_start(sentence, list.run.from)
  }

  from
}

// The verb whose statement lasts to the end of `run`, unless its subject is in words.
fn statement_verb(sentence: Sentence, run: Run) -> Int? {
  verb = try sentence.outside_brackets(run).last_where(at => grammar.is_verb(sentence, at))
  has_subject = sentence.word(verb - 1) is "" | "and" | "but" | "it"
  if has_subject and end_of_statement(sentence, verb) >= run.to { verb } else { none }
}

// What `verb` says goes on as far as a comma, or the verb of another symbol.
fn end_of_statement(sentence: Sentence, verb: Int) -> Int {
  sentence.seek(verb + 1, at => {
    sentence.text(at) is "," | ";"
      or (sentence.kind(at - 1) != :word and grammar.is_verb(sentence, at))
  })
}

// The symbols of "C" or "2C + D". Of "f(n) ≤ 2C, which is …", it's just the last side.
fn side_before(sentence: Sentence, end: Int, prefers_first_side: Bool) -> List<Int> {
  var sides: List<List<Int>> = [[]]
  for i in formula_start(sentence, end)..end {
    if sentence.kind(i) == :relation { sides.push([]) }
    if sentence.kind(i) == :name { sides[sides.size - 1].push(i) }
  }

  sides.retain(side => not side.is_empty())
  (if prefers_first_side { sides.first() } else { sides.last() }) else []
}

// The symbols that are listed with the formula at `start`, as C is in "C and D are" or "constants
// C and D". `words` are those from that formula to the promise.
fn listed_before(sentence: Sentence, start: Int, words: Run) -> List<Int> {
  var found = List<Int>(), first = start
  while sentence.text(first - 1) is "and" | ","
      and sentence.kind(first - 2) == :name
      and formula_start(sentence, first - 1) == first - 2 {
    first -= 2
    found.insert(0, first)
  }

  if sentence.word(words.from) is "are" | "do" | "don" | "depend" { return found }
  lead = sentence.word(first - 1)
  is_announced = lead is "with" | "are" | "exist" | "some" or grammar.is_plural(lead)
  if is_announced and not is_singular(sentence, words) { found } else { [] }
}
