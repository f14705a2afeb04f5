// The phrases that promise what a value doesn't depend on, and the symbols that they list.
// subjects.stet finds which value that is.
import ../rules/scopes { Mention, Scopes }
import ../rules/span { Span }
import ./grammar
import ./lists
import ./notation { word_set }
import ./sentences { Run, Sentence }
import ./subjects

// "Independent of n" rules out what it lists, and "depends only on f" rules out everything else.
pub type Limit = independent_of | only_on

// A phrase such as "independent of n". `subjects` is empty for "it" or "this constant", which mean
// the value that was introduced last.
pub data Promise { limit: Limit, at: Span, subjects: List<Mention>, listed: List<Mention> }

// The symbols after a phrase, and the position after them. In "of n and D is small", the list stops
// short of D, which is the `next_subject`.
pub data Listed { symbols: List<Int> = [], end: Int, next_subject: Int? = none }

pub fn read_promises(sentence: Sentence, scopes: Scopes) -> List<Promise> {
  var found = List<Promise>(), clause_subjects = List<Int>()
  for i in 0..sentence.size() {
    (limit, size) = limit_at(sentence, i) else continue
    Listed { symbols, end, next_subject } = list_after(sentence, i, size)
    if symbols.is_empty() and not is_absolute(sentence, i) { continue }
    if next_subject is some(at) { clause_subjects.push(at) }

    var about = if is_absolute(sentence, i) { subjects.after(sentence, end, scopes) } else { [] }
    if about.is_empty() {
      about = subjects.before(sentence, denied_verb(sentence, i) else i, scopes, clause_subjects)
    }

    var promise = Promise {
      limit,
      at: sentence.span_of(Run { from: i, to: end }),
      subjects: about.map(at => sentence.mention(at)),
      listed: symbols.map(at => sentence.mention(at)),
    }

    // "C is independent of m and independent of n" is about C both times.
    earlier = found.find_last_where(other => promise.subjects.any(it => other.at.has(it.at.start)))
    if earlier is some(at) { promise.subjects = found[at].subjects }

    found.push(promise)
  }

  found
}

// The positions of the symbols after "independent of". Naming them doesn't make them ingredients.
pub fn disclaimed(sentence: Sentence) -> List<Int> {
  var found = List<Int>()
  for i in 0..sentence.size() {
    some((:independent_of, size)) = limit_at(sentence, i) else continue
    listed = list_after(sentence, i, size)
    found += listed.symbols

    // Nor does going on to a promise about another value.
    subject = listed.next_subject else continue
    next = sentence.seek(
      lists.head_at(sentence, subject).to,
      at => sentence.kind(at) != :word or limit_at(sentence, at) is not none,
    )
    if limit_at(sentence, next) is not none { found.push(subject) }
  }

  found
}

// The phrase that starts at `i`, and how many tokens it has.
fn limit_at(sentence: Sentence, i: Int) -> (Limit, Int)? {
  match sentence.word(i) {
    "not" if denied_verb(sentence, i) is not none =>
      (:independent_of, if is_on(sentence, i + 1) { 2 } else { 1 })
    _ if is_depending(sentence, i) => dependence_limit(sentence, i)
    _ if is_denied(sentence, i) => none
    "independent" | "independently" if sentence.word(i + 1) is "of" | "from" => (:independent_of, 2)
    "independent" if sentence.says(i + 1, "both of") => (:independent_of, 3)
    _ if is_absolute(sentence, i) => (:only_on, 2)
    else => none
  }
}

// What the "depends" at `i` promises, and how many tokens come before its list.
fn dependence_limit(sentence: Sentence, i: Int) -> (Limit, Int)? {
  has_adverb = sentence.word(i + 1) is "neither" | "either" or is_only(sentence, i + 1)
  size = if has_adverb { 3 } else { 2 }
  if not is_on(sentence, i + size - 1) { return none }

  // The "only" of "depends on m only through k" isn't about the list.
  end = list_after(sentence, i, size).end
  ends_with_only = (is_only(sentence, end) or sentence.word(end) == "alone")
    and (sentence.kind(end + 1) != :word or sentence.word(end + 1) is "and" | "but" | "so" | "such")
  if ends_with_only or [i - 1, i + 1, i + size].any(at => is_only(sentence, at)) {
    verb = if is_only(sentence, i - 1) { i - 1 } else { i }
    if is_denied(sentence, verb) { return none }
    return (:only_on, if is_only(sentence, i + size) { size + 1 } else { size })
  }

  has_neither = [i + 1, i + 2].any(at => sentence.word(at) == "neither")
  if has_neither or is_denied(sentence, i) { (:independent_of, size) } else { none }
}

fn is_only(sentence: Sentence, i: Int) -> Bool { sentence.word(i) is "only" | "solely" }

// Whether words such as "not" or "cannot be an" come before `i`.
fn is_denied(sentence: Sentence, i: Int) -> Bool {
  var at = i - 1
  while sentence.word(at) is "be" | "a" | "an" { at -= 1 }
  grammar.is_negation(sentence, at)
    or sentence.says(at - 1, "no longer")
    or (sentence.says(at - 1, "not necessarily") and not is_depending(sentence, i))
}

// The "depends" of "depends on m but not on n" or "but not n", if `i` is at its "not".
fn denied_verb(sentence: Sentence, i: Int) -> Int? {
  is_denial = sentence.word(i) == "not"
    and if is_on(sentence, i + 1) {
      sentence.text(i - 1) is "but" | "and" | ","
    } else {
      sentence.word(i - 1) == "but" and sentence.word(i + 1) is "" | "the" | "our"
    }

  if is_denial { dependence_before(sentence, i) } else { none }
}

// The "depends" whose list runs up to `end`. That list may have words, as "m and the dimension"
// does.
pub fn dependence_before(sentence: Sentence, end: Int) -> Int? {
  for i in reverse 0..end {
    before = sentence.text(i - 1)
    if is_on(sentence, i) {
      verb = if before == "both" or is_only(sentence, i - 1) { i - 2 } else { i - 1 }
      if is_depending(sentence, verb) { return verb }
      if before is not "," | "and" | "or" | "nor" | "also" | "as" | "not" { return none }
    } else if sentence.text(i) is ";" | "we"
        or (grammar.is_verb(sentence, i) and before != "which") {
      return none
    }
  }

  none
}

fn is_depending(sentence: Sentence, i: Int) -> Bool {
  sentence.word(i) is "depend" | "depends" | "depending" | "dependent"
}

pub fn is_on(sentence: Sentence, i: Int) -> Bool { sentence.word(i) is "on" | "upon" }

fn is_absolute(sentence: Sentence, i: Int) -> Bool {
  sentence.word(i) is "absolute" | "universal" and sentence.word(i + 1) is "constant" | "constants"
}

fn list_after(sentence: Sentence, i: Int, size: Int) -> Listed {
  if is_absolute(sentence, i) { return Listed { end: i + size } }
  var listed = described_list(sentence, i + size)
  while not listed.symbols.is_empty() and continuation(sentence, listed.end) is some(more) {
    listed.symbols += more.symbols
    listed.end = more.end
    listed.next_subject = more.next_subject
  }

  listed
}

// Reads "m and n", "the choice of m" or "the index m".
pub fn described_list(sentence: Sentence, start: Int) -> Listed {
  from = sentence.seek(start, at => {
    sentence.word(at) is not "both" | "either" | "neither" | "the" | "our" | "choice" | "value"
      | "of"
  })

  (symbols, end) = lists.plain_list(sentence, lists.find_symbol(sentence, from, from + 2) else from)
  last = symbols.size - 1
  if last < 1 or not grammar.is_verb(sentence, end) { return Listed { symbols, end } }
  Listed {
    symbols: symbols[..last],
    end: lists.head_at(sentence, symbols[last - 1]).to,
    next_subject: symbols[last],
  }
}

// More of a list that has paused at `end`, such as "or on n", "and the index n" or ", …, n".
fn continuation(sentence: Sentence, end: Int) -> Listed? {
  link_end = if sentence.says(end, "as well as") {
    end + 3
  } else {
    sentence.seek(end, at => sentence.text(at) is not "," | "…" | "and" | "or" | "nor" | "also")
  }

  is_repeated = is_on(sentence, link_end) or sentence.word(link_end) is "of" | "from"
  from = if is_repeated { link_end + 1 } else { link_end }
  if link_end == end or sentence.word(from) is not "" | "the" | "our" { return none }

  // "… and the integer n is even" and "… and on A we have" begin another statement.
  more = described_list(sentence, from)
  first = try more.symbols.first()
  is_statement = sentence.word(more.end) == "we"
    or (not is_repeated
      and sentence.kind(more.end) is :word | :relation
      and not list_sequels.has(sentence.word(more.end)))

  // So does the whole of "… and the constants D and E are small".
  is_joint_subject = not is_repeated
    and grammar.is_plural(sentence.word(first - 1))
    and more.next_subject is some(last)
    and not grammar.is_singular_verb(sentence, lists.head_at(sentence, last).to)
  if is_statement or is_joint_subject { none } else { more }
}

const list_sequels = word_set("and or nor as but such so with for")
