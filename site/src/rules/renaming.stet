// Renames one symbol, or a constant in both a statement and its proof. The new text is read again
// from scratch, and is only accepted if every symbol in it still means what it did.
import ../reading/latex
import ../reading/notation { Name }
import ./analysis { Analysis, Use, analyze }
import ./constants { Conflict, find_conflicts }
import ./edits { Edit }
import ./partners
import ./promises { values_in_proof }
import ./scopes { Mention }
import ./span { Span }

pub type Refusal =
  | not_a_name
  | same_name
  | needs_plain_letter
  | needs_number(sequence: Text)
  | needs_small_letter(at: Span)
  | clashes(other: Int)
  | captures(at: Span)
  | in_definition(at: Span)
  | separates(term: Int, sequence: Int)
  | gains_term
  | silences(promise: Span)
  | misread

// The symbols that a rename changes, and the name that they share. A term keeps its number.
pub data Target { symbols: List<Int>, name: Text }

// Gives the renamed proof. A joint rename takes in the symbols that go together with this one.
pub fn rename(before: Analysis, id: Int, typed: Str, is_joint: Bool = false) -> Analysis {
  spec own = target_of(before, id, is_joint)

  // The text changes at these symbols' own uses, and nowhere else.
  claim if succeeds {
    own.spelling_for(before.binding(id).name, typed) is some(shared)
      and result.text == edits.apply(before.text, all_edits(before, own, shared))
  }

  // Nothing is captured. Each use means what it did, and the other symbols keep their names.
  claim if succeeds {
    result == analyze(result.text) and result.uses.size == before.uses.size
  }

  claim if succeeds {
    every i in 0..before.uses.size {
      result.uses[i].meaning == before.uses[i].meaning
        and (is_use_of(before.uses[i], own.symbols)
          or result.uses[i].mention.name == before.uses[i].mention.name)
    }
  }

  // Nothing that's ever in force together with the symbol has the new name already.
  claim if succeeds {
    every rival in before.scopes.bindings {
      if rival.scope.overlaps(before.binding(id).scope) { rival.name != result.binding(id).name }
    }
  }

  // The same goes for each symbol that's renamed with it.
  claim if succeeds {
    every other in own.symbols {
      every rival in before.scopes.bindings {
        if rival.scope.overlaps(before.binding(other).scope) {
          rival.name != result.binding(other).name
        }
      }
    }
  }

  // No symbol takes a name that its own phrase builds it from, whether or not that's in force.
  claim if succeeds {
    every other in own.symbols {
      every mention in before.binding(other).ingredients {
        if before.binding(other).phrase.has(mention.at.start) {
          mention.name != result.binding(other).name
        }
      }
    }
  }

  // Each of the old name gets the new one.
  claim if succeeds {
    every other in own.symbols {
      if before.binding(other).name == before.binding(id).name {
        result.binding(other).name == result.binding(id).name
      }
    }
  }

  // A joint rename leaves no statement and its proof with different names for a constant.
  claim if succeeds and is_joint {
    every subject in 0..before.scopes.bindings.size {
      every value in values_in_proof(before.scopes, subject) {
        result.binding(subject).is_called(result.binding(value).name)
          and values_in_proof(result.scopes, subject).has(value)
      }
    }
  }

  // Nor does it excuse a broken promise. Each conflict gets its warning from `find_warnings`.
  claim if succeeds and is_joint {
    every was in find_conflicts(before) { is_still_broken(before, was, result) }
  }

  // No sequence gains or loses a starting term.
  claim if succeeds { all_starting_terms(result) == all_starting_terms(before) }

  // What a note builds a symbol from stays the same.
  claim if succeeds { result.noted_links == before.noted_links }

  claim if succeeds {
    notation.read_name(spelling(typed))?.full == result.binding(id).name
  }

  asked = whole_name(spelling(typed)) else fail Refusal.not_a_name
  target = target_of(before, id, is_joint)
  written =
    target.spelling_for(before.binding(id).name, typed) else fail Refusal.needs_number(target.name)
  name = whole_name(written) else fail Refusal.not_a_name
  check_name(before, target, name)
  check_indexes(before, target, written)

  after = analyze(edits.apply(before.text, all_edits(before, target, written)))
  if after.uses.size != before.uses.size { fail Refusal.misread }
  together = target.symbols
  for i, was in before.uses {
    now = after.uses[i]

    // With no \tilde C left, a use of it after its case would fall to the plain C.
    falls_to_plain =
      was.mention.plain is not none and was.meaning is none and now.meaning is not none
    if falls_to_plain or (is_use_of(now, together) and not is_use_of(was, together)) {
      fail Refusal.captures(was.mention.at)
    }

    if now.meaning != was.meaning { fail Refusal.misread }
    if not is_use_of(was, together) and now.mention.name != was.mention.name {
      fail Refusal.misread
    }
  }

  if after.binding(id).name != asked.full { fail Refusal.misread }
  if after.scopes.bindings.size != before.scopes.bindings.size { fail Refusal.misread }
  if together.any(
    it => after.binding(it).name != target.new_name(before.binding(it).name, name.full)
  ) {
    fail Refusal.misread
  }

  check_definitions(before, together, after)
  if all_starting_terms(after) != all_starting_terms(before) { fail Refusal.gains_term }
  if after.noted_links != before.noted_links { fail Refusal.misread }
  if is_joint {
    check_still_together(before, after)
    check_still_broken(before, after)
  }

  after
}

// By itself, a symbol only brings its starting terms, if it's a sequence.
pub fn target_of(before: Analysis, id: Int, is_joint: Bool) -> Target {
  claim result.symbols
    == if is_joint {
      partners.tied_to(before.scopes, id)
    } else {
      [id] + before.scopes.starting_terms(id)
    }

  claim result.name == before.binding(id).name
    or (is_joint and any other in result.symbols { result.name == before.binding(other).name })

  if not is_joint {
    return Target {
      symbols: [id] + before.scopes.starting_terms(id),
      name: before.binding(id).name,
    }
  }

  symbols = partners.tied_to(before.scopes, id)
  shortest =
    symbols.min_by(it => before.binding(it).name.size) else panic("it has the symbol itself")
  Target { symbols, name: before.binding(shortest).name }
}

// What to write for the shared name. If the c₁ of a sequence c was picked, that's the d of d₁.
fn Target.spelling_for(self, picked: Str, typed: Str) -> Text? {
  claim if picked == @name { result == spelling(typed) }

  written = spelling(typed)
  if picked == @name { return written }
  name = try whole_name(written)
  if name.full != @new_name(picked, name.stem) { return none }

  // The number of \bar{d_1} stands inside its brace.
  is_open = name.plain?.brace is some(brace) and brace >= name.stem_size
  written[..name.stem_size] + if is_open { "}" } else { "" }
}

fn Target.new_name(self, old_name: Str, given: Str) -> Text { given + old_name.trim_prefix(@name) }

// The C of "set C = w + 5" is only in force after its formula, so the name w would capture nothing.
fn check_definitions(before: Analysis, symbols: [Int], after: Analysis) {
  claim if succeeds {
    every id in symbols {
      every mention in before.binding(id).ingredients {
        if before.binding(id).phrase.has(mention.at.start) {
          mention.name != after.binding(id).name
        }
      }
    }
  }

  for id in symbols {
    if named_in_definition(before, id, after.binding(id).name) is some(at) {
      fail Refusal.in_definition(at)
    }
  }
}

// Where a symbol's own phrase or formula has this name, even under an accent.
fn named_in_definition(found: Analysis, id: Int, name: Str) -> Span? {
  claim every mention in found.binding(id).ingredients {
    if found.binding(id).phrase.has(mention.at.start) and mention.name == name {
      result is not none
    }
  }

  symbol = found.binding(id)
  ingredient =
    symbol.ingredients.first_where(it => symbol.phrase.has(it.at.start) and it.name == name)
  if ingredient is some(mention) { return mention.at }

  formula = Span { start: symbol.at.end, end: symbol.scope.start }
  found.uses.first_where(use => {
    formula.has(use.mention.at.start)
      and (use.mention.name == name or (use.meaning is none and use.mention.plain?.name == name))
  })?.mention.at
}

// Each value that a proof gave its theorem's constant is still a value of it.
fn check_still_together(before: Analysis, after: Analysis) {
  claim succeeds == every subject in 0..before.scopes.bindings.size {
    every value in values_in_proof(before.scopes, subject) {
      values_in_proof(after.scopes, subject).has(value)
    }
  }

  for subject in 0..before.scopes.bindings.size {
    kept = values_in_proof(after.scopes, subject)
    if not values_in_proof(before.scopes, subject).all(value => kept.has(value)) {
      fail Refusal.misread
    }
  }
}

spec fn uses_before(found: Analysis, words: Span) -> Int {
  found.uses.count(use => use.mention.at.start < words.start)
}

// Whether the promise in the same place is still broken, by the same chain.
spec fn is_still_broken(before: Analysis, was: Conflict, after: Analysis) -> Bool {
  any now in find_conflicts(after) {
    now.chain == was.chain
      and now.obligation.limit == was.obligation.limit
      and uses_before(after, now.obligation.words) == uses_before(before, was.obligation.words)
  }
}

// A promise's list goes by name, so a new name could excuse what was a conflict.
fn check_still_broken(before: Analysis, after: Analysis) {
  claim succeeds == every was in find_conflicts(before) { is_still_broken(before, was, after) }

  left = find_conflicts(after)
  for was in find_conflicts(before) {
    if not left.any(now => is_same_conflict(before, was, after, now)) {
      fail Refusal.silences(was.obligation.words)
    }
  }
}

// A rename moves the text, so a promise is known by how many uses come before its words.
fn is_same_conflict(before: Analysis, was: Conflict, after: Analysis, now: Conflict) -> Bool {
  now.chain == was.chain
    and now.obligation.limit == was.obligation.limit
    and after.uses.count(use => use.mention.at.start < now.obligation.words.start)
      == before.uses.count(use => use.mention.at.start < was.obligation.words.start)
}

fn is_use_of(use: Use, symbols: [Int]) -> Bool { use.meaning is some(id) and symbols.has(id) }

// The uses that a rename changes.
pub fn changed_uses(before: Analysis, target: Target) -> List<Use> {
  claim result
    == before.uses.filter(use => use.meaning is some(meant) and target.symbols.has(meant))

  before.uses.filter(use => is_use_of(use, target.symbols))
}

fn all_starting_terms(found: Analysis) -> List<List<Int>> {
  claim result.size == found.scopes.bindings.size
  claim every id, terms in result { terms == found.scopes.starting_terms(id) }

  List.filled_by(found.scopes.bindings.size, id => found.scopes.starting_terms(id))
}

const wrapping = ascii_set(" $")

fn spelling(typed: Str) -> Str { typed.trim_chars(wrapping) }

fn whole_name(written: Str) -> Name? {
  name = try notation.read_name(written)
  if name.size == written.size { name } else { none }
}

fn check_name(before: Analysis, target: Target, name: Name) {
  claim if succeeds {
    every id in target.symbols {
      every rival in before.scopes.bindings {
        if rival.scope.overlaps(before.binding(id).scope) {
          rival.name != target.new_name(before.binding(id).name, name.full)
        }
      }
    }
  }

  if name.full == target.name { fail Refusal.same_name }

  for sequence, terms in all_starting_terms(before) {
    term = terms.first_where(it => target.symbols.has(it)) else continue
    if not target.symbols.has(sequence) { fail Refusal.separates(term, sequence) }
  }

  has_suffixes = changed_uses(before, target).any(use => {
    not is_whole(use.mention, target.name) or before.text.get(use.mention.at.end) == '_'
  })

  if has_suffixes and name.full != name.stem { fail Refusal.needs_plain_letter }

  for id in target.symbols {
    symbol = before.binding(id)
    check_free(before, target.new_name(symbol.name, name.full), symbol.scope)
  }
}

// The n of 2ⁿ⁺¹ can only give way to another small letter.
fn check_indexes(before: Analysis, target: Target, written: Str) {
  for use in changed_uses(before, target) {
    sign = shared_index(before.text, use.mention.at) else continue
    if notation.small_form(sign, written) is none {
      fail Refusal.needs_small_letter(use.mention.at)
    }
  }
}

// The _ or ^ of a small letter that's only part of its index.
fn shared_index(text: Str, at: Span) -> Text? {
  claim if result is some(sign) { sign == implied_sign(text, at) }

  (sign, _) = try notation.small_letter(notation.first_char(text[at.start..]) else ' ')
  neighbors = [notation.last_char(text[..at.start]), notation.first_char(text[at.end..])]
  if neighbors.any(char => notation.is_small(char else ' ', sign)) { sign } else { none }
}

// Even if no use is captured today, the next sentence couldn't tell two namesakes apart.
fn check_free(before: Analysis, name: Str, scope: Span) {
  claim fails
    == any rival in before.scopes.bindings { rival.name == name and rival.scope.overlaps(scope) }

  rival = before.scopes.bindings.find_where(it => it.name == name and it.scope.overlaps(scope))
  if rival is some(other) { fail Refusal.clashes(other) }
}

// Whether a mention has no number or prime beyond those of this name.
fn is_whole(mention: Mention, name: Str) -> Bool {
  mention.name == name or (mention.plain is some(plain) and plain.name == name)
}

fn all_edits(before: Analysis, target: Target, written: Str) -> List<Edit> {
  claim is_permutation(result, edits_for(before, target, written) + stranded_braces(before, target))

  (edits_for(before, target, written) + stranded_braces(before, target)).sorted_by(
    it => it.at.start
  )
}

// An accent only goes if it's part of the symbol's own name, and so does a number or a prime.
spec fn is_just_name(at: Span, mention: Mention, name: Str) -> Bool {
  if name == mention.name { return at == mention.at }
  plain = mention.plain else return at == mention.stem_at
  if name == mention.stem { return at == mention.stem_at }
  at == if name == plain.name { plain.at } else { plain.stem_at }
}

// What shows of a text once it's typeset.
spec fn ink(text: [u8]) -> [u8] { text.filter(byte => byte is not '{' | '}' | ' ') }

spec fn open_braces(text: [u8]) -> Int {
  text.count(byte => byte == '{') - text.count(byte => byte == '}')
}

// The _ or ^ that a small letter such as ₖ stands for.
spec fn implied_sign(text: Str, at: Span) -> Str {
  notation.small_letter(notation.first_char(text[at.start..]) else ' ')?.0 else ""
}

// Whether a span starts under an accent and takes in its brace, as the z}_1 of \bar{z}_1 does.
spec fn closes_accent(at: Span, mention: Mention) -> Bool {
  at.start != mention.at.start and mention.plain?.brace is some(brace) and at.has(brace)
}

// Whether an edit shows as just the new name. Its braces balance as the name's do, but for the one
// that closes an accent which stays.
spec fn writes(change: Edit, written: Str, mention: Mention, text: Str) -> Bool {
  opaque

  ink(change.text.bytes) == implied_sign(text, change.at).bytes + ink(written.bytes)
    and open_braces(change.text.bytes)
      == open_braces(written.bytes) - (if closes_accent(change.at, mention) { 1 } else { 0 })
}

// Whether an edit is just the new name as a small letter, at the height of the one that it
// replaces.
spec fn writes_small(change: Edit, written: Str, text: Str) -> Bool {
  opaque

  notation.small_form(implied_sign(text, change.at), written) is some(small)
    and change.text == "{small}"
}

fn edits_for(before: Analysis, target: Target, written: Str) -> List<Edit> {
  spec own = before.uses.filter(use => use.meaning is some(meant) and target.symbols.has(meant))

  claim result.size == own.size
  claim every i in 0..own.size {
    result[i].at == own[i].mention.at
      or result[i].at == own[i].mention.stem_at
      or (own[i].mention.plain is some(plain)
        and (result[i].at == plain.at or result[i].at == plain.stem_at))
  }

  // Each replaces just the old name, and writes just the new one.
  claim every i in 0..own.size { is_just_name(result[i].at, own[i].mention, target.name) }

  claim every i in 0..own.size {
    writes(result[i], written, own[i].mention, before.text)
      or writes_small(result[i], written, before.text)
  }

  changed_uses(before, target).map(use => edit_at(use.mention, target.name, written, before.text))
}

fn edit_at(mention: Mention, name: Str, written: Str, text: Str) -> Edit {
  claim is_just_name(result.at, mention, name)
  claim writes(result, written, mention, text) or writes_small(result, written, text)

  at = renamed_part(mention, name)
  if shared_index(text, at) is some(sign) and notation.small_form(sign, written) is some(small) {
    return Edit { at, text: "{small}" }
  }

  Edit { at, text: fitted(under_accent(written, mention, at), text, at) }
}

// Renaming the sequence a turns a₁ into b₁, and renaming z turns \bar z into \bar w.
fn renamed_part(mention: Mention, name: Str) -> Span {
  match mention.plain {
    _ if name == mention.name => mention.at
    _ if name == mention.stem => mention.stem_at
    some(plain) if name == plain.name => plain.at
    some(plain) => plain.stem_at
    none => mention.stem_at
  }
}

// Whether this brace closes an accent that's part of `name`, and lies outside that name.
spec fn strands(mention: Mention, name: Str, brace: Int) -> Bool {
  mention.plain?.brace == brace
    and if name == mention.name {
      not mention.at.has(brace)
    } else {
      name == mention.stem and not mention.stem_at.has(brace)
    }
}

// When \vec{v_n} loses its accent, the brace after the index has to go too.
fn stranded_braces(before: Analysis, target: Target) -> List<Edit> {
  claim every change in result {
    change.text == ""
      and change.at.end == change.at.start + 1
      and any use in changed_uses(before, target) { use.mention.plain?.brace == change.at.start }
  }

  // A brace goes just where its accent does.
  claim every change in result {
    any use in changed_uses(before, target) { strands(use.mention, target.name, change.at.start) }
  }

  claim every use in changed_uses(before, target) {
    if use.mention.plain?.brace is some(brace) and strands(use.mention, target.name, brace) {
      any change in result { change.at.start == brace }
    }
  }

  name = target.name
  changed_uses(before, target).filter_map(use => {
    brace = try use.mention.plain?.brace
    loses_accent = name == use.mention.name or name == use.mention.stem
    if not loses_accent or renamed_part(use.mention, name).has(brace) { return none }
    Edit { at: Span { start: brace, end: brace + 1 }, text: "" }
  })
}

// A name that lands under an accent keeps the brace of \bar{z}_1, and may need braces after \bar.
fn under_accent(written: Str, mention: Mention, at: Span) -> Text {
  claim ink(result.bytes) == ink(written.bytes)
  claim open_braces(result.bytes)
    == open_braces(written.bytes) - (if closes_accent(at, mention) { 1 } else { 0 })

  if at.start == mention.at.start { return written }
  name = notation.read_name(written) else panic("it was read before")
  match mention.plain?.brace {
    some(brace) if at.has(brace) => written[..name.stem_size] + "}" + written[name.stem_size..]
    none if name.plain is not none or written.starts_with(`\mathcal`) => `{` + written + "}"
    else => written
  }
}

// A name may need braces or a space to stay one name where it lands, as in 2^{k_1} or \delta x.
fn fitted(written: Str, text: Str, at: Span) -> Text {
  claim ink(result.bytes) == implied_sign(text, at).bytes + ink(written.bytes)
  claim open_braces(result.bytes) == open_braces(written.bytes)

  grouped = if written.char_count() > 1 { `{` + written + "}" } else { "{written}" }
  if notation.small_letter(notation.first_char(text[at.start..]) else ' ') is some((sign, _)) {
    return sign + grouped
  }

  if latex.awaits_argument(text[..at.start]) { return grouped }
  runs_on = written.starts_with(`\`) and not notation.leading_letters(text[at.end..]).is_empty()
  runs_back = not latex.last_command(text[..at.start]).is_empty()
    and not notation.leading_letters(written).is_empty()
  (if runs_back { " " } else { "" }) + written + (if runs_on { " " } else { "" })
}

pub fn Refusal.explain(self, before: Analysis, id: Int) -> Text {
  name = before.binding(id).name
  match self {
    :not_a_name =>
      `A name is one letter, perhaps with a number or a prime, like m, x_1, y' or \delta.`
    :same_name => "That's its name already."
    :needs_plain_letter =>
      "{name} is written with subscripts or primes, so it needs a plain letter."
    :needs_number(sequence) => "{name} is a term of the sequence {sequence}, so it can only change its letter, and has to keep its number."
    :needs_small_letter(at) => "On line {before.line_of(at.start)}, {name} is part of an index in small letters, which that name can't join. Write that index with _ or ^ first."
    :clashes(other) => {
      rival = before.binding(other)
      "The {rival.name} of line {before.line_of(rival.at.start)} is in force together with {name}, so one would capture the other."
    }
    :captures(at) => "That would capture the {before.quote(at)} on line {before.line_of(at.start)}, which isn't this symbol."
    :in_definition(at) => "The definition of {name} uses {before.quote(at)} on line {before.line_of(at.start)}, so with that name it would seem to use itself."
    :separates(term, sequence) => {
      whole = before.binding(sequence)
      "{before.binding(term).name} is a starting term of the {whole.name} of line {before.line_of(whole.at.start)}, and can't be renamed apart from it."
    }
    :gains_term => "With that name, a sequence would gain a starting term."
    :silences(promise) => "With that name, the warning about “{before.quote(promise)}” on line {before.line_of(promise.start)} would go away, though nothing was mended."
    :misread => "With that name the text would be read differently. Try another, or put {name} between dollar signs."
  }
}
