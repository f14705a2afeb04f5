// Renames one symbol, or a constant in both a statement and its proof. The new text is read again
// from scratch, and is only accepted if every symbol in it still means what it did.
import ../reading/notation { Name }
import ./analysis { Analysis, analyze }
import ./constants { Conflict, find_conflicts }
import ./edits
import ./fitting { all_edits, shared_index }
import ./promises { values_in_proof }
import ./refusals { Refusal }
import ./scopes { Mention }
import ./span { Span }
import ./targets { Target, changed_uses, is_use_of, spelling, target_of, whole_name }

// Gives the renamed proof. A joint rename takes in the symbols that go together with this one.
pub fn rename(before: Analysis, id: Int, typed: Str, is_joint: Bool = false) -> Analysis {
  spec own = target_of(before, id, is_joint)

  // The text changes at these symbols' own uses, and nowhere else.
  claim if succeeds {
    own.spelling_for(before.binding(id).name, typed) is some(shared)
      and result.text == edits.apply(before.text, all_edits(before, own, shared))
  }

  // Nothing is captured. Each use means what it did, and the other symbols keep their names.
  claim if succeeds {
    result == analyze(result.text) and result.uses.size == before.uses.size
  }

  claim if succeeds {
    every i in 0..before.uses.size {
      result.uses[i].meaning == before.uses[i].meaning
        and (is_use_of(before.uses[i], own.symbols)
          or result.uses[i].mention.name == before.uses[i].mention.name)
    }
  }

  // Nothing that's ever in force together with a renamed symbol has its new name already.
  claim if succeeds {
    every other in own.symbols {
      every rival in before.scopes.bindings {
        if rival.scope.overlaps(before.binding(other).scope) {
          rival.name != result.binding(other).name
        }
      }
    }
  }

  // No symbol takes a name that its own phrase builds it from, whether or not that's in force.
  claim if succeeds {
    every other in own.symbols {
      every mention in before.binding(other).ingredients {
        if before.binding(other).phrase.has(mention.at.start) {
          mention.name != result.binding(other).name
        }
      }
    }
  }

  // Each of the old name gets the new one.
  claim if succeeds {
    every other in own.symbols {
      if before.binding(other).name == before.binding(id).name {
        result.binding(other).name == result.binding(id).name
      }
    }
  }

  // A joint rename leaves no statement and its proof with different names for a constant.
  claim if succeeds and is_joint {
    every subject in 0..before.scopes.bindings.size {
      every value in values_in_proof(before.scopes, subject) {
        result.binding(subject).is_called(result.binding(value).name)
          and values_in_proof(result.scopes, subject).has(value)
      }
    }
  }

  // Nor does it excuse a broken promise. Each conflict gets its warning from `find_warnings`.
  claim if succeeds and is_joint {
    every was in find_conflicts(before) { is_still_broken(before, was, result) }
  }

  // No sequence gains or loses a starting term.
  claim if succeeds { all_starting_terms(result) == all_starting_terms(before) }

  // What a note builds a symbol from stays the same.
  claim if succeeds { result.noted_links == before.noted_links }

  claim if succeeds {
    notation.read_name(spelling(typed))?.full == result.binding(id).name
  }

  asked = whole_name(spelling(typed)) else fail Refusal.not_a_name
  target = target_of(before, id, is_joint)
  written =
    target.spelling_for(before.binding(id).name, typed) else fail Refusal.needs_number(target.name)
  name = whole_name(written) else fail Refusal.not_a_name
  check_name(before, target, name)
  check_indexes(before, target, written)

  after = analyze(edits.apply(before.text, all_edits(before, target, written)))
  check_uses(before, target, after)
  if after.scopes.bindings.size != before.scopes.bindings.size {
    fail Refusal.misread(:symbol_count)
  }

  if after.binding(id).name != asked.full
      or target.symbols.any(
        it => after.binding(it).name != target.new_name(before.binding(it).name, name.full)
      ) {
    fail Refusal.misread(:new_name)
  }

  check_definitions(before, target.symbols, after)
  if all_starting_terms(after) != all_starting_terms(before) { fail Refusal.gains_term }
  if after.noted_links != before.noted_links { fail Refusal.misread(:noted_links) }
  if is_joint {
    check_still_together(before, after)
    check_still_broken(before, after)
  }

  after
}

// Goes through the old text's uses and the new one's, side by side.
fn check_uses(before: Analysis, target: Target, after: Analysis) {
  if after.uses.size != before.uses.size { fail Refusal.misread(:use_count) }
  for i, was in before.uses {
    now = after.uses[i]
    is_renamed = is_use_of(was, target.symbols)

    // With no \tilde C left, a use of it after its case would fall to the plain C.
    falls_to_plain =
      was.mention.plain is not none and was.meaning is none and now.meaning is not none
    if falls_to_plain or (is_use_of(now, target.symbols) and not is_renamed) {
      fail Refusal.captures(was.mention.at)
    }

    if now.meaning != was.meaning { fail Refusal.misread(:meaning) }
    if not is_renamed and now.mention.name != was.mention.name { fail Refusal.misread(:other_name) }
  }
}

// The C of "set C = w + 5" is only in force after its formula, so the name w would capture nothing.
fn check_definitions(before: Analysis, symbols: [Int], after: Analysis) {
  claim if succeeds {
    every id in symbols {
      every mention in before.binding(id).ingredients {
        if before.binding(id).phrase.has(mention.at.start) {
          mention.name != after.binding(id).name
        }
      }
    }
  }

  for id in symbols {
    if named_in_definition(before, id, after.binding(id).name) is some(at) {
      fail Refusal.in_definition(at)
    }
  }
}

// Where a symbol's own phrase or formula has this name, even under an accent.
fn named_in_definition(found: Analysis, id: Int, name: Str) -> Span? {
  claim every mention in found.binding(id).ingredients {
    if found.binding(id).phrase.has(mention.at.start) and mention.name == name {
      result is not none
    }
  }

  symbol = found.binding(id)
  ingredient =
    symbol.ingredients.first_where(it => symbol.phrase.has(it.at.start) and it.name == name)
  if ingredient is some(mention) { return mention.at }

  formula = Span { start: symbol.at.end, end: symbol.scope.start }
  found.uses.first_where(use => {
    formula.has(use.mention.at.start)
      and (use.mention.name == name or (use.meaning is none and use.mention.plain?.name == name))
  })?.mention.at
}

// Each value that a proof gave its theorem's constant is still a value of it.
fn check_still_together(before: Analysis, after: Analysis) {
  claim succeeds == every subject in 0..before.scopes.bindings.size {
    every value in values_in_proof(before.scopes, subject) {
      values_in_proof(after.scopes, subject).has(value)
    }
  }

  for subject in 0..before.scopes.bindings.size {
    kept = values_in_proof(after.scopes, subject)
    if not values_in_proof(before.scopes, subject).all(value => kept.has(value)) {
      fail Refusal.misread(:parted)
    }
  }
}

spec fn uses_before(found: Analysis, words: Span) -> Int {
  found.uses.count(use => use.mention.at.start < words.start)
}

// Whether the promise in the same place is still broken, by the same chain.
spec fn is_still_broken(before: Analysis, was: Conflict, after: Analysis) -> Bool {
  any now in find_conflicts(after) {
    now.chain == was.chain
      and now.obligation.limit == was.obligation.limit
      and uses_before(after, now.obligation.words) == uses_before(before, was.obligation.words)
  }
}

// A promise's list goes by name, so a new name could excuse what was a conflict.
fn check_still_broken(before: Analysis, after: Analysis) {
  claim succeeds == every was in find_conflicts(before) { is_still_broken(before, was, after) }

  left = find_conflicts(after)
  for was in find_conflicts(before) {
    if not left.any(now => is_same_conflict(before, was, after, now)) {
      fail Refusal.silences(was.obligation.words)
    }
  }
}

// A rename moves the text, so a promise is known by how many uses come before its words.
fn is_same_conflict(before: Analysis, was: Conflict, after: Analysis, now: Conflict) -> Bool {
  now.chain == was.chain
    and now.obligation.limit == was.obligation.limit
    and after.uses.count(use => use.mention.at.start < now.obligation.words.start)
      == before.uses.count(use => use.mention.at.start < was.obligation.words.start)
}

fn all_starting_terms(found: Analysis) -> List<List<Int>> {
  claim result.size == found.scopes.bindings.size
  claim every id, terms in result { terms == found.scopes.starting_terms(id) }

  List.filled_by(found.scopes.bindings.size, id => found.scopes.starting_terms(id))
}

fn check_name(before: Analysis, target: Target, name: Name) {
  claim if succeeds {
    every id in target.symbols {
      every rival in before.scopes.bindings {
        if rival.scope.overlaps(before.binding(id).scope) {
          rival.name != target.new_name(before.binding(id).name, name.full)
        }
      }
    }
  }

  if name.full == target.name { fail Refusal.same_name }

  for sequence, terms in all_starting_terms(before) {
    term = terms.first_where(it => target.symbols.has(it)) else continue
    if not target.symbols.has(sequence) { fail Refusal.separates(term, sequence) }
  }

  has_suffixes = changed_uses(before, target).any(use => {
    not is_whole(use.mention, target.name) or before.text.get(use.mention.at.end) == '_'
  })

  if has_suffixes and name.full != name.stem { fail Refusal.needs_plain_letter }

  for id in target.symbols {
    symbol = before.binding(id)
    check_free(before, target.new_name(symbol.name, name.full), symbol.scope)
  }
}

// The n of 2ⁿ⁺¹ can only give way to another small letter.
fn check_indexes(before: Analysis, target: Target, written: Str) {
  for use in changed_uses(before, target) {
    sign = shared_index(before.text, use.mention.at) else continue
    if notation.small_form(sign, written) is none {
      fail Refusal.needs_small_letter(use.mention.at)
    }
  }
}

// Even if no use is captured today, the next sentence couldn't tell two namesakes apart.
fn check_free(before: Analysis, name: Str, scope: Span) {
  claim fails
    == any rival in before.scopes.bindings { rival.name == name and rival.scope.overlaps(scope) }

  rival = before.scopes.bindings.find_where(it => it.name == name and it.scope.overlaps(scope))
  if rival is some(other) { fail Refusal.clashes(other) }
}

// Whether a mention has no number or prime beyond those of this name.
fn is_whole(mention: Mention, name: Str) -> Bool {
  mention.name == name or (mention.plain is some(plain) and plain.name == name)
}
