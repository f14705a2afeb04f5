// Settles which of a sentence's drafts become symbols. The letters of the others are only uses.
import ../rules/scopes { Mention, Scopes }
import ../rules/span { Span }
import ./drafts { Draft }
import ./dummies
import ./introductions
import ./sentences { Sentence }

// `noted` has what notes introduce in this sentence. `statement_end` is where the proof begins, if
// the sentence is in the statement of a theorem.
pub fn introduce_symbols(
  edit scopes: Scopes,
  sentence: Sentence,
  noted: [Draft],
  statement_end: Int?,
) {
  proposed = settle_chains(all_drafts(sentence, scopes, noted, statement_end), scopes)

  // The sure ones go first, since they settle whether the others are new.
  for draft in proposed.sorted_by(it => not is_sure(it, proposed)) {
    if not takes_letter(draft, scopes) and meets_condition(draft, scopes) {
      scopes.introduce(draft.binding)
    }
  }
}

fn all_drafts(
  sentence: Sentence,
  scopes: Scopes,
  noted: [Draft],
  statement_end: Int?,
) -> List<Draft> {
  lasting = introductions.read_introductions(sentence, scopes, noted, statement_end)
  var found = lasting + dummies.read_dummies(sentence, lasting)

  // A noted symbol goes where a "let" would. That's ahead of any dummy, so it takes its dummy's
  // letter.
  for draft in noted {
    later = found.find_where(
      it => it.binding.role == :bound or it.binding.at.start > draft.binding.at.start
    )
    found.insert(later else found.size, draft)
  }

  found
}

// What a chain of dummies means turns on whether its first symbol is in force. That may come from
// any phrase of the sentence, so it isn't known when the chain is read.
fn settle_chains(all: [Draft], scopes: Scopes) -> List<Draft> {
  var bounds = List<Span>(), doubtful = List<Mention>()
  for first in all {
    if first.may_bound.is_empty() and first.on_its_lists.is_empty() { continue }
    if not is_in_force_around(first, first.mention, all, scopes) {
      // With p new, an ended k is only a use in "for all p > k, q > n".
      doubtful += first.on_its_lists
    } else if first.may_bound.any(later => not is_in_force_around(first, later, all, scopes)) {
      // With i new, the n of "for all n < i ≤ 2n" is only a use.
      bounds.push(first.mention.at)
    }
  }

  var kept = all.filter(draft => not bounds.has(draft.mention.at))
  for edit draft in kept {
    if draft.condition == :unless_in_force and doubtful.has(draft.mention) {
      draft.condition = :unless_ended
    }
  }

  kept
}

// Whether a symbol of a dummy's chain comes from an earlier phrase, or from one that's beyond the
// dummy's reach, as a "for all i" after a sum is.
fn is_in_force_around(dummy: Draft, mention: Mention, all: [Draft], scopes: Scopes) -> Bool {
  scopes.has_in_force(mention) or all.any(it => {
    (other, start) = (it.binding, it.mention.at.start)
    (start < dummy.binding.at.start or not dummy.binding.scope.has(start))
      and other.scope.has(mention.at.start)
      and other.answers_to(mention)
  })
}

// A declared dummy counts as sure if a namesake lies inside it, since the inner one has to be
// newer.
fn is_sure(draft: Draft, all: [Draft]) -> Bool {
  if draft.condition == :always { return true }
  outer = draft.binding
  outer.role == :bound and draft.is_declared and all.any(it => {
    it.condition == :always
      and it.binding.name == outer.name
      and outer.at.start < it.binding.at.start < outer.scope.end
  })
}

// No symbol may take over the very letter that introduces another.
fn takes_letter(draft: Draft, scopes: Scopes) -> Bool {
  proposed = draft.binding
  scopes.bindings.any(
    it => it.name == proposed.name and (it.at == proposed.at or proposed.scope.has(it.at.start))
  )
}

fn meets_condition(draft: Draft, scopes: Scopes) -> Bool {
  match draft.condition {
    :always => true
    _ if is_in_force(draft, scopes) => false
    :unless_in_force => true
    :unless_ended => not scopes.has_outlived_case(draft.mention)
    :unless_seen => not was_seen(draft.mention, scopes)
  }
}

// The letter under an accent counts too, unless the phrase sets the two apart, as "suppose u and
// \tilde u are solutions" does.
fn is_in_force(draft: Draft, scopes: Scopes) -> Bool {
  known = scopes.bindings[scopes.meaning(draft.mention) else return false]
  is_apart = draft.is_declared or draft.binding.phrase.has(known.at.start)
  known.answers_to(draft.mention) or not is_apart
}

// Whether a mention's passage has had a lasting symbol of its name.
fn was_seen(mention: Mention, scopes: Scopes) -> Bool {
  passage = scopes.passage_at(mention.at.start)
  scopes.bindings.any(
    it => passage.has(it.at.start) and it.role != :bound and it.answers_to(mention)
  )
}
