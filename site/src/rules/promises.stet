// Which values each promise is held against, and which symbols its list means.
import ../reading/independence { Limit, Promise }
import ./analysis { Analysis }
import ./scopes { Block, Mention, Scopes }
import ./span { Span }

// What a promise asks of one value. `names` has all that it listed, even a π that nobody
// introduced. If a theorem asks it of a value of its proof, it's `at` that value's introduction,
// and not at the promise's `words`.
pub data Obligation {
  limit: Limit,
  at: Span,
  words: Span,
  value: Int,
  listed: List<Int>,
  names: List<Text>,
  theorem: Block?,
}

// Every promise that the text makes.
fn all_promises(analysis: Analysis) -> List<Promise> {
  claim every sentence in analysis.sentences {
    every promise in independence.read_promises(sentence, analysis.scopes) { result.has(promise) }
  }

  analysis.sentences.flat_map(it => independence.read_promises(it, analysis.scopes))
}

// Whether this is just what a promise asks of one of its subjects.
spec fn is_made_of(scopes: Scopes, promise: Promise, subject: Int, obligation: Obligation) -> Bool {
  opaque

  obligation.limit == promise.limit
    and obligation.words == promise.at
    and if obligation.theorem is some(theorem) {
      stating_theorem(scopes, subject) == theorem
        and values_in_proof(scopes, subject).has(obligation.value)
        and obligation.at == scopes.bindings[obligation.value].at
        and obligation.listed == listed_in_theorem(scopes, promise, theorem)
    } else {
      values_in_proof(scopes, subject).is_empty()
        and obligation.value == subject
        and obligation.at == promise.at
        and obligation.listed == listed_symbols(scopes, promise)
    }
}

pub fn all_obligations(analysis: Analysis) -> List<Obligation> {
  claim every promise in all_promises(analysis) {
    every obligation in obligations_in(analysis, promise) { result.has(obligation) }
  }

  claim every obligation in result {
    any promise in all_promises(analysis) { obligations_in(analysis, promise).has(obligation) }
  }

  all_promises(analysis).flat_map(promise => obligations_in(analysis, promise))
}

fn obligations_in(analysis: Analysis, promise: Promise) -> List<Obligation> {
  claim every subject in subjects(analysis, promise) {
    every obligation in obligations_about(analysis.scopes, promise, subject) {
      result.has(obligation)
    }
  }

  claim every obligation in result {
    any subject in subjects(analysis, promise) {
      obligations_about(analysis.scopes, promise, subject).has(obligation)
    }
  }

  subjects(analysis, promise).flat_map(it => obligations_about(analysis.scopes, promise, it))
}

fn obligations_about(scopes: Scopes, promise: Promise, subject: Int) -> List<Obligation> {
  // It's held against each value that a proof gives the subject, or else against the subject
  // itself.
  claim not result.is_empty() and every value in values_in_proof(scopes, subject) {
    any obligation in result { obligation.value == value }
  }

  claim every obligation in result { is_made_of(scopes, promise, subject, obligation) }

  // No value outside a theorem and its proof is ever blamed for that theorem's promise.
  claim every obligation in result {
    if obligation.value != subject {
      obligation.theorem is some(theorem)
        and theorem.span.has(scopes.bindings[subject].at.start)
        and is_in_theorem(scopes, theorem, scopes.bindings[obligation.value].at.start)
    }
  }

  own = Obligation {
    limit: promise.limit,
    at: promise.at,
    words: promise.at,
    value: subject,
    listed: listed_symbols(scopes, promise),
    names: listed_names(scopes, promise),
    theorem: none,
  }

  theorem = stating_theorem(scopes, subject) else return [own]
  values = values_in_proof(scopes, subject)
  if values.is_empty() { return [own] }

  listed = listed_in_theorem(scopes, promise, theorem)
  values.map(value => Obligation { ..own, at: scopes.bindings[value].at, value, listed, theorem })
}

// The theorem, lemma or claim whose statement says that this symbol exists.
fn stating_theorem(scopes: Scopes, id: Int) -> Block? {
  symbol = scopes.bindings[id]
  if not symbol.is_said_to_exist { return none }
  part = try scopes.innermost_part(symbol.at.start)
  if part.kind == :theorem { part } else { none }
}

// Whether a place is in this theorem, or in a proof of it.
spec fn is_in_theorem(scopes: Scopes, theorem: Block, offset: Int) -> Bool {
  theorem.span.has(offset)
    or scopes.blocks.any(it => it.proves == theorem.span.start and it.span.has(offset))
}

// Whether a place is in this theorem's proof, and not in a claim that the proof goes on to prove.
fn is_in_proof(scopes: Scopes, theorem: Block, offset: Int) -> Bool {
  claim if result { is_in_theorem(scopes, theorem, offset) }

  part = scopes.innermost_part(offset) else return false
  part.kind == :argument and part.proves == theorem.span.start
}

// What a proof chooses or defines under the name of a symbol that its theorem says exists.
pub fn values_in_proof(scopes: Scopes, subject: Int) -> List<Int> {
  claim every id: Int {
    result.has(id)
      == (scopes.bindings.get(id) is some(value)
        and value.role is :chosen | :defined
        and scopes.bindings[subject].is_called(value.name)
        and stating_theorem(scopes, subject) is some(theorem)
        and is_in_proof(scopes, theorem, value.at.start))
  }

  // Neither a promise nor the box reaches a proof of another statement. The most that such a proof
  // can do is to hold this statement, or a proof of it, as a part of its own.
  claim every id in result {
    stating_theorem(scopes, subject) is some(theorem) and every outer, other in scopes.blocks {
      if other.kind == :argument
          and other.span.has(scopes.bindings[id].at.start)
          and other.proves is some(start)
          and start != theorem.span.start {
        any part in scopes.blocks[outer + 1..] {
          part.span.has(scopes.bindings[id].at.start)
            and (part == theorem or part.proves == theorem.span.start)
        }
      }
    }
  }

  theorem = stating_theorem(scopes, subject) else return []
  var found = List<Int>()
  for id, value in scopes.bindings {
    if value.role is :chosen | :defined
        and scopes.bindings[subject].is_called(value.name)
        and is_in_proof(scopes, theorem, value.at.start) {
      found.push(id)
    }
  }

  found
}

// A theorem's list means what it does in the statement, and any other symbol of those names that's
// introduced in the theorem or its proof, or is in force as they begin.
fn listed_in_theorem(scopes: Scopes, promise: Promise, theorem: Block) -> List<Int> {
  claim every id: Int {
    result.has(id)
      == (listed_symbols(scopes, promise).has(id)
        or (scopes.bindings.get(id) is some(symbol)
          and (is_in_theorem(scopes, theorem, symbol.at.start)
            or symbol.scope.has(theorem.span.start))
          and any mention in promise.listed { symbol.answers_to(mention) }))
  }

  parts = scopes.with_proofs(theorem)
  var found = listed_symbols(scopes, promise)
  for id, symbol in scopes.bindings {
    if (parts.any(it => it.span.has(symbol.at.start)) or symbol.scope.has(theorem.span.start))
        and promise.listed.any(mention => symbol.answers_to(mention)) {
      found.push(id)
    }
  }

  without_repeats(found)
}

fn listed_symbols(scopes: Scopes, promise: Promise) -> List<Int> {
  spec meant = promise.listed.filter_map(mention => intended(scopes, mention))
  claim every id: Int { result.has(id) == meant.has(id) }

  without_repeats(promise.listed.filter_map(it => intended(scopes, it)))
}

fn without_repeats(symbols: [Int]) -> List<Int> {
  claim every id: Int { result.has(id) == symbols.has(id) }

  Set.of(symbols).keys()
}

fn listed_names(scopes: Scopes, promise: Promise) -> List<Text> {
  names = promise.listed.map(it => if intended(scopes, it) is some(id) {
    scopes.bindings[id].name
  } else {
    it.name
  })

  Set.of(names).keys()
}

// After "for each n, set C = 2n", no n is in force, but it's plain which one is meant.
fn intended(scopes: Scopes, mention: Mention) -> Int? {
  claim if scopes.meaning(mention) is some(id) {
    result == id
  } else {
    every id, binding in scopes.bindings {
      if binding.at.start < mention.at.start and binding.answers_to(mention) {
        result is some(found) and found >= id
      }
    }
  }

  claim if result is some(id) {
    scopes.meaning(mention) == id
      or (0 <= id < scopes.bindings.size
        and scopes.bindings[id].answers_to(mention)
        and scopes.bindings[id].at.start < mention.at.start)
  }

  scopes.meaning(mention) else scopes.bindings.find_last_where(
    it => it.at.start < mention.at.start and it.answers_to(mention)
  )
}

spec fn is_value_at(scopes: Scopes, id: Int, offset: Int) -> Bool {
  scopes.bindings.get(id) is some(symbol)
    and symbol.role is :chosen | :defined
    and symbol.scope.has(offset)
}

fn subjects(analysis: Analysis, promise: Promise) -> List<Int> {
  spec scopes = analysis.scopes
  claim every mention in promise.subjects {
    if scopes.meaning(mention) is some(id) { result.has(id) }
  }

  // "It" or "this constant" is the latest value in force that was chosen or defined.
  claim if promise.subjects.is_empty() {
    result.size <= 1 and every id in 0..scopes.bindings.size {
      if is_value_at(scopes, id, promise.at.start) { result.size == 1 and result[0] >= id }
    }
  }

  claim every id in result {
    if promise.subjects.is_empty() {
      is_value_at(scopes, id, promise.at.start)
    } else {
      any mention in promise.subjects { scopes.meaning(mention) == id }
    }
  }

  if not promise.subjects.is_empty() {
    return without_repeats(promise.subjects.filter_map(it => analysis.scopes.meaning(it)))
  }

  latest = analysis.scopes.in_force(promise.at.start)
    .last_where(id => analysis.binding(id).role is :chosen | :defined)
  if latest is some(id) { [id] } else { [] }
}
