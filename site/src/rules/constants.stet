// Holds what the text says a value doesn't depend on against what the value was built from.
import ../reading/independence { Assertion, Limit }
import ./analysis { Analysis }
import ./dependence { Graph }
import ./scopes { Mention, Scopes }
import ./span { Span }

// The chain leads from the value to the symbol that it shouldn't have been built from. `names`
// has all that the promise listed, even a π that nobody introduced.
pub data Conflict { limit: Limit, at: Span, names: List<Text>, chain: List<Int> }

// Whether a symbol is a free choice that `listed` doesn't account for.
spec fn is_unlisted(analysis: Analysis, origin: Int, listed: [Int]) -> Bool {
  analysis.scopes.bindings.get(origin) is some(symbol)
    and symbol.role is :arbitrary | :bound
    and every id in listed { analysis.graph.chain(id, origin) is none }
}

// Whether this is the chain from `value` to another symbol, which a promise rules out.
spec fn breaks(analysis: Analysis, assertion: Assertion, value: Int, chain: List<Int>) -> Bool {
  opaque

  listed = listed_symbols(analysis.scopes, assertion)
  origin = chain.last() else return false
  origin != value and analysis.graph.chain(value, origin) == chain and match assertion.limit {
    :independent_of => listed.has(origin)
    :only_on => is_unlisted(analysis, origin, listed)
  }
}

// Every promise that the text makes.
fn all_assertions(analysis: Analysis) -> List<Assertion> {
  claim every sentence in analysis.sentences {
    every assertion in independence.read_assertions(sentence, analysis.scopes) {
      result.has(assertion)
    }
  }

  analysis.sentences.flat_map(it => independence.read_assertions(it, analysis.scopes))
}

pub fn find_conflicts(analysis: Analysis) -> List<Conflict> {
  // Each way in which a promise is broken is a conflict, and nothing else is.
  claim every assertion in all_assertions(analysis) {
    every value in subjects(analysis, assertion) {
      every chain: List<Int> {
        if breaks(analysis, assertion, value, chain) {
          any conflict in result { conflict.is_with(assertion) and conflict.chain == chain }
        }
      }
    }
  }

  claim every conflict in result {
    any assertion in all_assertions(analysis) {
      conflict.is_with(assertion) and any value in subjects(analysis, assertion) {
        breaks(analysis, assertion, value, conflict.chain)
      }
    }
  }

  all_assertions(analysis).flat_map(assertion => conflicts_with(analysis, assertion))
}

spec fn Conflict.is_with(self, assertion: Assertion) -> Bool {
  @at == assertion.at and @limit == assertion.limit
}

fn conflicts_with(analysis: Analysis, assertion: Assertion) -> List<Conflict> {
  claim every value in subjects(analysis, assertion) {
    every chain: List<Int> {
      if breaks(analysis, assertion, value, chain) {
        any conflict in result { conflict.chain == chain }
      }
    }
  }

  claim every conflict in result {
    conflict.is_with(assertion) and any value in subjects(analysis, assertion) {
      breaks(analysis, assertion, value, conflict.chain)
    }
  }

  chains = subjects(analysis, assertion).flat_map(it => chains_against(analysis, assertion, it))
  prove every value in subjects(analysis, assertion) {
    every chain in chains_against(analysis, assertion, value) { chains.has(chain) }
  }

  prove every value in subjects(analysis, assertion) {
    every chain: List<Int> {
      if breaks(analysis, assertion, value, chain) {
        chains_against(analysis, assertion, value).has(chain) and chains.has(chain)
      }
    }
  }

  names = listed_names(analysis.scopes, assertion)
  chains.map(chain => Conflict { limit: assertion.limit, at: assertion.at, names, chain })
}

fn chains_against(analysis: Analysis, assertion: Assertion, value: Int) -> List<List<Int>> {
  claim every chain: List<Int> {
    if breaks(analysis, assertion, value, chain) { result.has(chain) }
  }

  claim every chain in result { breaks(analysis, assertion, value, chain) }

  listed = listed_symbols(analysis.scopes, assertion)
  match assertion.limit {
    :independent_of => forbidden_chains(analysis.graph, value, listed)
    :only_on => unlisted_chains(analysis, value, listed)
  }
}

fn listed_symbols(scopes: Scopes, assertion: Assertion) -> List<Int> {
  spec meant = assertion.listed.filter_map(mention => intended(scopes, mention))
  claim every id: Int { result.has(id) == meant.has(id) }

  without_repeats(assertion.listed.filter_map(it => intended(scopes, it)))
}

fn without_repeats(symbols: [Int]) -> List<Int> {
  claim every id: Int { result.has(id) == symbols.has(id) }

  Set.of(symbols).keys()
}

fn listed_names(scopes: Scopes, assertion: Assertion) -> List<Text> {
  names = assertion.listed.map(it => if intended(scopes, it) is some(id) {
    scopes.bindings[id].name
  } else {
    it.name
  })

  Set.of(names).keys()
}

// After "for each n, set C = 2n", no n is in force, but it's plain which one is meant.
fn intended(scopes: Scopes, mention: Mention) -> Int? {
  claim if scopes.meaning(mention) is some(id) {
    result == id
  } else {
    every id, binding in scopes.bindings {
      if binding.at.start < mention.at.start and binding.answers_to(mention) {
        result is some(found) and found >= id
      }
    }
  }

  claim if result is some(id) {
    scopes.meaning(mention) == id
      or (0 <= id < scopes.bindings.size
        and scopes.bindings[id].answers_to(mention)
        and scopes.bindings[id].at.start < mention.at.start)
  }

  scopes.meaning(mention) else scopes.bindings.find_last_where(
    it => it.at.start < mention.at.start and it.answers_to(mention)
  )
}

spec fn is_value_at(scopes: Scopes, id: Int, offset: Int) -> Bool {
  scopes.bindings.get(id) is some(symbol)
    and symbol.role is :chosen | :defined
    and symbol.scope.has(offset)
}

fn subjects(analysis: Analysis, assertion: Assertion) -> List<Int> {
  spec scopes = analysis.scopes
  claim every mention in assertion.subjects {
    if scopes.meaning(mention) is some(id) { result.has(id) }
  }

  // "It" or "this constant" is the latest value in force that was chosen or defined.
  claim if assertion.subjects.is_empty() {
    result.size <= 1 and every id in 0..scopes.bindings.size {
      if is_value_at(scopes, id, assertion.at.start) { result.size == 1 and result[0] >= id }
    }
  }

  claim every id in result {
    if assertion.subjects.is_empty() {
      is_value_at(scopes, id, assertion.at.start)
    } else {
      any mention in assertion.subjects { scopes.meaning(mention) == id }
    }
  }

  if not assertion.subjects.is_empty() {
    return assertion.subjects.filter_map(mention => analysis.scopes.meaning(mention))
  }

  latest = analysis.scopes.in_force(assertion.at.start)
    .last_where(id => analysis.binding(id).role is :chosen | :defined)
  if latest is some(id) { [id] } else { [] }
}

// How `value` was built from each symbol that it's said to be independent of.
fn forbidden_chains(graph: Graph, value: Int, forbidden: [Int]) -> List<List<Int>> {
  claim every origin in forbidden {
    if origin != value and graph.chain(value, origin) is some(chain) { result.has(chain) }
  }

  claim every chain in result {
    any origin in forbidden { origin != value and graph.chain(value, origin) == chain }
  }

  forbidden.filter_map(origin => if origin == value { none } else { graph.chain(value, origin) })
}

// A value that depends only on f may use whatever f does. Any other free choice is a conflict.
fn unlisted_chains(analysis: Analysis, value: Int, listed: [Int]) -> List<List<Int>> {
  claim every origin: Int {
    if origin != value
        and is_unlisted(analysis, origin, listed)
        and analysis.graph.chain(value, origin) is some(chain) {
      result.has(chain)
    }
  }

  claim every chain in result {
    chain.last() is some(origin)
      and origin != value
      and is_unlisted(analysis, origin, listed)
      and analysis.graph.chain(value, origin) == chain
  }

  // A symbol that the writer owned up to is never held against them.
  claim every chain in result { not listed.has(chain[chain.size - 1]) }

  allowed = with_origins(analysis.graph, listed)
  analysis.graph.sources(value)[1..]
    .filter(
      it => analysis.binding(it.symbol).role is :arbitrary | :bound and not allowed.has(it.symbol)
    )
    .map(source => source.chain)
}

// These symbols, and all that they were built from.
fn with_origins(graph: Graph, symbols: [Int]) -> List<Int> {
  claim every id in symbols {
    every origin: Int {
      if graph.chain(id, origin) is not none { result.has(origin) }
    }
  }

  claim every origin in result {
    any id in symbols { graph.chain(id, origin) is not none }
  }

  symbols.flat_map(id => graph.sources(id)).map(source => source.symbol)
}
