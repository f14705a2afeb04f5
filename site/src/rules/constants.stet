// Holds what the text says a value doesn't depend on against what the value was built from.
import ./analysis { Analysis }
import ./dependence { Graph }
import ./promises { Promise, all_promises }

// The chain leads from the promise's value to a symbol that it shouldn't have been built from.
pub data Conflict { promise: Promise, chain: List<Int> }

// Whether a symbol is a free choice that isn't listed.
spec fn is_unlisted(analysis: Analysis, origin: Int, listed: [Int]) -> Bool {
  analysis.scopes.bindings.get(origin) is some(symbol)
    and symbol.role is :arbitrary | :bound
    and not listed.has(origin)
}

// Whether this is the chain from a promise's value to another symbol, which it rules out.
spec fn breaks(analysis: Analysis, promise: Promise, chain: List<Int>) -> Bool {
  opaque

  origin = chain.last() else return false
  origin != promise.value and match promise.limit {
    :independent_of =>
      promise.listed.has(origin) and analysis.graph.chain(promise.value, origin) == chain
    :only_on => is_unlisted(analysis, origin, promise.listed)
      and analysis.graph.cut_at(promise.listed).chain(promise.value, origin) == chain
  }
}

pub fn find_conflicts(analysis: Analysis) -> List<Conflict> {
  // Each way in which a promise is broken is a conflict, and nothing else is.
  claim every promise in all_promises(analysis) {
    every chain: List<Int> {
      if breaks(analysis, promise, chain) {
        any conflict in result { conflict.promise == promise and conflict.chain == chain }
      }
    }
  }

  claim every conflict in result {
    all_promises(analysis).has(conflict.promise)
      and breaks(analysis, conflict.promise, conflict.chain)
  }

  all_promises(analysis)
    .flat_map(promise => chains_against(analysis, promise)
      .map(chain => Conflict { promise, chain }))
}

fn chains_against(analysis: Analysis, promise: Promise) -> List<List<Int>> {
  claim every chain: List<Int> {
    if breaks(analysis, promise, chain) { result.has(chain) }
  }

  claim every chain in result { breaks(analysis, promise, chain) }

  match promise.limit {
    :independent_of => forbidden_chains(analysis.graph, promise.value, promise.listed)
    :only_on => unlisted_chains(analysis, promise.value, promise.listed)
  }
}

// How `value` was built from each symbol that it's said to be independent of.
fn forbidden_chains(graph: Graph, value: Int, forbidden: [Int]) -> List<List<Int>> {
  claim every origin in forbidden {
    if origin != value and graph.chain(value, origin) is some(chain) { result.has(chain) }
  }

  claim every chain in result {
    any origin in forbidden { origin != value and graph.chain(value, origin) == chain }
  }

  forbidden.filter_map(origin => if origin == value { none } else { graph.chain(value, origin) })
}

// A value that depends only on m may reach n by way of m. Any other way to a free choice is a
// conflict.
fn unlisted_chains(analysis: Analysis, value: Int, listed: [Int]) -> List<List<Int>> {
  spec cut = analysis.graph.cut_at(listed)
  claim every origin: Int {
    if origin != value
        and is_unlisted(analysis, origin, listed)
        and cut.chain(value, origin) is some(chain) {
      result.has(chain)
    }
  }

  claim every chain in result {
    chain.last() is some(origin)
      and origin != value
      and is_unlisted(analysis, origin, listed)
      and cut.chain(value, origin) == chain
  }

  // Each chain is real, and a symbol that the writer owned up to is nowhere on it.
  claim every chain in result {
    dependence.is_chain(analysis.graph, chain, value, chain[chain.size - 1])
      and every id in chain { not listed.has(id) }
  }

  analysis.graph.cut_at(listed)
    .sources(value)[1..]
    .filter(
      it => analysis.binding(it.symbol).role is :arbitrary | :bound and not listed.has(it.symbol)
    )
    .map(source => source.chain)
}
