// Holds what the text says a value doesn't depend on against what the value was built from.
import ./analysis { Analysis }
import ./dependence { Graph }
import ./promises { Obligation, all_obligations }

// The chain leads from the obligation's value to a symbol that it shouldn't have been built from.
pub data Conflict { obligation: Obligation, chain: List<Int> }

// Whether a symbol is a free choice that isn't listed.
spec fn is_unlisted(analysis: Analysis, origin: Int, listed: [Int]) -> Bool {
  analysis.scopes.bindings.get(origin) is some(symbol)
    and symbol.role is :arbitrary | :bound
    and not listed.has(origin)
}

// Whether this is the chain from an obligation's value to another symbol, which it rules out.
spec fn breaks(analysis: Analysis, obligation: Obligation, chain: List<Int>) -> Bool {
  opaque

  origin = chain.last() else return false
  origin != obligation.value and match obligation.limit {
    :independent_of =>
      obligation.listed.has(origin) and analysis.graph.chain(obligation.value, origin) == chain
    :only_on => is_unlisted(analysis, origin, obligation.listed)
      and analysis.graph.cut_at(obligation.listed).chain(obligation.value, origin) == chain
  }
}

pub fn find_conflicts(analysis: Analysis) -> List<Conflict> {
  // Each way in which a promise is broken is a conflict, and nothing else is.
  claim every obligation in all_obligations(analysis) {
    every chain: List<Int> {
      if breaks(analysis, obligation, chain) {
        any conflict in result {
          conflict.obligation == obligation and conflict.chain == chain
        }
      }
    }
  }

  claim every conflict in result {
    all_obligations(analysis).has(conflict.obligation)
      and breaks(analysis, conflict.obligation, conflict.chain)
  }

  all_obligations(analysis)
    .flat_map(obligation => chains_against(analysis, obligation)
      .map(chain => Conflict { obligation, chain }))
}

fn chains_against(analysis: Analysis, obligation: Obligation) -> List<List<Int>> {
  claim every chain: List<Int> {
    if breaks(analysis, obligation, chain) { result.has(chain) }
  }

  claim every chain in result { breaks(analysis, obligation, chain) }

  match obligation.limit {
    :independent_of => forbidden_chains(analysis.graph, obligation.value, obligation.listed)
    :only_on => unlisted_chains(analysis, obligation.value, obligation.listed)
  }
}

// How `value` was built from each symbol that it's said to be independent of.
fn forbidden_chains(graph: Graph, value: Int, forbidden: [Int]) -> List<List<Int>> {
  claim every origin in forbidden {
    if origin != value and graph.chain(value, origin) is some(chain) { result.has(chain) }
  }

  claim every chain in result {
    any origin in forbidden { origin != value and graph.chain(value, origin) == chain }
  }

  forbidden.filter_map(origin => if origin == value { none } else { graph.chain(value, origin) })
}

// A value that depends only on m may reach n by way of m. Any other way to a free choice is a
// conflict.
fn unlisted_chains(analysis: Analysis, value: Int, listed: [Int]) -> List<List<Int>> {
  spec cut = analysis.graph.cut_at(listed)
  claim every origin: Int {
    if origin != value
        and is_unlisted(analysis, origin, listed)
        and cut.chain(value, origin) is some(chain) {
      result.has(chain)
    }
  }

  claim every chain in result {
    chain.last() is some(origin)
      and origin != value
      and is_unlisted(analysis, origin, listed)
      and cut.chain(value, origin) == chain
  }

  // Each chain is real, and a symbol that the writer owned up to is nowhere on it.
  claim every chain in result {
    dependence.is_chain(analysis.graph, chain, value, chain[chain.size - 1])
      and every id in chain { not listed.has(id) }
  }

  analysis.graph.cut_at(listed)
    .sources(value)[1..]
    .filter(
      it => analysis.binding(it.symbol).role is :arbitrary | :bound and not listed.has(it.symbol)
    )
    .map(source => source.chain)
}
