// Holds what the text says a value doesn't depend on against what the value was built from.
import ../reading/independence { Assertion, Limit }
import ./analysis { Analysis }
import ./dependence { Graph }
import ./scopes { Mention, Scopes }
import ./span { Span }

// The chain leads from the value to the symbol that it shouldn't have been built from. `names`
// has all that the promise listed, even a π that nobody introduced.
pub data Conflict { limit: Limit, at: Span, names: List<Text>, chain: List<Int> }

pub fn find_conflicts(analysis: Analysis) -> List<Conflict> {
  assertions = analysis.sentences.flat_map(it => independence.read_assertions(it, analysis.scopes))
  assertions.flat_map(assertion => {
    listed = Set.of(assertion.listed.filter_map(it => intended(analysis.scopes, it))).keys()
    chains = subjects(analysis, assertion).flat_map(subject => match assertion.limit {
      :independent_of => forbidden_chains(analysis.graph, subject, listed)
      :only_on => unlisted_chains(analysis, subject, listed)
    })

    names = listed_names(analysis.scopes, assertion)
    chains.map(chain => Conflict { limit: assertion.limit, at: assertion.at, names, chain })
  })
}

fn listed_names(scopes: Scopes, assertion: Assertion) -> List<Text> {
  names = assertion.listed.map(it => if intended(scopes, it) is some(id) {
    scopes.bindings[id].name
  } else {
    it.name
  })

  Set.of(names).keys()
}

// After "for each n, set C = 2n", no n is in force, but it's plain which one is meant.
fn intended(scopes: Scopes, mention: Mention) -> Int? {
  scopes.meaning(mention) else scopes.bindings.find_last_where(
    it => it.at.start < mention.at.start and it.answers_to(mention)
  )
}

fn subjects(analysis: Analysis, assertion: Assertion) -> List<Int> {
  if not assertion.subjects.is_empty() {
    return assertion.subjects.filter_map(mention => analysis.scopes.meaning(mention))
  }

  latest = analysis.scopes.in_force(assertion.at.start)
    .last_where(id => analysis.binding(id).role is :chosen | :defined)
  if latest is some(id) { [id] } else { [] }
}

// How `value` was built from each symbol that it's said to be independent of.
fn forbidden_chains(graph: Graph, value: Int, forbidden: [Int]) -> List<List<Int>> {
  claim every origin in forbidden {
    if origin != value and graph.chain(value, origin) is some(chain) { result.has(chain) }
  }

  claim every chain in result {
    any origin in forbidden { graph.chain(value, origin) == chain }
  }

  forbidden.filter_map(origin => if origin == value { none } else { graph.chain(value, origin) })
}

// A value that depends only on f may use whatever f does. Any other free choice is a conflict.
fn unlisted_chains(analysis: Analysis, value: Int, listed: [Int]) -> List<List<Int>> {
  allowed = listed.flat_map(id => analysis.graph.sources(id)).map(source => source.symbol)
  analysis.graph.sources(value)[1..]
    .filter(
      it => analysis.binding(it.symbol).role is :arbitrary | :bound and not allowed.has(it.symbol)
    )
    .map(source => source.chain)
}
