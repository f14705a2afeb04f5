// Which symbols of a statement and its proof are one constant to the writer.
import ./dependence { Graph }
import ./promises { values_in_proof }
import ./scopes { Scopes }

// Whether a promise about one of these would be checked against the other.
spec fn go_together(scopes: Scopes, one: Int, other: Int) -> Bool {
  0 <= one < scopes.bindings.size
    and 0 <= other < scopes.bindings.size
    and (values_in_proof(scopes, one).has(other) or values_in_proof(scopes, other).has(one))
}

// Whether renaming one symbol has to rename the other.
spec fn brings(scopes: Scopes, one: Int, other: Int) -> Bool {
  0 <= one < scopes.bindings.size
    and (go_together(scopes, one, other) or scopes.starting_terms(one).has(other))
}

// Whether each symbol of a chain brings the next.
spec fn leads(scopes: Scopes, chain: [Int], from: Int, to: Int) -> Bool {
  chain.size > 0
    and chain[0] == from
    and chain[chain.size - 1] == to
    and every i in 1..chain.size { brings(scopes, chain[i - 1], chain[i]) }
}

// For each symbol, the values that its theorem's proof gives it, or the symbols that it's a value
// of.
fn all_partners(scopes: Scopes) -> List<List<Int>> {
  claim result.size == scopes.bindings.size
  claim every id, found in result {
    every other: Int { found.has(other) == go_together(scopes, id, other) }
  }

  values = Graph {
    ingredients: List.filled_by(scopes.bindings.size, id => values_in_proof(scopes, id)),
  }

  subjects = values.reversed()
  List.filled_by(scopes.bindings.size, id => values.ingredients[id] + subjects.ingredients[id])
}

pub fn has_partner(scopes: Scopes, id: Int) -> Bool {
  claim result == any other: Int { go_together(scopes, id, other) }

  not all_partners(scopes)[id].is_empty()
}

// A symbol, its partners and its starting terms, and then theirs in turn.
pub fn tied_to(scopes: Scopes, id: Int) -> List<Int> {
  claim result.has(id)
  claim every one in result {
    every other: Int {
      if brings(scopes, one, other) { result.has(other) }
    }
  }

  claim every other in result {
    any chain: List<Int> { leads(scopes, chain, id, other) }
  }

  partners = all_partners(scopes)
  ties = Graph {
    ingredients: List.filled_by(partners.size, it => partners[it] + scopes.starting_terms(it)),
  }

  prove every one: Int {
    every other: Int { ties.mentions(one, other) == brings(scopes, one, other) }
  }

  found = ties.sources(id)
  prove every source in found { leads(scopes, source.chain, id, source.symbol) }
  found.map(source => source.symbol)
}
