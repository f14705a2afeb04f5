// Which symbols of a statement and its proof are one constant to the writer.
import ./dependence { Graph }
import ./promises { values_in_proof }
import ./scopes { Scopes }

// For each symbol, the values that its theorem's proof gives it, or the symbols that it's a value
// of.
fn all_partners(scopes: Scopes) -> List<List<Int>> {
  values = Graph {
    ingredients: List.filled_by(scopes.bindings.size, id => values_in_proof(scopes, id)),
  }

  subjects = values.reversed()
  List.filled_by(scopes.bindings.size, id => values.ingredients[id] + subjects.ingredients[id])
}

pub fn has_partner(scopes: Scopes, id: Int) -> Bool { not all_partners(scopes)[id].is_empty() }

// A symbol, its partners and its starting terms, and then theirs in turn.
pub fn tied_to(scopes: Scopes, id: Int) -> List<Int> {
  partners = all_partners(scopes)
  ties = Graph {
    ingredients: List.filled_by(partners.size, it => partners[it] + scopes.starting_terms(it)),
  }

  ties.sources(id).map(source => source.symbol)
}
