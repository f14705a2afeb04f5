// Symbols that last only for a sentence or a formula: "for all n", ∑ over k, the x of f(x) = x².
// Each kind has a module of its own.
import ./calculus
import ./drafts { Draft }
import ./parameters
import ./quantifiers
import ./sentences { Sentence }
import ./sets
import ./subscripts { has_relation_under, is_extremum }

// `introduced` has the lasting symbols of the same sentence, which may have parameters.
pub fn read_dummies(sentence: Sentence, introduced: [Draft]) -> List<Draft> {
  var found = List<Draft>(), implied = List<Draft>()
  for i in 0..sentence.size() {
    match sentence.text(i) {
      "every" | "each" | "all" | "any" | "some" | "no" | "∀" =>
        found += quantifiers.read_quantifier(sentence, i)
      "for" | "whenever" => found += quantifiers.read_range(sentence, i)
      "as" => found += quantifiers.read_tending(sentence, i)
      "∑" | "∏" | "⋃" | "⋂" | "lim" | "limsup" | "liminf" =>
        found += subscripts.read_index(sentence, i)
      _ if is_extremum(sentence, i) and has_relation_under(sentence, i) =>
        found += subscripts.read_index(sentence, i)
      _ if is_extremum(sentence, i) or calculus.is_integral(sentence, i) => {
        // A symbol that may be a use goes last, since the rest of the sentence may introduce it.
        drafts = if is_extremum(sentence, i) {
          subscripts.read_extremum(sentence, i)
        } else {
          calculus.read_variables(sentence, i)
        }

        found += drafts.filter(it => it.condition == :always)
        implied += drafts.filter(it => it.condition != :always)
      }
      `{` => found += sets.read_set(sentence, i)
      _ if sentence.kind(i) == :name => {
        implied += parameters.read_parameters(sentence, i, introduced)
          + parameters.read_running_index(sentence, i)
      }
      else => {}
    }
  }

  found + implied
}
