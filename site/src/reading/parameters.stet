// The dummies that a function or a sequence is written with.
import ./clauses { clause_around, formula_end, formula_start }
import ./drafts { Draft, dummy }
import ./lists
import ./sentences { Run, Sentence }

// The x of "define f(x) = x²", and the n of "let (aₙ) be a sequence".
pub fn read_parameters(sentence: Sentence, i: Int, introduced: [Draft]) -> List<Draft> {
  owner = introduced.first_where(it => it.binding.name == sentence.text(i)) else return []
  head = lists.head_at(sentence, i)
  is_definition = owner.binding.role == :defined and sentence.text(head.to) == "="
  if not is_definition and owner.binding.at != sentence.tokens[i].at { return [] }

  // In "set Cₙ = 2n", an n that's in force is that n. An argument in brackets is always new.
  sentence.names_in(Run { ..head, from: i + 1 }).map(at => {
    is_argument = sentence.text(i + 1) == "(" and is_definition and owner.condition == :always
    dummy(
      sentence,
      at,
      Run { ..clause_around(sentence, i), from: i },
      if is_argument { :always } else { :unless_in_force },
    )
  })
}

// The n of "the sequence (aₙ)" or of "aₙ → L", and the x of "x ↦ x²".
pub fn read_running_index(sentence: Sentence, i: Int) -> List<Draft> {
  if sentence.text(i + 1) == "↦" {
    return [dummy(sentence, i, Run { from: i, to: formula_end(sentence, i) }, :always)]
  }

  is_bracketed =
    sentence.text(i - 3) == "(" and sentence.text(i + 1) == ")" and not sentence.is_glued(i - 3)
  if sentence.text(i - 1) == "_"
      and (is_bracketed or sentence.text(i + 1) is "→" | "converges" | "tends") {
    return [
      dummy(sentence, i, Run { from: formula_start(sentence, i), to: i + 1 }, :unless_in_force),
    ]
  }

  []
}
