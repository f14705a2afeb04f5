// A proof is held to what its theorem promised.
import ./answers { messages }
import ./rules/analysis { analyze }
import ./rules/warnings { find_warnings }

// Each place that's warned of, as its line and its words, and the chain that the warning ends with.
fn warned(text: Str) -> List<Text> {
  found = analyze(text)
  find_warnings(found).flat_map(warning => {
    chain = warning.message.cut_text(": ").1 else warning.message
    warning.places.map(at => "{found.line_of(at.start)} {found.quote(at)}: {chain}")
  })
}

const bounded = "Theorem. There is a C independent of n such that 1/n ≤ C for all n. Proof."

test "a proof's C is held to its theorem's promise" {
  proof_text = "Fix n. Set m = n + 1.\nSet C = 2m. ∎"
  expect warned("{bounded} {proof_text}") == ["2 C: C ← m ← n."]
  absolute = bounded.replace("a C independent of n", "an absolute constant C")
  expect warned("{absolute} {proof_text}") == ["2 C: C ← m ← n."]
}

test "so is the C of each case, but not that of another proof" {
  expect warned("{bounded} Fix n. Case 1: n is even. Set C = 2. Case 2: n is odd.\nSet C = 2n. ∎")
    == ["2 C: C ← n."]
  expect warned("{bounded} Set C = 1. ∎") == []
  expect warned("{bounded} Set C = 1. ∎ Lemma. 1 > 0. Proof. Fix n. Set C = 2n. ∎") == []
}

test "the statement's own C is only checked if the proof has none" {
  theorem = "Theorem. Let n > 0. There is a C independent of n with 1/n ≤ C.\nProof."
  expect warned("{theorem} Set C = 1. ∎") == []
  expect warned("{theorem} Set C = 2n. ∎") == ["2 C: C ← n."]
  expect warned("{theorem} Clear. ∎") == ["1 independent of n: C ← n."]
}

test "a promise under a quantifier lists the proof's symbols of those names" {
  theorem = "Theorem. For every ε > 0 there is a δ, depending only on ε, with δ < ε.\nProof."
  expect warned("{theorem} Fix ε and x. Choose δ < ε/x. ∎") == ["2 δ: δ ← x."]
  expect warned("{theorem} Fix ε and x. Choose δ < ε. ∎") == []
}

test "the warning says who made the promise" {
  (heading, maker) = each(("Theorem", "The theorem"), ("Lemma 2", "Lemma 2"))
  (promise, quoted) = each(
    ("a C independent of n", "is independent of n"),
    ("an absolute constant C", "is an absolute constant"),
    ("a C depending only on m", "depends only on m"),
  )
  expect messages("{heading}. Fix m, n. There is {promise}. Proof. Set C = n. ∎")
    == ["{maker} promised that C {quoted}, but it was built from n: C ← n."]
}
