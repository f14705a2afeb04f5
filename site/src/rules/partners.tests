import ./analysis { analyze }

// Each set of symbols that go together, as their names and lines.
fn groups(text: Str) -> List<Text> {
  found = analyze(text)
  all = List
    .filled_by(found.scopes.bindings.size, id => id)
    .filter(id => has_partner(found.scopes, id))
    .map(
      id => tied_to(found.scopes, id)
        .sorted()
        .map(it => "{found.binding(it).name}{found.line_of(found.binding(it).at.start)}")
        .join(" ")
    )
  Set.of(all).keys()
}

test "what a statement says exists goes with each value that its proof gives it" {
  heading = each("Theorem", "Lemma 2", "Claim")
  said = each("There is a C > 0", "For every x there is a C > x", "Then 1 < C for some C")
  expect groups("{heading}. {said}.\nProof. Case 1. Set C = 1.\nCase 2. Choose C > 2. ∎")
    == ["C1 C2 C3"]
}

test "nothing else goes together" {
  text = each(
    "Theorem. There is a C > 0.\nProof. Let C > 5. ∎",
    "Theorem. There is a C > 0.\nProof. This is clear. ∎",
    "Theorem. There is a C > 0.\nProof. For all C, C = C. Set K = 1. ∎",
    "Theorem. Let C > 0.\nProof. Set C = 1. ∎",
    "Theorem. There is no C > 0.\nProof. Set C = 1. ∎",
    "Theorem. Suppose there is a C > 0.\nProof. Set C = 1. ∎",
    "Theorem. 1 > 0.\nProof. Case 1. There is a C > 0.\nCase 2. Set C = 1. ∎",
    "There is a C > 0.\nSet C = 1.",
  )
  expect groups(text) == []
}

test "each theorem and each claim has its own constant" {
  expect groups("""
    Theorem. There is a C > 0.
    Proof. Claim. There is a C > 1.
    Proof. Set C = 2. This proves the claim.
    Set C = 3. ∎
    Lemma. There is a C > 2.
    Proof. Set C = 4. ∎
    """)
    == ["C1 C4", "C2 C3", "C5 C6"]
}

test "two symbols of a statement go together only by way of its proof" {
  statement = "Theorem. For every x there is a C > x.\nFor every y there is a C < y.\nProof."
  expect groups("{statement} Set C = 1. ∎") == ["C1 C2 C3"]
  expect groups("{statement} This is clear. ∎") == []
}

test "a listed sequence goes with the terms that a promise would be checked against" {
  expect groups("Theorem. Fix n. There are c_1, ..., c_n.\nProof. Set c_1 = 1.\nSet c_7 = 2. ∎")
    == ["c1 c₁2"]
}
