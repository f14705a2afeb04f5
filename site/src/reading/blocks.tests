import ./sentences

// Each block's title, and the numbers of its first and last sentences.
fn outline(text: Str) -> Text {
  all = sentences.read_sentences(text)
  described = read_outline(all, text.size + 1).blocks.map(block => {
    first = all.count(it => it.span.start <= block.span.start)
    last = all.count(it => it.span.start < block.span.end)
    "{block.title} {first}-{last}"
  })

  described.join(", ")
}

test "a case ends where the text says so" {
  ending = each(
    "This ends the case",
    "That completes the proof of Case 1",
    "End of case",
    "So x = 1, which settles this case",
  )
  expect outline("Case 1: x > 0. Go on. {ending}. Go on.") == "Case 1 1-3"
}

test "a case also ends at the next one, or when the cases are summed up" {
  expect outline("Case 1: x > 0. Go on. Case 2: x < 0. Go on. In both cases, stop.")
    == "Case 1 1-2, Case 2 3-4"
  expect outline("Case n odd. Case n = 2. Go on.") == "Case 1-1, Case 2-3"
  expect outline("(⇒) Go on. Go on. (⇐) Go back.") == "(⇒) 1-2, (⇐) 3-3"
}

test "cases of another series nest" {
  (first, second) = each(
    ("Case 1.1", "Case 1.2"),
    ("Case 1a", "Case 1b"),
    ("Case A", "Case B"),
    ("Subcase 1", "Subcase 2"),
  )
  expect outline("Case 1. {first}. {second}. This ends the case. Go on. Case 2.")
    == "Case 1 1-5, {first} 2-2, {second} 3-4, Case 2 6-6"
}

test "ending a case by name ends the cases inside it" {
  expect outline("Inductive step. Case 1. Case A. This ends Case 1. Go on.")
    == "Inductive step 1-5, Case 1 2-4, Case A 3-4"
}

test "talk about a case or a lemma opens and ends nothing" {
  expect outline(
    "Case 1. Lemma 2 gives a bound. Case 2 is alike. This proves that in this case x > 0."
  ) == "Case 1 1-4"
}

test "a contradiction ends its supposition" {
  expect outline("Suppose x > 0. Go on.") == ""
  expect outline("Suppose x > 0. This is a contradiction. Go on.") == "Supposition 1-2"
  expect outline("Suppose x > 0. We argue by contradiction. Go on.") == ""
  expect outline(
    "Suppose for a contradiction that x > 0. Assume x < 1. This contradicts (1). Go on."
  ) == "Supposition 1-3"
  expect outline("Suppose x > 0. Go on. Conversely, suppose x < 0.") == "Supposition 1-2"
}

test "a contradiction in a case leaves the supposition around it open" {
  expect outline("Suppose not. Case 1. This is absurd. Case 2. Go on.")
    == "Supposition 1-5, Case 1 2-3, Case 2 4-5"
}

test "a proof ends with its own statement, and only once" {
  expect outline(
    "Lemma 1. Proof. Claim: x > 0. Proof. This proves the claim. ∎\n\nGo on. QED. Go on."
  ) == "Lemma 1 1-8, Proof 2-8, Claim 3-5, Proof 4-5"
  expect outline(`\begin{lemma} So. \end{lemma} \begin{proof} So. \end{proof} Theorem B. So.`)
    == "Lemma 1-5, Proof 3-5, Theorem B 6-7"
}

test "an ending with nothing to end is reported" {
  all = sentences.read_sentences("Case 1. This ends the case. This ends the case.")
  expect read_outline(all, 99).stray_endings == [Span { start: 28, end: 47 }]
}

test "a case may begin with just a supposition" {
  expect outline("Suppose x > 0. Suppose y > 0. This ends the case. Go on. This ends the case.")
    == "Supposition 1-5, Supposition 2-3"
  expect outline("Suppose x > 0. Suppose x < 0. This is absurd. This ends the case. Go on.")
    == "Supposition 2-3"
}

test "any one word before “case” ends just what “the case” does" {
  word = each("even", "odd", "other", "remaining", "non-zero", "2-dimensional", "max", "first")
  for opening in ["", "Case 1.", "Proof. Inductive step. Case 1. Case A.", "Suppose x > 0."] {
    for ending in [
      "This ends the @case",
      "That completes the proof of the @case",
      "End of the @case",
      "This settles the @case, and completes the proof",
      "So x = 1, which proves the @case",
    ] {
      (plain, worded) = (ending.replace("@", ""), ending.replace("@", "{word} "))
      expect (worded, outline("{opening} {worded}. Go on."))
        == (worded, outline("{opening} {plain}. Go on."))
    }
  }
}

test "a word that names a case still does, and two words or a symbol end nothing" {
  expect outline("Base case. Case 1. This ends the base case. Go on.")
    == "Base case 1-3, Case 1 2-3"
  words = each("the very last case", "the n case", "that case 2 is void", "the worst-case bound")
  expect outline("Case 1. This proves {words}. Go on.") == "Case 1 1-3"
}

// For each proof, the title of the statement that it proves.
fn proved(text: Str) -> List<Text> {
  blocks = read_outline(sentences.read_sentences(text), text.size + 1).blocks
  blocks
    .filter(it => it.kind == :argument)
    .map(block => blocks.first_where(it => block.proves == it.span.start)?.title else "nothing")
}

test "each proof knows its statement, whether it follows that or names it" {
  expect proved("Lemma 1. Lemma 2. Proof. ∎ Proof of Lemma 1. ∎ Proof. ∎")
    == ["Lemma 2", "Lemma 1", "nothing"]
  expect proved("Lemma 1. Lemma 2. Proof of Lemma 1. Claim. Proof. ∎ Go on. Proof. ∎")
    == ["Lemma 1", "Claim", "Lemma 1"]
}
