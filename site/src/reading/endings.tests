// The words that end a case, a supposition or a proof, and those that only seem to.
import ../answers { messages }
import ../rules/analysis { analyze }
import ../rules/span { Span }
import ./blocks { read_outline }
import ./outlines { both_ended, findings, outline, two_cases }
import ./sentences

test "a case ends where the text says so" {
  ending = each(
    "This ends the case",
    "That completes the proof of Case 1",
    "End of case",
    "So x = 1, which settles this case",
  )
  expect outline("Case 1: x > 0. Go on. {ending}. Go on.") == "Case 1 1-3"
}

test "ending a case by name ends the cases inside it" {
  expect outline("Inductive step. Case 1. Case A. This ends Case 1. Go on.")
    == "Inductive step 1-5, Case 1 2-4, Case A 3-4"
}

test "an ending with nothing to end is reported" {
  all = sentences.read_sentences("Case 1. This ends the case. This ends the case.")
  expect read_outline(all, 99).stray_endings == [Span { start: 28, end: 47 }]
}

test "any one word before “case” ends just what “the case” does" {
  word = each("even", "odd", "other", "remaining", "non-zero", "2-dimensional", "max", "first")
  for opening in ["", "Case 1.", "Proof. Inductive step. Case 1. Case A.", "Suppose x > 0."] {
    for ending in [
      "This ends the @case",
      "That completes the proof of the @case",
      "End of the @case",
      "This settles the @case, and completes the proof",
      "So x = 1, which proves the @case",
    ] {
      (plain, worded) = (ending.replace("@", ""), ending.replace("@", "{word} "))
      expect (worded, outline("{opening} {worded}. Go on."))
        == (worded, outline("{opening} {plain}. Go on."))
    }
  }
}

test "a word that names a case still does, and two words or a symbol end nothing" {
  expect outline("Base case. Case 1. This ends the base case. Go on.")
    == "Base case 1-3, Case 1 2-3"
  words = each("the very last case", "the n case", "that case 2 is void", "the worst-case bound")
  expect outline("Case 1. This proves {words}. Go on.") == "Case 1 1-3"
}

test "“this ends the even case” ends the case" {
  expect messages(
    "Fix n. Case 1: n is even. Choose k with n = 2k. This ends the even case. Then k > 0."
  ) == ["k was introduced in Case 1, which ended on line 1."]
}

test "a proof that's complete in the general case has ended" {
  expect messages("Proof. Choose k. This completes the proof in the general case. Double k.")
    == ["k was introduced in the proof, which ended on line 1."]
}

test "an ending ends what it names, and ends it there" {
  expect messages(
    "Inductive step. Fix k. Case 1. Case 2. This completes the inductive step. Double k."
  ) == ["k was introduced in the inductive step, which ended on line 1."]
  expect messages("Proof. Fix n. ∎ Double n.")
    == ["n was introduced in the proof, which ended on line 1."]
  expect messages("Case 1. Choose k. This ends the case, but k > 0.")
    == ["k was introduced in Case 1, which ended on line 1."]
}

test "what follows an ending in the same sentence is already outside" {
  expect messages("Case 1. Pick k. This ends the case, so k > 0.")
    == ["k was introduced in Case 1, which ended on line 1."]
  expect messages("Case 1. Pick k. This ends the case, since k > 0.").is_empty()
  expect messages("Fix x. Suppose x < 0. This is absurd, so choose y = x. Halve y.").is_empty()
}

// From the outside in, each level's headings, with the words that end it by name.
const levels: List<List<(Text, Text)>> = [
  [
    ("Proof.", "this completes the proof"),
    ("Proof.", "this ends the case and the proof"),
    ("Proof.", "this settles the last case, and thus completes the proof"),
    ("Proof.", "∎"),
    ("Proof.", `\qed`),
  ],
  [("(⇒)", "this completes the first direction")],
  [
    ("Base case.", "this ends the base case"),
    ("Inductive step.", "this completes the inductive step"),
    ("Inductive step.", "this finishes the induction"),
  ],
  [("Case 1.", "this ends Case 1")],
  [("Case A.", "this ends the case")],
]

const preludes: List<Text> = ["Use @. Now", "Use @, and", "The path ends at 1, so use @, and"]

const sequels: List<Text> = [
  ". Use", "! Use", ", so use", ", therefore use", ", but use", " and use",
]

test "an ending closes its own level and all inside it, just where it stands" (
  picks: [u8; 5],
  ended: u8,
  wording: (u8, u8),
) {
  chosen = List.filled_by(levels.size, i => levels[i][picks[i] % levels[i].size])
  (level, all) = (ended % levels.size, "x_0 + x_1 + x_2 + x_3 + x_4")
  var text = ""
  for i, (heading, _) in chosen { text += "{heading} Fix x_{i}. " }
  text += "{preludes[wording.0 % preludes.size].replace("@", all)} {chosen[level].1}"
  text += "{sequels[wording.1 % sequels.size]} {all}."

  is_known = analyze(text).uses.map(use => use.meaning is not none)
  expect is_known == List.filled_by(15, i => i < 10 + level)
}

test "“we conclude that in both cases” ends the case" {
  (first, second) = each(("Case II", "Case III"), ("Case (iv)", "Case (v)"), ("Case 1", "Case 2a"))
  (one, two) = each(("(a)", "(b)"), ("•", "•"))
  expect messages(two_cases("{one} {first}", "{two} {second}", "We conclude that in both cases"))
    == both_ended(first, second)
}

test "any words that draw a conclusion may lead up to “in both cases”" {
  lead = each(
    "We conclude that",
    "We conclude that,",
    "Thus, we conclude that",
    "We can therefore conclude",
    "It follows that",
    "So we see that",
    "We have now shown that",
  )
  conclusion = "{lead} in {each("both cases", "either case", "all three cases")},"
  expect messages(two_cases("Case 1", "Case 2", conclusion)) == both_ended("Case 1", "Case 2")
}

test "summing up the cases can refute the supposition around them" {
  cases = "Suppose not. Choose k. Case 1. This is absurd. Case 2. This is absurd."
  expect messages("{cases} In {each("both", "all three")} cases we have a contradiction. Double k.")
    == ["k was introduced in the supposition, which ended on line 1."]
}

test "seeking a contradiction ends no supposition, and completing a step ends no case" {
  expect messages("""
    Fix x.
    Case 1: x > 1. Suppose (H) x > 2. We seek a contradiction. By (H), x > 0. Choose k > x. This is absurd.
    This completes Step 1. Choose j > k.
    Case 2: x ≤ 1. Then j > x.
    """)
    == [
      "k was introduced in the supposition, which ended on line 2.",
      "j was introduced in Case 1, which ended on line 3.",
    ]
}

// Each looks ahead, or is about a part of the work that has no block.
const remarks: List<Text> = [
  "We seek a contradiction",
  "We now seek a contradiction",
  "We want a contradiction",
  "We need a contradiction",
  "We shall derive a contradiction",
  "We look for a contradiction",
  "This completes Step 1",
  "That finishes step 2",
  "This completes Step III",
  `This completes Step~\ref{s}`,
  "This completes step one",
  "This completes the first step",
  "This concludes the proof of the second step",
  "This ends the proof of the final step",
  "This proves Step 1 of the proof",
  "Step 1 is complete",
  "End of Step 1",
  "We will see that in both cases it works",
  "We want to conclude that in both cases it works",
]

test "a remark that ends nothing leaves each block as it was" {
  remark = each(remarks)
  for (opening, ending) in [
    ("Case 1.", "Case 2."),
    ("Case 1. Suppose (H) 1 > 0.", "This is absurd."),
    ("Suppose not.", "This is a contradiction."),
    ("Inductive step. Case A.", "This ends the case."),
    ("Proof.", "∎"),
  ] {
    text = "{opening} Choose j. @. Choose k > j. {ending} Double j + k."
    plain = findings(text.replace("@", "Go on"))
    expect plain.1 == "j k" and findings(text.replace("@", remark)) == plain
  }
}

test "the inductive step still ends, and so does a proof with its last step" {
  ending = each("This completes the step", "This completes the induction step", "End of step")
  expect messages("Inductive step. Choose k. {ending}. Double k.")
    == ["k was introduced in the inductive step, which ended on line 1."]
  expect messages("Proof. Choose k. This completes Step 2 and the proof. Double k.")
    == ["k was introduced in the proof, which ended on line 1."]
}

test "a case may end together with its last step" {
  expect messages(
    "Case 1. Choose k. This completes Step 2 and {each("Case 1", "the case")}. Double k."
  ) == ["k was introduced in Case 1, which ended on line 1."]
}
