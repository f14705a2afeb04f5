// A case's symbols end with it, however its heading is numbered and whatever is said inside it.
import ./answers { messages, strays, warned_lines }
import ./rules/analysis { analyze }

fn two_cases(first: Str, second: Str, conclusion: Str = "Thus in both cases") -> Text {
  "Fix n.\n{first}: n = 2. Choose k > n.\n{second}: n > 2. Then k > n. Choose j > n.\n{conclusion} j > n."
}

fn both_ended(first: Str, second: Str) -> List<Text> {
  [
    "k was introduced in {first}, which ended on line 2.",
    "j was introduced in {second}, which ended on line 3.",
  ]
}

test "a case ends at the next, in Roman numerals or with a letter after its number" {
  (first, second) = each(("Case II", "Case III"), ("Case (iv)", "Case (v)"), ("Case 1", "Case 2a"))
  expect messages(two_cases(first, second)) == both_ended(first, second)
}

const romans: List<Text> =
  "I II III IV V VI VII VIII IX X XI XII XIII XIV".words().list().map(it => "{it}")

type Count = digits | capitals | roman | small_roman | letters

// The label of a case, counted from 0.
fn counted(count: Count, number: Int) -> Text {
  match count {
    :digits => "{number + 1}"
    :capitals => "{Char(u8('A' + number))}"
    :roman => romans[number]
    :small_roman => romans[number].lower_ascii()
    :letters => "{Char(u8('a' + number))}"
  }
}

// Each case has a symbol of its own, and then uses those of all the cases so far. `is_open` says
// whether one case, by its position, lasts into another.
fn expect_scopes(headings: [Text], is_open: fn(Int, Int) -> Bool) {
  var text = "Fix n.", expected: List<Bool> = [true]
  for i, heading in headings {
    text += "\n{heading} Select k_{i}. Double n"
    expected += [true, true]
    for used in 0..=i {
      text += " + k_{used}"
      expected.push(used == i or is_open(used, i))
    }

    text += "."
  }

  expect (text, analyze(text).uses.map(use => use.meaning is not none)) == (text, expected)
}

test "each case of a long series ends the one before, and its label is no symbol" {
  (count, label) = (each(Count.all), each("@", "(@)"))
  for style in [
    "Case @.",
    "Case @:",
    "Case @ (odd).",
    `\textbf{Case @.}`,
    "Case~@\n\n",
    "Subcase @:",
  ] {
    headings = List.filled_by(14, i => style.replace("@", label.replace("@", counted(count, i))))
    expect_scopes(headings, (_, _) => false)
  }
}

const styles: List<Text> = ["Case @.", "Case @", "Case @ - odd.", "Case @ (odd):", "**Case @**"]

test "capital Roman numerals may be set in any mix of styles, as digits may" (picks: [u8; 12]) {
  for count in [Count.digits, :roman] {
    headings =
      List.filled_by(12, i => styles[picks[i] % styles.size].replace("@", counted(count, i)))
    expect_scopes(headings, (_, _) => false)
  }
}

// A main case may have no heading of its own, and has up to two parts.
data Main { has_heading: Bool, parts: u8 }
type Mains = List<Main> where 1 <= it.size <= 5

test "a case lasts through its own parts, and no further" (mains: Mains, pick: u8) {
  (count, whole, part, part_count): (Count, Text, Text, Count) = [
    (Count.digits, "@", "@#", Count.letters),
    (:digits, "@", "@.#", :digits),
    (:digits, "(@)", "(@#)", :letters),
    (:roman, "@", "@#", :letters),
    (:roman, "@", "@.#", :digits),
  ][pick % 5]

  // The model has each heading's main case, and whether it's that of the whole.
  var headings = List<Text>(), model = List<(Int, Bool)>()
  for number, main in mains {
    labels = List.filled_by(main.parts % 3, i => part.replace("#", counted(part_count, i)))
    for label in if main.has_heading { [whole] + labels } else { labels } {
      headings.push("Case {label.replace("@", counted(count, number))}:")
      model.push((number, label == whole))
    }
  }

  expect_scopes(headings, (outer, inner) => model[outer] == (model[inner].0, true))
}

test "a Roman series nests in a numbered one, and an ending may name its case" {
  expect_scopes(
    ["Case 1.", "Case II.", "Case III.", "Case 2."],
    (outer, inner) => outer == 0 and inner < 3,
  )
  label = each("III", "VIII", "(v)")
  expect messages("Case {label}. Choose k. Case 1. This ends Case {label}. Double k.")
    == ["k was introduced in Case {label}, which ended on line 1."]
}

test "a symbol after “case” isn't taken for a numeral" {
  words = each("Case X - 1 odd", "Case V Hausdorff", "In this case (x) is prime", "Case I = 0")
  expect analyze("Fix X, V, x, I. {words}.").uses.size == 5
}

test "nor is a short word" {
  expect_scopes(["Case 1.", "Case {each("If", "In", "As")} (odd)."], (_, _) => false)
}

test "a list's marker doesn't hide a heading" {
  (first, second) = each(("(a)", "(b)"), ("1)", "2)"), ("•", "•"))
  expect messages(two_cases("{first} Case II", "{second} Case III"))
    == both_ended("Case II", "Case III")
}

// Each # is a marker.
const marked: List<Text> = [
  "Fix n.\n# Case 1: n is even. Choose k.\n# Case 2: n is odd. Since n is even, k > n.",
  "Fix n, and consider two cases:\n# Case 1 Choose k\n  # Case 2 Then k > n",
  "Fix n.\n# **Case I.** Choose k.\n# \\textbf\{Case II.} Then k > n.",
  "Fix n.\n# Base case: n = 1. Choose k.\n# Inductive step. Then k > n.",
  "Fix n.\n# First case: n = 1. Choose k.\n# Second case: n > 1. Then k > n.",
  "Fix n.\n# (⇒) Choose k.\n# (⇐) Then k > n.",
  "# Lemma 1. Fix n.\n# Proof. Choose k.\n# Claim: k > n.\n# Theorem 2. Then k > n.",
]

const markers: List<Text> = [
  "(a)", "(e)", "(ii)", "(vii)", "(3)", "(B)", "1)", "12)", "b)", "iv)", "•",
]

// The blocks, the uses that mean nothing, and the warnings.
fn findings(text: Str) -> (List<Text>, Text, List<Text>) {
  (analyze(text).scopes.blocks.map(it => it.title), strays(text), messages(text))
}

test "each marker before each heading reads just as a dash does" {
  (text, marker) = (each(marked), each(markers))
  dashed = findings(text.replace("#", "-"))
  expect dashed.1.words().list().has("k") and findings(text.replace("#", marker)) == dashed
}

test "a marker may be in bold, or follow a sentence on its line" {
  heading = each(`\textbf{(b) Case 2.}`, `\textbf{(b)} Case 2.`, "**(b)** Case 2.", "(b) Case 2.")
  expect messages("Case 1. Choose k{each(". ", "\n")}{heading} Double k.")
    == ["k was introduced in Case 1, which ended on line 1."]
}

test "a label or a bracket before anything else stays what it was" {
  expect messages("Case 1.\n(a) Suppose 1 > 0.\nCase 2. By (a), stop.")
    == ["(a) was assumed in Case 1, which ended on line 2."]
  expect analyze("Fix f, n. Then f(1,\nn) in the case of a prime.").uses.size == 4
}

test "“we conclude that in both cases” ends the case" {
  (first, second) = each(("Case II", "Case III"), ("Case (iv)", "Case (v)"), ("Case 1", "Case 2a"))
  (one, two) = each(("(a)", "(b)"), ("•", "•"))
  expect messages(two_cases("{one} {first}", "{two} {second}", "We conclude that in both cases"))
    == both_ended(first, second)
}

test "seeking a contradiction ends no supposition, and completing a step ends no case" {
  expect messages("""
    Fix x.
    Case 1: x > 1. Suppose (H) x > 2. We seek a contradiction. By (H), x > 0. Choose k > x. This is absurd.
    This completes Step 1. Choose j > k.
    Case 2: x ≤ 1. Then j > x.
    """)
    == [
      "k was introduced in the supposition, which ended on line 2.",
      "j was introduced in Case 1, which ended on line 3.",
    ]
}

test "any words that draw a conclusion may lead up to “in both cases”" {
  lead = each(
    "We conclude that",
    "We conclude that,",
    "Thus, we conclude that",
    "We can therefore conclude",
    "It follows that",
    "So we see that",
    "We have now shown that",
  )
  conclusion = "{lead} in {each("both cases", "either case", "all three cases")},"
  expect messages(two_cases("Case 1", "Case 2", conclusion)) == both_ended("Case 1", "Case 2")
}

// Each looks ahead, or is about a part of the work that has no block.
const remarks: List<Text> = [
  "We seek a contradiction",
  "We now seek a contradiction",
  "We want a contradiction",
  "We need a contradiction",
  "We shall derive a contradiction",
  "We look for a contradiction",
  "This completes Step 1",
  "That finishes step 2",
  "This completes Step III",
  `This completes Step~\ref{s}`,
  "This completes step one",
  "This completes the first step",
  "This concludes the proof of the second step",
  "This ends the proof of the final step",
  "This proves Step 1 of the proof",
  "Step 1 is complete",
  "End of Step 1",
  "We will see that in both cases it works",
  "We want to conclude that in both cases it works",
]

test "a remark that ends nothing leaves each block as it was" {
  remark = each(remarks)
  for (opening, ending) in [
    ("Case 1.", "Case 2."),
    ("Case 1. Suppose (H) 1 > 0.", "This is absurd."),
    ("Suppose not.", "This is a contradiction."),
    ("Inductive step. Case A.", "This ends the case."),
    ("Proof.", "∎"),
  ] {
    text = "{opening} Choose j. @. Choose k > j. {ending} Double j + k."
    plain = findings(text.replace("@", "Go on"))
    expect plain.1 == "j k" and findings(text.replace("@", remark)) == plain
  }
}

test "the inductive step still ends, and so does a proof with its last step" {
  ending = each("This completes the step", "This completes the induction step", "End of step")
  expect messages("Inductive step. Choose k. {ending}. Double k.")
    == ["k was introduced in the inductive step, which ended on line 1."]
  expect messages("Proof. Choose k. This completes Step 2 and the proof. Double k.")
    == ["k was introduced in the proof, which ended on line 1."]
}

test "a long row of markers is read at once" {
  expect analyze(each("1).", "•?", "(1) ").repeat(500)).scopes.blocks == []
}

test "a marker may follow a colon, as its case may" {
  expect messages(
    "{each("Proof:", "We have two cases:")} (a) Case 1: Choose k; (b) Case 2: Double k."
  ) == ["k was introduced in Case 1, which ended on line 1."]
  expect analyze("Fix f, n. Then f(1; n) in the case of a prime.").uses.size == 4
}

test "a part's letter may be in brackets" {
  (one, two) = each(("1", "2"), ("II", "III"))
  expect_scopes(
    ["Case {one}:", "Case {one}(a):", "Case {one}(b):", "Case {two}(a):"],
    (outer, inner) => outer == 0 and inner < 3,
  )
}

test "a case may end together with its last step" {
  expect messages(
    "Case 1. Choose k. This completes Step 2 and {each("Case 1", "the case")}. Double k."
  ) == ["k was introduced in Case 1, which ended on line 1."]
}

test "bulleted cases in brackets end each other, and end with the case around them" {
  text = """
    Fix n.
    Case 1: n > 1. Choose k > n.
    • Case (i): k > 2. Choose j > k.
    • Case (ii): k ≤ 2. Then j > k.
    Case 2: n ≤ 1. Then k > 0.
    """
  expect warned_lines(text) == [4, 5]
  expect messages(text) == [
    "j was introduced in Case (i), which ended on line 3.",
    "k was introduced in Case 1, which ended on line 4.",
  ]
}
