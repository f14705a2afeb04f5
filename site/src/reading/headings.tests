// A case's symbols end at the next heading, however the headings are numbered, set or marked.
import ../answers { messages, warned_lines }
import ../rules/analysis { analyze }
import ../rules/warnings { find_warnings }
import ./outlines { both_ended, findings, outline, two_cases }

test "a case also ends at the next one, or when the cases are summed up" {
  expect outline("Case 1: x > 0. Go on. Case 2: x < 0. Go on. In both cases, stop.")
    == "Case 1 1-2, Case 2 3-4"
  expect outline("Case n odd. Case n = 2. Go on.") == "Case 1-1, Case 2-3"
  expect outline("(⇒) Go on. Go on. (⇐) Go back.") == "(⇒) 1-2, (⇐) 3-3"
}

test "cases of another series nest" {
  (first, second) = each(
    ("Case 1.1", "Case 1.2"),
    ("Case 1a", "Case 1b"),
    ("Case A", "Case B"),
    ("Subcase 1", "Subcase 2"),
  )
  expect outline("Case 1. {first}. {second}. This ends the case. Go on. Case 2.")
    == "Case 1 1-5, {first} 2-2, {second} 3-4, Case 2 6-6"
}

test "talk about a case or a lemma opens and ends nothing" {
  expect outline(
    "Case 1. Lemma 2 gives a bound. Case 2 is alike. This proves that in this case x > 0."
  ) == "Case 1 1-4"
}

test "a case keeps its symbol, however it's opened and closed" {
  ways = [
    ("In the first case, suppose n is even.", "This ends the case."),
    ("First case: n is even.", "Second case: n is odd."),
    ("Suppose n is even.", "This ends the case."),
    ("Consider the case where n is even.", "This case is done."),
    ("**Case 1.** n is even.", "**Case 2.** n is odd."),
    ("- Case 1: n is even.", "- Case 2: n is odd."),
    (`\textbf{Case 1:} $n$ is even.`, `\textbf{Case 2.} $n$ is odd.`),
    ("Case 1 - n is even.", "Case 2 - n is odd."),
    ("case 1: n is even", "this ends the case"),
  ]
  missed = ways.filter(((opening, closing)) => {
    found = find_warnings(analyze("Fix n.\n{opening}\nPick k.\n{closing}\nSo k > n."))
    found.map(it => it.problem.name) != ["expired"]
  })

  expect missed == []
}

test "a case ends at the next, in Roman numerals or with a letter after its number" {
  (first, second) = each(("Case II", "Case III"), ("Case (iv)", "Case (v)"), ("Case 1", "Case 2a"))
  expect messages(two_cases(first, second)) == both_ended(first, second)
}

const romans: List<Text> =
  "I II III IV V VI VII VIII IX X XI XII XIII XIV".words().list().map(it => "{it}")

type Count = digits | capitals | roman | small_roman | letters

// The number of a case, counted from 0.
fn counted(count: Count, number: Int) -> Text {
  match count {
    :digits => "{number + 1}"
    :capitals => "{Char(u8('A' + number))}"
    :roman => romans[number]
    :small_roman => romans[number].lower_ascii()
    :letters => "{Char(u8('a' + number))}"
  }
}

// Each case has a symbol of its own, and then uses those of all the cases so far. `is_open` says
// whether one case, by its position, lasts into another.
fn expect_scopes(headings: [Text], is_open: fn(Int, Int) -> Bool) {
  var text = "Fix n.", expected: List<Bool> = [true]
  for i, heading in headings {
    text += "\n{heading} Select k_{i}. Double n"
    expected += [true, true]
    for used in 0..=i {
      text += " + k_{used}"
      expected.push(used == i or is_open(used, i))
    }

    text += "."
  }

  expect (text, analyze(text).uses.map(use => use.meaning is not none)) == (text, expected)
}

test "each case of a long series ends the one before, and its number is no symbol" {
  (count, label) = (each(Count.all), each("@", "(@)"))
  for style in [
    "Case @.",
    "Case @:",
    "Case @ (odd).",
    `\textbf{Case @.}`,
    "Case~@\n\n",
    "Subcase @:",
  ] {
    headings = List.filled_by(14, i => style.replace("@", label.replace("@", counted(count, i))))
    expect_scopes(headings, (_, _) => false)
  }
}

const styles: List<Text> = ["Case @.", "Case @", "Case @ - odd.", "Case @ (odd):", "**Case @**"]

test "capital Roman numerals may be set in any mix of styles, as digits may" (picks: [u8; 12]) {
  for count in [Count.digits, :roman] {
    headings =
      List.filled_by(12, i => styles[picks[i] % styles.size].replace("@", counted(count, i)))
    expect_scopes(headings, (_, _) => false)
  }
}

// A main case may have no heading of its own, and has up to two parts.
data Main { has_heading: Bool, parts: u8 }
type Mains = List<Main> where 1 <= it.size <= 5

test "a case lasts through its own parts, and no further" (mains: Mains, pick: u8) {
  (count, whole, part, part_count): (Count, Text, Text, Count) = [
    (Count.digits, "@", "@#", Count.letters),
    (:digits, "@", "@.#", :digits),
    (:digits, "(@)", "(@#)", :letters),
    (:roman, "@", "@#", :letters),
    (:roman, "@", "@.#", :digits),
  ][pick % 5]

  // The model has each heading's main case, and whether it's that of the whole.
  var headings = List<Text>(), model = List<(Int, Bool)>()
  for number, main in mains {
    labels = List.filled_by(main.parts % 3, i => part.replace("#", counted(part_count, i)))
    for label in if main.has_heading { [whole] + labels } else { labels } {
      headings.push("Case {label.replace("@", counted(count, number))}:")
      model.push((number, label == whole))
    }
  }

  expect_scopes(headings, (outer, inner) => model[outer] == (model[inner].0, true))
}

test "a Roman series nests in a numbered one, and an ending may name its case" {
  expect_scopes(
    ["Case 1.", "Case II.", "Case III.", "Case 2."],
    (outer, inner) => outer == 0 and inner < 3,
  )
  label = each("III", "VIII", "(v)")
  expect messages("Case {label}. Choose k. Case 1. This ends Case {label}. Double k.")
    == ["k was introduced in Case {label}, which ended on line 1."]
}

test "a symbol after “case” isn't taken for a numeral" {
  words = each("Case X - 1 odd", "Case V Hausdorff", "In this case (x) is prime", "Case I = 0")
  expect analyze("Fix X, V, x, I. {words}.").uses.size == 5
}

test "nor is a short word" {
  expect_scopes(["Case 1.", "Case {each("If", "In", "As")} (odd)."], (_, _) => false)
}

test "a part's letter may be in brackets" {
  (one, two) = each(("1", "2"), ("II", "III"))
  expect_scopes(
    ["Case {one}:", "Case {one}(a):", "Case {one}(b):", "Case {two}(a):"],
    (outer, inner) => outer == 0 and inner < 3,
  )
}

test "a heading counts without a period before or after it" {
  text = each(
    "Case 1. Choose k with $$k > 0$$\n\\textbf\{Case 2.} Double k.",
    "## Case 1 Choose k.\n## Case 2\nDouble k.",
    "Proof: Case 1: 1 > 0. Choose k. Case 2: 1 < 0. Double k.",
  )
  expect messages(text) == ["k was introduced in Case 1, which ended on line 1."]
}

test "a reference that a line break splits is no heading" {
  expect messages("Theorem. Fix n. Proof. It follows by\nLemma 2. Double n.") == []
}

test "a case may begin straight after a proof's title" {
  expect messages(`\begin{proof}[Proof of Theorem 1] Case 1. Choose k. Case 2. Double k.`)
    == ["k was introduced in Case 1, which ended on line 1."]
}

const escaped = "k was introduced in Case 1, which ended on line 2."

test "a heading counts after layout commands, and inside a paragraph's title" {
  (first, second) = each(
    (`\textbf{Case 1.}`, `\medskip\noindent\textbf{Case 2.}`),
    (`\paragraph{Case 1.}`, `\paragraph{Case 2.}`),
    (`\paragraph{Case 1}`, `\paragraph*{\textbf{Case 2}}`),
    (`\medskip{}Case 1.`, `\noindent{\textbf{Case 2.}}`),
    (`{\bf Case 1.}`, `\noindent{\it Case 2.}`),
    (`\item[Case 1:]`, `\item[Case 2]`),
    (`\section{Cases} Case 1.`, `\subsection*{More} Case 2.`),
  )
  expect messages("Fix $n$.\n{first} Choose $k > n$.\n{second} Then $k > 0$.") == [escaped]
}

test "a paragraph's title keeps its case's assumption" {
  heading = each(
    `\paragraph{Case 1:} $n > 0$.`,
    `\paragraph{Case 1} $n > 0$.`,
    `\paragraph{Case 1: $n > 0$}`,
  )
  expect messages("Fix $n$. {heading} Case 2. Stop, since $n > 0$.")
    == ["“n > 0” was assumed in Case 1, which ended on line 1."]
}

const heading_styles: List<Text> = [
  "@.", "@:", "@", "**@**", "## @\n", `\textbf{@.}`, `\textbf{@}`, `\noindent\emph{@:}`, `{\bf @.}`,
  `{\textit{\textbf{@}}}`, `\paragraph{@}`, `\paragraph[b]{@}`,
]

// What may stand just before a heading.
const lead_ups: List<Text> = [
  "Go on.\n",
  "So $$1 > 0$$\n",
  `So \[ 1 > 0 \]` + "\n",
  "Go on!\n",
  "Thus:\n",
]

const references: List<Text> = [
  "",
  "It follows by\nLemma 2.",
  "Argue as in\nCase 1.",
  "See\n\\textbf\{Theorem 3}.",
]

type Cases = List<(u8, u8, u8)> where 1 <= it.size <= 5

test "each case keeps just its own symbol, however its heading is set" (cases: Cases) {
  var text = "Theorem. Fix n. Proof. ", expected = List<Int?>()
  for i, (lead_up, style, reference) in cases {
    text += lead_ups[lead_up % lead_ups.size]
      + heading_styles[style % heading_styles.size].replace("@", "Case {i + 1}")
      + " Select k_{i}. {references[reference % references.size]} Double n"
    expected += [some(i + 1), some(0)]
    for used in 0..=i {
      text += " + k_{used}"
      expected.push(if used == i { i + 1 } else { none })
    }

    text += ". "
  }

  expect analyze(text).uses[1..].map(use => use.meaning) == expected
}

test "a list's marker doesn't hide a heading" {
  (first, second) = each(("(a)", "(b)"), ("1)", "2)"), ("•", "•"))
  expect messages(two_cases("{first} Case II", "{second} Case III"))
    == both_ended("Case II", "Case III")
}

// Each # is a marker.
const marked: List<Text> = [
  "Fix n.\n# Case 1: n is even. Choose k.\n# Case 2: n is odd. Since n is even, k > n.",
  "Fix n, and consider two cases:\n# Case 1 Choose k\n  # Case 2 Then k > n",
  "Fix n.\n# **Case I.** Choose k.\n# \\textbf\{Case II.} Then k > n.",
  "Fix n.\n# Base case: n = 1. Choose k.\n# Inductive step. Then k > n.",
  "Fix n.\n# First case: n = 1. Choose k.\n# Second case: n > 1. Then k > n.",
  "Fix n.\n# (⇒) Choose k.\n# (⇐) Then k > n.",
  "# Lemma 1. Fix n.\n# Proof. Choose k.\n# Claim: k > n.\n# Theorem 2. Then k > n.",
]

const markers: List<Text> = [
  "(a)", "(e)", "(ii)", "(vii)", "(3)", "(B)", "1)", "12)", "b)", "iv)", "•",
]

test "each marker before each heading reads just as a dash does" {
  (text, marker) = (each(marked), each(markers))
  dashed = findings(text.replace("#", "-"))
  expect dashed.1.words().list().has("k") and findings(text.replace("#", marker)) == dashed
}

test "a marker may be in bold, or follow a sentence on its line" {
  heading = each(`\textbf{(b) Case 2.}`, `\textbf{(b)} Case 2.`, "**(b)** Case 2.", "(b) Case 2.")
  expect messages("Case 1. Choose k{each(". ", "\n")}{heading} Double k.")
    == ["k was introduced in Case 1, which ended on line 1."]
}

test "a marker may follow a colon, as its case may" {
  expect messages(
    "{each("Proof:", "We have two cases:")} (a) Case 1: Choose k; (b) Case 2: Double k."
  ) == ["k was introduced in Case 1, which ended on line 1."]
  expect analyze("Fix f, n. Then f(1; n) in the case of a prime.").uses.size == 4
}

test "bulleted cases in brackets end each other, and end with the case around them" {
  text = """
    Fix n.
    Case 1: n > 1. Choose k > n.
    • Case (i): k > 2. Choose j > k.
    • Case (ii): k ≤ 2. Then j > k.
    Case 2: n ≤ 1. Then k > 0.
    """
  expect warned_lines(text) == [4, 5]
  expect messages(text) == [
    "j was introduced in Case (i), which ended on line 3.",
    "k was introduced in Case 1, which ended on line 4.",
  ]
}

test "a tag or a bracket before anything else stays what it was" {
  expect messages("Case 1.\n(a) Suppose 1 > 0.\nCase 2. By (a), stop.")
    == ["(a) was assumed in Case 1, which ended on line 2."]
  expect analyze("Fix f, n. Then f(1,\nn) in the case of a prime.").uses.size == 4
}

test "a long row of markers is read at once" {
  expect analyze(each("1).", "•?", "(1) ").repeat(500)).scopes.blocks == []
}
