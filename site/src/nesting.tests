// Cases, suppositions and claims inside each other, from the text to the lines that are warned of.
import ./answers { messages }
import ./rules/analysis { analyze }
import ./rules/warnings { find_warnings }

type Part = case | supposition | refutation | inner_claim
type Letter = j | k | m
type Step = open(Part, Letter) | close(u8) | introduce(Letter, u8) | use(Letter) | cite(Letter)
type Steps = List<Step> where it.size <= 30

const introductions: List<Text> = [
  "Let @ > 0.", "Choose @.", "Set @ = 1.", "There is a prime @.", "There must be a prime @.",
  `So $\exists @$.`, "Then 4 = 2@ for some @.",
]

table endings(part: Part) -> List<Text> {
  :case        => ["This ends the case.", "That completes the case.", "End of case."]
  :supposition => ["This ends the supposition.", "This ends the assumption.", "Conversely, go back."]
  :refutation  => ["This is absurd.", "This is a contradiction.", "This ends the supposition."]
  :inner_claim => ["This proves the claim.", "This completes the proof.", "QED.", `\qed`, `\end{proof}`]
}

// Each letter also stands for an assumption.
fn label(letter: Letter) -> Text { "(H{Int(letter)})" }

test "just the uses outside their blocks are warned of, however the blocks nest" (steps: Steps) {
  // The model is a stack of names. Each open part knows how many were there before it.
  var alive = List<Text>(), open = List<(Part, Int)>(), lines = List<Text>(), expected = List<Int>()
  for step in steps {
    line: Text = match step {
      :open(part, letter) => {
        open.push((part, alive.size))
        if part != :inner_claim { alive.push(label(letter)) }
        match part {
          :case => "Case 1{".1".repeat(open.size - 1)}: 1 > 0 {label(letter)}."
          :supposition => "Suppose {label(letter)} 1 > 0."
          :refutation => "Suppose for a contradiction that {label(letter)} 1 > 0."
          :inner_claim => "Claim: 1 > 0. Proof."
        }
      }
      :close(pick) => {
        (part, size) = open.pop() else continue
        alive.truncate(size)
        endings(part)[pick % endings(part).size]
      }
      :introduce(letter, pick) => {
        alive.push(letter.name)
        introductions[pick % introductions.size].replace("@", letter.name)
      }
      :use(letter) | :cite(letter) => {
        name: Text = if step is :use(_) { letter.name } else { label(letter) }
        if not alive.has(name) { expected.push(lines.size + 1) }
        "Use {name}."
      }
    }

    lines.push(line)
  }

  // Two endings in a row could be one that's said twice, so a sentence stands between them.
  found = analyze(lines.join("\nNow go on. "))
  places = find_warnings(found).filter(it => it.problem != :hidden).flat_map(it => it.places)
  expect places.map(at => found.line_of(at.start)).sorted() == expected
}

test "a contradiction doesn't end what was assumed without loss of generality" {
  harmless = each("We may assume", "Without loss of generality, assume", "Assume WLOG")
  expect messages("Suppose 1 > 0. Choose k. {harmless} k > 0. This is absurd. Double k.")
    == ["k was introduced in the supposition, which ended on line 1."]
}

test "a heading counts without a period before or after it" {
  text = each(
    "Case 1. Choose k with $$k > 0$$\n\\textbf\{Case 2.} Double k.",
    "## Case 1 Choose k.\n## Case 2\nDouble k.",
    "Proof: Case 1: 1 > 0. Choose k. Case 2: 1 < 0. Double k.",
  )
  expect messages(text) == ["k was introduced in Case 1, which ended on line 1."]
}

test "a reference that a line break splits is no heading" {
  expect messages("Theorem. Fix n. Proof. It follows by\nLemma 2. Double n.") == []
}

const heading_styles: List<Text> = [
  "@.", "@:", "@", "**@**", "## @\n", `\textbf{@.}`, `\textbf{@}`, `\noindent\emph{@:}`, `{\bf @.}`,
  `{\textit{\textbf{@}}}`, `\paragraph{@}`, `\paragraph[b]{@}`,
]

// What may stand just before a heading.
const lead_ups: List<Text> = [
  "Go on.\n",
  "So $$1 > 0$$\n",
  `So \[ 1 > 0 \]` + "\n",
  "Go on!\n",
  "Thus:\n",
]

const references: List<Text> = [
  "",
  "It follows by\nLemma 2.",
  "Argue as in\nCase 1.",
  "See\n\\textbf\{Theorem 3}.",
]

type Cases = List<(u8, u8, u8)> where 1 <= it.size <= 5

test "each case keeps just its own symbol, however its heading is set" (cases: Cases) {
  var text = "Theorem. Fix n. Proof. ", expected = List<Int?>()
  for i, (lead_up, style, reference) in cases {
    text += lead_ups[lead_up % lead_ups.size]
      + heading_styles[style % heading_styles.size].replace("@", "Case {i + 1}")
      + " Select k_{i}. {references[reference % references.size]} Double n"
    expected += [some(i + 1), some(0)]
    for used in 0..=i {
      text += " + k_{used}"
      expected.push(if used == i { i + 1 } else { none })
    }

    text += ". "
  }

  expect analyze(text).uses[1..].map(use => use.meaning) == expected
}

test "a block can open in the sentence that opens the one around it" {
  outer = each("Proof: ", `\textbf{Proof:} `, "Inductive step: ", `\begin{lemma*} `)
  (inner, ending) = each(
    ("Case 1: 1 > 0.", "Case 2."),
    ("Suppose for a contradiction that 1 < 0.", "This is absurd."),
  )
  found = analyze("{outer}{inner} Choose k. {ending} Double k.")
  expect found.scopes.blocks_at(found.uses[0].mention.at.start).size == 2
  expect found.uses[1].meaning is none
}

test "an ending ends what it names, and ends it there" {
  expect messages(
    "Inductive step. Fix k. Case 1. Case 2. This completes the inductive step. Double k."
  ) == ["k was introduced in the inductive step, which ended on line 1."]
  expect messages("Proof. Fix n. ∎ Double n.")
    == ["n was introduced in the proof, which ended on line 1."]
  expect messages("Case 1. Choose k. This ends the case, but k > 0.")
    == ["k was introduced in Case 1, which ended on line 1."]
}

// From the outside in, each level's headings, with the words that end it by name.
const levels: List<List<(Text, Text)>> = [
  [
    ("Proof.", "this completes the proof"),
    ("Proof.", "this ends the case and the proof"),
    ("Proof.", "this settles the last case, and thus completes the proof"),
    ("Proof.", "∎"),
    ("Proof.", `\qed`),
  ],
  [("(⇒)", "this completes the first direction")],
  [
    ("Base case.", "this ends the base case"),
    ("Inductive step.", "this completes the inductive step"),
    ("Inductive step.", "this finishes the induction"),
  ],
  [("Case 1.", "this ends Case 1")],
  [("Case A.", "this ends the case")],
]

const preludes: List<Text> = ["Use @. Now", "Use @, and", "The path ends at 1, so use @, and"]

const sequels: List<Text> = [
  ". Use", "! Use", ", so use", ", therefore use", ", but use", " and use",
]

test "an ending closes its own level and all inside it, just where it stands" (
  picks: [u8; 5],
  ended: u8,
  wording: (u8, u8),
) {
  chosen = List.filled_by(levels.size, i => levels[i][picks[i] % levels[i].size])
  (level, all) = (ended % levels.size, "x_0 + x_1 + x_2 + x_3 + x_4")
  var text = ""
  for i, (heading, _) in chosen { text += "{heading} Fix x_{i}. " }
  text += "{preludes[wording.0 % preludes.size].replace("@", all)} {chosen[level].1}"
  text += "{sequels[wording.1 % sequels.size]} {all}."

  is_known = analyze(text).uses.map(use => use.meaning is not none)
  expect is_known == List.filled_by(15, i => i < 10 + level)
}

test "summing up the cases can refute the supposition around them" {
  cases = "Suppose not. Choose k. Case 1. This is absurd. Case 2. This is absurd."
  expect messages("{cases} In {each("both", "all three")} cases we have a contradiction. Double k.")
    == ["k was introduced in the supposition, which ended on line 1."]
}

test "a later “may” doesn't make a supposition harmless" {
  expect messages("Fix x. Suppose x > 0, so we may choose k < x. This is absurd. Double k.")
    == ["k was introduced in the supposition, which ended on line 1."]
}

test "only the words before “assume” or “suppose” can permit it" {
  (lead, is_harmless) =
    each(("Now", false), ("We", false), ("We may", true), ("We may also", true), ("We can", true))
  sequel = each("", ", so we may go on", ", which may be large", ", and k can be halved")
  text = "Suppose 1 > 0. Choose k. {lead} {each("assume", "suppose")} k > 0{sequel}. Choose j."
  found = analyze("{text} This is absurd. Use k + j.")
  expect found.uses.last_items(2).map(use => use.meaning is none) == [is_harmless, true]
}

test "“this ends the even case” ends the case" {
  expect messages(
    "Fix n. Case 1: n is even. Choose k with n = 2k. This ends the even case. Then k > 0."
  ) == ["k was introduced in Case 1, which ended on line 1."]
}

test "a proof that's complete in the general case has ended" {
  expect messages("Proof. Choose k. This completes the proof in the general case. Double k.")
    == ["k was introduced in the proof, which ended on line 1."]
}
