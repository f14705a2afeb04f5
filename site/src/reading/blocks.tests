// Cases, suppositions, claims and proofs inside each other.
import ../answers { messages }
import ../rules/analysis { analyze }
import ../rules/warnings { find_warnings }
import ./outlines { outline }

test "a contradiction ends its supposition" {
  expect outline("Suppose x > 0. Go on.") == ""
  expect outline("Suppose x > 0. This is a contradiction. Go on.") == "Supposition 1-2"
  expect outline("Suppose x > 0. We argue by contradiction. Go on.") == ""
  expect outline(
    "Suppose for a contradiction that x > 0. Assume x < 1. This contradicts (1). Go on."
  ) == "Supposition 1-3"
  expect outline("Suppose x > 0. Go on. Conversely, suppose x < 0.") == "Supposition 1-2"
}

test "a contradiction in a case leaves the supposition around it open" {
  expect outline("Suppose not. Case 1. This is absurd. Case 2. Go on.")
    == "Supposition 1-5, Case 1 2-3, Case 2 4-5"
}

test "a proof ends with its own statement, and only once" {
  expect outline(
    "Lemma 1. Proof. Claim: x > 0. Proof. This proves the claim. ∎\n\nGo on. QED. Go on."
  ) == "Lemma 1 1-8, Proof 2-8, Claim 3-5, Proof 4-5"
  expect outline(`\begin{lemma} So. \end{lemma} \begin{proof} So. \end{proof} Theorem B. So.`)
    == "Lemma 1-5, Proof 3-5, Theorem B 6-7"
}

test "a case may begin with just a supposition" {
  expect outline("Suppose x > 0. Suppose y > 0. This ends the case. Go on. This ends the case.")
    == "Supposition 1-5, Supposition 2-3"
  expect outline("Suppose x > 0. Suppose x < 0. This is absurd. This ends the case. Go on.")
    == "Supposition 2-3"
}

// For each proof, the title of the statement that it proves.
fn proved(text: Str) -> List<Text> {
  blocks = read_outline(sentences.read_sentences(text), text.size + 1).blocks
  blocks
    .filter(it => it.kind == :argument)
    .map(block => blocks.first_where(it => block.proves == it.span.start)?.title else "nothing")
}

test "each proof knows its statement, whether it follows that or names it" {
  expect proved("Lemma 1. Lemma 2. Proof. ∎ Proof of Lemma 1. ∎ Proof. ∎")
    == ["Lemma 2", "Lemma 1", "nothing"]
  expect proved("Lemma 1. Lemma 2. Proof of Lemma 1. Claim. Proof. ∎ Go on. Proof. ∎")
    == ["Lemma 1", "Claim", "Lemma 1"]
}

type Part = case | supposition | refutation | inner_claim
type Letter = j | k | m
type Step = open(Part, Letter) | close(u8) | introduce(Letter, u8) | use(Letter) | cite(Letter)
type Steps = List<Step> where it.size <= 30

const introductions: List<Text> = [
  "Let @ > 0.", "Choose @.", "Set @ = 1.", "There is a prime @.", "There must be a prime @.",
  `So $\exists @$.`, "Then 4 = 2@ for some @.",
]

table endings(part: Part) -> List<Text> {
  :case        => ["This ends the case.", "That completes the case.", "End of case."]
  :supposition => ["This ends the supposition.", "This ends the assumption.", "Conversely, go back."]
  :refutation  => ["This is absurd.", "This is a contradiction.", "This ends the supposition."]
  :inner_claim => ["This proves the claim.", "This completes the proof.", "QED.", `\qed`, `\end{proof}`]
}

// Each letter also stands for an assumption.
fn tag(letter: Letter) -> Text { "(H{Int(letter)})" }

test "just the uses outside their blocks are warned of, however the blocks nest" (steps: Steps) {
  // The model is a stack of names. Each open part knows how many were there before it.
  var alive = List<Text>(), open = List<(Part, Int)>(), lines = List<Text>(), expected = List<Int>()
  for step in steps {
    line: Text = match step {
      :open(part, letter) => {
        open.push((part, alive.size))
        if part != :inner_claim { alive.push(tag(letter)) }
        match part {
          :case => "Case 1{".1".repeat(open.size - 1)}: 1 > 0 {tag(letter)}."
          :supposition => "Suppose {tag(letter)} 1 > 0."
          :refutation => "Suppose for a contradiction that {tag(letter)} 1 > 0."
          :inner_claim => "Claim: 1 > 0. Proof."
        }
      }
      :close(pick) => {
        (part, size) = open.pop() else continue
        alive.truncate(size)
        endings(part)[pick % endings(part).size]
      }
      :introduce(letter, pick) => {
        alive.push(letter.name)
        introductions[pick % introductions.size].replace("@", letter.name)
      }
      :use(letter) | :cite(letter) => {
        name: Text = if step is :use(_) { letter.name } else { tag(letter) }
        if not alive.has(name) { expected.push(lines.size + 1) }
        "Use {name}."
      }
    }

    lines.push(line)
  }

  // Two endings in a row could be one that's said twice, so a sentence stands between them.
  found = analyze(lines.join("\nNow go on. "))
  places = find_warnings(found).filter(it => it.problem != :hidden).flat_map(it => it.places)
  expect places.map(at => found.line_of(at.start)).sorted() == expected
}

test "a contradiction doesn't end what was assumed without loss of generality" {
  harmless = each("We may assume", "Without loss of generality, assume", "Assume WLOG")
  expect messages("Suppose 1 > 0. Choose k. {harmless} k > 0. This is absurd. Double k.")
    == ["k was introduced in the supposition, which ended on line 1."]
}

test "a block can open in the sentence that opens the one around it" {
  outer = each("Proof: ", `\textbf{Proof:} `, "Inductive step: ", `\begin{lemma*} `)
  (inner, ending) = each(
    ("Case 1: 1 > 0.", "Case 2."),
    ("Suppose for a contradiction that 1 < 0.", "This is absurd."),
  )
  found = analyze("{outer}{inner} Choose k. {ending} Double k.")
  expect found.scopes.blocks_at(found.uses[0].mention.at.start).size == 2
  expect found.uses[1].meaning is none
}

test "a later “may” doesn't make a supposition harmless" {
  expect messages("Fix x. Suppose x > 0, so we may choose k < x. This is absurd. Double k.")
    == ["k was introduced in the supposition, which ended on line 1."]
}

test "only the words before “assume” or “suppose” can permit it" {
  (lead, is_harmless) =
    each(("Now", false), ("We", false), ("We may", true), ("We may also", true), ("We can", true))
  sequel = each("", ", so we may go on", ", which may be large", ", and k can be halved")
  text = "Suppose 1 > 0. Choose k. {lead} {each("assume", "suppose")} k > 0{sequel}. Choose j."
  found = analyze("{text} This is absurd. Use k + j.")
  expect found.uses.last_items(2).map(use => use.meaning is none) == [is_harmless, true]
}
