// A note introduces a symbol where the page has missed it.
import ./answers { messages, renamed }
import ./rules/analysis { analyze }
import ./rules/warnings

fn never_introduced(name: Str) -> Text { "{name} is never introduced. Try “Let {name} be …”." }

fn idle(name: Str, reason: Str) -> Text { "The note does nothing for {name}, since {reason}." }

// The line of each warning.
fn lines(text: Str) -> List<Int> {
  found = analyze(text)
  warnings.find_warnings(found).map(it => found.line_of(it.places[0].start))
}

// Each symbol and its role, oldest first.
fn symbols(text: Str) -> List<Text> {
  analyze(text).scopes.bindings
    .filter(it => it.role != :assumed)
    .map(it => "{it.role.name} {it.name}")
}

const subgroup =
  "Let H be a subgroup of a finite group G.\nSet C = |G|. Then C is an absolute constant."

test "a note makes a symbol arbitrary or chosen, and another comment doesn't" {
  expect messages("% scoped: arbitrary G\n{subgroup}")
    == ["C is called an absolute constant, but it was built from G: C ← G."]
  expect messages("% scoped: chosen G\n{subgroup}") == []
  expect messages("% arbitrary G\n{subgroup}") == [never_introduced("G")]
  expect messages(`% scoped: arbitrary $\delta$` + "\nThe minimum degree δ is positive.") == []
}

test "a noted symbol ends with the case that its place is in" {
  text = "Fix n.\n% scoped: chosen k\nCase 1: n is even, say n = 2k. Then k < n.\nThis ends the case. Then k > 0."
  expect (messages(text), lines(text))
    == (["k was introduced in Case 1, which ended on line 4."], [4])
  expect messages("Case 1. Stop.\n% scoped: chosen k\nThis ends the case. Use k.\nUse k.") == []
}

test "it begins at its place, and not at its note or its sentence" {
  expect messages("Then k > 0 and\n% scoped: chosen k\nk < 1.")
    == ["k is used before it's introduced, on line 3."]
}

test "a dummy becomes the lasting symbol, with all its uses" {
  text = "% scoped: arbitrary T, n\nTheorem. Every tree T with n vertices has n − 1 edges.\nProof. Remove a leaf of T. ∎\nLemma. T is connected."
  expect (messages(text), lines(text)) == ([never_introduced("T")], [4])
  for phrase in [
    "@Then k > 0 for all k.",
    "For all k,\n@k > 0.",
    "Then k > 0\n@for all k.",
    "@Then k > 0 and\nk < 1 for all k.",
    `@So $\sum_k k > 0$.`,
    "@If 1 > 0, there is a k = 1.",
  ] {
    noted = "{phrase.replace("@", "% scoped: chosen k\n")} Use k."
    expect (noted, symbols(noted), messages(noted)) == (noted, ["chosen k"], [])
  }
}

test "the rest of a dummy's chain is read as it was" {
  expect symbols("Fix i, n.\n% scoped: arbitrary j\nThen j > 0 for all i < j ≤ n.")
    == ["arbitrary i", "arbitrary n", "arbitrary j"]
  expect messages("Fix ε.\n% scoped: chosen δ\nIf ε > 0, we get δ > 0 for some ε < δ < 1.") == []
}

test "the rest of its sentence is read with the symbol in force" {
  noted = "% scoped: arbitrary n\nThe order n is even,"
  expect symbols("{noted} so write n = 2k.") == ["arbitrary n", "chosen k"]
  expect symbols("{noted} so choose n < k < 2n.") == ["arbitrary n", "chosen k"]
  expect symbols("{noted} so suppose n ∈ ℕ.") == ["arbitrary n"]
  expect symbols(noted + ` so $\sum_n n > 0$.`) == ["arbitrary n", "bound n"]
  expect messages("{noted} so choose n.")
    == ["This new n hides the n of line 2, which is still in force."]
}

const basis =
  "Fix $r$.\n% scoped: chosen v\n" + `Extend the basis by $v_1, \dots, v_r$. Then $v_2 \ne 0$.`

test "a term with no other meaning names its sequence" {
  expect messages(basis) == []
  expect messages("Fix n.\n% scoped: chosen v\nCall them vₙ. So v₂ > 0.") == []
  expect messages("% scoped: chosen v\nThe vector v begins with v₁. So v₂ > 0.") == []
  expect messages("% scoped: chosen v\nCall it v. So v₂ > 0.") == [never_introduced("v₂")]
  expect messages("Fix v₁.\n% scoped: chosen v\nDouble v₁.") == [idle("v", "line 3 doesn't name v")]
  expect messages("% scoped: chosen v, v_1\nThen v₁ > v > v₂.") == []
  expect messages("% scoped: chosen v, v_1\nThen v > v₁. So v₂ > 0.") == [never_introduced("v₂")]
}

test "an accent names its letter, unless it's a symbol of its own" {
  expect messages("% scoped: arbitrary z\n" + `Then $\bar z = z$.`) == []
  expect symbols(`Fix C.` + "\n" + `% scoped: chosen \tilde C` + "\n" + `Then $\tilde C > C$.`)
    == ["arbitrary C", "chosen C\u{303}"]
  expect messages(`Fix $\tilde C$.` + "\n% scoped: chosen C\n" + `Use $\tilde C$ and $\tilde C_1$.`)
    .has(idle("C", "line 3 doesn't name C"))
}

test "a note that does nothing says why, in the note" {
  (rest, message) = each(
    ("arbitrary n\nThen n > 0.", idle("n", "line 3 already means the n of line 1")),
    ("chosen k", idle("k", "no line follows it")),
    ("chosen k\n# On k\nStop.", idle("k", "line 3 doesn't name k")),
    ("chosen z\nLet z be its limit.", idle("z", "z is introduced on line 3 already")),
    ("chosen k\nThen n = 2k for some k.", idle("k", "k is introduced on line 3 already")),
    ("chosen k, k\nUse k.", idle("k", "k is introduced on line 3 already")),
    (
      "whatever\nThen n > 0.",
      "The note on line 2 does nothing, since it can't be read. Try “% scoped: arbitrary G, X” or “% scoped: chosen z from x”.",
    ),
  )
  text = "Fix n.\n% scoped: {rest}"
  expect (messages(text), lines(text)) == ([message], [2])
}

test "the rest of a readable note still counts" {
  text = "Fix n.\n% scoped: chosen j, k\nThen j > n.\nThen k > j."
  expect messages(text) == [idle("k", "line 3 doesn't name k"), never_introduced("k")]
  expect lines(text) == [2, 4]
}

test "a rename changes the names in notes" {
  expect renamed(basis, "v", "w")
    == "Fix $r$.\n% scoped: chosen w\n" + `Extend the basis by $w_1, \dots, w_r$. Then $w_2 \ne 0$.`
  expect renamed("% scoped: chosen $z$, y\nUse y and z.", "z", `\tilde\delta_1`)
    == `% scoped: chosen $\tilde\delta_1$, y` + "\n" + `Use y and \tilde\delta_1.`
  for line in ["Use n.", "Stop."] {
    text = "Fix n.\n% scoped: arbitrary n\n{line}"
    expect renamed(text, "n", "m") == text.replace(" n", " m")
  }
}

expect renamed("% scoped: chosen k\nLet j be odd.", "j", "k").starts_with("With that name")
