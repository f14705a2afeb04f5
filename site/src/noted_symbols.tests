// A note introduces a symbol where the page has missed it.
import ./answers { messages, renamed, warned_lines }
import ./rules/analysis { analyze }
import ./rules/warnings

fn never_introduced(name: Str) -> Text { "{name} is never introduced. Try “Let {name} be …”." }

fn idle(name: Str, reason: Str) -> Text { "The note does nothing for {name}, since {reason}." }

// Each symbol and its role, oldest first.
fn symbols(text: Str) -> List<Text> {
  analyze(text).scopes.bindings
    .filter(it => it.role != :assumed)
    .map(it => "{it.role.name} {it.name}")
}

const subgroup =
  "Let H be a subgroup of a finite group G.\nSet C = |G|. Then C is an absolute constant."

test "a note makes a symbol arbitrary or chosen, and another comment doesn't" {
  expect messages("% scoped: arbitrary G\n{subgroup}")
    == ["C is called an absolute constant, but it was built from G: C ← G."]
  expect messages("% scoped: chosen G\n{subgroup}") == []
  expect messages("% arbitrary G\n{subgroup}") == [never_introduced("G")]
  expect messages(`% scoped: arbitrary $\delta$` + "\nThe minimum degree δ is positive.") == []
}

test "a noted symbol ends with the case that its place is in" {
  text = "Fix n.\n% scoped: chosen k\nCase 1: n is even, say n = 2k. Then k < n.\nThis ends the case. Then k > 0."
  expect (messages(text), warned_lines(text))
    == (["k was introduced in Case 1, which ended on line 4."], [4])
  expect messages("Case 1. Stop.\n% scoped: chosen k\nThis ends the case. Use k.\nUse k.") == []
}

test "it begins at its place, and not at its note or its sentence" {
  expect messages("Then k > 0 and\n% scoped: chosen k\nk < 1.")
    == ["k is used before it's introduced, on line 3."]
}

test "a dummy becomes the lasting symbol, with all its uses" {
  text = "% scoped: arbitrary T, n\nTheorem. Every tree T with n vertices has n − 1 edges.\nProof. Remove a leaf of T. ∎\nLemma. T is connected."
  expect (messages(text), warned_lines(text)) == ([never_introduced("T")], [4])
  for phrase in [
    "@Then k > 0 for all k.",
    "For all k,\n@k > 0.",
    "Then k > 0\n@for all k.",
    "@Then k > 0 and\nk < 1 for all k.",
    `@So $\sum_k k > 0$.`,
    "@If 1 > 0, there is a k = 1.",
  ] {
    noted = "{phrase.replace("@", "% scoped: chosen k\n")} Use k."
    expect (noted, symbols(noted), messages(noted)) == (noted, ["chosen k"], [])
  }
}

test "the rest of a dummy's chain is read as it was" {
  expect symbols("Fix i, n.\n% scoped: arbitrary j\nThen j > 0 for all i < j ≤ n.")
    == ["arbitrary i", "arbitrary n", "arbitrary j"]
  expect messages("Fix ε.\n% scoped: chosen δ\nIf ε > 0, we get δ > 0 for some ε < δ < 1.") == []
}

test "the rest of its sentence is read with the symbol in force" {
  noted = "% scoped: arbitrary n\nThe order n is even,"
  expect symbols("{noted} so write n = 2k.") == ["arbitrary n", "chosen k"]
  expect symbols("{noted} so choose n < k < 2n.") == ["arbitrary n", "chosen k"]
  expect symbols("{noted} so suppose n ∈ ℕ.") == ["arbitrary n"]
  expect symbols(noted + ` so $\sum_n n > 0$.`) == ["arbitrary n", "bound n"]
  expect messages("{noted} so choose n.")
    == ["This new n hides the n of line 2, which is still in force."]
}

const basis =
  "Fix $r$.\n% scoped: chosen v\n" + `Extend the basis by $v_1, \dots, v_r$. Then $v_2 \ne 0$.`

test "a term with no other meaning names its sequence" {
  expect messages(basis) == []
  expect messages("Fix n.\n% scoped: chosen v\nCall them vₙ. So v₂ > 0.") == []
  expect messages("% scoped: chosen v\nThe vector v begins with v₁. So v₂ > 0.") == []
  expect messages("% scoped: chosen v\nCall it v. So v₂ > 0.") == [never_introduced("v₂")]
  expect messages("Fix v₁.\n% scoped: chosen v\nDouble v₁.") == [idle("v", "line 3 doesn't name v")]
  expect renamed("Fix the sequence v. For all v,\n% scoped: chosen v\nuse v₁.", "v", "w")
    == "Fix the sequence w. For all v,\n% scoped: chosen v\nuse w₁."
  expect messages("% scoped: chosen v, v_1\nThen v₁ > v > v₂.") == []
  expect messages("% scoped: chosen v, v_1\nThen v > v₁. So v₂ > 0.") == [never_introduced("v₂")]
}

test "an accent names its letter, unless it's a symbol of its own" {
  expect messages("% scoped: arbitrary z\n" + `Then $\bar z = z$.`) == []
  expect symbols(`Fix C.` + "\n" + `% scoped: chosen \tilde C` + "\n" + `Then $\tilde C > C$.`)
    == ["arbitrary C", "chosen C\u{303}"]
  expect messages(`Fix $\tilde C$.` + "\n% scoped: chosen C\n" + `Use $\tilde C$ and $\tilde C_1$.`)
    .has(idle("C", "line 3 doesn't name C"))
}

test "a note that does nothing says why, in the note" {
  (rest, message) = each(
    ("arbitrary n\nThen n > 0.", idle("n", "line 3 already means the n of line 1")),
    ("chosen k", idle("k", "no line follows it")),
    ("chosen k\n# On k\nStop.", idle("k", "line 3 doesn't name k")),
    ("chosen z\nLet z be its limit.", idle("z", "z is introduced on line 3 already")),
    ("chosen k\nThen n = 2k for some k.", idle("k", "k is introduced on line 3 already")),
    ("chosen k, k\nUse k.", idle("k", "k is introduced on line 3 already")),
    (
      "whatever\nThen n > 0.",
      "The note on line 2 does nothing, since it can't be read. Try “% scoped: arbitrary G, X” or “% scoped: chosen z from x”.",
    ),
  )
  text = "Fix n.\n% scoped: {rest}"
  expect (messages(text), warned_lines(text)) == ([message], [2])
}

test "the rest of a readable note still counts" {
  text = "Fix n.\n% scoped: chosen j, k\nThen j > n.\nThen k > j."
  expect messages(text) == [idle("k", "line 3 doesn't name k"), never_introduced("k")]
  expect warned_lines(text) == [2, 4]
}

test "a rename changes the names in notes" {
  expect renamed(basis, "v", "w")
    == "Fix $r$.\n% scoped: chosen w\n" + `Extend the basis by $w_1, \dots, w_r$. Then $w_2 \ne 0$.`
  expect renamed("% scoped: chosen $z$, y\nUse y and z.", "z", `\tilde\delta_1`)
    == `% scoped: chosen $\tilde\delta_1$, y` + "\n" + `Use y and \tilde\delta_1.`
  for line in ["Use n.", "Stop."] {
    text = "Fix n.\n% scoped: arbitrary n\n{line}"
    expect renamed(text, "n", "m") == text.replace(" n", " m")
  }
}

expect renamed("% scoped: chosen k\nLet j be odd.", "j", "k").starts_with("With that name")

// All that the last symbol of this name depends on.
fn origins(text: Str, name: Str) -> Text {
  found = analyze(text)
  id = found.scopes.bindings.find_last_where(it => it.name == name) else panic("it's introduced")
  found.origins_of(id).map(it => found.binding(it).name).join(" ")
}

fn broken(chain: Str) -> Text {
  names = chain.split_text(" ← ")
  (value, origin) = (names[0], names[names.size - 1])
  "{value} is called independent of {origin}, but it was built from {origin}: {chain}."
}

const division = "Fix $a$ and $m$.\n% scoped: chosen q, r\nBy division, $a = qm + r$.\n"
  + "Set $C = q + 1$. Then $C$ is independent of $m$."

test "a chosen symbol is built from what its sentence mentions, and an arbitrary one isn't" {
  expect messages(division) == [broken("C ← q ← m")]
  expect (origins(division, "q"), origins(division, "r")) == ("a m", "a m q")
  expect messages(division.replace("chosen", "arbitrary")) == []
  expect renamed(division, "q", "s") == division.replace("q", "s")
  expect renamed(division, "q", "r").ends_with("so one would capture the other.")
}

test "that's just what was introduced earlier, and is in force at its place" {
  (sentence, expected) = each(
    ("Use n. Call the root z. Use m.", ""),
    ("Call the root z, which is below m.", "m"),
    ("For each k, call the root z.", "k"),
    (`Then $\sum_k k < z$.`, ""),
    ("Then z > k for all k.", ""),
    ("Call the root z; let k = 1.", ""),
    ("Let k = 1; call the root z.", "k"),
    ("Set k = 1, which is below z.", "k"),
    ("Call the root z, which depends only on m and is independent of n.", ""),
    ("Call the root z, which depends on m but not on n.", "m"),
  )
  expect origins("Fix m, n.\n% scoped: chosen z\n{sentence}", "z") == expected
}

test "a value whose phrase holds the place is built from the noted symbol, and not the reverse" {
  text = "% scoped: {each("arbitrary", "chosen")} G\n{subgroup}"
  expect (origins(text, "H"), origins(text, "G")) == ("G", "")
  for (sentence, expected) in [
    ("Set H = 2M, where M is the order of G.", "G M"),
    ("Let m > 0 and H ⊂ G.", "G"),
  ] {
    noted = "% scoped: chosen G\n{sentence}"
    expect (origins(noted, "H"), origins(noted, "G")) == (expected, "")
  }
}

expect messages("% scoped: chosen n\nChoose C independent of n.") == []

test "“from” builds a symbol from each name after it, even where the words introduce it" {
  for line in ["Call its limit z.", "Let z be its limit."] {
    text = "Fix n. Set T = n + 1.\n% scoped: chosen z from T\n{line}\nThen z is independent of n."
    expect messages(text) == [broken("z ← T ← n")]
    expect renamed(text, "T", "S") == text.replace("T ", "S ").replace("T\n", "S\n")
    expect messages(text.replace(" from T", ""))
      == if line.starts_with("Let") { [idle("z", "z is introduced on line 3 already")] } else { [] }
  }

  expect origins("% scoped: arbitrary z from k\nThen z > 0 for all k.", "z") == "k"
  expect origins("Fix n.\n% scoped: chosen k from n\nThen k > 0 for some k.", "k") == "n"
  expect origins("Fix n, k.\n% scoped: chosen k from n\nThen k > 0.", "k") == ""
}

test "a name after “from” is meant at the symbol's place, and warned of in the note" {
  text = "Fix n. Case 1: n > 0. Choose k > n.\n% scoped: chosen z from k\nCase 2: n < 0. Call the root z."
  expect (messages(text), warned_lines(text))
    == (["k was introduced in Case 1, which ended on line 1."], [2])
  expect origins("% scoped: chosen z from k\nFix k. Call the root z.", "z") == "k"
  expect messages("% scoped: chosen z from k\nCall the root z. Fix k.")
    == ["k is used before it's introduced, on line 2."]
  expect messages("% scoped: chosen z from π\nLet z be a root.") == [never_introduced("π")]
}

test "one name after “from” may mean something else at each place" {
  text = "% scoped: chosen y, z from k\nCase 1. Fix k. Use y. Case 2. Use z."
  expect (origins(text, "y"), origins(text, "z"), warned_lines(text)) == ("k", "", [1])
  expect renamed(text, "k", "j").starts_with("With that name")
  expect renamed(text.replace("Use z", "Fix k. Use z"), "k", "j").starts_with("With that name")
}

fn looped(name: Str, source: Str) -> Text {
  "The note does nothing with “from {source}”, since {name} would depend on itself."
}

test "a “from” that would make a loop does nothing, and the rest still counts" {
  text = "Fix n.\n% scoped: chosen z from z\nCall the root z."
  expect (messages(text), warned_lines(text)) == ([looped("z", "z")], [2])

  through = "Fix n.\n% scoped: chosen G from H, n\nLet H be a subgroup of G."
  expect (messages(through), origins(through, "G")) == ([looped("G", "H")], "n")

  pair = "% scoped: arbitrary q, r from q\nThen q < r."
  expect (messages(pair), origins(pair, "r")) == ([looped("q", "q")], "q")
}

test "promises treat a noted symbol as any other" {
  text = "Theorem. There is a C independent of n such that 1/n ≤ C for all n.\nProof. Fix n.\n"
    + "% scoped: chosen C\nSo the theorem holds with C = 2n. ∎"
  expect messages(text)
    == ["The theorem promised that C is independent of n, but it was built from n: C ← n."]
  expect warned_lines(text) == [4]
  expect messages(text.replace("C = 2n", "C = 1")) == []
  expect messages(text.replace("chosen", "arbitrary")) == []

  noted = "Fix n. Set M = n.\n% scoped: chosen C\n"
  expect messages("{noted}This gives the bound C, which is independent of n.") == []
  expect messages("{noted}This gives C > M independent of n.") == [broken("C ← M ← n")]
  expect messages("{noted}Then C > M. It is independent of n.") == [broken("C ← M ← n")]
}

test "a dummy keeps what it was built from" {
  expect origins("% scoped: arbitrary C\nFor every n, there is a C > n.", "C") == "n"
}
