// A theorem's constant is renamed in its proof too.
import ./answers { messages, renamed }

const bounded = """
  Theorem. There is a C independent of n such that 1/n ≤ C for all n.
  Proof. Fix n. Set C = 2n. Then 1/n ≤ C. ∎
  """

test "the constant is renamed from either end, and keeps its warning" {
  after = renamed(bounded, "C", "K", line: each(1, 2), is_joint: true)
  expect after == bounded.replace("C", "K")
  expect messages(after)
    == ["The theorem promised that K is independent of n, but it was built from n: K ← n."]
}

const two_cases = """
  Lemma. Let x > 0. Then there is a δ > 0 with δ < x.
  Proof.
  Case 1: x > 1. Set δ = 1.
  Case 2: x ≤ 1. Choose δ < x/2.
  ∎
  """

test "each case's value is renamed, unless the symbol is renamed alone" {
  after = renamed(two_cases, "δ", "η", line: 4, is_joint: true)
  expect after == two_cases.replace("δ", "η")
  expect messages(two_cases) == [] and messages(after) == []
  expect renamed(two_cases, "δ", "η", line: 4) == two_cases.replace("Choose δ", "Choose η")
}

test "a note's name is renamed too" {
  text = [
    `\begin{theorem}`,
    `There is a $C$ with $1 \le C$.`,
    `\end{theorem}`,
    `\begin{proof}`,
    "% scoped: chosen C",
    "The theorem holds with $C = 2$.",
    `\end{proof}`,
  ].join("\n")
  after = renamed(text, "C", `\kappa`, line: 6, is_joint: true)
  expect after == text.replace("C", `\kappa`) and messages(after) == []
}

test "a name that's refused for one of them is refused for all" {
  text = two_cases.replace("Set δ", "Fix η. Set δ")
  expect renamed(text, "δ", "η", line: each(1, 3, 4), is_joint: true)
    == "The η of line 3 is in force together with δ, so one would capture the other."

  proving = "Theorem. There is a C.\nProof. Set C = 2. So"
  expect renamed("{proving} e > C. ∎", "C", "e", line: 1, is_joint: true)
    == "That would capture the e on line 2, which isn't this symbol."
  expect renamed(
    "Theorem. There is a k.\nProof. Set k = 2. So 2ᵏ⁺¹ > 1. ∎",
    "k",
    "q",
    line: 1,
    is_joint: true,
  ).starts_with("On line 2, k is part of an index")
}

test "an accent goes from each of them, and a conjugate keeps its own" {
  text = "Theorem. There is a $@$.\nProof. Set $@ = 1$. So $@ > 0$. ∎"
  expect renamed(text.replace("@", `\tilde{C}`), "C\u{303}", "K", line: 2, is_joint: true)
    == text.replace("@", "K")
  conjugated = text.replace("@ >", `\bar @ >`)
  expect renamed(conjugated.replace("@", "z"), "z", "w", line: 1, is_joint: true)
    == conjugated.replace("@", "w")
}

test "a use that isn't in force keeps its letter and its warning" {
  after =
    renamed(two_cases.replace("∎", "In both cases, δ < x. ∎"), "δ", "η", line: 1, is_joint: true)
  expect after == two_cases.replace("δ", "η").replace("∎", "In both cases, δ < x. ∎")
  expect messages(after) == ["δ is never introduced. Try “Let δ be …”."]
}

test "a half-finished rename can be finished" {
  expect renamed(two_cases.replace("Set δ", "Set η"), "δ", "η", line: 1, is_joint: true)
    == two_cases.replace("δ", "η")
}

const recursion = `Define z_{k+1} = 2z_k.`

test "a starting term is renamed once, even if two cases share it" {
  text = "Theorem. There is a sequence z.\nProof. Set z_0 = 1.\nCase 1. {recursion}\nCase 2. {recursion} ∎"
  expect renamed(text, "z", "y", line: each(1, 3, 4), is_joint: true) == text.replace("z", "y")
}

test "a starting term takes its own partner along, and isn't parted from its sequence" {
  text = "Theorem. There is a z_0 > 0. There is a sequence z.\nProof. Set z_0 = 1. {recursion} ∎"
  expect renamed(text, "z", "y", line: each(1, 2), is_joint: true) == text.replace("z", "y")
  expect renamed(text, "z₀", "b", line: 1, is_joint: true)
    == "z₀ is a starting term of the z of line 2, and can't be renamed apart from it."
}

// In each of these, calling C by the name k would capture no use, and yet a warning would go.
const loopholes: List<(Text, Text)> = [
  // The list of another promise would take in the renamed C.
  (
    "For every k there is a D, depending only on k. There is a C.\nProof. Fix n. Set C = n. Set D = C.",
    "depending only on k",
  ),
  // The statement's own k would give way to the proof's.
  (
    "Fix n. For every x there is a k > n independent of n. There is a C.\nProof. Set C = 1.",
    "independent of n",
  ),
  // The list would no longer name the proof's arbitrary C.
  (
    "There is a C and a D independent of C.\nProof. Case 1. Set C = 1. Case 2. Let C > 0. Set D = C.",
    "independent of C",
  ),
  // Another promise's warning has the same chain, and would stay.
  (
    "For every j there is a D, depending only on j. For every k there is a D, depending only on k. There is a C.\nProof. Fix n. Set C = n. Set D = C.",
    "depending only on k",
  ),
]

test "a name that would silence a promise's warning is refused" {
  for (paper, promise) in loopholes {
    text = "Theorem. {paper} ∎"
    for line in [1, 2] {
      expect renamed(text, "C", "k", line: line, is_joint: true)
        == "With that name, the warning about “{promise}” on line 1 would go away, though nothing was mended."
    }
  }
}

test "a warning that moves or is reworded isn't taken for one that has gone" {
  text = "Theorem. There is a C and a D independent of C.\nProof. Set C = 1. Set D = C. ∎"
  after = renamed(text, "C", `\kappa`, line: 2, is_joint: true)
  expect after == text.replace("C", `\kappa`)
  expect messages(after)
    == ["The theorem promised that D is independent of κ, but it was built from κ: D ← κ."]
}

const listed =
  "Theorem. Fix n. There are $@_1, ..., @_n$ independent of n.\nProof. Set $@_1 = n$. ∎"

test "a listed sequence and its proof's term change their letter, and keep their numbers" {
  text = listed.replace("@", "c")
  expect renamed(text, "c", "d", line: 1, is_joint: true) == listed.replace("@", "d")
  expect renamed(text, "c₁", each("d_1", "d₁", `$d_{1}$`), line: 2, is_joint: true)
    == listed.replace("@", "d")
  expect renamed(text, "c₁", each(`\bar{d}_1`, `\bar{d_1}`), line: 2, is_joint: true)
    == listed.replace("@", `\bar{d}`)
  expect messages(listed.replace("@", "d"))
    == ["The theorem promised that d₁ is independent of n, but it was built from n: d₁ ← n."]
}

test "such a term only loses its number if it's renamed alone" {
  text = listed.replace("@", "c")
  expect renamed(text, "c₁", each("K", "d_2", "d_1'"), line: 2, is_joint: true)
    == "c₁ is a term of the sequence c, so it can only change its letter, and has to keep its number."
  expect renamed(text, "c₁", "c_1", line: 2, is_joint: true) == "That's its name already."
  expect renamed(text, "c", "d_1", line: 1, is_joint: true).ends_with("needs a plain letter.")
  expect renamed(text, "c₁", "K", line: 2) == text.replace("$c_1 =", "$K =")
}
