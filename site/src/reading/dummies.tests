import ../answers { strays }
import ../rules/analysis { analyze }

fn sources_of(name: Str, text: Str) -> Text {
  found = analyze(text)
  id = found.scopes.bindings.find_where(it => it.name == name) else panic("it's introduced")
  found.graph.sources(id)[1..].map(source => found.binding(source.symbol).name).sorted().join(" ")
}

test "a quantified symbol lasts for its sentence" {
  sentence = each(
    "For every integer n, 2n is even",
    "So 2n > n for all sufficiently large n",
    "Then n² ≥ n, for n ≥ 1",
    "Every n ∈ ℕ has n ≥ 0",
    "Now 1/n → 0 as n → ∞",
    "So n + m > 0 for all m, n > 0",
    "∀n ≥ 1, n > 0",
  )
  expect strays("{sentence}.") == ""
  expect strays("{sentence}. Double n.") == "n"
}

test "a quantifier takes only its own symbols, over its own part of the sentence" {
  expect strays("For all n ≥ N, b > n.") == "N b"
  expect strays("For every x, f(x) > 0.") == "f"
  expect strays("Now k > 0, so k² ≥ 0 for all k.") == "k"
  expect strays("In each case n is even.") == "n"
}

test "formulas bind their own dummies" {
  expect strays(`Fix n. Then $\sum_{k=1}^n k^2 = k$.`) == "k"
  expect strays(`So $\{x \in A : x > 0\} = \{2y \mid y \in B\} \cup x$.`) == "A B x"
  expect strays(`So $\int_0^1 t^2 \, dt = t$.`) == "t"
  expect strays("Define f(x) = x². Let g be defined by g(y) = y. So x = y.") == "x y"
  expect strays("Let (a_n) be a sequence. Suppose a_n → 0. So a_1 > a_n.") == "n"
}

test "a dummy inside a definition isn't an ingredient, but one around it is" {
  start = "Let (a_n) be a sequence and ε > 0."
  expect sources_of("N", "{start} Choose N such that a_n < ε for all n ≥ N.") == "a ε"
  expect sources_of("N", "{start} Choose N such that for all n ≥ N, a_n < ε.") == "a ε"
  expect sources_of("C", "For each n, set C = n + 1.") == "n"
  expect sources_of("f", "Fix x. Define f(x) = x².") == ""
  expect sources_of("C", "Fix n. Set C_n = 2n.") == "n"
}

test "two phrases can't both introduce one letter" {
  expect analyze(each("dx ↦ ∑_ x", "Choose n with n > 0 for all n.")).scopes.bindings.size == 1
}

test "a mere use doesn't bring back a symbol whose case has ended" {
  sentence = each(
    "For all n, we have n > 0 and k > 0",
    "For all n, k > n",
    "Write m = 2k + 1",
    "There are k edges",
  )
  expect strays("Case 1. Choose k. This ends the case. {sentence}.") == "k"
}

// Each of these makes a dummy of n, and some of j.
const ranges: List<Text> = [
  "For all n,",
  "For every integer n > 0,",
  "For all j, n,",
  "For all j, n > 0,",
  "For all j, n ∈ ℕ:",
  "For all j > 0 and n > 0,",
  "For each n we have",
  "For all j and n, we have",
  "∀n,",
  "∀j, n > 0",
]

const statements: List<Text> = [
  "k > n", "k ∈ ℕ", "k ≠ n and n > 0", "k ∈ ℕ and n > 0", "n > 0 and k > 0", "2n is even and k > 0",
  "k ≥ n, so stop", "k < log n < n",
]

const counts: List<Text> = [
  "There are k edges", "There exist k such paths", "Choose k distinct roots", "Take k copies of it",
  "Pick k lines meeting k", "Write m = k + 1",
]

test "a statement or a count only uses its symbol, whether or not that's in force" {
  pairs = ranges.flat_map(range => statements.map(statement => "{range} {statement}"))
  for sentence in counts + pairs {
    uses = List.filled(sentence.count(" k"), "k").join(" ")
    expect (sentence, strays("{sentence}.")) == (sentence, uses)
    expect strays("Case 1. Choose k. Case 2. {sentence}.") == uses
    expect analyze("Fix k. {sentence}.").uses
      .all(use => (use.mention.name == "k") == (use.meaning == 0))
  }
}

test "a range still lists all its symbols, and a count those that it counts" {
  sentence = each(
    "For all x, y > 0 set z = x + y",
    "For all x, y > 0, if x > y then stop",
    `For all $x, y \in \mathbb{R}$ \[ (x + y = y + x) \]`,
    "For all x, y > 0 the sum x + y is positive",
    "This holds for all x, y > 0",
    "For all x, y, and z, we have x > y + z",
    "For all f: ℝ → ℝ and x ∈ ℝ, we have f(x) > 0",
    "For all x = 1, 2 and y > 0, we have x + y > 0",
    `For all $x > 2 \sqrt 3$ and $y > 0$, we have $x + y > 0$`,
    "Fix k. Choose k edges x, y. So x ≠ y",
  )
  expect strays("{sentence}.") == ""
}
