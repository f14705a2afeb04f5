// Proofs in the words that textbooks use, which weren't chosen to suit the page.
import ./answers { messages }
import ./rules/analysis { analyze }
import ./rules/warnings { find_warnings }

const careful: List<Text> = [
  """
    Theorem. There are infinitely many primes.
    Proof. Suppose there are only finitely many primes p_1, ..., p_n. Let N = p_1 p_2 ... p_n + 1.
    Then N has a prime factor q. Since q = p_i for some i, q divides 1. Contradiction. QED
    """,
  """
    Let G be a group and H a subgroup of G. Let a, b be elements of G. Suppose aH = bH.
    Then there exists an h in H such that a = bh. Hence b^{-1}a is in H.
    """,
  """
    Let f and g be continuous functions, and let c be a point. Let epsilon > 0. Since g is continuous,
    there exists delta > 0 such that |g(x) - g(c)| < epsilon whenever |x - c| < delta.
    """,
  """
    Let a and b be odd integers. Then a = 2j + 1 and b = 2k + 1 for some integers j and k.
    So ab = 4jk + 2j + 2k + 1, which is odd. Also a times b is odd, and a plus b is even.
    """,
  """
    Let (X, d) be a metric space and K ⊆ X compact. For each x ∈ K, let U_x be the ball about x.
    Denote by r the least radius. We can find a point y with d(y, K) < r.
    """,
  """
    Let A and B be sets. Suppose x ∈ A ∪ B. There are two cases.
    Case (i): x ∈ A. Pick y ∈ A. This ends case (i).
    Case (ii): x ∈ B. Pick y ∈ B. This ends case (ii).
    """,
  """
    Let P(n) be the statement that n < 2^n. We prove P(n) for all n by induction on n.
    Base case: P(0) holds. Inductive step: Suppose P(k) holds for some k ≥ 0.
    By the IH, k + 1 < 2^k + 1. So P(k + 1) holds.
    """,
  """
    Let G = (V, E) be a graph. Choose a vertex v of maximum degree in V. Then v meets E.
    """,
  """
    Let f be a function. Fix ε > 0. Choose δ > 0 such that for all x and y, if |x - y| < δ then
    |f(x) - f(y)| < ε. Then δ depends only on f and ε.
    """,
  """
    Let n be odd. Write n = 2k + 1. Then k < n. Suppose m is an integer and p is a prime. So p > m.
    """,
]

test "careful proofs get no warnings" { expect careful.flat_map(text => messages(text)) == [] }

test "dependence is found, however the value is introduced" {
  ways = [
    "Choose C such that if 1 < C then C > n.",
    "Define C to be the number of divisors of n.",
    "Let C denote n!.",
    "Let C be 2n.",
    "Let C = max(1, n).",
    "Choose C large, but less than n.",
    "Choose C in (0, n] and D > 0.",
    "Choose C such that C > 0 and C > n.",
    "Choose C > 0 and D such that C + D > n.",
    "Set C = D + 1, where D is twice n.",
    "Pick C, with C > n.",
    "Let C be a constant depending on n.",
    "Set C = nlog(2).",
    "Let C = 1 if 1 > 2; otherwise let D = 1 and C = n.",
    `Let $C := \frac{1}{n}$.`,
    `Put $$C = \sum_{i=1}^{n} i.$$`,
  ]
  missed = ways.filter(
    way => not find_warnings(analyze("Fix n. {way} Now C is independent of n."))
      .any(it => it.problem == :dependent)
  )
  expect missed == []
}

test "independence may be from a quantified symbol" {
  expect messages("There is a C, independent of n, such that for all n, 1/n < C.").is_empty()
  expect messages("For each n, set C = 2n. So C is independent of n.")
    .has("C is called independent of n, but it was built from n: C ← n.")
}

test "a value is built from the condition after its equation" {
  expect messages("Fix ε, n. Choose δ = δ(ε) > 0 such that δ < 1/n. Then δ is independent of n.")
    == ["δ is called independent of n, but it was built from n: δ ← n."]
  way = each("Let C = the largest prime which divides n", "Choose C so big that C > n")
  expect messages("Fix n. {way}. Then C is independent of n.")
    == ["C is called independent of n, but it was built from n: C ← n."]
}

test "a value is built from just its description and its condition, however they're paired" {
  value = each(
    "Choose C > m",
    "Choose C = C(m)",
    "Pick a constant C = C(m, 2) > 0",
    "Let C = C(m) be a constant",
    "There is a C = C(m) > 0",
    "Let C = m times the least number",
    "Take C = 2m or a larger number",
  )
  for condition in [
    "such that C > n", "s.t. C > n", "satisfying C > n", "with C > n", "so that C > n",
    "so large that C > n", "so big that C > n", "for which C > n", "in a range which avoids n",
  ] {
    text = "Fix m, n, k. {value} {condition}; so k > 0."
    expect (condition, analyze(text).origins_of(3)) == (condition, [0, 1])
    expect messages(text) == []
  }
}

test "a remark adds nothing, and a product is still an assignment" {
  remark = each(", so that C < n", " so that C < n", " which is below n", " (which is below n)")
  expect analyze("Fix m, n. Set C = 2m{remark}.").origins_of(2) == [0]
  expect analyze("Fix m, x. Set x = {each("x(1 - m)", "x(m) + 1", "x(x)m")}.").origins_of(2)
    == [0, 1]
}

test "words that only look like a count, a formula or a statement get no warnings" {
  sound: List<Text> = [
    "Take n equals 5. Double n.",
    `Fix $x_1, p_1$. So $\sqrt x_1 \equiv 1 \pmod p_1$.`,
    "Fix n. Assume (H1) n > 0. Assume (H2) n < 5. Use (H1) + (H2). This contradicts (H1)!",
    "Fix n. Suppose (A) −n < 0. Suppose (b) ±n ≠ 1.",
    "For all x, y > 0, since x > 0, we have x + y > y.",
  ]
  expect sound.filter(text => not messages(text).is_empty()) == []
}

test "a slip is still found after “or”, a worded subject or a heading that supposes" {
  (text, message) = each(
    (
      "Case 1: 4 = 2k for some k, or\nCase 2. Double k.",
      "k was introduced in Case 1, which ended on line 1.",
    ),
    (
      "Fix n. Set C = n and D = 1. The bound is C and is independent of n.",
      "C is called independent of n, but it was built from n: C ← n.",
    ),
    (
      "Case 1: Suppose not. Choose k. This is absurd. Double k.",
      "k was introduced in the supposition, which ended on line 1.",
    ),
  )
  expect messages(text) == [message]
}
