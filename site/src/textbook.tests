// Proofs in the words that textbooks use, which weren't chosen to suit the page.
import ./answers { messages }

const careful: List<Text> = [
  """
    Theorem. There are infinitely many primes.
    Proof. Suppose there are only finitely many primes p_1, ..., p_n. Let N = p_1 p_2 ... p_n + 1.
    Then N has a prime factor q. Since q = p_i for some i, q divides 1. Contradiction. QED
    """,
  """
    Let G be a group and H a subgroup of G. Let a, b be elements of G. Suppose aH = bH.
    Then there exists an h in H such that a = bh. Hence b^{-1}a is in H.
    """,
  """
    Let f and g be continuous functions, and let c be a point. Let epsilon > 0. Since g is continuous,
    there exists delta > 0 such that |g(x) - g(c)| < epsilon whenever |x - c| < delta.
    """,
  """
    Let a and b be odd integers. Then a = 2j + 1 and b = 2k + 1 for some integers j and k.
    So ab = 4jk + 2j + 2k + 1, which is odd. Also a times b is odd, and a plus b is even.
    """,
  """
    Let (X, d) be a metric space and K ⊆ X compact. For each x ∈ K, let U_x be the ball about x.
    Denote by r the least radius. We can find a point y with d(y, K) < r.
    """,
  """
    Let A and B be sets. Suppose x ∈ A ∪ B. There are two cases.
    Case (i): x ∈ A. Pick y ∈ A. This ends case (i).
    Case (ii): x ∈ B. Pick y ∈ B. This ends case (ii).
    """,
  """
    Let P(n) be the statement that n < 2^n. We prove P(n) for all n by induction on n.
    Base case: P(0) holds. Inductive step: Suppose P(k) holds for some k ≥ 0.
    By the IH, k + 1 < 2^k + 1. So P(k + 1) holds.
    """,
  """
    Let G = (V, E) be a graph. Choose a vertex v of maximum degree in V. Then v meets E.
    """,
  """
    Let f be a function. Fix ε > 0. Choose δ > 0 such that for all x and y, if |x - y| < δ then
    |f(x) - f(y)| < ε. Then δ depends only on f and ε.
    """,
  """
    Let n be odd. Write n = 2k + 1. Then k < n. Suppose m is an integer and p is a prime. So p > m.
    """,
]

test "careful proofs get no warnings" { expect careful.flat_map(text => messages(text)) == [] }

test "words that only look like a count, a formula or a statement get no warnings" {
  sound: List<Text> = [
    "Take n equals 5. Double n.",
    `Fix $x_1, p_1$. So $\sqrt x_1 \equiv 1 \pmod p_1$.`,
    "Fix n. Assume (H1) n > 0. Assume (H2) n < 5. Use (H1) + (H2). This contradicts (H1)!",
    "Fix n. Suppose (A) −n < 0. Suppose (b) ±n ≠ 1.",
    "For all x, y > 0, since x > 0, we have x + y > y.",
  ]
  expect sound.filter(text => not messages(text).is_empty()) == []
}

test "a slip is still found after “or”, a worded subject or a heading that supposes" {
  (text, message) = each(
    (
      "Case 1: 4 = 2k for some k, or\nCase 2. Double k.",
      "k was introduced in Case 1, which ended on line 1.",
    ),
    (
      "Fix n. Set C = n and D = 1. The bound is C and is independent of n.",
      "C is called independent of n, but it was built from n: C ← n.",
    ),
    (
      "Case 1: Suppose not. Choose k. This is absurd. Double k.",
      "k was introduced in the supposition, which ended on line 1.",
    ),
  )
  expect messages(text) == [message]
}
