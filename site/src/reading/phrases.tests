// What a phrase builds its value from.
import ../answers { messages }
import ../rules/analysis { analyze }
import ../rules/warnings { find_warnings }

test "dependence is found, however the value is introduced" {
  ways = [
    "Choose C such that if 1 < C then C > n.",
    "Define C to be the number of divisors of n.",
    "Let C denote n!.",
    "Let C be 2n.",
    "Let C = max(1, n).",
    "Choose C large, but less than n.",
    "Choose C in (0, n] and D > 0.",
    "Choose C such that C > 0 and C > n.",
    "Choose C > 0 and D such that C + D > n.",
    "Set C = D + 1, where D is twice n.",
    "Pick C, with C > n.",
    "Let C be a constant depending on n.",
    "Set C = nlog(2).",
    "Let C = 1 if 1 > 2; otherwise let D = 1 and C = n.",
    `Let $C := \frac{1}{n}$.`,
    `Put $$C = \sum_{i=1}^{n} i.$$`,
  ]
  missed = ways.filter(
    way => not find_warnings(analyze("Fix n. {way} Now C is independent of n."))
      .any(it => it.problem == :dependent)
  )
  expect missed == []
}

test "a value is built from the condition after its equation" {
  expect messages("Fix ε, n. Choose δ = δ(ε) > 0 such that δ < 1/n. Then δ is independent of n.")
    == ["δ is called independent of n, but it was built from n: δ ← n."]
  way = each("Let C = the largest prime which divides n", "Choose C so big that C > n")
  expect messages("Fix n. {way}. Then C is independent of n.")
    == ["C is called independent of n, but it was built from n: C ← n."]
}

test "a value is built from just its description and its condition, however they're paired" {
  value = each(
    "Choose C > m",
    "Choose C = C(m)",
    "Pick a constant C = C(m, 2) > 0",
    "Let C = C(m) be a constant",
    "There is a C = C(m) > 0",
    "Let C = m times the least number",
    "Take C = 2m or a larger number",
  )
  for condition in [
    "such that C > n", "s.t. C > n", "satisfying C > n", "with C > n", "so that C > n",
    "so large that C > n", "so big that C > n", "for which C > n", "in a range which avoids n",
  ] {
    text = "Fix m, n, k. {value} {condition}; so k > 0."
    expect (condition, analyze(text).origins_of(3)) == (condition, [0, 1])
    expect messages(text) == []
  }
}

test "a remark adds nothing, and a product is still an assignment" {
  remark = each(", so that C < n", " so that C < n", " which is below n", " (which is below n)")
  expect analyze("Fix m, n. Set C = 2m{remark}.").origins_of(2) == [0]
  expect analyze("Fix m, x. Set x = {each("x(1 - m)", "x(m) + 1", "x(x)m")}.").origins_of(2)
    == [0, 1]
}
