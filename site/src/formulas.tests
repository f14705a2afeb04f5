// Which letters of a sum, a maximum, a set, an integral or a derivative are uses of a symbol.
import ./answers { chains, messages, renamed, strays }
import ./rules/analysis { analyze }

test "what a sum or a supremum is taken of is a use" {
  text = `Let $a$ be a sequence. Let $f$ be a function. Set $C = \sum_i a_i + \sup_x f(x)$. Then $C$ is independent of $a$. Also $C$ is independent of $f$.`
  expect chains(text) == ["C ← a.", "C ← f."]
  expect renamed(text, "a", "b") == text.replace("$a$", "$b$").replace("a_i", "b_i")
  expect renamed(text, "f", "g") == text.replace("$f$", "$g$").replace("f(x)", "g(x)")
}

// Each @ of `formula` is a use of one symbol, which is spelled `letter`. Any other such letter is
// no symbol at all. So just those are renamed, build C, and warn once their case has ended.
fn expect_uses(formula: Str, letter: Str) {
  pattern = "Let $@$ and $u$ be functions. Set $C = {formula}$. Then $C$ is independent of $@$."
  text = pattern.replace("@", letter)
  name = analyze(text).binding(0).name
  expected: List<Text> = if formula.contains("@") { ["C ← {name}."] } else { [] }
  expect (formula, chains(text)) == (formula, expected)
  expect renamed(text, name, "W") == pattern.replace("@", "W")

  ended = "Let $u$ be a function. Case 1. Fix $@$. Case 2. So $0 < {formula}$.".replace("@", letter)
  expect (ended, strays(ended)) == (ended, List.filled(formula.count("@"), name).join(" "))
}

// The dummy that a formula has for i is gone after it.
fn expect_dummy(formula: Str) {
  text = "Let $a$ and $u$ be functions. So ${formula.replace("@", "a")} > 0$. Double $i$."
  expect (text, messages(text))
    == (text, ["i is only a dummy on line 1, and means nothing outside its own phrase."])
}

const extrema: List<Text> = [`\max`, `\min`, `\sup`, `\inf`, `\max\limits`]
const sums: List<Text> = [`\sum`, `\prod`, `\bigcup`, `\bigcap`, `\lim`, `\limsup`, `\liminf`]

// What an operator over i may be taken of.
const bodies: List<Text> = [
  "@_i",
  "@(i)",
  "@ i",
  "i @",
  "u @_i",
  "(@ + i)",
  "|@ - i|",
  "@^i",
  `\frac{@}{i}`,
  "@ u_i + @",
]

test "an operator's index is its only dummy, with or without braces" {
  letter = each("a", `\Omega`)
  for operator in sums + extrema {
    for index in ["_i ", "_ i ", "_i^u ", `_{i}`, `_{i = 1}^u `, "ᵢ "] {
      for body in bodies {
        expect_uses(operator + index + body, letter)
        expect_dummy(operator + index + body)
      }
    }
  }
}

test "the set that a maximum is taken over is a use" {
  text = `Let $\Omega$ be a domain and $u$ a function. Set $C = \max_\Omega |u|$. Then $C$ is independent of $\Omega$.`
  expect chains(text) == ["C ← Ω."]
  expect renamed(text, "Ω", "D") == text.replace(`\Omega`, "D")
}

const domains: List<Text> = [
  "_@ ", `_{@}`, `_{[@, 1]}`, `_{[0, @]}`, `_{(0, @)}`, `_{(@, @ + 1]}`, `_{\partial @}`,
  `_{u(@, 1)}`, `_{@(u)}`, `_{u_@}`, `_{@ \times @}`, `_{u \setminus @}`, `_{@^2}`, `_{2@}`,
]

test "what's under an extremum is a use, unless the expression is taken over it" {
  letter = each("K", `\Omega`)
  for operator in extrema {
    for domain in domains {
      for body in [
        "|u|",
        "u + |@|",
        `u - \min_@ u`,
        `u \int_@ u`,
        `\{u, 1\} \le @`,
        `|1 - u| - \max_{@} u`,
      ] {
        expect_uses("{operator}{domain} {body}", letter)
      }
    }

    // These are uses even though the expression has them.
    for domain in [`_{[@, 1]}`, `_{[0, @)}`, `_{(0, @)}`, `_[@, 1]`, `_{\partial @}`, `_{2@}`] {
      expect_uses("{operator}{domain} |u - @|", letter)
    }

    expect_uses(operator + `_{i, @} u_i`, letter)
  }
}

test "a symbol that an extremum is taken over is still its dummy" {
  for operator in extrema {
    for (domain, body, is_sure) in [
      ("i", "|1 - i|", true),
      ("i", "(i - 1)^2", true),
      ("i", `-\bar i`, true),
      ("i", `\sum_{j \le i} j`, true),
      (`{j, i}`, "u(i, j)", true),
      (`{\mathbf{i}}`, `u(\mathbf{i})`, true),
      (`{i \text{ odd}}`, "u_i", true),
      (`{i \in u}`, "1", true),
      (`{i \ni u}`, "|i|", true),
      (`{i \ll u}`, "1", true),
      (`{i | u}`, "i", true),
      (`{(i, j)}`, "u(i, j)", false),
      ("i", "1 + i^2", false),
      ("i", `\int_i u`, false),
    ] {
      formula = "{operator}_{domain} {body}"
      expect_dummy(formula)
      hides = messages("Fix $i, u$. So ${formula} > 0$.")
        == ["This new i hides the i of line 1, which is still in force."]
      expect (formula, hides) == (formula, is_sure)
    }
  }
}

test "a domain may be introduced later in its sentence" {
  text = `Fix $u, X$. Then $\max_K u - \min_K u < 1$ for $K \subset X$.`
  expect renamed(text, "K", "L") == text.replace("K", "L")
}

test "an absolute value in braces makes no set" {
  text = `Let $\Omega$ be a domain and $u$ a function. Fix $t > 0$. Set $C = \max_\Omega |u|$. Set $K = \min\{t|C|, 1\}$. Then $K$ is independent of $\Omega$.`
  expect chains(text) == ["K ← C ← Ω."]
  expect renamed(text, "Ω", "D") == text.replace(`\Omega`, "D")
  expect renamed(text, "t", "s") == text.replace("$t >", "$s >").replace("t|C|", "s|C|")
  expect messages(`Case 1. Choose $x > 0$. Case 2. Set $C = \max\{1, |x|\}$.`)
    == ["x was introduced in Case 1, which ended on line 1."]
}

const absolute_values: List<Text> = [
  "|@|", "@|u|", "u|@|u", "|u||@|", "2|@| + |u - @|", `@\|u\|_2`, `@\left|u\right|`, "||@| - |u||",
  "u(|@|)", `@\frac{|u|}{|@|}`, `\bigl|@\bigr|`, "@∣u∣", "∣@∣",
]

// Each # is an absolute value.
const braces: List<Text> = [
  `\min\{#, 1\}`,
  `\max\{1, #\}`,
  `\{#, #\}`,
  `\{#\}`,
  `\{# < 1\}`,
  `\frac {#} {2}`,
  `\{i : # < i\}`,
  `\{i | # < i\}`,
  `\{i \mid # < i\}`,
  `\{i \in u | i < #\}`,
  `\{i | i > 0, # < i\}`,
  `\{# : i \in u\}`,
  `\{# + i | i \in u\}`,
  `\{2i : i > 0, 1 < #\}`,
  `\max\{#, \sup\{i : i < 1\}\}`,
]

test "bars that pair up hide no use, in a set or out of one" {
  for around in braces {
    for value in absolute_values { expect_uses(around.replace("#", value), "t") }
  }
}

test "a set keeps its dummy beside bars that pair up" {
  expect_dummy(
    each(
      `\{i | |i| < 1\}`,
      `\{i | 2|i||u| < 1\}`,
      `\{i \mid |i| < 1\}`,
      `\{i \mid i \mid u\}`,
      `\{i | i > 0, u | i\}`,
      `\{i \in u | |@(i)| < 1\}`,
      `\{|i| | i \in u\}`,
      `\{@|i| | i \in u\}`,
      `\{@|i| : i \in u\}`,
      `\{@|i| \mid i \in u\}`,
      `\{2i : |i| < 1\}`,
      `\{(i, j) | |i| < |j|\}`,
    )
  )
}

test "a measure is a use, and a limit holds no differential" {
  argument = each("(x)", "")
  text = `Let $\mu$ be a measure. Let $f$ be a function. Let $d > 0$. Set $C = \int_0^d f#\,d\mu#$. Then $C$ is independent of $\mu$.`.replace(
    "#",
    argument,
  )
  expect chains(text) == ["C ← μ."]
  expect renamed(text, "μ", `\nu`) == text.replace(`\mu`, `\nu`)
  expect renamed(text, "d", "h") == text.replace("$d >", "$h >").replace("^d", "^h")
}

test "an integral ends with its differentials" {
  text = `Let $d > 0$ and $M > 0$. Set $C = \int_0^1\int_0^1 st\,ds\,dt + dM$.`
  expect messages(text) == []
  expect renamed(text, "d", "h") == text.replace("$d >", "$h >").replace("dM", "hM")
}

// Each # is a pair of limits. The @ is a constant, which is tried with the letter d.
const integrals: List<Text> = [
  `\int# i\,di`,
  `\int# i@\,u(i)\,di`,
  `\int# (i + @u)\,di`,
  `\int# i + @u\,di`,
  `\int# di`,
  `\int# i^@ u\,di`,
  `\int# 2^{@i}\,di`,
  `\int# u(i) d i`,
  `\int# i\,\mathrm{d}i`,
  `\int# -di`,
  `\int# \frac{di}{i + @}`,
  `\int# \frac{@u}{i}\,di`,
  `\int# i\,u(di)`,
  `\int# i\,du(i)`,
  `\int# \text{dist}(i, u)\,di`,
  `\int# ij\,di\,dj`,
  `\int# ij\,du(i, j)`,
  `\iint# ij\,di \wedge dj`,
  `\int#\int# ij\,di\,dj`,
  `\int# \left(\int# i\,di\right) j\,dj`,
  `\int#\int_0^j i\,di\,u(j)\,dj`,
  `\int# u(i, i_1)\,di \cdots di_1`,
  `\int#\int# i\,du(i)`,
]

const limits: List<Text> = [
  "",
  "_0^1",
  "_0^@ ",
  "^@_0 ",
  "_@ ",
  `_0^{@u}`,
  `_{[0, @]}`,
  `\limits_{\mathbb R^@}`,
]

const sequels: List<Text> = ["", " + @u", ` \le 2@u`, ` - \int u\,du(j) + @u`]

test "just the d of a differential is no symbol, whatever is in and around its integral" {
  sequel = each(sequels)
  for integral in integrals {
    for limit in limits {
      formula = integral.replace("#", limit) + sequel
      expect_uses(formula, "d")
      if sequel.is_empty() { expect_dummy(formula) }
    }
  }
}

test "a product after a whole integral is no differential, and nor is one with no integral left" {
  formula = each(`\int i\,di \cdot @u`, `\int i\,di\,u\,@u`, `\int u + @u`, `\int u = @u`)
  expect_uses(formula, "d")
  text = `Fix $d, u$. Then $\int u$ is below $du$, and we bound $\int u$ by $du$.`
  expect renamed(text, "d", "h") == text.replace("$d", "$h")
}

test "an integral in plain text ends in the same way" {
  integral = each("∫₀¹ t dt", "∫₀¹∫₀¹ st ds dt", "∫_0^@ t dt", "∫ abc dt", "∬ s + t ds dt")
  text = "Fix @, M. Set C = {integral} + @M."
  expect renamed(text.replace("@", "d"), "d", "h") == text.replace("@", "h")
}

test "a differential's letter is a use if it's in force and the integrand doesn't mention it" {
  formula = each(
    `\int u\,d#`,
    `\int_0^1 d#`,
    `\int u\,\mathrm{d}#`,
    `\int u\,d#_1`,
    `\int\int u\,d#\,d#`,
    `\int (u - \int u\,d#)^2\,d#`,
    `\int i\,di\,d#`,
  )
  known = "Let $#$ and $u$ be functions. Set $C = {formula}$. Then $C$ is independent of $#$."
  expect chains(known.replace("#", `\mu`)) == ["C ← μ."]
  expect renamed(known.replace("#", `\mu`), "μ", `\nu`) == known.replace("#", `\nu`)
  expect messages("Fix $u$. So ${formula} > 0$.".replace("#", `\mu`)) == []
}

test "a measure with an argument is a use, even if it's not in force" {
  expect_uses(each(`\int u(i)\,d@(i)`, `\int @(i)\,d@\left(i\right)`, `\int i\,d@_u(i)`), `\mu`)
}

test "the integrand's own variable hides a namesake, but not in the limits" {
  text = `Fix $x$. Set $C = \int_0^x x^2\,dx$.`
  expect messages(text) == ["This new x hides the x of line 1, which is still in force."]
  expect renamed(text, "x", "t") == `Fix $t$. Set $C = \int_0^t x^2\,dx$.`
  expect_dummy(each(`\int_{|i| < 1} i\,di`, `\int_{i = 0}^1 i\,di`))
}

test "a rename leaves the d of a derivative" {
  text = `Let $@ > 0$ and $M > 0$. Let $y$ be a function. Fix $x$. Set $C = \frac{dy}{dx} + \int_0^1\int_0^1 st\,ds\,dt + @M$. Set $K = \frac{@}{@-1}$.`
  expect messages(text.replace("@", "d")) == []
  expect renamed(text.replace("@", "d"), "d", "h") == text.replace("@", "h")
}

const fractions: List<Text> = [`\frac{T}{B}`, `\dfrac {T} {B}`, `\tfrac{T}{B}`, "T/B", "(T)/(B)"]

// The ways to write a fraction with each of these tops and bottoms.
fn quotients(tops: [Text], bottoms: [Text]) -> List<Text> {
  fractions.flat_map(
    it => tops.flat_map(top => bottoms.map(bottom => it.replace("T", top).replace("B", bottom)))
  )
}

test "just the d's of a derivative are no symbols" {
  around = each("#", "@ + # + @u", `\int_0^1 # \,i\,di`, `u \cdot #(@)`)
  tops: List<Text> = ["d", "du", "d^2u", "d²u", "du(@)", "d(@u)", `d\bar u`]
  bottoms: List<Text> = ["du", "du^2", "du²", `du^{@}`, "du_1", "du_@"]
  for derivative in quotients(tops, bottoms) + [`\frac d{du}`, `\frac{d u}{d u}`] {
    expect_uses(around.replace("#", derivative), "d")
  }

  others = quotients(["@", "@u"], ["@", "@ - 1", "u@", "@uu", "2@u", "@^2"])
    + quotients(["u", "u@", "1"], ["@u"])
  for fraction in others + [`\frac{@}{@u + 1}`, `\binom{@u}{@u}`] { expect_uses(fraction, "d") }
}

test "a derivative's other letters are uses" {
  for derivative in quotients(["d@", "du"], ["d@", "d@^2"]) { expect_uses(derivative, "y") }
}

test "a supremum, an integral and a sum inside each other keep their own dummies" {
  text = `Let $f$ be a function. Fix $n$. Set $C = \sup_t \int_0^t \sum_{k=1}^n f(kx)\,dx$. Then $C$ is independent of $n$. So $t + k > 0$.`
  expect chains(text) == [
    "C ← n.",
    "t is only a dummy on line 1, and means nothing outside its own phrase.",
    "k is only a dummy on line 1, and means nothing outside its own phrase.",
  ]
  expect renamed(text, "x", "y") == text.replace(`f(kx)\,dx`, `f(ky)\,dy`)
  expect renamed(text, "x", "k")
    == "The k of line 1 is in force together with x, so one would capture the other."
}
