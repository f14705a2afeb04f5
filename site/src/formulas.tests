// Which letters of a sum, a maximum, a set, an integral or a derivative are uses of a symbol.
import ./answers { chains, messages, renamed }
import ./rules/analysis { analyze }

test "what a sum or a supremum is taken of is a use" {
  text = `Let $a$ be a sequence. Let $f$ be a function. Set $C = \sum_i a_i + \sup_x f(x)$. Then $C$ is independent of $a$. Also $C$ is independent of $f$.`
  expect chains(text) == ["C ← a.", "C ← f."]
  expect renamed(text, "a", "b") == text.replace("$a$", "$b$").replace("a_i", "b_i")
  expect renamed(text, "f", "g") == text.replace("$f$", "$g$").replace("f(x)", "g(x)")
}

// Each @ of `formula` is a use of one symbol, which is spelled `letter`. Any other such letter is
// no symbol at all. So just those are renamed, build C, and warn once their case has ended.
fn expect_uses(formula: Str, letter: Str) {
  pattern = "Let $@$ and $u$ be functions. Set $C = {formula}$. Then $C$ is independent of $@$."
  text = pattern.replace("@", letter)
  name = analyze(text).binding(0).name
  expected: List<Text> = if formula.contains("@") { ["C ← {name}."] } else { [] }
  expect (text, chains(text)) == (text, expected)
  expect renamed(text, name, "W") == pattern.replace("@", "W")

  ended = "Fix $u$. Case 1. Fix $@$. Case 2. So $0 < {formula}$.".replace("@", letter)
  strays = analyze(ended).uses.filter(use => use.meaning is none).map(use => use.mention.name)
  expect (ended, strays) == (ended, List.filled(formula.count("@"), name))
}

// The dummy that a formula has for i is gone after it.
fn expect_dummy(formula: Str) {
  text = "Let $a$ and $u$ be functions. So ${formula.replace("@", "a")} > 0$. Double $i$."
  expect (text, messages(text))
    == (text, ["i is only a dummy on line 1, and means nothing outside its own phrase."])
}

const extrema: List<Text> = [`\max`, `\min`, `\sup`, `\inf`, `\max\limits`]
const sums: List<Text> = [`\sum`, `\prod`, `\bigcup`, `\bigcap`, `\lim`, `\limsup`, `\liminf`]

// What an operator over i may be taken of.
const bodies: List<Text> = [
  "@_i",
  "@(i)",
  "@ i",
  "i @",
  "u @_i",
  "(@ + i)",
  "|@ - i|",
  "@^i",
  `\frac{@}{i}`,
  "@ u_i + @",
]

test "an operator's index is its only dummy, with or without braces" {
  letter = each("a", `\Omega`)
  for operator in sums + extrema {
    for index in ["_i ", "_ i ", "_i^u ", `_{i}`, `_{i = 1}^u `, "ᵢ "] {
      for body in bodies {
        expect_uses(operator + index + body, letter)
        expect_dummy(operator + index + body)
      }
    }
  }
}

test "the set that a maximum is taken over is a use" {
  text = `Let $\Omega$ be a domain and $u$ a function. Set $C = \max_\Omega |u|$. Then $C$ is independent of $\Omega$.`
  expect chains(text) == ["C ← Ω."]
  expect renamed(text, "Ω", "D") == text.replace(`\Omega`, "D")
}
