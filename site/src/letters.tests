// Each use of a symbol is read as one, however it's written, and no other letter is.
import ./answers { messages, renamed }

test "a formula that looks like a label is still a use" {
  expect messages("Case 1. Choose k. Case 2. In this case 2k is even.")
    == ["k was introduced in Case 1, which ended on line 1."]
  expect renamed("Fix n. We claim $2n$ is even.", "n", "m") == "Fix m. We claim $2m$ is even."
  expect renamed("Fix N. Then (2N)! > 0.", "N", "M") == "Fix M. Then (2M)! > 0."
}

type Picks = List<(u8, u8)> where it.size <= 6

// In a pattern, each @ is a use of the symbol, and each ? is the same letter as something else.
fn expect_just_uses_change(pattern: Str, letter: Str) {
  text = "Fix $@$. {pattern}".replace("?", letter)
  expect messages(text.replace("@", letter)) == []
  expect renamed(text.replace("@", letter), letter, "W") == text.replace("@", "W")
}

const lead_ins: List<Text> = [
  "Then", "In this case", "In the latter case", "We claim", "By the lemma", "By the Claim",
  "At each step", "By Lemma 2?,", "As in case 1?,", "By step 3? above,", "By (?),", "By (?)-(H),",
  "As (1) ⇒ (?),",
]

const statements: List<Text> = [
  "2@ is even", "$2@$ is even", "2@, 4 and 6 are even", "@ (an integer) is even", "@ is even",
  "1 < 2 and (2@)! > 0", "1 < 2 and (@)² > 0", "1 < 2 and (2@) + 1 > 0", "1 < 2 and (@) = 1",
  "log (@) is small",
]

test "labels and formulas are told apart, in any pairing" (picks: Picks, is_capital: Bool) {
  sentences = picks.map(((lead, said)) => {
    "{lead_ins[lead % lead_ins.size]} {statements[said % statements.size]}."
  })

  expect_just_uses_change(
    "Assume (H) 1 > 0. " + sentences.join(" "),
    if is_capital { "B" } else { "b" },
  )
}

test "a small or variant letter is a use" {
  expect messages("Fix m. Set C = 2ᵐ. Then C is independent of m.")
    == ["C is called independent of m, but it was built from m: C ← m."]
  expect renamed("Fix x, p. So xₚ > 0.", "p", "q") == "Fix x, q. So x_q > 0."
  expect messages(`Case 1. Choose $\varrho$. Case 2. Halve $\varrho$.`)
    == ["ρ was introduced in Case 1, which ended on line 1."]
}

test "each small letter and each form of a Greek one means its plain letter" {
  (forms, plain) = each(
    ("ₐₑₕᵢⱼₖₗₘₙₒₚᵣₛₜᵤᵥₓ", "aehijklmnoprstuvx"),
    ("ᵃᵇᵈᵉᶠᵍʰⁱʲᵏˡᵐⁿᵖʳˢᵗᵘᵛʷˣʸᶻᴷᴹᴺ", "abdefghijklmnprstuvwxyzKMN"),
    ("ϵϑϰµϱϕ", "εθκμρφ"),
  )
  for i, letter in plain.char_list() {
    text = "Fix ${letter}$. Set $C = 5{forms.char_list()[i]}$. So C is independent of ${letter}$."
    expect messages(text).map(it => it.ends_with("C ← {letter}.")) == [true]
  }
}

test "each of LaTeX's Greek letters is a symbol" {
  commands = """
    alpha beta gamma delta epsilon varepsilon zeta eta theta vartheta iota kappa varkappa lambda mu nu
    xi pi varpi rho varrho sigma varsigma tau upsilon phi varphi chi psi omega Gamma Delta Theta
    Lambda Xi Pi Sigma Upsilon Phi Psi Omega
    """
  for command in commands.words() {
    expect renamed("Fix $x$. So $2x > 0$.", "x", "\\{command}")
      == "Fix $\\{command}$. So $2\\{command} > 0$."
  }
}

test "an ordinal, a complement, an interior and a transpose hold no symbol" {
  expect messages("Fix n, B. The 1ˢᵗ, 2ⁿᵈ, 3ʳᵈ and nᵗʰ of them lie in Bᶜ ∪ Bᵒ ∪ Bᵀ.") == []
}

test "in a formula, two letters are a product even if they spell a Greek one" {
  (first, second) = each(("m", "u"), ("n", "u"), ("x", "i"), ("p", "i"))
  expect_just_uses_change("Fix ${second}$. So $@{second} < 2{second}@{second}$.", first)
}

test "a bare argument is one letter, and a prime hides no letter" {
  expect renamed(`Fix $n$. So $\frac n2 > 0$.`, "n", "m") == `Fix $m$. So $\frac m2 > 0$.`
  expect messages("Fix $f, n$. Set $C = (f + 1)'n$. Then $C$ is independent of $n$.")
    == ["C is called independent of n, but it was built from n: C ← n."]
}

// LaTeX takes one letter at each of these places, so what follows isn't part of its name.
const bare_places: List<Text> = [`u_@`, `u^@`, `u^ @`, `\frac @`, `\binom @`, `\frac1@`]
const sequels: List<Text> = ["", "2", "_1", `_{12}`, "'", "''", "'@", "(u)'@"]

test "whatever follows a bare argument, it's the same symbol" (picks: Picks) {
  terms = picks.map(((place, sequel)) => {
    " + {bare_places[place % bare_places.size]}{sequels[sequel % sequels.size]}"
  })

  expect_just_uses_change("Fix $u$. So $0{terms.join("")}$.", "k")
}

test "a name keeps its number in braces, in bold and outside formulas" {
  expect messages(`Fix $x_1$. So $2^{x_1} = \mathbf x_1 = 2^x₁$, and 2^x_1 > 0.`) == []
}

test "a rename leaves a name with an accent alone" {
  expect renamed(`Fix $H$. By H\"older, $H > 0$.`, "H", "K") == `Fix $K$. By H\"older, $K > 0$.`
  expect messages(`Use the bound of Erd\H{o}s.`) == []
}

const accented: List<Text> = [
  `\"?`,
  `\"{?}`,
  `{\"?}`,
  `\'?`,
  `{\'{?}}`,
  "\\`?",
  `\^?`,
  `\~?`,
  `\=?`,
  `\.?`,
  `\H{?}`,
  `\v{?}`,
  `\c ?`,
  `{\u ?}`,
  `\"\i{}`,
  `{\o}`,
  `\l{}`,
  `\ss{}`,
]

test "no letter of a word is a symbol, wherever its accents fall" (picks: Picks, ending: u8) {
  if picks.is_empty() { return }
  word = picks.map(
    ((plain, accent)) => ["", "?", "??", "?'Ab"][plain % 4] + accented[accent % accented.size]
  )
  expect_just_uses_change(
    "By {word.join("")}{["", "?", "?'s", "??"][ending % 4]}, $@ > 0$.",
    each("s", "H"),
  )
}

test "nor is the letter before a name's apostrophe" {
  expect_just_uses_change("By ?'Hôpital and ?’Alembert, @'s square is small.", each("L", "d"))
}

test "what's commented out introduces nothing" {
  expect messages(each("  % Let k > 0.\nDouble k.", "Go on. % Let k > 0.\nDouble k."))
    == ["k is never introduced. Try “Let k be …”."]
}
