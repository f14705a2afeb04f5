import ../answers { renamed }
import ../half_typed { Keys, any_fragment, any_words }

test "only the symbol's own uses change" {
  expect renamed(
    "Case 1. Pick k, and take 2k. Case 2. Pick k. This ends the case. So k = k.",
    "k",
    "j",
  ) == "Case 1. Pick j, and take 2j. Case 2. Pick k. This ends the case. So k = k."
  expect renamed("Let a be a real. Then $a^2 = aa$ is a square.", "a", "x")
    == "Let x be a real. Then $x^2 = xx$ is a square."
  expect renamed("Fix n. For all n, n = n. Double n.", "n", "m")
    == "Fix m. For all n, n = n. Double m."
}

test "a name from a case that has ended is free" {
  expect renamed("Case 1. Pick j. Case 2. Pick k.", "k", "j") == "Case 1. Pick j. Case 2. Pick j."
}

test "a capture is refused in either direction" {
  text = "Fix n.\nCase 1. Choose k > n."
  expect renamed(text, "k", "n")
    == "The n of line 1 is in force together with k, so one would capture the other."
  expect renamed(text, "n", "k")
    == "The k of line 2 is in force together with n, so one would capture the other."
}

test "symbols that nobody introduced can't be captured either" {
  expect renamed("Fix x.\nSo e^x > 0.", "x", "e")
    == "That would capture the e on line 2, which isn't this symbol."
  expect renamed("Let (a_n) be a sequence. Fix x > a_1.", "x", "a_1")
    .starts_with("That would capture")
}

test "the new name is fitted to where it lands" {
  expect renamed("Fix k. So $2^k = kx$ and xₖ > 0.", "k", `\delta`)
    == `Fix \delta. So $2^{\delta} = \delta x$ and x_{\delta} > 0.`
  expect renamed("Let (a_n) be a sequence. So a_1 > 0.", "a", " $b$ ")
    == "Let (b_n) be a sequence. So b_1 > 0."
}

test "a name that wouldn't be read as one is refused" {
  expect renamed("Fix x.", "x", each("", "2", "xy", "x y", `\frac`))
    .starts_with("A name is one letter")
  expect renamed("Fix ε.", "ε", `\epsilon`) == "That's its name already."
  expect renamed("Fix a, x. So ax is even.", "x", "n").starts_with("With that name")
  expect renamed("Let (a_n) be a sequence.", "a", "b_1").ends_with("needs a plain letter.")
}

type Letter = j | k | m | x
type Step = introduce(Letter) | use(Letter) | next_case | end_case

// A plain model of scope, with a stack. It gives the step that each step's letter refers to.
fn referents(steps: [Step]) -> List<Int?> {
  var stack = List<(Letter, Int)>(), case_start: Int? = none, found = List<Int?>()
  for i, step in steps {
    if step is :next_case | :end_case {
      stack.truncate(case_start else stack.size)
      case_start = if step == :next_case { stack.size } else { none }
    }

    if step is :introduce(letter) { stack.push((letter, i)) }
    found.push(match step {
      :introduce(letter) | :use(letter) => stack.last_where(it => it.0 == letter).map(it => it.1)
      else => none
    })
  }

  found
}

fn written_out(steps: [Step]) -> Text {
  steps
    .map(step => match step {
      :introduce(letter) => "Fix {letter.name}."
      :use(letter) => "Double {letter.name}."
      :next_case => "Case 1."
      :end_case => "This ends the case."
    })
    .join(" ")
}

test "scopes and renames agree with a plain model" (steps: List<Step>, pick: u8, to: Letter) {
  before = analyze(written_out(steps))
  expected = referents(steps)
  numbers = List.filled_by(steps.size, i => i)
  introducing = numbers.filter(i => steps[i] is :introduce(_))
  expect before.uses.map(use => use.meaning.map(id => introducing[id]))
    == numbers.filter(i => steps[i] is :introduce(_) | :use(_)).map(i => expected[i])
  if introducing.is_empty() { return }

  id = pick % introducing.size
  changed = numbers.map(i => match steps[i] {
    :introduce(_) if expected[i] == introducing[id] => Step.introduce(to)
    :use(_) if expected[i] == introducing[id] => Step.use(to)
    other => other
  })

  after = rename(before, id, to.name) catch _ {
    // A letter that the proof doesn't have is never refused.
    expect before.uses.any(use => use.mention.name == to.name)
    return
  }

  expect after.text == written_out(changed)
  expect referents(changed) == expected
}

// Where a use can stand. The @ is the symbol.
const settings: List<Text> = [
  `@`, `2@`, `u@`, `@u`, `@^2`, `u^@`, `u_@`, `u_{@}`, `u^{2@}`, `\sin @`, `\alpha @`,
  `\frac{@}{u}`,
  `\mathbf{@}`, `\bar @`, `\bar{@}`, `\overline{ @ }u`, `\hat @u`, `u^{\bar @}`,
  `@_1`, `@'`, `@_u`, `@_{u+1}`, `\bar @_1`, `\bar{@}_1`, `\bar{@_1}`, `\bar{@_1}'`, `\vec{@_u}`,
  `\vec{@_{u+1}}`,
]

const letters: List<Text> = ["z", "w", "ξ", `\delta`, `\varepsilon`, `\mathcal{F}`, `\mathcal G`]

// A command needs a space before a letter.
fn placed(setting: Str, name: Str) -> Text {
  setting.replace("@u", if name.starts_with(`\`) { "@ u" } else { "@u" }).replace("@", name)
}

fn typeset(text: Str) -> Text { text.replace(" ", "").replace(`{`, "").replace("}", "") }

fn is_balanced(text: Str) -> Bool {
  var depth = 0
  for byte in text.bytes {
    if byte == '{' { depth += 1 }
    if byte == '}' { depth -= 1 }
    if depth < 0 { return false }
  }

  depth == 0
}

type Picks = List<u8> where it.size <= 6

test "a fresh letter is accepted in any setting, and all around it is kept" (
  picks: Picks,
  names: (u8, u8),
) {
  (from, to) = (letters[names.0 % letters.size], letters[names.1 % letters.size])
  if from == to { return }
  formula = picks.map(pick => " + {settings[pick % settings.size]}").join("")
  text = `Fix $u, \alpha$. Let $@$ be a function. So $0 < 1` + formula + "$."

  before = analyze(placed(text, from))
  after = rename(before, 2, to)
  expect typeset(after.text) == typeset(placed(text, to))
  expect is_balanced(after.text)
  expect after.uses.map(use => use.mention.name)
    == analyze(placed(text, to)).uses.map(use => use.mention.name)
  expect typeset(rename(after, 2, from).text) == typeset(before.text)
}

test "a small letter is written out with its sign" {
  (small, from, sign) = each(
    ("ₙ", "n", "_"),
    ("ₘ", "m", "_"),
    ("ₖ", "k", "_"),
    ("ᵢ", "i", "_"),
    ("ⱼ", "j", "_"),
    ("ⁿ", "n", "^"),
    ("ᵏ", "k", "^"),
  )
  expect renamed("Fix x, {from}. So x{small} > 0.", from, "t") == "Fix x, t. So x{sign}t > 0."
}

test "a rename doesn't change what a formula says" {
  expect renamed("Fix n. So 2ⁿ⁺¹ < 2²ⁿ.", "n", "m") == "Fix m. So 2ᵐ⁺¹ < 2²ᵐ."
  expect renamed(`Fix $k$. So $\frac1k > 0$.`, "k", "m_1") == `Fix $m_1$. So $\frac1{m_1} > 0$.`
}

// A piece of an index, lowered and raised.
const index_pieces: List<(Text, Text)> = [
  ("", ""), ("₂", "²"), ("₊₁", "⁺¹"), ("₋", "⁻"), ("ⱼ", "ʲ"), ("₍₃₎", "⁽³⁾"),
]

// A name, lowered and raised if it can be.
const small_names: List<(Text, (Text, Text))> = [
  ("m", ("ₘ", "ᵐ")),
  ("t", ("ₜ", "ᵗ")),
  ("w", ("", "ʷ")),
  ("q", ("", "")),
  ("m_1", ("", "")),
  (`\delta`, ("", "")),
]

test "an index in small letters stays whole, or the rename is refused" (
  around: (u8, u8),
  pick: u8,
  is_raised: Bool,
) {
  (name, forms) = small_names[pick % small_names.size]
  pieces = [around.0, around.1].map(it => index_pieces[it % index_pieces.size])
  [left, right, from, to] = (pieces + [("ₙ", "ⁿ"), forms]).map(it => if is_raised {
    it.1
  } else {
    it.0
  })[..] else panic("there are four")

  if left + right == "" { return }

  answer = renamed("Fix j, n. So |j|{left}{from}{right} > 0.", "n", name)
  if to.is_empty() {
    expect answer.starts_with("On line 1, n is part of an index")
  } else {
    expect answer == "Fix j, {name}. So |j|{left}{to}{right} > 0."
  }
}

// LaTeX takes just one letter at each #, and any formula at each @.
const arguments: List<Text> = [
  `\frac1#`,
  `\frac 1 #`,
  `\frac #u`,
  `\frac u#`,
  `\frac ##`,
  `\tfrac{u+{@}}#`,
  `\dfrac\pi #`,
  `\binom #{@}`,
  `\sqrt #`,
  `\sqrt[3]#`,
  `\mathbf #`,
  `u^#`,
  `u^ #`,
  `u_#`,
  `\frac12@`,
  `\frac{1}{u}@`,
  `\sqrt2@`,
  `\sqrt{u}@`,
  `\sin @`,
]

test "a longer name gets braces just where LaTeX takes one letter" (picks: Picks, pick: u8) {
  name = ["m", "m_1", "m'", `\hat m`][pick % 4]
  text =
    "Fix $u, @$. So $0" + picks.map(it => " + {arguments[it % arguments.size]}").join("") + "$."
  expect renamed(text.replace("#", "k").replace("@", "k"), "k", name)
    == text.replace("#", if name == "m" { "@" } else { `{@}` }).replace("@", name)
}

test "a name that the symbol's own definition uses is refused, though it's not in force" {
  expect renamed("Set C = w + 5.", "C", "w")
    == "The definition of C uses w on line 1, so with that name it would seem to use itself."
  expect renamed("Set C = w + 5.", "C", "K") == "Set K = w + 5."
}

// Each defines @ from #.
const definitions: List<Text> = [
  "Set @ = #.",
  "Let @ = 2#.",
  "Put u = 1 and @ = # + u.",
  "Then 1 > 0, where @ = #.",
  "There is a prime @ = #.",
  "Choose @ > #.",
  "Choose 2# < @ < 1.",
  "Set @ = max(1; #).",
  `Set $@ = \bar #$.`,
  "Set @ = #_u.",
  "Set @ = ∑_# #.",
  "Define @(u) = #^u.",
  "Theorem. There is a @. Proof. Set @ = #.",
]

test "no rename makes a symbol out of its own new name, wherever that name comes from" {
  (history, definition) = (each("", "Fix w.", "Case 1. Fix w. Case 2."), each(definitions))
  pattern = "{history} {definition.replace("#", "w")}"
  before = analyze(pattern.replace("@", "C"))
  id = before.scopes.bindings.find_where(it => it.name == "C") else panic("it's introduced")
  expect rename(before, id, "w", is_joint: true) fails
  expect rename(before, id, "K", is_joint: true).text == pattern.replace("@", "K")
}

test "a name that only stands near the definition is free" {
  text =
    each("Set D = w and @ = 5.", "Use w. Set @ = 5.", "Set @ = w_1 + w′.", "Since w > 0, choose @.")
  expect renamed(text.replace("@", "C"), "C", "w") == text.replace("@", "w")
}

test "a name in the definition is refused as a clash if it's in force, and else as a use" {
  expect renamed("Fix k. Set C = k + 1.", "C", "k")
    == "The k of line 1 is in force together with C, so one would capture the other."
  expect renamed("Case 1. Fix k. Case 2. Set C = k + 1.", "C", "k")
    == "The definition of C uses k on line 1, so with that name it would seem to use itself."
}

test "a symbol can become d, unless that makes a derivative of a quotient" {
  text = `Let $f$ be a function. Fix $@$. Set $C = \int_0^@ f(s)\,ds + \frac{@}{2}$.`
  expect renamed(text.replace("@", "h"), "h", "d") == text.replace("@", "d")
  expect renamed(`Fix $h$, $M$ and $N$. Then $\frac{hM}{hN} > 0$.`, "h", "d")
    == "With that name the text would be read differently. Try another, or put h between dollar signs."
}

test "a text that would be read differently is refused, for the reason that it would" {
  (text, to, misreading) = each(
    ("Fix x, a. So ax is even.", "n", refusals.Misreading.use_count),
    ("Choose 0 < k < 1. Double k.", "π", :meaning),
    ("Fix k. Let f be a function. So $f'k > 0$.", "s", :other_name),
    ("Let c, ... be reals.", "c_1", :new_name),
    ("% scoped: chosen y, z from k\nCase 1. Fix k. Use y. Case 2. Use z.", "j", :noted_links),
  )
  _ = rename(analyze(text), 0, to) catch refusal {
    expect refusal == :misread(misreading)
    return
  }

  panic("it was accepted")
}

test "whatever is half typed, each symbol is renamed or refused" (keys: Keys) {
  found = analyze("Fix y. " + any_words(keys.first_items(30)))
  for id, binding in found.scopes.bindings {
    if binding.role == :assumed { continue }
    after = rename(found, id, "w") catch _ { continue }
    expect after.binding(id).name == "w"
  }
}

test "so is the d before a half-typed formula, heading or list" (
  keys: Keys,
  kind: u8,
  is_spaced: Bool,
) {
  after = rename(analyze(any_fragment(keys, kind, is_spaced)), 0, "w") catch _ { return }
  expect after.binding(0).name == "w"
}
