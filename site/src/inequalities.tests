// A chain of inequalities introduces the symbols that stand alone in it.
import ./answers { messages, renamed, strays }
import ./rules/analysis { analyze }

const built = "δ is called independent of n, but it was built from n: δ ← n."

test "what a chain introduces depends on its bounds" {
  phrase = each(
    "Choose 0 < δ < 1/n",
    `Pick a real number $\frac{1}{n} \ge \delta > 0$`,
    "Choose 0 < δ < 1 such that δ < 1/n",
    "Let ε > 0 and 0 < δ < n",
    "There is 0 < δ < 1/n",
    "So 1 > δ for some 0 < δ < 1/n",
    "So 1 > δ, where 0 < δ < 1/n",
  )
  expect messages("Fix n. {phrase}. Then δ is independent of n.") == [built]
}

expect messages("Fix n. Choose 0 < δ < 1/n, independent of n.") == [built]

test "a chain introduces nothing that's in force, even from its own sentence" {
  text = each(
    "Let a < b be real numbers. Choose a < c < b.",
    "Fix n and choose n < k < 2n.",
    "Let ε > 0 and ε < δ < 1.",
    "For each n, choose n < k < 2n.",
    "Define f(x) = 1, 0 < x < 1. Fix x.",
    "Fix n. Set a_i = 2i, where 1 ≤ i ≤ n. Fix i.",
    "Fix n. Let x_1 < x_2 < ... < x_n be reals. So x_3 > 0.",
    "Fix n. Choose 0 < δ < 1 and N > n. Then δ is independent of n.",
  )
  expect messages(text) == []
}

test "a chain's last symbol is only a use" {
  expect messages("Choose 0 < δ < ε.") == ["ε is never introduced. Try “Let ε be …”."]
}

const no_bound = "N is never introduced. Try “Let N be …”."

test "a bound before “be” isn't introduced" {
  expect messages("Fix n. Case 1: n > 0. Choose k > n. Case 2: n < 0. Let p > k be a prime.")
    == ["k was introduced in Case 1, which ended on line 1."]
  expect messages("Let m ≥ N be given.") == [no_bound]
  expect messages("Let m, n ≥ N be integers.") == [no_bound]
  expect messages("Let 0 < a < b < c be real numbers. Then a < c.") == []
}

test "a list only explains the plural that it shares" {
  expect messages("Let f be a function and a < b be reals. Then f(a) < f(b).") == []
  expect messages("Let a < b be reals and m be an integer. Then a < b.") == []
  expect messages("Let f be a function and m, n ≥ N be integers.").has(no_bound)
}

test "a chain with nothing new is read as any other phrase" {
  expect messages("Fix a, b. Choose a < b < 1.")
    == ["This new a hides the a of line 1, which is still in force."]
  expect messages("Suppose 0 < δ < 1.") == ["δ is never introduced. Try “Let δ be …”."]
}

test "an accented letter is new beside the plain one" {
  expect messages(
    `Fix $\delta$, $n$. Choose $\delta < \tilde\delta < n$. So $\tilde\delta$ is independent of $n$.`
  ) == [built.replace("δ", "δ\u{303}")]
}

// Each side of a chain has its own letter, which may have been fixed before.
type Shape = number | alone | doubled
data Side { shape: Shape, is_fixed: Bool, sign: u8 }
type Sides = List<Side> where 2 <= it.size <= 5

const letters: List<Text> = ["p", "q", "r", "s", "t"]
const signs: List<Text> = ["<", "≤", ">", `\ge`]
const verbs: List<Text> = ["Let", "Choose", "Fix", "Take", "Pick integers"]

// The side at position `i`, with the sign before it.
fn written(side: Side, i: Int) -> Text {
  sign = if i == 0 { "" } else { " {signs[side.sign % signs.size]} " }
  match side.shape {
    :number => "{sign}1"
    :alone => "{sign}{letters[i]}"
    :doubled => "{sign}2{letters[i]}"
  }
}

// What may stand before a chain, in one list with it.
const companions: List<Text> = ["m, ", "m and ", "m > 0 and ", "m ∈ ℕ, "]

// What may follow a chain, and whether it's "be" and a plural.
const endings: List<(Text, Bool)> = [
  ("", false),
  (" be given", false),
  (" be a prime", false),
  (" be continuous", false),
  (" be a Stokes constant", false),
  (" be one of the primes", false),
  (" be the least prime dividing both terms", false),
  (" be large, making errors small", false),
  (" be fixed then count primes", false),
  (" be reals", true),
  (" be real numbers", true),
  (" be any two non-negative rationals", true),
  (" be distinct, positive integers", true),
  (" be all the roots of unity", true),
  (" be radii", true),
]

test "any chain agrees with a plain model" (sides: Sides, verb: u8, ending: u8, companion: u8?) {
  (tail, is_plural) = endings[ending % endings.size]
  list = if companion is some(pick) { companions[pick % companions.size] } else { "" }
  takes_last = is_plural and list.is_empty()
  var before = "", chain = "", bounds = List<Text>(), expected = List<Text>()
  for i, side in sides {
    letter = letters[i]
    if side.is_fixed { before += "Fix {letter}. " }
    chain += written(side, i)
    if side.is_fixed and side.shape != :number { bounds.push(letter) }
    if side.shape == :alone and not side.is_fixed and (takes_last or i < sides.size - 1) {
      expected.push(letter)
    }
  }

  // With nothing new, the phrase introduces the symbol that it begins with.
  if expected.is_empty() and sides[0].shape == :alone { expected.push(bounds.remove(0)) }

  found = analyze("{before}{verbs[verb % verbs.size]} {list}${chain}${tail}.")
  first = sides.count(side => side.is_fixed) + (if list.is_empty() { 0 } else { 1 })
  expect found.scopes.bindings[first..].map(it => it.name) == expected
  for id in first..found.scopes.bindings.size {
    expect found.origins_of(id).map(it => found.binding(it).name) == bounds
  }
}

test "a chain after a quantifier or under a sum makes dummies" {
  pairs = "Fix n. Then i + j ≤ 2n for all 1 ≤ i < j ≤ n."
  expect messages(pairs) == []
  expect messages("{pairs} Then i > 0.")
    == ["i is only a dummy on line 1, and means nothing outside its own phrase."]
  expect messages("Fix N. For m > n ≥ N, we have m − n > 0.") == []
  expect messages(`Fix $n$. Then $\sum_{1 \le i < j \le n} ij > 0$.`) == []
  expect messages("Then i > 0 for all 1 ≤ i ≤ n.") == ["n is never introduced. Try “Let n be …”."]
}

// Which symbol a phrase makes a dummy even where the rule for chains wouldn't: the one that it
// starts with, or its first wherever that stands, unless that's a bound.
type Habit = leading | first | neither

// @ is the chain, and # the formula that it governs.
const quantifiers: List<(Text, Habit)> = [
  ("For all $@$, we have $# > 0$.", :leading),
  ("Then $# > 0$ for each $@$.", :leading),
  ("Then $# > 0$ for any integers $@$.", :leading),
  (`So $\forall @ : # > 0$.`, :leading),
  ("For $@$, we have $# > 0$.", :neither),
  ("Then $# > 0$ whenever $@$.", :neither),
  (`So $\sum_{@} (#) > 0$.`, :first),
  (`So $\max_{@} (#) > 0$.`, :first),
]

test "any quantified chain agrees with a plain model" (sides: Sides, pick: u8) {
  (phrase, habit) = quantifiers[pick % quantifiers.size]
  var before = "", chain = "", body = "1", dummies = List<Text>(), unknown = List<Text>()
  for i, side in sides {
    letter = letters[i]
    if side.is_fixed { before += "Fix {letter}. " }
    chain += written(side, i)
    if side.shape == :number { continue }

    body += " + {letter}"
    is_new = side.shape == :alone and not side.is_fixed and i < sides.size - 1
    is_usual = match habit {
      :leading => i == 0 and side.shape == :alone
      :first => sides[..i].all(it => it.shape == :number)
      :neither => false
    }

    // A symbol that's in force is a bound if the chain has a new one to bind.
    is_bound = side.is_fixed
      and i < sides.size - 1
      and sides[i + 1..sides.size - 1].any(it => it.shape == :alone and not it.is_fixed)
    if is_new or (is_usual and not is_bound) {
      dummies.push(letter)
    } else if not side.is_fixed {
      unknown.push(letter)
    }
  }

  text = before + phrase.replace("@", chain).replace("#", body)
  found = analyze("{text} Stop.")
  made = found.scopes.bindings[sides.count(side => side.is_fixed)..]
  expect made.map(it => it.name).sorted() == dummies
  expect made.all(it => it.role == :bound and it.scope.end <= text.size)
  expect Set.of(strays(found.text).words().list()).keys().join(" ") == unknown.join(" ")
}

test "a range may have several chains" {
  text = each(
    "For all 1 ≤ i ≤ n and 1 ≤ j ≤ n, we have i + j > 0.",
    "For all 1 ≤ i ≤ n, 1 ≤ j ≤ n, we have i + j > 0.",
    "For all 1 ≤ i ≤ n and j > i, we have i + j > 0.",
    "For all x, y ∈ ℝ and 0 < t < 1, we have t + x > y.",
    "Then i + j > 0 for all 1 ≤ i ≤ n, 1 ≤ j ≤ n.",
    "Then i + j > 0 for integers 1 ≤ i < j ≤ n.",
    `So $\sum_{1 \le i \le n, 1 \le j \le n} ij > 0$.`,
    `So $\sum_{\substack{1 \le i \le n \\ 1 \le j \le n}} ij > 0$.`,
  )
  expect messages("Fix n. {text}") == []
}

test "a chain's dummy may have a namesake further on" {
  text = each(
    `So $\sum_{1 \le i < j \le n} ij + \sum_{j=1}^n j > 0$.`,
    `For all $1 \le i \le n$, we have $i \le \max_i i$.`,
    "For all 1 ≤ i ≤ n we have i > 0, and for all i > n we have i > 1.",
  )
  expect messages("Fix n. {text}") == []
}

const after_k = "Fix n. Case 1. Choose k. Case 2."

test "a chain's dummy may take the name of a symbol that has ended" {
  phrase =
    each("For all 1 ≤ k ≤ n, k > 0.", "So k > 0 for 1 ≤ k ≤ n.", `So $\sum_{0 < j < k < n} k > 0$.`)
  expect messages("{after_k} {phrase}") == []
}

test "no quantifier covers up a use of a symbol that has ended" {
  phrase = each(
    "So i > 0 for all 1 ≤ i ≤ k.",
    "Let x_i for 1 ≤ i ≤ k be reals.",
    "For all 1 ≤ i ≤ n, 0 < k < i.",
    "For all 1 ≤ i ≤ n, we have i > 0 and k > 0.",
    "For all i, i > 0 and 0 < k < 1.",
    "So i > 0 for 1 ≤ i ≤ n and k > 0.",
    "For k > n, stop.",
    "For example 0 < k < n.",
    "At each step 0 < k < n.",
    `So $\sum_{1 \le i \le n} i < k < n$.`,
  )
  expect messages("{after_k} {phrase}") == ["k was introduced in Case 1, which ended on line 1."]
}

const ended_case = "Fix n. Case 1: n > 0. Choose k > n. This ends the case."
const ended_k = "k was introduced in Case 1, which ended on line 1."

test "a chain doesn't bring back the ended symbol that it begins with" {
  expect messages("{ended_case} Then m > 0 for k ≤ m ≤ n.") == [ended_k]
  expect messages("{ended_case} Choose k < m < n.") == [ended_k]
  expect messages("{ended_case} Let k < m < p be integers.") == []
  expect messages("{ended_case} Then m > 0 for all k ≤ m ≤ n.") == []
}

// @ is a chain. Each phrase says whether it would make an ended first symbol afresh.
const leads: List<(Text, Bool)> = [
  ("Choose @.", false),
  ("Let x > 0 and @.", false),
  ("Take integers @.", false),
  ("Let @ be given.", false),
  ("There are @.", false),
  ("Stop for some @.", false),
  ("Stop, where @.", false),
  ("Stop for @.", false),
  ("For integers @, we stop.", false),
  ("Stop for 1 ≤ i ≤ n and @.", false),
  ("Let @ be integers.", true),
  ("Let x and @ be reals.", true),
  ("Stop for all @.", true),
  (`So $\sum_{@} 1 > 0$.`, true),
]

// What became of k, and whether it ended with a case.
const histories: List<(Text, Bool)> = [
  ("Case 1. Choose k. Case 2.", true),
  ("Case 1. Case A. Fix k. This ends Case 1.", true),
  ("Suppose not. Set k = 1. This is absurd.", true),
  ("", false),
  ("Stop for all k.", false),
  ("Theorem. There is a k. Proof.", false),
  ("Lemma. Proof. Case 1. Choose k. ∎", false),
  ("Lemma. Proof. Case 1. Choose k. ∎ Theorem. Proof.", false),
]

test "just a first symbol whose case has ended is a use, and only where the words allow" {
  for (lead, declares) in leads {
    for (history, has_ended) in histories {
      for chain in ["k < m < n", "k ≥ m > j ≥ n", "0 < k < n", "0 < k < m < n", "m < k < n"] {
        text = "Fix n. {history} {lead.replace("@", chain)}"
        is_use = has_ended and not declares and chain.starts_with("k")
        expect (text, strays(text)) == (text, if is_use { "k" } else { "" })
      }
    }
  }
}

test "a second case can still choose what the first did" {
  phrase = each("Choose k > n.", "Choose k > n > 0.", "Choose k_1 < k_2 < ... < k_n.")
  expect messages("Fix n. Case 1. {phrase} Case 2. {phrase}") == []
}

test "a lower bound that's in force stays itself" {
  text =
    `Fix $a$, $b$ and $f$. Set $M = \max_{a \le x \le b} f(x)$. Then $M$ is independent of $a$.`
  expect messages(text) == ["M is called independent of a, but it was built from a: M ← a."]
  expect renamed(text, "a", "c")
    == `Fix $c$, $b$ and $f$. Set $M = \max_{c \le x \le b} f(x)$. Then $M$ is independent of $c$.`
  expect messages("Fix n. Then i > 0 for all n < i ≤ 2n.") == []
  expect messages("Fix n and k. Then k > 0 for all k ≤ n.")
    == ["This new k hides the k of line 1, which is still in force."]
}

// Ways to have i in force around the formula at @, even from its own sentence.
const surroundings: List<Text> = [
  "Fix i. So $@ > 0$.",
  "Fix i and set $M = @$.",
  "Suppose i ∈ ℕ and $@ > 0$.",
  "Define $F(i) = @$.",
  "So $@ > 0$, where i = 1.",
  "For all i, we have $@ > 0$.",
  "For i ≥ 1, we have $@ > 0$.",
  "For all 1 ≤ i ≤ n, we have $@ > 0$.",
  "So $@ > 0$ for all i.",
  "So $@ > 0$ for all 1 ≤ i ≤ n.",
  `So $\sum_{i = 1}^n @ > 0$.`,
  `So $\sum_{0 < h < i < n} @ > 0$.`,
]

test "a bound is the same symbol as the one around it, wherever that comes from" {
  for surrounding in surroundings {
    for formula in [`\sum_{i < j \le n} ij`, `\max_{-i \le j \le i} j`, `\prod_{0 < i < j < n} j`] {
      text = "Fix n. {surrounding.replace("@", formula)}"
      meanings = analyze(text).uses.filter(use => use.mention.name == "i").map(use => use.meaning)
      expect (text, Set.of(meanings).size, messages(text).size) == (text, 1, 0)
    }
  }
}

test "a quantifier further on doesn't put a chain's symbols in force" {
  text = each(
    "For all i < j ≤ n, we have k > 0 for all i ≤ k ≤ j.",
    "Fix i. For all i < j ≤ n, we have k > 0 for all j < k ≤ n.",
    "So i + j > k for all i < j ≤ n for all i < k ≤ n.",
  )
  expect messages("Fix n. {text}") == []
}

test "a side of a chain may be a list" {
  expect messages("Fix n. Then i + j > 0 for all 1 ≤ i, j ≤ n.") == []
  expect messages("Let 0 < x, y < 1. Then x + y < 2.") == []
  expect messages("{ended_case} For all 1 ≤ i, k > i.")
    == ["i is never introduced. Try “Let i be …”.", ended_k]
}

// @ is a chain, and # a formula in its symbols.
const chain_phrases: List<Text> = [
  "Let @. Then # > 0.",
  "Choose @, independent of n.",
  "Take z > 0 and @ with # > 0.",
  "There are @ independent of n.",
  "So # > 0 for some @.",
  "So # > 0, where @.",
  "So # > 0 for all @.",
  "So # > 0, for all @.",
  "So # > 0 for @.",
  "So # > 0 whenever @.",
  "For all @, we have # > 0.",
  "For all @, # > 0.",
  "Now, for all @, # < 0.",
  `For all $@$ \[ # < 0 \]`,
  `So $\sum_{@} (#) > 0$.`,
  `So $\sum_{\substack{@ \\ # < 0}} 1 > 0$.`,
]

// What a text makes of one letter: each symbol of that name, and each warning that begins with it.
fn reading_of(letter: Str, text: Str) -> List<Text> {
  found = analyze(text)
  var said = messages(text).filter(it => it.starts_with(letter) or it.contains("new {letter}"))
  for id, symbol in found.scopes.bindings {
    if symbol.name != letter { continue }
    origins = found.origins_of(id).map(it => found.binding(it).name)
    said.push("{symbol.role.name} from {origins.filter(it => it is "a" | "n").join(" ")}")
  }

  said
}

type Past = unseen | fixed | ended
type Members = List<Past> where 2 <= it.size <= 3

test "each symbol on a list is read as if it stood there alone" (
  members: Members,
  phrase: u8,
  shape: u8,
  points_down: Bool,
) {
  var before = "Fix a, n."
  for i, past in members {
    if past == :fixed { before += " Fix {letters[i]}." }
    if past == :ended { before += " Case 1. Fix {letters[i]}. This ends the case." }
  }

  // Each shape has an x of its own, so that the phrase never falls back on the symbol it begins
  // with.
  rising = ["0 < @ ≤ x < n", "a ≤ @ < x < 2n", "0 < x < @ < n", "a < x, y ≤ @ ≤ n"][shape % 4]
  chain = if points_down { rising.replace("<", ">").replace("≤", "≥") } else { rising }
  text = "{before} {chain_phrases[phrase % chain_phrases.size].replace("@", chain)}"
  listed = letters[..members.size]
  others = if chain.contains("y") { "x + y" } else { "x" }
  together = text.replace("@", listed.join(", ")).replace("#", "{others} + {listed.join(" + ")}")
  for letter in listed {
    alone = text.replace("@", letter).replace("#", "{others} + {letter}")
    expect (together, reading_of(letter, together)) == (together, reading_of(letter, alone))
  }
}

test "a list may have dots, indexes or a last “and”, and its symbols aren't built from each other" {
  text = each(
    "Let 0 < x_1, ..., x_n < 1. So x_2 > 0.",
    "Let 0 < x, y and z < 1. So x + y + z > 0.",
    "So i + j > 0 for all 1 ≤ i, j ≤ n and 0 < s, t < 1.",
    "Choose 0 < n, δ < 1. Then δ is independent of n.",
    "Theorem. There are 0 < c, C < 1 independent of n. Proof. Set c = 1 and C = 1.",
  )
  expect messages("Fix n. {text}") == []
}

test "a comma that parts two formulas makes no list" {
  phrase = each(
    "For all 1 ≤ i ≤ n, k ≤ 2i.",
    "Moreover, for all 1 ≤ i, j ≤ n, k ≤ i + j, so stop.",
    "For all 1 ≤ i < k, i < n, stop.",
    "Stop for all 1 ≤ i ≤ n, k > 2i.",
    "Choose p > k, q > k.",
    "Let 0 < x, y < k be integers.",
  )
  expect messages("{ended_case} {phrase}").filter(it => it.starts_with("k")) == [ended_k]
  expect messages("Fix m, n. Choose C > m, D > n. Then C is independent of n.") == []
  expect messages("Fix ε, n. Choose 0 < δ < ε, δ < 1/n. Then δ is independent of n.") == [built]
}

test "a range may go on from a chain to a set" {
  expect messages("Fix n and A. Then i + x > 0 for all 1 ≤ i ≤ n and x ∈ A.") == []
}

// Each range that goes on from a chain, and the sum of its dummies.
const mixed_ranges: List<(Text, Text)> = [
  ("1 ≤ i ≤ n and k ∈ A", "i + k"),
  ("1 ≤ i, j ≤ n and k, x ∈ A", "i + j + k + x"),
  ("n ≥ i > 0 and x ∈ A and k ∈ A", "i + x + k"),
  ("1 ≤ i ≤ n and 0 < t < 1 and k ∈ A", "i + t + k"),
  ("1 ≤ i ≤ n and k ∈ A and 0 < t < 1", "i + k + t"),
  ("i ≥ 1 and k ∈ A", "i + k"),
]

test "the k of “and k ∈ A” is a dummy, and covers an ended k just where “k ∈ A” alone would" {
  for phrase in [
    "So # > 0 for all @.",
    "For every @, we have # > 0.",
    "So # > 0 for @.",
    "So # > 0 whenever @.",
    `So $\sum_{@} (#) > 0$.`,
  ] {
    for (range, sum) in mixed_ranges {
      written = if phrase.contains("sum") { range.replace("and", `\text{ and }`) } else { range }
      text = phrase.replace("@", written).replace("#", sum)
      alone = phrase.replace("@", "k ∈ A").replace("#", "k")
      for before in ["Fix n, A.", "Fix A. {ended_case}"] {
        expect (text, messages("{before} {text} Use k."))
          == (text, messages("{before} {alone} Use k."))
        expect (text, messages("{before} {text}")) == (text, messages("{before} {alone}"))
      }
    }
  }
}

test "a set in the statement is no part of the range" {
  phrase = each(
    "For all 1 ≤ i ≤ n, i > 0 and k ∈ A.",
    "For all 1 ≤ i ≤ n we have i > 0 and k ∈ A.",
    `For all $1 \le i \le n$ $$i > 0$$ and $k \in A$.`,
    "So i > 0 for all 1 ≤ i ≤ n, and k ∈ A.",
    "So i > 0 for all 1 ≤ i ≤ n and k(i) ∈ A.",
  )
  expect messages("Fix A. {ended_case} {phrase}") == [ended_k]
}

test "a statement with a remark or an index is no list" {
  phrase = each(
    "For all 1 ≤ i ≤ n, k ≤ 2i by Lemma 2.",
    "For 1 ≤ i ≤ n, k ≤ 2i, which is absurd.",
    "For all m ≥ k, x_m ≥ 1 and x_m is even.",
  )
  expect messages("Let x be a sequence. {ended_case} {phrase}") == [ended_k]
  expect messages("Fix n. Let 1 ≤ i_1, ..., i_n ≤ n. So i_2 > 0.") == []
}

test "a list doesn't bring back an ended symbol where its chain begins with a new one" {
  expect messages("{ended_case} Choose p > k, q > n.") == [ended_k]
  expect messages("{ended_case} Let 0 < k, m < 1.") == []
  expect messages("{ended_case} Let p > k, q > n be integers.") == []
}

test "just the ended symbols on such a list are uses, wherever a chain introduces symbols" {
  for (lead, _) in leads {
    for (history, has_ended) in histories {
      for (chain, begins_new) in [
        ("p > k, q > n", true),
        ("p > q, k > n", true),
        ("p < m < j, k, q ≤ n", true),
        ("0 < p < k, q < n", false),
        ("a < k, q < n", false),
      ] {
        // After just one word, a quantifier would stand in front, and the comma would end its
        // range.
        text = "Fix a, n. {history} {lead.replace("Stop", "We stop").replace("@", chain)}"
        is_plural = lead.ends_with("be integers.") or lead.ends_with("be reals.")
        is_use = has_ended and begins_new and not is_plural
        expect (text, strays(text)) == (text, if is_use { "k" } else { "" })
      }
    }
  }
}

test "a chain whose whole list has ended still introduces its first symbol" {
  ended = each("k, q", "p, k, q")
  expect messages("Fix n. Case 1. Fix {ended}. Case 2. Choose p > k, q > n. So p > 0.")
    == [ended_k, "q was introduced in Case 1, which ended on line 1."]
}
