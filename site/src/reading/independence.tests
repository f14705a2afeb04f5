// Which words make a promise, and which symbols are on its list.
import ../answers { chains, conflicts, messages }

const start = "Fix m, n. Choose M > n. Set K = 2m."

test "each way of calling a constant independent is checked" {
  phrase = each(
    "Set C = 2@. Note that C is independent of n.",
    "Set C = 2@, which does not depend on n.",
    "Set C = 2@. This constant doesn't depend on the choice of n.",
    "Choose C > @, independent of n.",
    "Choose a constant C independent of n such that C > @.",
    "There is a constant C, independent of n, with C > @.",
    "Set C = @ and D = 1. Then C and D are independent of n.",
    "Set C = @. So n² ≤ C, which is independent of n.",
    "Set C = @. So n² ≤ Cn with C independent of n.",
    "Set C = @. Now C depends on m but is independent of n.",
    "Set C = @. Then C depends only on m.",
  )
  expect conflicts("{start} {phrase.replace("@", "M")}") == ["C M n"]
  expect conflicts("{start} {phrase.replace("@", "K")}").is_empty()
}

test "a denial of independence isn't a claim of it" {
  phrase = each(
    "C is not independent of n",
    "C need not be independent of n",
    "C depends on n",
    "C is neither independent of m nor of n",
  )
  expect conflicts("{start} Set C = M. {phrase}.").is_empty()
}

test "every listed symbol is checked, and an absolute constant may use none" {
  expect conflicts("{start} Set C = M + K, independent of m and n.") == ["C K m", "C M n"]
  expect conflicts("{start} Set C = K + 1. So C is an absolute constant.") == ["C K m"]
  expect conflicts("{start} Choose an absolute constant C > M.") == ["C M n"]
}

test "a list is checked to its end, however it's worded" {
  promise = each(
    "does not depend on m or on n",
    "is independent of m and of n",
    "does not depend upon n",
    "depends on neither m nor n",
    "is independent of m, ..., n",
    "is independent of the index m and the integer n",
    "depends upon m but is independent of n",
  )
  expect conflicts("Fix n and m. Set C = n. Then C {promise}.") == ["C n"]
}

test "what follows a list isn't on it" {
  sequel =
    each("but not of n", "and of degree n", "and the integer n is even", "and on n we induct")
  expect conflicts("Fix n and m. Set C = n. Then C is independent of m {sequel}.") == []
}

test "a promise stops where the next clause begins" {
  both = "Fix n and m. Set C = m. Set D = n."
  expect chains("{both} Then C is independent of n and D is independent of n.") == ["D ← n."]
  expect chains("{both} Then C is independent of n and D is independent of m.") == []
  expect chains("{both} Then C depends only on m and D depends only on n.") == []
  expect chains(
    "Fix n and ε. Set C = ε. Since C is independent of n and ε was arbitrary, we are done."
  ) == []

  ending = each("Since C depends only on m, n is bounded.", "Then C is independent of m and n ≥ 1.")
  expect chains("Fix n and m. Set C = n. {ending}") == ["C ← n."]
}

test "only the next clause's subject is taken off a list" {
  promise = each(
    "Then C is independent of m, ..., n and D is small",
    "Then C is independent of k and the integers m and n, and D is small",
    "Then C is independent of n and the constants D and k are independent of n",
    "Then C is independent of n and D(k) is independent of n",
    "That C depends neither on m nor on n is clear",
  )
  expect conflicts("Fix m, n, k. Set D = 1. Set C = n + D. {promise}.") == ["C n"]
}

test "“but not on” is a promise, and the list before it isn't" {
  expect chains("Fix n and m. Set C = n. Then C depends on m but not on n.") == ["C ← n."]
  expect chains("Fix n and m. Choose C > n, depending on m but not on n.") == ["C ← n."]
  expect chains("Fix n, m and p. Set C = m + p. Then C depends on m but not on n.") == []
}

test "a “not on” that belongs to another verb promises nothing" {
  ending = each(
    "We induct on m, not on n",
    "Then C depends on m, by induction on m and not on n",
    "Then C depends on m and f is positive here but not on n",
    "Then C depends on m and f acts on m but not on n",
  )
  expect chains("Fix f, n and m. Set C = n. {ending}.") == []
}

test "a symbol that's only ruled out isn't built in" {
  expect chains("Fix n and m. Choose C > 1, depending on m but not on n.") == []
}

// How a promise begins, the word that it may repeat, and the word before its last symbol.
const wordings: List<(Text, Text, Text)> = [
  ("is independent of", "of", "and"),
  ("is independent of both", "of", "and also"),
  ("is independent both of", "of", "and"),
  ("does not depend either on", "on", "or"),
  ("is independent from", "from", "as well as"),
  ("does not depend on", "on", "or"),
  ("doesn't depend on either", "on", "or"),
  ("does not depend upon", "upon", ", nor"),
  ("depends on neither", "", "nor"),
  ("depends neither upon", "upon", "nor"),
  ("neither depends on", "on", "nor"),
  ("depends only on", "on", "and"),
  ("depends only upon", "upon", ", and"),
]

data Member { is_used: Bool, repeats_word: Bool, is_described: Bool }
type Symbols = List<Member> where 1 <= it.size <= 4

test "each symbol of any list is checked" (symbols: Symbols, pick: u8, is_in_definition: Bool) {
  (opening, repeated, last_link) = wordings[pick % wordings.size]
  var promise = "{opening}", formula = "1", expected = List<Text>()
  for i, symbol in symbols {
    letter = ["m", "a", "n", "k"][i]
    if i > 0 {
      promise += if i == symbols.size - 1 { " {last_link}" } else { "," }
    }

    if i > 0 and symbol.repeats_word { promise += " {repeated}" }
    promise += if symbol.is_described { " the choice of {letter}" } else { " {letter}" }
    if symbol.is_used { formula += " + {letter}" }
    if symbol.is_used and not opening.contains("only") { expected.push("C {letter}") }
  }

  link = if is_in_definition { ", which" } else { ". Then C" }
  expect conflicts("Fix m, a, n, k. Choose C > {formula}{link} {promise}.") == expected
}

const remarks: List<Text> = [
  "is bounded", "was arbitrary", "has a root", "does too", "cannot vanish", "depends on k",
]

// What a later clause may say before its promise.
const lead_ins: List<Text> = ["", "is positive and ", "is at most 1 and ", "exceeds k, but "]

// A clause about a value of its own, which is built from some of m, n and the next clause's value.
// It makes a promise about m, n or both, or else a remark.
type About = m | n | both

data Clause {
  uses: (Bool, Bool),
  uses_next: Bool,
  about: About?,
  wording: u8,
  lead_in: u8,
  link: u8,
}

type Clauses = List<Clause> where 2 <= it.size <= 3

test "each clause's promise is checked for its own value, against its own list" (all: Clauses) {
  values = ["C", "D", "E"]
  var definitions = "", sentence = "", expected = List<Text>(), sources = List<Text>()
  for i, clause in reverse all {
    var terms: List<Text> = ["1"]
    if clause.uses.0 { terms.push("m") }
    if clause.uses.1 { terms.push("n") }
    if clause.uses_next and i + 1 < all.size { terms.push(values[i + 1]) } else { sources.clear() }
    sources += terms
    definitions += " Set {values[i]} = {terms.join(" + ")}."

    var said = remarks[clause.wording % remarks.size]
    if clause.about is some(about) {
      (opening, _, last_link) = wordings[clause.wording % wordings.size]
      listed = ["m", "n"].filter(it => about == :both or it == about.name)
      follows_list = i > 0 and all[i - 1].about is not none
      lead_in = lead_ins[if follows_list { clause.lead_in % lead_ins.size } else { 0 }]
      said = "{lead_in}{opening} {listed.join(" {last_link} ")}"
      for letter in ["m", "n"] {
        is_ruled_out = listed.has(letter) != opening.contains("only")
        if is_ruled_out and sources.has(letter) { expected.push("{values[i]} {letter}") }
      }
    }

    link = if i == 0 { "Then" } else { [" and", ",", ", and"][clause.link % 3] }
    sentence = "{link} {values[i]} {said}{sentence}"
  }

  found = conflicts("Fix m, n, k.{definitions} {sentence}.")
  expect found.map(chain => chain[..2] + chain[chain.size - 1..]).sorted() == expected.sorted()
}

// Ways to say what C depends on, where @ is its formula.
const dependences: List<Text> = [
  "Set C = @. Then C depends",
  "Set C = @. Then C may depend",
  "Set C = @ and D = 1. Then C and D depend",
  "Set C = @, which depends",
  "Set C = @. This constant depends",
  "Set C = @. Then C is independent of q and depends",
  "Set C = @ and D = 1. Then D is independent of q and C depends",
  "Set C = @ and D = n. Then D depends on n and C depends",
  "Choose C > @, depending",
  "There is a C with C > @, and C depends",
]

// Each of these allows m and p.
const first_lists: List<Text> = [
  "m, p",
  "p and upon m",
  "the choice of m and p",
  "m, p and the dimension",
]

const denials: List<Text> = [" but not", ", but not", " and not", ", not"]

test "just the symbols after “not on” are ruled out, unless the first list has “only”" (
  used: u8,
  denied: u8,
  wording: (u8, u8, u8),
  has_only: Bool,
  is_upon: Bool,
) {
  letters = ["m", "n", "k", "j"]
  sources = [0, 1, 2, 3].filter(i => (used >> i) & 1 == 1).map(i => letters[i])
  listed = letters[1..2 + denied % 3]
  on = if is_upon { "upon" } else { "on" }
  text = "Fix m, n, k, j, p, q. "
    + dependences[wording.0 % dependences.size].replace("@", (["1"] + sources).join(" + "))
    + (if has_only { " only" } else { "" })
    + " {on} {first_lists[wording.1 % first_lists.size]}{denials[wording.2 % denials.size]}"
    + " {on} {listed.join([", ", " or ", " nor on ", ", and not on "][denied / 3 % 4])}."

  expect conflicts(text)
    == (sources.filter(it => has_only and it != "m") + sources.filter(it => listed.has(it))).map(
      it => "C {it}"
    )
}

test "“only” promises the same after its list, and nothing if it's denied" {
  expect chains("Fix m, n. Set C = n. Then C depends on m only.") == ["C ← n."]
  expect chains("Fix m, n. Set C = m + n. Then C does not only depend on n.") == []
}

test "wherever “only” stands, it rules out the rest unless it's denied" {
  wording = each(
    "only depend# on @",
    "depend# only on @",
    "depend# solely upon @",
    "depend# on only @",
    "depend# on @ only",
    "depend# upon @ alone",
    "depend# on @ only, and is positive",
  )
  said = wording.replace("@", each("m", "k and m", "the choice of m"))
  built = "Fix k, m, n. Set C = m + n. Then C"
  expect conflicts("{built} {said.replace("#", "s")}.") == ["C n"]
  for denial in ["does not", "doesn't", "cannot", "need not"] {
    expect conflicts("{built} {denial} {said.replace("#", "")}.") == []
  }
}

test "an “only” that's about something else promises nothing, and nor does a longer denial" {
  ending = each(
    "depends on m only through k",
    "depends on m only if k > 0",
    "cannot be independent of n",
    "can't be independent of n",
    "is not necessarily independent of n",
    "is no longer independent of n",
    "isn't an absolute constant",
  )
  expect conflicts("Fix k, m, n. Set C = m + n. Then C {ending}.") == []
}

test "“but not n” is read as “but not on n”" {
  expect chains("Fix n and m. Set C = n. Then C depends on m but not n.") == ["C ← n."]
}

test "the “on” after “but not” changes no warning, wherever the promise stands" {
  for dependence in dependences {
    for first in first_lists {
      for (formula, denied) in [("m + n", "n"), ("k", "the choice of n or k"), ("m", "k, n")] {
        text = "Fix m, n, k, p, q. {dependence.replace("@", formula)} on {first} but not"
        expect (text, messages("{text} {denied}.")) == (text, messages("{text} on {denied}."))
      }
    }
  }
}

test "a “but not” before any other word promises nothing" {
  ending = each("only n", "just n", "uniformly in n", "only on n", "for n > 1")
  expect chains("Fix n and m. Set C = n. Then C depends on m but not {ending}.") == []
  expect chains("Fix n and m. Set C = n. Then C divides m but not n.") == []
}
