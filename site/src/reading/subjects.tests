// Which values a promise is about.
import ../answers { chains, conflicts, warned_places }

test "a promise is checked for the value that it describes, and not for the nearest symbol" {
  phrase = each(
    "There is a constant C > n independent of n",
    "Then 1 < C, where C = 2n, which is independent of n",
    "Set C = n and D = 1. So 1 < C + D with C, D independent of n",
    "Set C = n and D = 1. Then C is larger than D and is independent of n",
  )
  expect chains("Fix n. {phrase}.") == ["C ← n."]
}

const asides: List<Text> = ["", ",", ", which is"]

// Ways to speak of C, which is built from B, up to where a promise can follow. Each says whether
// it speaks of D too, and has the words that may lead on to the promise.
const introductions: List<(Text, Bool, List<Text>)> = [
  ("Choose C > B", false, asides),
  ("There is a constant C > B", false, asides),
  ("There exists 0 < C < 1/B", false, asides),
  ("For every ε there is a C ≥ B + ε", false, asides),
  ("It holds for some C > 2B", false, asides),
  ("Use C, where C = 2B", false, asides),
  ("There are constants C, D > B", true, ["", ",", ", which are"]),
  ("Set C = B and D = B. It holds with C and D", true, ["", ", which are"]),
  ("Set C = B and D = B. Use the constants C and D", true, [",", ", which are"]),
  ("Set C = B and D = B. For the constants D, C", false, [" is"]),
  ("Set C = B. Then C is at least B", false, [" and", " and is", ", but is"]),
  ("Set C = B. Since B is small, C exceeds B and is below 2B", false, [" and is"]),
]

test "just the values that a promise describes are checked, however they come in" {
  for (lead, has_both, links) in introductions {
    for link in links {
      text = "Fix n. Set B = n. {lead}{link} independent of n."
      blamed = conflicts(text).map(chain => "{chain[..1]}").join(" ")
      expect (text, blamed) == (text, if has_both { "C D" } else { "C" })
    }
  }
}

test "a new clause keeps its subject past a formula" {
  both = "C is independent of n and D is above m and is independent of n"
  expect conflicts("Fix m, n. Set D = n. Set C = m. Then {both}.") == ["D n"]
}

test "a new clause has its own subject, even after a command" {
  expect conflicts("Fix n. Set D = n. Choose C > 0 independent of n, and D was independent of n.")
    == ["D n"]
  expect conflicts(
    "Fix m, n. Choose C such that C is independent of m and n is below C. So C is independent of n."
  ) == ["C n"]
}

test "a promise after a list of dependences is about the value, and not the list" {
  promise = each("but not on n", "but is independent of n", ", and does not depend on n")
  expect chains("Fix m, n. Set k = n and C = n. Then C depends on m and k {promise}.") == ["C ← n."]
}

test "“absolute constants” is a promise about each of them" {
  expect chains("Fix n. Choose absolute constants c, C > n.") == ["c ← n.", "C ← n."]
}

test "just the constants that are called absolute are checked, wherever they stand on the list" {
  (said, absolute) = each(
    ("are absolute constants A, B, C > 0", "A B C"),
    ("exist universal constants A and B with A < B, and there is a C", "A B"),
    ("are absolute constants A, B and C such that A < B", "A B C"),
    ("is an absolute constant A, B being any number, and there is a C", "A"),
    ("are absolute constants A and B, and C is any number", "A B"),
  )
  built = each("A", "B", "C")
  text = "Theorem. There {said}.\nProof. Fix n. Set {built} = n. ∎"
  expect warned_places(text).has("2 {built}: {built} ← n.") == absolute.contains(built)
}

test "a promise after a list that one plural introduces is about each symbol on it" {
  expect warned_places(
    "Theorem. Let n ≥ 1. There exist constants c > 0 and C > 0 independent of n.\nProof. Set c = 1/n. Set C = 2. ∎"
  ) == ["2 c: c ← n."]
  expect warned_places("Fix n. There exist k > n and a constant C > 0 independent of n.") == []
}

// Each @ is a list.
const plural_phrases: List<Text> = [
  "There exist constants @ independent of n",
  "There are positive real numbers @, which do not depend on n",
  "There are exponents @, all independent of n",
  "There exist an integer k > n and constants @ independent of n",
  "There exist integers k > n and constants @ depending only on m",
  "For every x there are constants @ that are independent of n",
  "There are absolute constants @",
  "Choose constants @ independent of n",
  "Let k > n be an integer, and let @ be constants independent of n",
]

// How a symbol @ may stand on such a list, with the # that it may be built from.
const entries: List<Text> = ["@ > #", "0 < @ < #", "@ ∈ (#, ∞)", "@ ≥ 2# + 1", "@ > # large"]

type Entries = List<(u8, Bool)> where 2 <= it.size <= 3

test "each symbol of a plural's list is checked, whatever bound it has" (
  all: Entries,
  pick: u8,
  has_comma: Bool,
) {
  var list = "", expected = List<Text>()
  for i, (entry, is_built) in all {
    letter = ["c", "C", "K"][i]
    if i > 0 {
      list += if i + 1 < all.size { ", " } else if has_comma { ", and " } else { " and " }
    }

    list += entries[entry % entries.size]
      .replace("@", letter)
      .replace("#", if is_built { "n" } else { "1" })
    if is_built { expected.push("{letter} ← n.") }
  }

  text = "Fix n. Set m = 1. {plural_phrases[pick % plural_phrases.size].replace("@", list)}."
  expect (text, chains(text)) == (text, expected)
}

test "a plural may list symbols that are in force, and each is warned of once" {
  phrase = each(
    "Set c = n and C = 1. Then the constants c > 0 and C > 0 are",
    "Set c = n and C = 1. It holds with constants c > 0 and C > 0",
    "Set c = n and C = 1. It holds for the constants c > 0 and C > 0, which are",
    "Set c = n and C = 1. Then the bounds c > 0 and C > 0 are",
    "Choose constants c_1, ..., c_3 > n and C > 0",
  )
  expect warned_places("Fix n. {phrase} independent of n.") == ["1 independent of n: c ← n."]
}

test "“but not on” is about each symbol that a plural lists" {
  expect chains(
    "Fix m and n. Set c = n and C = m. Then the constants c > 0 and C > 0 depend on m but not on n."
  ) == ["c ← n."]
}

test "a symbol that no plural lists with the last isn't checked" {
  phrase = each(
    "There exist k > n and C > 0",
    "There exists k > n and C > 0",
    "There exist integers k > n and a constant C > 0",
    "There exist integers j and k > n, and C > 0",
    "There exist integers k > n such that k is odd and C > 0",
    "Choose integers k > n and a constant C > 0",
    "Let k > n and C > 0 be a constant",
    "Let k > n and c, C be constants",
    "Set k = n. This gives k > 0 and C > 0",
    "Set k = n. For integers k > 0, C and D are",
    "There are integers k > n, and C > 0 is",
  )
  expect warned_places("Fix n. Set D = 1. {phrase} independent of n.")
    .all(it => not it.contains("←"))
}
