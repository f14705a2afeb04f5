// A promise is held against all that its value was built from.
import ../answers { chains, conflicts, messages }
import ./analysis { analyze }

test "it's the n in force that counts, and not its spelling" {
  expect conflicts("Fix n. Set C = n. Case 1. Fix n. Now C is independent of n.").is_empty()
}

// Each number says, bit by bit, which of the earlier values a new one is defined from.
test "the warning agrees with a plain model, on any web of definitions" (masks: List<u8>) {
  var text = "Fix n. Set x_0 = n.", uses_n: List<Bool> = [true]
  for mask in masks.first_items(8) {
    var formula = "1", is_tainted = false
    for earlier, is_from_n in uses_n {
      if (mask >> earlier) & 1 == 0 { continue }
      formula += " + x_{earlier}"
      is_tainted = is_tainted or is_from_n
    }

    text += " Set x_{uses_n.size} = {formula}."
    uses_n.push(is_tainted)
  }

  last = uses_n.size - 1
  expect conflicts("{text} So x_{last} is independent of n.").size
    == if uses_n[last] { 1 } else { 0 }
}

type Verb = fix | choose | set
data Definition { verb: Verb, mask: u8, is_listed: Bool }
type Web = List<Definition> where it.size <= 6

test "“only on” and “absolute” agree with a plain model, on any web" (web: Web, mask: u8) {
  // Bit i of `reach[j]` says that xⱼ is xᵢ, or was built from it. A listed symbol passes nothing
  // on.
  var text = "", reach = List<u8>(), listed = List<Text>()
  for i, definition in web + [Definition { verb: :set, mask, is_listed: false }] {
    var formula = "1", own = u8(1) << i
    for earlier in 0..i {
      if (definition.mask >> earlier) & 1 == 0 { continue }
      formula += " + x_{earlier}"
      own |= reach[earlier]
    }

    text += match definition.verb {
      :fix => "Let x_{i} > {formula}. "
      :choose => "Choose x_{i} > {formula}. "
      :set => "Set x_{i} = {formula}. "
    }

    reach.push(if definition.is_listed { 0 } else { own })
    if definition.is_listed { listed.push("x_{i}") }
  }

  promise = if listed.is_empty() {
    "is an absolute constant"
  } else {
    "depends only on {listed.join(", ")}"
  }

  unlisted = reach[web.size]
  found = find_conflicts(analyze("{text}Then x_{web.size} {promise}."))
  expect found.map(it => (it.chain[0], it.chain[it.chain.size - 1])).sorted()
    == List
      .filled_by(web.size, i => (web.size, i))
      .filter(((_, i)) => web[i].verb == :fix and (unlisted >> i) & 1 == 1)
  expect found.all(conflict => conflict.chain[1..].all(i => not web[i].is_listed))
}

test "“depends only on m” lets n in only by way of m" {
  web = "Fix n. Set m = n mod 2. Set D = n + 1. Set B = 2D."
  expect chains("{web} Set C = B + m. Then C depends only on m.") == ["C ← B ← D ← n."]
  expect chains("{web} Set C = m + 1. Then C depends only on m.") == []
  expect chains("Fix n. Let d ≤ n be the degree. Set C = n^d. Then C depends only on d.")
    == ["C ← n."]
}

test "a supremum of f over X has to list both" {
  text =
    `Fix $X$. Let $f$ be a function on $X$. Set $C = \sup_{x \in X} f(x)$. So $C$ depends only on`
  expect chains("{text} $f$.") == ["C ← X."]
  expect chains("{text} $f$ and $X$.") == []
}

test "a value that's freely chosen is no absolute constant" {
  ending = "Set C = n. Then C is an absolute constant."
  for opening in [
    "Let n be an integer such that n > 5.",
    "Fix n such that n > 5.",
    "Pick n arbitrarily.",
  ] {
    expect chains("{opening} {ending}") == ["C ← n."]
  }

  for opening in ["Choose n large.", "Let n be the least integer such that n > 5."] {
    expect chains("{opening} {ending}") == []
  }

  expect chains(
    "Fix ε. Let N be an integer such that 1/N < ε. Set C = N. Then C depends only on ε."
  ) == []
}

test "independence may be from a quantified symbol" {
  expect messages("There is a C, independent of n, such that for all n, 1/n < C.").is_empty()
  expect messages("For each n, set C = 2n. So C is independent of n.")
    .has("C is called independent of n, but it was built from n: C ← n.")
}
