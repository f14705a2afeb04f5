import ../answers { strays }
import ../rules/analysis { analyze }

// Each symbol's role and name, and the symbols that its own definition mentions.
fn symbols(text: Str) -> Text {
  found = analyze(text)
  var described = List<Text>()
  for id, binding in found.scopes.bindings {
    if binding.role is :assumed | :bound { continue }
    names = Set.of(found.graph.ingredients[id].map(it => found.binding(it).name)).keys().sorted()
    described.push("{binding.role.name} {binding.name}({names.join(" ")})")
  }

  described.join(", ")
}

test "let, choose and set introduce symbols in their own roles" {
  expect symbols("Let ε > 0. Choose N such that 1/N < ε. Now set M = 2N.")
    == "arbitrary ε(), chosen N(ε), defined M(N)"
  expect symbols("Take any x. Let m be the floor of x.") == "arbitrary x(), defined m(x)"
  expect symbols("The set A is closed.") == ""
}

test "each item of a list has its own ingredients" {
  expect symbols("Fix n. Set A = n and B = 2.") == "arbitrary n(), defined A(n), defined B()"
  expect symbols("Let m and n be integers with m < n.") == "arbitrary m(), arbitrary n()"
  expect symbols("Fix m, n. Then m = 2j for some j and n = 2k for some k.")
    == "arbitrary m(), arbitrary n(), chosen j(m), chosen k(n)"
}

test "a choice depends on its reason, and a definition not on a remark" {
  expect symbols("Fix n. Since n is composite, choose a prime p.") == "arbitrary n(), chosen p(n)"
  expect symbols("Fix n. Set C = 2, which is less than n.") == "arbitrary n(), defined C()"
  expect symbols("Fix n. Set C = 2, so that C < n.") == "arbitrary n(), defined C()"
  expect symbols("Fix n. Choose C so that C < n.") == "arbitrary n(), chosen C(n)"
  expect symbols("Fix n. Set C = 1 if n is even.") == "arbitrary n(), defined C(n)"
}

test "where and for some reach back over their own clause, and no further" {
  expect symbols("Fix n. Set C = 2M, where M = n + 1.")
    == "arbitrary n(), defined C(M), defined M(n)"
  expect strays("Fix x. Write x = p/q with p, q coprime. So p > q.") == ""
  expect strays("Fix n. Now k > 0, so n = 2k for some integer k. Thus k < n.") == "k"
}

test "only an existence that's asserted leaves a symbol behind" {
  expect strays("There is a δ > 0. Halve δ.") == ""
  expect strays("We show that there is a δ > 0. Halve δ.") == "δ"
  expect strays("There is no δ > 0. Halve δ.") == "δ"
  expect strays("Theorem. There is a constant C. Also C > 0. Proof. Halve C.") == "C"
}

test "a definition can't use itself, unless it's of a sequence" {
  expect strays("Set C = C + 1.") == "C"
  expect strays(`Fix n. Set a_{n+1} = a_n + a_1.`) == ""
  expect strays("Fix n. Let x_1, ..., x_n be reals. Then x_2 > 0.") == ""
  expect strays("Fix x. Then x_2 > 0.") == "x₂"
}

test "suppose introduces a symbol by saying what it is, but never revives one" {
  expect strays("Suppose f is a function. Then f' exists.") == ""
  expect strays("Theorem. If n is an integer, so is 2n. Proof. Double n.") == ""
  expect strays("Suppose n is even.") == "n"
  expect strays("Case 1. Choose k. Case 2. Suppose k is an integer.") == "k"
}

test "a second list is introduced whole" {
  expect strays("Let x be real and m, n be integers. Then m > n + x.") == ""
}

type Groups = List<(u8, u8)> where 1 <= it.size <= 3

test "each symbol of any run of lists is introduced" (groups: Groups) {
  var said = List<Text>(), expected = List<Text>()
  for i, (size, pick) in groups {
    letters = [["x", "y", "z"], ["k", "m", "n"], ["p", "q", "r"]][i][..1 + size % 3]
    description = ["real", "positive integers", "between 0 and 1"][pick % 3]
    said.push("{letters.join(if pick < 128 { ", " } else { " and " })} be {description}")
    expected += letters.map(letter => "arbitrary {letter}()")
  }

  expect symbols("Let {said.join(each(" and ", ", ", ", and "))}.") == expected.join(", ")
}

test "a symbol that ends a description starts no second list" {
  description = each("the gcd of 2 and b", "between 0 and b", "the gcd of 2b and b")
  expect analyze("Fix b. Let d be {description}, and p be a prime.").scopes.bindings
      .map(it => it.name)
    == ["b", "d", "p"]
}

// Ways to bring in n, where @ is the condition, with its role if that mentions only n and if it
// mentions m too.
const bringings: List<(Text, Text, Text)> = [
  ("Fix n such that @", "arbitrary", "chosen"),
  ("Fix an odd integer n, such that @", "arbitrary", "chosen"),
  ("Let n be a prime such that @", "arbitrary", "chosen"),
  ("Let n > 1 be an integer such that @", "arbitrary", "chosen"),
  ("Let p be a prime and n an integer such that @", "arbitrary", "chosen"),
  ("Choose n arbitrarily such that @", "arbitrary", "arbitrary"),
  ("Take n with @ arbitrarily", "arbitrary", "arbitrary"),
  ("We arbitrarily pick p and n such that @", "arbitrary", "arbitrary"),
  ("Select arbitrarily p and n such that @", "arbitrary", "arbitrary"),
  ("Stop, where n is chosen arbitrarily with @", "arbitrary", "arbitrary"),
  ("Choose n such that @", "chosen", "chosen"),
  ("Take an integer n such that @", "chosen", "chosen"),
  ("Choose n large and p arbitrarily such that @", "chosen", "chosen"),
  ("Choose n such that @ and 2n is arbitrarily large", "chosen", "chosen"),
  ("Let n be such that @", "chosen", "chosen"),
  ("Let n be large and p be a prime such that @", "chosen", "chosen"),
  ("Fix n so that @", "chosen", "chosen"),
  ("There is an arbitrarily large n such that @", "chosen", "chosen"),
  ("Let n be the least integer such that @", "defined", "defined"),
]

test "a symbol is arbitrary just where its words leave it free, and is built from the same" {
  for (phrase, alone, with_another) in bringings {
    for (condition, expected) in [
      ("n > 5", "{alone} n(k)"),
      ("n² is odd", "{alone} n(k)"),
      ("n > m", "{with_another} n(k m)"),
    ] {
      text = "Fix k, m. Since k > 0, {phrase.replace("@", condition)}."
      expect (text, symbols(text).split_text(", ").list().filter(it => it.contains(" n(")))
        == (text, [expected])
    }
  }
}

expect symbols("Fix n = 7 such that 7 is prime.") == "defined n()"
expect symbols("Let f be a function such that f' > 0.") == "arbitrary f(f)"
