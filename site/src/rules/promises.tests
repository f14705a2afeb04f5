// A proof is held to what its theorem promised.
import ../answers { messages, warned_places }
import ./analysis { analyze }
import ./warnings { find_warnings }

const bounded = "Theorem. There is a C independent of n such that 1/n ≤ C for all n. Proof."

test "a proof's C is held to its theorem's promise" {
  proof_text = "Fix n. Set m = n + 1.\nSet C = 2m. ∎"
  expect warned_places("{bounded} {proof_text}") == ["2 C: C ← m ← n."]
  absolute = bounded.replace("a C independent of n", "an absolute constant C")
  expect warned_places("{absolute} {proof_text}") == ["2 C: C ← m ← n."]
}

test "so is the C of each case, but not that of another proof" {
  expect warned_places(
    "{bounded} Fix n. Case 1: n is even. Set C = 2. Case 2: n is odd.\nSet C = 2n. ∎"
  ) == ["2 C: C ← n."]
  expect warned_places("{bounded} Set C = 1. ∎") == []
  expect warned_places("{bounded} Set C = 1. ∎ Lemma. 1 > 0. Proof. Fix n. Set C = 2n. ∎") == []
}

test "the statement's own C is only checked if the proof has none" {
  theorem = "Theorem. Let n > 0. There is a C independent of n with 1/n ≤ C.\nProof."
  expect warned_places("{theorem} Set C = 1. ∎") == []
  expect warned_places("{theorem} Set C = 2n. ∎") == ["2 C: C ← n."]
  expect warned_places("{theorem} Clear. ∎") == ["1 independent of n: C ← n."]
}

test "a promise under a quantifier lists the proof's symbols of those names" {
  theorem = "Theorem. For every ε > 0 there is a δ, depending only on ε, with δ < ε.\nProof."
  expect warned_places("{theorem} Fix ε and x. Choose δ < ε/x. ∎") == ["2 δ: δ ← x."]
  expect warned_places("{theorem} Fix ε and x. Choose δ < ε. ∎") == []
}

test "the warning says who made the promise" {
  (heading, maker) = each(("Theorem", "The theorem"), ("Lemma 2", "Lemma 2"))
  (promise, quoted) = each(
    ("a C independent of n", "is independent of n"),
    ("an absolute constant C", "is an absolute constant"),
    ("a C depending only on m", "depends only on m"),
  )
  expect messages("{heading}. Fix m, n. There is {promise}. Proof. Set C = n. ∎")
    == ["{maker} promised that C {quoted}, but it was built from n: C ← n."]
}

// Ways to say that C exists and has nothing to do with n. Some of them rule out k too.
const statements: List<(Text, Bool)> = [
  ("There is a C independent of n with 1/n ≤ C for all n.", false),
  ("Let n > 0. There exists a C > 1/n. Moreover C does not depend on n.", false),
  ("Let n > 0. Then 1/n ≤ C for some C independent of n.", false),
  ("Let n > 0. If n is odd, then there is a C, independent of n.", false),
  ("Let n > 0. If n is odd, there is a C, independent of n.", false),
  ("Let n > 0. Suppose n is odd. Then n has a bound C, independent of n.", false),
  ("Let n > 0. There are constants B, C independent of n.", false),
  ("Let n > 0. There exist 0 < C < B < 1 independent of n.", false),
  ("For every k there is a C, depending only on k.", false),
  ("There is an absolute constant C.", true),
]

// None of these says that a C exists and makes a promise about it.
const other_statements: List<Text> = [
  "There is a C.",
  "There is a B independent of n and a C with 1/n < C for all n.",
  "Let n > 0. There is no C independent of n.",
  "Let n > 0. Suppose there is a C independent of n.",
  "Let n > 0. If there is a C independent of n, then n = 1.",
  "Let n > 0. If 1, 2 < C for some C independent of n, then n = 1.",
  "Let n > 0. Then n = 1 whenever there is a C independent of n.",
  "Let n > 0. Let C be a constant independent of n.",
]

type Letter = k | n | m | c
type Place = main_line | case | supposition | inner_claim
type Verb = set | choose | exists | fix

// A line of a proof, which makes a new m or C from another letter.
data Line { makes_c: Bool, source: Letter, verb: Verb, place: Place }
type Lines = List<Line> where it.size <= 5
data Theorem { statement: u8, is_promised: Bool, lines: Lines }
type Paper = List<Theorem> where 1 <= it.size <= 3

table wording(verb: Verb) -> Str {
  :set    => "Set @ = 2#."
  :choose => "Choose @ > #."
  :exists => "There is a prime @ with @ > #."
  :fix    => "Let @ > #."
}

table setting(place: Place) -> Str {
  :main_line   => "@"
  :case        => "Case 1. @ This ends the case."
  :supposition => "Suppose not. @ This is absurd."
  :inner_claim => "Claim. 1 > 0. Proof. @ This proves the claim."
}

test "just the values of a theorem's own proof are held to its promise" (paper: Paper) {
  var written = List<Text>(), expected = List<Int>()
  for theorem in paper {
    (promise, rules_out_k) = statements[theorem.statement % statements.size]
    other = other_statements[theorem.statement % other_statements.size]
    written.push("Theorem. {if theorem.is_promised { promise } else { other }}")
    written.push("Proof. Fix k, n. Set m = 1. Set c = 1.")

    // The model has the letters in force that were built from something that's ruled out.
    var tainted = Set.of([Letter.n])
    if rules_out_k { tainted.add(:k) }

    // A sound C comes last, so that the statement's own is never the one that's checked.
    sound = Line { makes_c: true, source: :c, verb: :set, place: :main_line }
    for line in theorem.lines + [sound] {
      // Any arbitrary m would break a promise that rules out all but its list.
      verb: Verb = if line.verb == :fix and not line.makes_c { :set } else { line.verb }
      source: Letter = if line.source == :m and not line.makes_c { :c } else { line.source }
      said = wording(verb).replace("@", if line.makes_c { "C" } else { "m" })
      written.push(setting(line.place).replace("@", said.replace("#", source.name)))

      is_own_value = line.makes_c and verb != :fix and line.place != :inner_claim
      if theorem.is_promised and is_own_value and tainted.has(source) {
        expected.push(written.size)
      }

      if not line.makes_c and line.place == :main_line {
        if tainted.has(source) { tainted.add(:m) } else { _ = tainted.swap_remove(:m) }
      }
    }

    written.push("That is all. ∎")
  }

  // The other statements may break their own promises, which isn't the question here.
  found = analyze(written.join("\n"))
  lines = find_warnings(found)
    .filter(it => it.problem == :dependent)
    .flat_map(it => it.places.map(at => found.line_of(at.start)))
    .filter(line => not other_statements.any(it => written[line - 1].ends_with(it)))
  expect lines.sorted() == expected
}
