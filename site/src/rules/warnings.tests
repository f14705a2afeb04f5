import ../answers { messages }
import ./analysis { analyze }

test "a symbol is caught before its introduction, after its case, or with neither" {
  expect messages("Halve ε.\nLet ε > 0.") == ["ε is used before it's introduced, on line 2."]
  expect messages("Case 1.\nChoose k.\nThis ends the case.\nDouble k.")
    == ["k was introduced in Case 1, which ended on line 3."]
  expect messages("Base case. Choose k.\n\nInductive step. Double k.")
    == ["k was introduced in the base case, which ended on line 1."]
  expect messages("Double k.") == ["k is never introduced. Try “Let k be …”."]
}

test "a dummy, a promise and another theorem's symbol are each explained" {
  expect messages("For all n, n = n.\nDouble n.")
    == ["n is only a dummy on line 1, and means nothing outside its own phrase."]
  expect messages("Lemma 2. There is a bound C.\nProof. Halve C.")
    == ["C was introduced in the statement of Lemma 2, which ended on line 1."]
  expect messages("Lemma 1. Fix n. Lemma 2. Double n.")
    == ["n is never introduced. Try “Let n be …”."]
}

test "one mistake in several places is one warning" {
  expect find_warnings(analyze("So k + k = j.")).map(it => it.places.size) == [2, 1]
}

expect messages("Let x ∈ R. Then e^x = O(π).").is_empty()

test "a letter that needs no introduction is only let off in its usual place" {
  (letter, usual) = each(
    ("O", "x = O(1)"),
    ("o", "x = o(1)"),
    ("N", "x ∈ N"),
    ("Z", "x is in Z"),
    ("Q", "x → Q"),
    ("R", "R → x"),
  )
  expect messages("Fix x. Then {usual}.") == []
  expect messages("Fix x. Then x < {letter}.")
    == ["{letter} is never introduced. Try “Let {letter} be …”."]
}

test "a letter that needs no introduction still ends with a case that introduces it" {
  (letter, usual) = each(("e", "x < e"), ("π", "x < π"), ("O", "x = O(1)"), ("N", "x ∈ N"))
  expect messages("Fix x. Case 1. Choose {letter}. Case 2. Then {usual}.")
    == ["{letter} was introduced in Case 1, which ended on line 1."]
}

test "warnings of every kind come in the order of the text, each at its own words" {
  slips: List<(Text, Text)> = [
    ("Double k.", "k"),
    ("Use (H2).", "(H2)"),
    ("So C is independent of n.", "independent of n"),
    ("Fix m.", "m"),
    ("Let total = 1.", "total"),
  ]
  written = each(slips, slips.reversed())
  text = "Fix m, n. Set C = n. {written.map(it => it.0).join(" ")}"
  expect find_warnings(analyze(text))
      .flat_map(it => it.places)
      .map(at => "{text[at.start..at.end]}")
    == written.map(it => it.1)
}

const parity = "Fix n.\nCase 1: n is even (E).\n"

test "an assumption can be cited inside its case, and not after it" {
  (citation, subject) = each(
    ("By (E), stop.", "(E)"),
    ("Since $n$ is even, stop.", "“n is even”"),
    ("Use the assumption that n is even.", "“n is even”"),
    ("Use the assumption of Case 1.", "The assumption of Case 1"),
  )
  expect messages(parity + citation).is_empty()
  expect messages(parity + "This ends the case.\n" + citation)
    == ["{subject} was assumed in Case 1, which ended on line 3."]
}

test "each way of stating an assumption is read" {
  opening = each("Case 1. x > 0.", "Case 1 (x > 0).", "Case 1: Suppose that x > 0 and x < 1.")
  expect messages("Fix x. {opening} Case 2. Stop, since x > 0.")
    == ["“x > 0” was assumed in Case 1, which ended on line 1."]
}

test "an assumption can't be cited before it's made" {
  expect messages("Fix n. By (H), stop.\nSuppose (H) n > 1.")
    == ["(H) is used before it's assumed, on line 2."]
  expect messages("Base case. Use the induction hypothesis.\nInductive step. Fix n. Assume n > 0.")
    == ["The induction hypothesis is used before it's assumed, on line 2."]
  expect messages("Use (H2) and (3).") == ["(H2) is never stated."]
}

test "a refuted supposition is gone" {
  expect messages(
    "Fix x. Suppose, for a contradiction, that x < 0.\nThis is absurd.\nAs x < 0, stop."
  ) == ["“x < 0” was assumed in the supposition, which ended on line 2."]
}

test "what one case assumed may be derived elsewhere" {
  expect messages(parity + "Case 2. Then n is even. Since n is even, stop.").is_empty()
  expect messages("Fix m. Either m > 0 or not. Case 1: m > 0. Case 2. Since m > 0, stop.").size == 1
}

test "words don't count as derived if they come later, in an ended case, or in a statement" {
  (opening, between, ending) = each(
    ("", "", "Then n is even."),
    ("", "Case 2. Then n is even.", ""),
    ("Lemma 1. Then n is even. Proof.", "", ""),
  )
  text = "Fix n. {opening} Case 1: n is even. {between} Case 3. Since n is even, stop. {ending}"
  expect messages(text) == ["“n is even” was assumed in Case 1, which ended on line 1."]
}

test "a reused name and a stray ending are pointed out" {
  expect messages("Fix n.\nChoose n. This ends the case.") == [
    "This new n hides the n of line 1, which is still in force.",
    "No such case or supposition is open here.",
  ]
  expect messages("Case 1. Choose k. Case 2. Choose k.").is_empty()
}

test "a false claim of independence shows the chain" {
  expect messages("Fix n. Choose M > n. Set C = 2M. So C is independent of n.")
    == ["C is called independent of n, but it was built from n: C ← M ← n."]
}

test "a broken promise is quoted as it was made, even if its list has nothing in force" {
  (promise, quoted) = each(
    ("is an absolute constant", "is called an absolute constant"),
    ("only depends on m", "is said to depend only on m"),
    ("depends only on π", "is said to depend only on π"),
    ("depends only on m and π", "is said to depend only on m, π"),
  )
  expect messages("Fix m, n. Set C = n. Then C {promise}.")
    == ["C {quoted}, but it was built from n: C ← n."]
}

expect messages("Let total = 1.")
  == ["“total” is read as a word, and isn't tracked. A symbol is one letter."]

const ended_case = "Fix n. Case 1: n > 0. Choose k > n. This ends the case."

test "“holds” doesn't cover up what has ended" {
  expect messages("{ended_case} For all x, k > x holds.")
    == ["k was introduced in Case 1, which ended on line 1."]
  expect messages("{ended_case} Since n > 0 holds, we are done.")
    == ["“n > 0” was assumed in Case 1, which ended on line 1."]
}

// Each @ is just after a formula.
const holding: List<Text> = [
  "For all x, k > x@.",
  "For all x, k > x and n > x²@, so stop.",
  `For all $x$, $k > f(x) \text{@}$.`,
  "For all x, y > 0, x + y > k@.",
  "Then k > x@ for all x.",
  "Since n > 0@, stop.",
  "As n > 0@ and k > 0@, stop.",
  "Use the assumption that n > 0@",
  "Case 2: n ∈ ℕ@. Case 3. Since n ∈ ℕ, stop.",
  "Suppose n < 1@ (H). This is absurd. Since n < 1, use (H).",
  "Then n > 0@. Since n > 0, stop.",
  "Fix m such that m > 5@. Choose C with C > m@. Then C is an absolute constant.",
]

test "“holds” after a formula changes no warning" {
  for phrase in holding {
    for word in [" holds", " hold"] {
      text = "{ended_case} {phrase.replace("@", word)}"
      expect (text, messages(text)) == (text, messages("{ended_case} {phrase.replace("@", "")}"))
    }
  }
}

test "“holds” still parts two formulas, and makes no heading of a reference" {
  expect messages("{ended_case} For all 1 ≤ i ≤ n holds 0 < k < i.")
    == ["k was introduced in Case 1, which ended on line 1."]
  expect messages("Theorem. Fix n. Proof. Lemma 2 holds. Double n.") == []
}
