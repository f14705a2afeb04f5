import test_tabs { css }
import ../steps { go_to_line, open_with }

with test_tabs

test "the list follows the cursor into a case and out of it" {
  tab = open_with("So…\nLet ε > 0.\nCase 1: ε ≤ 1.\nChoose δ < ε. Set η = δ².\nThis ends the case.")
  go_to_line(tab, 4)
  expect tab.is_visible("At the cursor, on line 4")
  expect tab.texts(css(".frame h2")) == ["Throughout", "Case 1"]
  expect tab.texts(css(".in-case .entry")) == [
    "◇ ε ≤ 1 assumed",
    "δ Choose δ < ε chosen · depends on ε",
    "η Set η = δ² defined · depends on ε, δ",
  ]

  go_to_line(tab, 5)
  expect tab.texts(css(".entry")) == ["ε Let ε > 0 arbitrary"]
  go_to_line(tab, 1)
  expect tab.count(css(".entry")) == 0 and tab.has_text(css("aside"), "Nothing is in force here.")
}

test "a symbol that another hides says so" {
  tab = open_with("Fix n. Case 1. Pick n.")
  expect tab.texts(css(".entry .facts")) == ["arbitrary · hidden by a newer n", "chosen"]
}

test "clicking a symbol lights up its own uses, until the text changes" {
  tab = open_with("Case 1. Pick k, and halve k.\nCase 2. Pick k. So k = k.")
  tab.click(css(".entry"))
  expect (tab.count(css("#line-1 .known.selected")), tab.count(css("#line-2 .known.selected")))
    == (0, 3)
  tab.type("Proof", "")
  expect tab.count(css(".selected")) == 0
}

test "each entry is listed under the innermost block that introduced it" {
  tab = open_with("Lemma 3. Fix n. Proof. Pick m. Case 1. Suppose (H) m < n.")
  expect tab.texts(css(".frame"))
    == ["Lemma 3 n Fix n arbitrary", "Proof m Pick m chosen", "Case 1 ◇ m < n assumed as (H)"]
}

test "a noted symbol is listed under its case, and has its color, its lifeline and its node" {
  tab = open_with(
    "Fix n.\n% scoped: chosen k\nCase 1: n is even, say n = 2k. Then k < n.\nThis ends the case. Then k > 0."
  )
  go_to_line(tab, 3)
  expect tab.texts(css(".frame h2")) == ["Throughout", "Case 1"]
  expect tab.texts(css(".in-case .facts")) == ["chosen by a note · depends on n", "assumed"]
  expect [2, 3, 4].map(line => tab.texts(css("#line-{line} .known")).join("")) == ["k", "nnkkn", ""]
  expect tab.texts(css("#line-3 .birth")).has("k") and tab.texts(css(".node")) == ["n", "k"]
  expect tab.attribute(css(".arrow"), "aria-label") == "k is built from n"

  // The cursor is then on the note's k.
  go_to_line(tab, 2)
  expect tab.texts(css(".symbol-card .facts"))
    == ["chosen by a note · in force on lines 3–4 · 3 uses", "depends on n"]
  tab.press("f2")
  tab.type("New name", "j")
  tab.press("enter")
  expect tab.value("Proof")
    == "Fix n.\n% scoped: chosen j\nCase 1: n is even, say n = 2j. Then j < n.\nThis ends the case. Then k > 0."
}
