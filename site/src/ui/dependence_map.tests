import test_tabs { BrowserTab, css, open_tab }
import ../steps { open_with }

with test_tabs

fn arrow(to: Str, from: Str, class: Str = "") -> Text {
  css(".arrow{class}[aria-label='{to} is built from {from}']")
}

fn left_of(tab: BrowserTab, name: Str) -> F64 { tab.bounding_box(css(".node", text: name)).x }

test "the map has an arrow for each ingredient, and the denied chain is red" {
  tab = open_tab("/")
  expect (tab.count(css(".arrow")), tab.count(css(".arrow.denied"))) == (7, 3)
  expect [("C", "f"), ("k", "n"), ("j", "n"), ("M", "f")].all(
    ((to, from)) => tab.count(arrow(to, from)) == 1
  )
  expect [("M", "n"), ("B", "M"), ("C", "B")].all(
    ((to, from)) => tab.count(arrow(to, from, class: ".denied")) == 1
  )
  expect tab.texts(css(".node:not(.gone)")) == ["f", "n", "j"]
}

test "a value is drawn after its ingredients, even one that's explained later" {
  tab = open_with("Fix n. Set C = 2M, where M = n + 1.")
  expect left_of(tab, "n")
    < left_of(tab, "M")
    < tab.bounding_box(arrow("C", "M")).x
    < left_of(tab, "C")
  tab.click(css(".node", text: "M"))
  expect tab.texts(css(".symbol-card .quote")) == ["where M = n + 1"]
}

test "on a phone the map has a tab, and the page fits" {
  tab = open_tab("/")
  tab.resize(390, 800)
  tab.click("Dependence")
  expect tab.count(css(".node")) == 8 and not tab.overflows_horizontally(css("html"))
}

test "the map has the cursor's theorem, and what that takes from outside it" {
  tab = open_with("Fix c, d. Lemma 1. Fix x. Lemma 2. Fix n. Set y = c + n. QED")
  expect tab.texts(css(".node")) == ["c", "n", "y"]
}
