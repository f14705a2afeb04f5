import test_tabs { css, open_tab }
import ../steps { open_with }

with test_tabs

test "the first screen lists its three slips, and a click goes to one" {
  tab = open_tab("/")
  expect tab.texts(css(".warnings h2")) == ["3 warnings"]
  expect tab.texts(css(".warnings .place")) == ["Line 12", "Line 17", "Line 18"]
  tab.click(css(".warnings button", showing: "C ← B ← M ← n"))
  expect tab.is_focused("Proof") and tab.is_visible("At the cursor, on line 18")
  expect tab.texts(css(".entry-name")) == ["f", "n", "M", "B", "C"]
}

test "clicks go round the places of a repeated mistake" {
  tab = open_with("Halve k.\nDouble k.\n")
  expect tab.texts(css(".warnings small")) == ["(2 places)"]
  for line in [1, 2, 1] {
    tab.click(css(".warnings button"))
    expect tab.is_visible("At the cursor, on line {line}")
  }
}

test "a false proof with no warnings isn't called correct" {
  tab = open_with("Fix x. Then x = x + 1, so 0 = 1. QED")
  expect tab.texts(css(".warnings")) == [
    "No warnings The page follows names, not reasoning. Whether the argument holds is for you to judge.",
  ]
  shown = tab.screen().lower_ascii()
  expect not ["correct", "valid", "verified", "proved", "sound", "✓"].any(
    word => shown.contains(word)
  )
}
