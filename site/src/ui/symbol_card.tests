import test_tabs { css, role }
import ../steps { go_to_line, open_with }

with test_tabs

test "the card describes the symbol under the cursor" {
  tab = open_with("Fix n.\nCase 1. Pick k < n. Set m = 2k\nCase 2. Pick k.")
  go_to_line(tab, 2)
  expect tab.texts(css(".symbol-card .facts"))
    == ["chosen · in force on line 2 · 2 uses", "depends on n", "goes into m"]
}

test "an assumption has a card, but can't be renamed" {
  tab = open_with("Fix n. Suppose n > 1.")
  tab.click(css(".entry", showing: "arbitrary"))
  expect tab.texts(css(".symbol-card button")).has("Rename")
  tab.click(css(".entry", showing: "assumed"))
  expect tab.texts(css(".symbol-card button")) == ["n > 1"]
  tab.press("f2")
  expect tab.is_visible("Put the cursor on a symbol to rename it.")
    and tab.count(role(:dialog)) == 0
}
