import test_tabs { css, open_tab }

test "each of the guide's samples shows the slip that it's about" with test_tabs {
  tab = open_tab("/")
  tab.click("Guide")
  expect tab.texts(css(".objection")) == [
    "y is never introduced. Try “Let y be …”.",
    "k was introduced in Case 1, which ended on line 1.",
    "(H) was assumed in the supposition, which ended on line 1.",
    "n is only a dummy on line 1, and means nothing outside its own phrase.",
    "C is called independent of n, but it was built from n: C ← M ← n.",
    "p was introduced in Lemma 1, which ended on line 1.",
    "C is called an absolute constant, but it was built from G: C ← G.",
  ]
}

test "the guide mentions the rename dialog's box" with test_tabs {
  tab = open_tab("/")
  tab.click("Guide")
  expect tab.has_text(css(".guide"), "has a box, “In the")
}
