import test_tabs { css, open_tab }

with test_tabs

test "typing a proof marks its symbols, its cases and its slips" {
  tab = open_tab("/")
  tab.type("Proof", "Fix n.\nCase 1. Pick k.\nThis ends the case.\nSo n > k.")
  expect tab.texts(css(".known")) == ["n", "k", "n"]
  expect tab.texts(css("#line-4 .flagged")) == ["k"]
  expect tab.texts(css(".birth")) == ["n", "k"]
  expect [1, 2, 3, 4].map(line => tab.count(css("#line-{line} .lifeline"))) == [1, 2, 2, 1]
  expect [1, 2, 3, 4].map(line => tab.count(css("#line-{line} .band"))) == [0, 1, 1, 0]
}
