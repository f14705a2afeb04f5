import test_tabs { css, open_tab }
import ./examples
import ./steps { open_with }

with test_tabs

test "typing a proof marks its symbols, its cases and its slips" {
  tab = open_tab("/")
  tab.type("Proof", "Fix n.\nCase 1. Pick k.\nThis ends the case.\nSo n > k.")
  expect tab.texts(css(".known")) == ["n", "k", "n"]
  expect tab.texts(css("#line-4 .flagged")) == ["k"]
  expect tab.texts(css(".birth")) == ["n", "k"]
  expect [1, 2, 3, 4].map(line => tab.count(css("#line-{line} .lifeline"))) == [1, 2, 2, 1]
  expect [1, 2, 3, 4].map(line => tab.count(css("#line-{line} .band"))) == [0, 1, 1, 0]
}

test "a paper of forty theorems can still be typed in" {
  set_time_limit(120s)
  tab = open_with(examples.all.join("\n").repeat(10))
  expect tab.texts(css(".warnings h2")) == ["31 warnings"]
  tab.press("z")
  expect tab.texts(css(".warnings h2")) == ["32 warnings"]
}

test "clicking and typing at random breaks nothing" {
  set_time_limit(120s)
  open_tab("/").run_random_steps(80)
}
