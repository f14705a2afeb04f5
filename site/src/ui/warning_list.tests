import test_tabs { css, open_tab }
import ../steps { open_with }

with test_tabs

test "the first screen lists its three slips, and a click goes to one" {
  tab = open_tab("/")
  expect tab.texts(css(".warnings h2")) == ["3 warnings"]
  expect tab.texts(css(".warnings .place")) == ["Line 12", "Line 17", "Line 18"]
  tab.click(css(".warnings button", showing: "C ← B ← M ← n"))
  expect tab.is_focused("Proof") and tab.is_visible("At the cursor, on line 18")
  expect tab.texts(css(".entry-name")) == ["f", "n", "M", "B", "C"]
}

test "clicks go round the places of a repeated mistake" {
  tab = open_with("Halve k.\nDouble k.\n")
  expect tab.texts(css(".warnings small")) == ["(2 places)"]
  for line in [1, 2, 1] {
    tab.click(css(".warnings button", showing: "never introduced"))
    expect tab.is_visible("At the cursor, on line {line}")
  }
}

test "slips are listed, and the sound phrases among them aren't" {
  tab = open_with(
    [
      `Fix $n$ and $m$. Let $C = 3$.`,
      `Case 1: $n > 0$. Let $\tilde C = n$. Choose $k > n$. This ends the case.`,
      `Then $\tilde C > C$. Let $p > k$ be a prime.`,
      `Then $i + j \le 2n$ for all $1 \le i < j \le n$.`,
      `Define a sequence by $x_0 = n$ and $x_{t+1} = 2x_t$. Set $D = x_5$.`,
      `Then $C$ is independent of $n$ and $D$ depends on $m$ but not on $n$.`,
    ].join("\n")
  )
  expect tab.texts(css(".warnings button")) == [
    "Line 3 No longer in force C\u{303} was introduced in Case 1, which ended on line 2.",
    "Line 3 No longer in force k was introduced in Case 1, which ended on line 2.",
    "Line 6 Not independent D is called independent of n, but it was built from n: D ← x ← x₀ ← n.",
  ]
}

test "a false proof with no warnings isn't called correct" {
  tab = open_with("Fix x. Then x = x + 1, so 0 = 1. QED")
  expect tab.texts(css(".warnings")) == [
    "No warnings The page follows names, not reasoning. Whether the argument holds is for you to judge.",
  ]
  shown = tab.screen().lower_ascii()
  expect not ["correct", "valid", "verified", "proved", "sound", "✓"].any(
    word => shown.contains(word)
  )
}

test "a theorem's broken promise is shown where its proof breaks it" {
  tab = open_with(
    [
      "Theorem. There is a C independent of n such that 1/n ≤ C for all n.",
      "Proof. Fix n. Set m = n + 1.",
      "Then i + j > 0 holds for all 1 ≤ i, j ≤ m.",
      "Set C = 2m. ∎",
    ].join("\n")
  )
  expect tab.texts(css(".warnings button")) == [
    "Line 4 Not independent The theorem promised that C is independent of n, but it was built from n: C ← m ← n.",
  ]
  expect tab.texts(css(".flagged")) == ["C"] and tab.count(css(".arrow.denied")) == 2
  tab.click(css(".warnings button"))
  expect tab.texts(css(".symbol-card .quote")) == ["Set C = 2m"]
}

test "a note that does nothing is underlined where it fails" {
  tab = open_with("% scoped: chosen j, k from m\n% scoped: j\nThen j > 0.")
  expect tab.texts(css(".flagged")) == ["k", "m", "% scoped: j"]
  expect tab.texts(css(".warnings .problem"))
    == ["Note does nothing", "Never introduced", "Note does nothing"]
}

const linear_map =
  [`\begin{theorem}`, `Let $T \colon V \to W$ be a linear map.`, `\end{theorem}`].join("\n")

test "a button writes a note above the warning's line, as one step of undo" {
  tab = open_with(linear_map)
  expect tab.texts(css(".remedies button")) == ["Arbitrary", "Chosen", "Arbitrary", "Chosen"]
  tab.click(css(".warnings li:first-child button", text: "Arbitrary"))
  once = linear_map.replace("Let", "% scoped: arbitrary V\nLet")
  expect (tab.value("Proof"), tab.texts(css(".warnings h2"))) == (once, ["1 warning"])
  expect tab.texts(css(".portrait")) == ["V"] and tab.is_focused("Proof")

  tab.click("Arbitrary")
  expect tab.value("Proof") == once.replace("Let", "% scoped: arbitrary W\nLet")
  expect tab.texts(css(".warnings")) == [
    "No warnings The page follows names, not reasoning. Whether the argument holds is for you to judge.",
  ]
  expect tab.texts(css(".entry .facts"))
    == ["arbitrary · depends on V, W", "arbitrary by a note", "arbitrary by a note"]

  tab.press("ctrl+z")
  expect tab.value("Proof") == once
  tab.click("Undo")
  expect tab.value("Proof") == linear_map
}

test "a button's note is saved, and what's typed next is undone by itself" {
  tab = open_with("Use k.")
  tab.click("Chosen")
  tab.press("2")
  tab.press("ctrl+z")
  tab.reload()
  expect tab.value("Proof") == "% scoped: chosen k\nUse k." and tab.is_visible("Use k.")
}

test "a symbol that has ended gets no buttons" {
  tab = open_with("Case 1. Pick k. This ends the case.\nThen k > 0.")
  expect (tab.texts(css(".warnings h2")), tab.count(css(".remedies"))) == (["1 warning"], 0)
}

test "the buttons fit inside the list, on a desk or a phone" {
  tab = open_with("Use k.")
  for width in [1280, 390] {
    tab.resize(width, 800)
    (button, list) = (tab.bounding_box("Chosen"), tab.bounding_box(css(".warnings")))
    expect button.x + button.width <= list.x + list.width
  }
}
