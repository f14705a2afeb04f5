import ./rules/analysis { analyze }
import ./rules/warnings

test "each example has just the slips that it says it has" {
  expect all.map(text => warnings.find_warnings(analyze(text)).map(it => it.message)) == [
    [
      "k was introduced in Case 1, which ended on line 8.",
      "“n is even” was assumed in Case 1, which ended on line 8.",
      "C is called independent of n, but it was built from n: C ← B ← M ← n.",
    ],
    [],
    [],
    ["The induction hypothesis is used before it's assumed, on line 12."],
  ]
}
