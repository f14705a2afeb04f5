// A case's symbols end with it, however its heading is numbered and whatever is said inside it.
import ./answers { messages }

fn two_cases(first: Str, second: Str, conclusion: Str = "Thus in both cases") -> Text {
  "Fix n.\n{first}: n = 2. Choose k > n.\n{second}: n > 2. Then k > n. Choose j > n.\n{conclusion} j > n."
}

fn both_ended(first: Str, second: Str) -> List<Text> {
  [
    "k was introduced in {first}, which ended on line 2.",
    "j was introduced in {second}, which ended on line 3.",
  ]
}

test "a case ends at the next, in Roman numerals or with a letter after its number" {
  (first, second) = each(("Case II", "Case III"), ("Case (iv)", "Case (v)"), ("Case 1", "Case 2a"))
  expect messages(two_cases(first, second)) == both_ended(first, second)
}
