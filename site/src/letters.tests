// Each use of a symbol is read as one, however it's written, and no other letter is.
import ./answers { messages, renamed }

test "a formula that looks like a label is still a use" {
  expect messages("Case 1. Choose k. Case 2. In this case 2k is even.")
    == ["k was introduced in Case 1, which ended on line 1."]
  expect renamed("Fix n. We claim $2n$ is even.", "n", "m") == "Fix m. We claim $2m$ is even."
  expect renamed("Fix N. Then (2N)! > 0.", "N", "M") == "Fix M. Then (2M)! > 0."
}
