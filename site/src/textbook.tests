// Proofs in the words that textbooks use, which weren't chosen to suit the page.
import ./rules/analysis { analyze }
import ./rules/warnings { find_warnings }

test "a case keeps its symbol, however it's opened and closed" {
  ways = [
    ("In the first case, suppose n is even.", "This ends the case."),
    ("First case: n is even.", "Second case: n is odd."),
    ("Suppose n is even.", "This ends the case."),
    ("Consider the case where n is even.", "This case is done."),
    ("**Case 1.** n is even.", "**Case 2.** n is odd."),
    ("- Case 1: n is even.", "- Case 2: n is odd."),
    (`\textbf{Case 1:} $n$ is even.`, `\textbf{Case 2.} $n$ is odd.`),
    ("Case 1 - n is even.", "Case 2 - n is odd."),
    ("case 1: n is even", "this ends the case"),
  ]
  missed = ways.filter(((opening, closing)) => {
    found = find_warnings(analyze("Fix n.\n{opening}\nPick k.\n{closing}\nSo k > n."))
    found.map(it => it.problem.name) != ["expired"]
  })

  expect missed == []
}
