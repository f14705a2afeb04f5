// A proof whose heading names an earlier statement is that statement's own.
import ./answers { messages }
import ./rules/analysis { analyze }
import ./rules/renaming

// The lines that change when the C of this one is renamed, with the box ticked.
fn renamed_lines(text: Str, line: Int) -> List<Int> {
  before = analyze(text)
  id = before.scopes.bindings.find_where(
    it => it.name == "C" and before.line_of(it.at.start) == line
  ) else panic("it's introduced there")
  after = renaming.rename(before, id, "K", is_joint: true).text.lines()
  List
    .filled_by(after.size, i => i + 1)
    .filter(number => after[number - 1] != text.lines()[number - 1])
}

const plain_paper = """
  Theorem 1. There is a C independent of n such that 1/n ≤ C for all n.
  Lemma 2. There is an absolute constant C > 1.
  Proof of Theorem 1. Fix n. Set C = 2n. ∎
  Proof of Lemma 2. Set C = 2. ∎
  """

const latex_paper = [
  `\begin{theorem}\label{main} There is a $C$ independent of $n$ such that $1/n \le C$ for all $n$. \end{theorem}`,
  `\begin{lemma}\label{aux} There is an absolute constant $C > 1$. \end{lemma}`,
  `\begin{proof}[Proof of Theorem~\ref{main}] Fix $n$. Set $C = 2n$. \end{proof}`,
  `\begin{proof}[Proof of Lemma~\ref{aux}] Set $C = 2$. \end{proof}`,
].join("\n")

test "a proof that names its theorem is held to that one's promise, and renamed with it" {
  (text, maker) = each((plain_paper, "Theorem 1"), (latex_paper, "The theorem"))
  expect messages(text)
    == ["{maker} promised that C is independent of n, but it was built from n: C ← n."]
  expect [1, 2, 3, 4].map(line => renamed_lines(text, line)) == [[1, 3], [2, 4], [1, 3], [2, 4]]
}
