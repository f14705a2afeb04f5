// Commands that only space or label the text change nothing that the page finds.
import ./answers { messages }

const escaped = "k was introduced in Case 1, which ended on line 2."

test "a heading counts after layout commands, and inside a paragraph's title" {
  (first, second) = each(
    (`\textbf{Case 1.}`, `\medskip\noindent\textbf{Case 2.}`),
    (`\paragraph{Case 1.}`, `\paragraph{Case 2.}`),
    (`\paragraph{Case 1}`, `\paragraph*{\textbf{Case 2}}`),
    (`\item[Case 1:]`, `\item[Case 2]`),
    (`\section{Cases} Case 1.`, `\subsection*{More} Case 2.`),
  )
  expect messages("Fix $n$.\n{first} Choose $k > n$.\n{second} Then $k > 0$.") == [escaped]
}

test "a paragraph's title keeps its case's assumption" {
  heading = each(
    `\paragraph{Case 1:} $n > 0$.`,
    `\paragraph{Case 1} $n > 0$.`,
    `\paragraph{Case 1: $n > 0$}`,
  )
  expect messages("Fix $n$. {heading} Case 2. Stop, since $n > 0$.")
    == ["“n > 0” was assumed in Case 1, which ended on line 1."]
}

test "a label doesn't hide a definition" {
  expect messages(
    `Fix $n$. Set \begin{equation}\label{eq:c} C = n + 1. \end{equation} Then $C$ is independent of $n$.`
  ) == ["C is called independent of n, but it was built from n: C ← n."]
}
