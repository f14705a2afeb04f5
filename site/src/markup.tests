// LaTeX's markup has letters in it, and none of them is a symbol.
import ./answers { messages, renamed }

test "a font needs no braces" {
  expect renamed(`Let $N \in \mathbb N$. Then $N > 0$.`, "N", "M")
    == `Let $M \in \mathbb N$. Then $M > 0$.`
}

const array = `Fix $c$, $n$, $p$ and $t$. By \cite[p.~12]{A}, \[ \begin{array}{cc} c & n \\[2pt] p & t \end{array} \hspace{1cm} \mbox{ and } n > 0. \]`

test "a citation, a column layout, a length and a box draw no warnings" {
  expect messages(array) == []
}

test "a rename leaves a citation, a column layout, a length and a box alone" {
  expect renamed(array, "c", "k") == array.replace("$c$", "$k$").replace("c & n", "k & n")
  expect renamed(array, "p", "k") == array.replace("$p$", "$k$").replace("p & t", "k & t")
  expect renamed(array, "t", "k") == array.replace("$t$", "$k$").replace("p & t", "p & k")
  expect renamed(array, "n", "k")
    == array.replace("$n$", "$k$").replace("c & n", "c & k").replace("n > 0", "k > 0")
}

// In these, @ is the symbol, and ? is markup that's spelled with the same letter.
const in_formulas: List<Text> = [
  `@ \in \mathbb ?`,
  `\mathbb {?}@`,
  `\mathrm ?@`,
  `\operatorname*{arg?} @`,
  `@ \mbox{ and } @`,
  `\hbox {if} @`,
  `\textrm{ and }`,
  `\text{if $2^{@}$ is odd}`,
  `\mbox{\emph{odd} and even} @`,
  `\intertext{which gives} @`,
  `@ \\[2pt] @`,
  `\\*[-.5ex]`,
  `\\ [1 mm]`,
  `\\ [@, 2@]`,
  `\hspace{1cm}{@}`,
  `\hspace*{2em}`,
  `\kern-2pt @`,
  `\mkern 3mu`,
  `\hskip 1in plus 1fil minus 2pt @`,
  `\rule[-1ex]{0pt}{3ex}`,
  `\raisebox{2pt}[1ex]{odd $@$}`,
  `\parbox[t]{3cm}{and $@$}`,
  `\makebox[2cm][l]{or}`,
  `\begin{array}{?|?} @ & @ \end{array}`,
  `\begin{array}[t]{*{2}{?}p{2cm}} @ \end{array}`,
  `\multicolumn{2}{?}{@}`,
  `\begin{aligned}[t] @ \end{aligned}`,
  `\begin{aligned}[@, 1] \end{aligned}`,
  `\begin{pmatrix*}[r] @ \end{pmatrix*}`,
  `\begin{subarray}{l} @ \end{subarray}`,
  `\textcolor{red}{@}`,
  `\tag*{?}`,
]

const in_prose: List<Text> = [
  `\cite[?.~12]{?}`,
  `\citep[see][?]{?}`,
  `\citet*{?}`,
  `\cite{A,` + "\n" + `?}`,
  `\Cref{eq:?}`,
  `\begin{thebibliography}{?} \bibitem[?]{?} \end{thebibliography}`,
  `\vspace{2mm}`,
  `\setlength{\parskip}{1ex}`,
  `\setlength\itemsep{1em}`,
  `\parindent=0pt`,
  `\begin{tabular}{?l} $@$ \end{tabular}`,
  `\begin{tabularx}{5cm}{?X} $@$ \end{tabularx}`,
  `\begin{minipage}[t]{5cm} $@$ \end{minipage}`,
  `\begin{figure}[h] \end{figure}`,
  `\begin{enumerate}[(?)] \end{enumerate}`,
  `\includegraphics[width=3cm]{?.png}`,
]

const preamble = `\documentclass[a4paper]{amsart} % before \begin{document}`
  + "\n"
  + `\usepackage{bm} \newcommand{\?}{?} \begin{document} `

const letters = "abcdefghijklmnopqrstuvwxyzNRX".char_list()

test "whatever the markup, a rename changes the symbol and nothing else" (
  picks: List<u8>,
  letter_pick: u8,
  has_preamble: Bool,
) {
  pieces = in_formulas.map(it => "$${it}$$") + in_prose
  body = picks.first_items(12).map(pick => "See {pieces[pick % pieces.size]} there.").join(" ")
  letter = "{letters[letter_pick % letters.size]}"
  pattern = "{if has_preamble { preamble } else { "" }}Fix $@$. {body}".replace("?", letter)
  expect messages(pattern.replace("@", letter)) == []
  expect renamed(pattern.replace("@", letter), letter, "W") == pattern.replace("@", "W")
}
