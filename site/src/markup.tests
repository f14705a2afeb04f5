// LaTeX's markup has letters in it, and none of them is a symbol.
import ./answers { messages, renamed }

test "a font needs no braces" {
  expect renamed(`Let $N \in \mathbb N$. Then $N > 0$.`, "N", "M")
    == `Let $M \in \mathbb N$. Then $M > 0$.`
}

const array = `Fix $c$, $n$, $p$ and $t$. By \cite[p.~12]{A}, \[ \begin{array}{cc} c & n \\[2pt] p & t \end{array} \hspace{1cm} \mbox{ and } n > 0. \]`

test "a citation, a column layout, a length and a box draw no warnings" {
  expect messages(array) == []
}

test "a rename leaves a citation, a column layout, a length and a box alone" {
  expect renamed(array, "c", "k") == array.replace("$c$", "$k$").replace("c & n", "k & n")
  expect renamed(array, "p", "k") == array.replace("$p$", "$k$").replace("p & t", "k & t")
  expect renamed(array, "t", "k") == array.replace("$t$", "$k$").replace("p & t", "p & k")
  expect renamed(array, "n", "k")
    == array.replace("$n$", "$k$").replace("c & n", "c & k").replace("n > 0", "k > 0")
}
