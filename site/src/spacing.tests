// Commands that only space or label the text change nothing that the page finds.
import ./answers { messages }
import ./examples
import ./rules/analysis { analyze }

expect messages("Fix x. Suppose~(H) x > 0. By~(H), stop. \\medskip % and y?") == []

test "a label doesn't hide a definition" {
  expect messages(
    `Fix $n$. Set \begin{equation}\label{eq:c} C = n + 1. \end{equation} Then $C$ is independent of $n$.`
  ) == ["C is called independent of n, but it was built from n: C ← n."]
}

const layout = `\medskip \smallskip \bigskip \par \noindent \newline \newpage \clearpage \hfill \quad \, \: \\ \\[2pt] \vspace{2mm} \hspace*{1em} \vskip2pt \pagebreak[3] \centering \phantom{x} \item \item[(a)] \label{eq:n} \tag{k} \nonumber \qedhere`.split_text(
  " "
).map(it => "{it}")

// These have the places where the reader looks ahead, or behind.
const delicate: List<Text> = [
  `Fix $n$. Set \[ C = n + 1 . \] Then $C$ does not depend on $n$ .`,
  "Let a be a real and b a\nprime. So a divides c.",
  "Fix n\nCase 1: n is even (E)\nPick k\nCase 2: n is odd\nBy (E), k > 0",
  `\begin{lemma} Let $p$ be prime. \end{lemma} \begin{proof} Fix $q$. \end{proof} So $p > q$.`,
]

// The blocks, what's in force at each use and what that use means, and the warnings.
fn findings(text: Str) -> (List<Text>, List<(Text, Int?, List<Int>)>, List<Text>) {
  found = analyze(text)
  uses =
    found.uses.map(it => (it.mention.name, it.meaning, found.scopes.in_force(it.mention.at.start)))
  (found.scopes.blocks.map(it => it.title), uses, messages(text))
}

type Insertions = List<(u16, u8)> where it.size <= 20

test "layout changes nothing, wherever it's put" (pick: u8, insertions: Insertions) {
  proofs = delicate + examples.all
  plain = proofs[pick % proofs.size]
  var words = plain.split_inclusive('\n').flat_map(line => {
    if line[0] is '#' | '%' { ["{line}"] } else { line.split_inclusive(' ').map(it => "{it}") }
  })

  for (place, command) in insertions {
    edit word = words[place % words.size]

    // A blank line, a title or a comment would no longer be one.
    if word[0] is not '\n' | '#' | '%' { word = "{layout[command % layout.size]} {word}" }
  }

  expect findings(words.join("")) == findings(plain)
}

test "each layout command can stand in every gap, or on a line of its own" {
  (plain, command) = (each(delicate), each(layout))
  expect findings(plain.replace(" ", " {command} ").replace("\n", " {command}\n{command} "))
    == findings(plain)
  expect findings(plain.replace("\n", "\n{command}\n")).1 == findings(plain).1
}

const comments: List<Text> = [
  "Let n, k, q > 0.",
  "This ends the case.",
  "Case 7",
  "$",
  "∎",
  "see j",
]

test "a comment changes nothing, on its own line or after a sentence" (
  pick: u8,
  added: Insertions,
) {
  plain = examples.all[pick % examples.all.size]
  var bare = plain.lines().map(it => "{it}"), commented = plain.lines().map(it => "{it}")
  for (place, choice) in added {
    (line, comment) = (place % bare.size, comments[choice % comments.size])
    if choice < 128 and bare[line].ends_with(".") {
      commented[line] += " % {comment}"
    } else {
      bare[line] += "\n%"
      commented[line] += "\n{["  ", "\t"][place % 2]}% {comment}"
    }
  }

  expect findings(commented.join("\n")) == findings(bare.join("\n"))
}

expect messages("Fix n. Then n % k is 50% of j.").size == 2
