// A proof whose heading names an earlier statement is that statement's own.
import ./answers { messages, renamed, warned_lines }
import ./rules/analysis { analyze }
import ./rules/partners
import ./rules/warnings { find_warnings }

// The lines that change when the C of this one is renamed, with the box ticked.
fn changed_lines(text: Str, line: Int) -> List<Int> {
  answer = renamed(text, "C", "K", line: line, is_joint: true)
  (before, after) = (text.lines(), answer.lines())
  expect after.size == before.size
  List.filled_by(after.size, i => i + 1).filter(number => after[number - 1] != before[number - 1])
}

const plain_paper = """
  Theorem 1. There is a C independent of n such that 1/n ≤ C for all n.
  Lemma 2. There is an absolute constant C > 1.
  Proof of Theorem 1. Fix n. Set C = 2n. ∎
  Proof of Lemma 2. Set C = 2. ∎
  """

const latex_paper = [
  `\begin{theorem}\label{main} There is a $C$ independent of $n$ such that $1/n \le C$ for all $n$. \end{theorem}`,
  `\begin{lemma}\label{aux} There is an absolute constant $C > 1$. \end{lemma}`,
  `\begin{proof}[Proof of Theorem~\ref{main}] Fix $n$. Set $C = 2n$. \end{proof}`,
  `\begin{proof}[Proof of Lemma~\ref{aux}] Set $C = 2$. \end{proof}`,
].join("\n")

test "a proof that names its theorem is held to that one's promise, and renamed with it" {
  (text, maker) = each((plain_paper, "Theorem 1"), (latex_paper, "The theorem"))
  expect messages(text)
    == ["{maker} promised that C is independent of n, but it was built from n: C ← n."]
  expect [1, 2, 3, 4].map(line => changed_lines(text, line)) == [[1, 3], [2, 4], [1, 3], [2, 4]]
}

type Kind = theorem | lemma | corollary
type Number = one | two
data Name { kind: Kind, number: Number }

// A proof may name any statement, even one that's still to come, and may lack its ∎.
type Part = statement(Name) | proof(Name?, Bool)
type Paper = List<Part> where it.size <= 8

fn title(name: Name) -> Text {
  "{name.kind.name[..1].upper_ascii()}{name.kind.name[1..]} {Int(name.number) + 1}"
}

fn label(name: Name) -> Text { `{` + "{name.kind.name}:{name.number.name}}" }

const promise = "There is a $C$ independent of $n$ with $1 < C + n$ for all $n$."

// Each part is a line, with a C of its own.
fn line_of(part: Part, is_latex: Bool) -> Text {
  match part {
    :statement(name) if is_latex => `\begin{@}\label#`
        .replace("@", name.kind.name)
        .replace("#", label(name))
      + promise
      + `\end{@}`.replace("@", name.kind.name)
    :statement(name) => "{title(name)}. {promise}"
    :proof(named, is_ended) => {
      heading: Text = match named {
        some(name) if is_latex => `\begin{proof}[Proof of \cref` + "{label(name)}]"
        some(name) => "Proof of {title(name)}."
        none => "Proof."
      }

      "{heading} Fix $n$. Set $C = 2n$. {if is_ended { "∎" } else { "" }}"
    }
  }
}

// For each part, the position of the statement that it's a proof of.
fn owners(paper: [Part]) -> List<Int?> {
  var found = List<Int?>(), current: Int? = none
  for i, part in paper {
    match part {
      :statement(_) => {
        current = i
        found.push(none)
      }
      :proof(named, is_ended) => {
        if named is some(name) {
          current = paper[..i].find_last_where(it => it == :statement(name)) else current
        }

        found.push(current)
        if is_ended { current = none }
      }
    }
  }

  found
}

test "a promise and the box reach just a statement's own proofs, in any order" (
  parts: Paper,
  is_latex: Bool,
) {
  // A proof that follows an unended one is a part of it, unless it names another statement. The
  // model leaves such parts out, by ending the first.
  var paper = parts
  for i in 1..paper.size {
    :proof(named, false) = parts[i - 1] else continue
    if parts[i] is not :proof(_, _) { continue }
    so_far = owners(paper[..i + 1])
    if so_far[i] == so_far[i - 1] { paper[i - 1] = :proof(named, true) }
  }

  found = analyze(paper.map(part => line_of(part, is_latex)).join("\n"))
  expected = owners(paper)
  lines = List.filled_by(paper.size, i => i)
  blamed = find_warnings(found)
    .filter(it => it.message.contains("promised"))
    .flat_map(it => it.places.map(at => found.line_of(at.start) - 1))
  expect blamed.sorted() == lines.filter(i => expected[i] is not none)

  for id, symbol in found.scopes.bindings {
    if symbol.name != "C" { continue }
    line = found.line_of(symbol.at.start) - 1
    statement = expected[line] else line
    together =
      partners.tied_to(found.scopes, id).map(it => found.line_of(found.binding(it).at.start) - 1)
    expect together.sorted() == lines.filter(i => i == statement or expected[i] == statement)
  }
}

// The statement's line, if the C of the last line goes together with one.
fn owner_of(statements: Str, heading: Str) -> Int? {
  text = "{statements}\n{heading} Set C = 1. ∎"
  lines = changed_lines(text, text.lines().size)
  if lines.size == 2 { lines[0] } else { none }
}

const stated = [
  `Theorem 1. \label{main} There is a C.`,
  "Theorem 1.2 (Old). There is a C.",
  "Lemma 1. There is a C.",
  "Theorem A. There is a C.",
  "Proposition III. There is a C.",
  `\begin{lemma}[New] There is a C. \label{new} \begin{equation}\label{eq} 1 = 1. \end{equation} \end{lemma}`,
  `Lemma 12. There is a C. % \label{main}`,
].join("\n")

test "a heading names a statement in any of these ways, and else the proof is the last one's" {
  (heading, line) = each(
    ("Proof of Theorem 1:", 1),
    ("Proof (of Theorem 1).", 1),
    ("**Proof of Theorem 1** Apply Lemma 1.", 1),
    (`\paragraph{Proof of Theorem 1}`, 1),
    (`\noindent\emph{Proof of Theorem~\ref{main}.}`, 1),
    (`\begin{proof}[Proof of Theorem 1.]`, 1),
    (`\begin{proof}[Theorem \ref{main}]`, 1),
    (`\begin{proof}[Sketch of the proof of \autoref{main}]`, 1),
    ("Proof of Theorem 1, using Lemma 1.", 1),
    ("Proof of Theorem 1(a).", 1),
    ("Proof of the upper bound in Theorem 1.", 1),
    ("Proof of Theorem 1.2.", 2),
    ("Proof (of Theorem 1.2).", 2),
    ("Proof of Theorems 1 and 1.2.", 2),
    ("Proof of Lemma 1.", 3),
    ("Proof of Theorem 1 and Lemma 1.", 3),
    ("Proof of Theorem A.", 4),
    ("Proof of Proposition III.", 5),
    (`Proof of Lemma \ref{new}.`, 6),
    ("Proof.", 7),
    ("Proof of the theorem.", 7),
    ("Proof of Theorem 2.", 7),
    ("Proof of Corollary 1.", 7),
    (`Proof of \eqref{eq}.`, 7),
    ("Proof (using Theorem 1).", 7),
    ("Proof: by Theorem 1, we may go on.", 7),
    ("Proof of Lemma 9: as in Theorem 1.", 7),
    ("**Proof** The proof of Theorem 1 works.", 7),
  )
  expect owner_of(stated, heading) == line
}

test "the statement before such a proof has ended, and so has its own, unless it's still open" {
  lemma = "Theorem 1. Let x > 0.\nLemma 2. Let m > 0.\n"
  expect messages("{lemma}Proof of Lemma 2. Then m > 0. ∎") == []
  expect messages("{lemma}Proof of Theorem 1. Then x > m. ∎")
    == ["x", "m"].map(it => "{it} is never introduced. Try “Let {it} be …”.")
}

test "a statement is read in the same way wherever its proof is" {
  theorem = "Theorem 1. If f is a function, then there is a C > f(0).\n"
  expect messages("{theorem}Lemma 2. 1 > 0.\nProof of Theorem 1. Set C = 1. ∎") == []
}

test "claims may be proved later too, inside a proof that goes on afterward" {
  ending = each("∎", "This proves the claim.", "This proves the claim. ∎")
  text = """
    Theorem. There is a C.
    Proof. Fix n.
    Claim 1. There is a C > n.
    Claim 2. There is a C > 2n.
    Proof of Claim 1. Set C = 3n. {ending}
    Proof of Claim 2. Set C = 4n. {ending}
    Set C = 5n. ∎
    """

  // A claim ends no other, so both are in force on line 4.
  expect messages(text) == ["This new C hides the C of line 3, which is still in force."]
  expect [1, 3, 4].map(line => changed_lines(text, line)) == [[1, 7], [3, 5], [4, 6]]
  expect owner_of("Claim 1. There is a C.\nLemma 2. There is a C.", "Proof of Claim 1.") == 1
}

test "a lemma may be proved in the middle of a proof that has an ending of its own" {
  (ending, last) = (each("∎", "This completes the proof. ∎"), each("∎", `\end{proof}`))
  text = """
    Lemma 1. There is a C.
    Theorem 2. There is a C.
    Proof. Fix n.
    Proof of Lemma 1. Set C = 1. {ending}
    Set C = n. {last}
    """
  expect messages(text) == []
  expect [1, 2].map(line => changed_lines(text, line)) == [[1, 4], [2, 5]]
}

test "a value that a note introduces in a later proof is its theorem's too" {
  text = """
    Theorem 1. There is a C independent of n such that 1/n ≤ C for all n.
    Lemma 2. There is a C > 0.
    Proof. Set C = 1. ∎
    Proof of Theorem 1. Fix n.
    % scoped: chosen C
    The theorem holds with C = 2n. ∎
    """
  expect warned_lines(text) == [6]
  expect messages(text)
    == ["Theorem 1 promised that C is independent of n, but it was built from n: C ← n."]
  expect changed_lines(text, 1) == [1, 5, 6]
}
