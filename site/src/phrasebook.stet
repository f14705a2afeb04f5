// The guide's samples. Each is a whole little proof, so a test can check what the guide says of it.
pub data Lesson { key title: Text, explanation: Text, sample: Text }

pub const lessons: List<Lesson> = [
  Lesson {
    title: "Introducing a symbol",
    explanation: """
      Use let, fix, choose, pick, take, set or define, or say “there is”, “for some” or “where”. A
      symbol is one letter, perhaps with a number, a prime or an accent. Write it plainly, or in
      LaTeX, which an accent needs.
      """,
    sample: `Let x > 0. Choose $\delta_1$ with $\delta_1 < x$. Then y < x.`,
  },
  Lesson {
    title: "Cases",
    explanation: """
      Begin with Case 1, Base case or Inductive step. A case lasts until “this ends the case”, the
      next case or “in both cases”. To nest one, write Case 1.1, Case A or Subcase.
      """,
    sample: "Fix n. Case 1: n is even. Then n = 2k for some k. This ends the case. So k < n.",
  },
  Lesson {
    title: "Assumptions",
    explanation: """
      Use suppose or assume. A contradiction ends one, and so does “conversely” or “this ends the
      supposition”. Cite it by a label, by its own words after “since”, or as the induction
      hypothesis.
      """,
    sample: "Fix x. Suppose (H) x² < 0. This is a contradiction. By (H), x is small.",
  },
  Lesson {
    title: "Dummies",
    explanation: """
      The symbol of “for all” lasts for its sentence, and the index of a sum, a set or an integral
      for its formula.
      """,
    sample: "For every n, we have n² ≥ 0. So n is real.",
  },
  Lesson {
    title: "Dependence",
    explanation: """
      A value depends on the symbols in the phrase that introduces it, and on all that those depend
      on. The page checks “independent of”, “does not depend on”, “depends on neither”, “but not
      on”, “depends only on” and “absolute constant”. If a theorem says that there is such a C, each
      C that its proof chooses or defines is checked.
      """,
    sample: "Fix n. Choose M > n. Set C = 2M, which does not depend on n.",
  },
  Lesson {
    title: "Theorems and proofs",
    explanation: """
      Theorem, Lemma, Claim and Proof each keep their symbols until QED, ∎ or “this completes the
      proof”. A later proof can name its statement, as in “Proof of Theorem 1”. A line that starts
      with # or % isn't read, unless it's a note. If a theorem says that there is a C, and its proof
      chooses or defines C, the Rename dialog has a box, “In the statement and its proof”. Leave it
      ticked to rename them all, or untick it to rename just one.
      """,
    sample: "Lemma 1. Let p be prime. Proof. Clearly p > 1. QED. Now double p.",
  },
  Lesson {
    title: "Notes",
    explanation: """
      If the page misses an introduction, put a note above that line, such as “% scoped: arbitrary G,
      X” or “% scoped: chosen z from x, T”. LaTeX doesn't print it. Each symbol comes in where the
      line first names it, and depends on the names after “from”. A chosen one also depends on the
      earlier symbols that its sentence mentions. The buttons on a “Never introduced” warning write a
      note for you.
      """,
    sample: """
      % scoped: arbitrary G
      Let H be a subgroup of a finite group G.
      Set C = |G|. Then C is an absolute constant.
      """,
  },
]
