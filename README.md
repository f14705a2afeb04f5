# Proofs With Scoped Symbols

This is a web page for writing proofs in careful English, before they're formalized. As you type, it
shows which symbols and assumptions are in force. It warns if you use one too early or after its case
has ended, or if a constant that you called independent of n was built from n. It can also rename a
symbol. It follows names and not reasoning, so it never says that a proof is correct.

To start it, run `stet run --watch` in this folder, and open the address that it prints. You need Stet,
and Node 22.15 or later. The page has no server, and saves your proofs in the browser. Stet's pages are
experimental, and this one has only been tried in Chromium.

## Try it

Pick **New proof** from the menu at the top, and paste this:

```text
Theorem. There is a C independent of n such that 1/n ≤ C for all n.
Proof. Fix n.
Case 1: n is even. Choose k with n = 2k. Set C = 1.
Case 2: n is odd. Then k < n.
Set m = n + 1. Set C = 2m. ∎
```

The page underlines two places, and lists these warnings below the text. Click one to go there.

> **Line 4** *No longer in force* k was introduced in Case 1, which ended on line 3.
>
> **Line 5** *Not independent* The theorem promised that C is independent of n, but it was built from n: C ← m ← n.

Now click the first C, press F2, type K and press Enter. The constant is renamed in the theorem and in
both cases, and Ctrl+Z would undo that:

```text
Theorem. There is a K independent of n such that 1/n ≤ K for all n.
Proof. Fix n.
Case 1: n is even. Choose k with n = 2k. Set K = 1.
Case 2: n is odd. Then k < n.
Set m = n + 1. Set K = 2m. ∎
```

Each symbol and assumption has a line in the margin, which runs as far as it's in force. The side panel
lists what's alive at the cursor, and maps what was built from what. Formulas can be plain text or
LaTeX, and a proof can be opened from a file or downloaded. **Guide** lists the phrases that the page
knows, and the menu has more examples. If the page misses an introduction, press **Arbitrary** or
**Chosen** beside the warning, which writes a [note](#notes).

## What's proved and what's only tested

The page first reads your text, and then applies its rules to what it found. For what it found, it's
proved that:

- A symbol introduced inside a case is unknown outside it.
- A use of something that isn't in force gets a warning, with a few exceptions such as π.
- Dependence carries through any chain of definitions, so a broken "independent of n" gets a warning.
- A rename changes only the renamed symbol's own uses. That it captures no other is checked on every rename.
- The verdict is only ever "No warnings" or a number of warnings.

**Reading the text is only tested,** and so is all that's drawn, and most of saving. Where the page
misreads, any rule can fail with no warning, so check a rename's preview.
[The proofs in detail](#the-proofs-in-detail) says just how far each of these goes.

## Known misreadings

Here ⏎ is a line break. These get "No warnings", though they shouldn't:

- **C passes as independent of n** after `Set C = f(1; n)`, `Choose C such that (i) C > 1; (ii) C > n`,
  `Choose C so much larger than n that …`, `Let C be the constant of Eq.~(2) applied to n`, `… the number of
  ways to choose 2 of n things` or `… the constant (given by Lemma 2) for n`.
- **A second value goes unseen** in `Set C = 1. We simply take C = 2n` or `Set D = 1. Set C = 2D, where D = n²`.
- **A promise is missed** in `independent of the positive integer n`, `of the particular choice of n`,
  `of m ∈ ℕ and n`, `C in this bound is independent of n`, `neither C nor D depends on n`, `does not even
  depend` and `does *not* depend`. Of `C₁, …, C₃ are independent of n`, C₁ goes unchecked.
- **What has ended is still in force** after `\underline{Case 2:}` or `Case 2 when n > 1`. An ended
  assumption passes in `Then -x > 0. Since x > 0, …`, in `Since n is even there is …` with no comma, and
  as `\eqref{h}`.
- **A symbol is mistaken.** `C^*` and `x^\prime` are read as C and x, and a pasted italic `𝑛` as none. The
  k of `Fix n, % choose k` or `\iffalse Choose k. \fi` is introduced.

These make a rename go wrong, and most of them hide a broken promise too:

- **A use is left behind** in `1-abc`, `rank (A)`, `\mathbb{R^n}`, `\mathrm{GL_n}`, and a line that starts `#A + n`.
- **Something else is changed:** the plain C takes `C^2_1` with it, φ both `\phi` and `\varphi`, p the ideal
  `\mathfrak{p}`, c and T those of `A^c` and `A^T`, and a, p and r those of `By a~lemma`, `pp. 10` and `\text{Pr}`.
- **The proof keeps the old name** for its theorem's C after `Let C be 2n`, `Let C be an upper bound for n`,
  `Choose C larger than any divisor of n`, `Fatou's⏎Lemma.`, `cf. Lemma 2.`, `Lemma 2 (b) applies` or `This
  completes the proof when n = 1`. So it does under `\begin{claim}`, and for the c₂ of `There are c₁, …, c₃`.
- **A name goes in as it's typed,** so `m_12` and `alpha` print as something else in a formula.

These give false warnings: a `Lemma.` inside a proof ends that proof, and `By (H1)` can't cite a `\tag{H1}`.

## The rules

Each rule is kept simple, and comes with its limit. A *dummy* is a symbol such as the k of "for all k",
and any other symbol is *lasting*. A *promise* is a phrase such as "independent of n". A *tag* is something
such as (H1) or (3). A *plural* ends in s, but not in ss, us or is, or is one of a few such as "radii".

### Symbols

- A symbol is one letter, perhaps with an accent, a number or primes. `ε`, `\epsilon` and `epsilon` are
  the same one, but `$mu$` is m times u. π, e, the O of O(n) and the R of x ∈ R need no introduction.
- A small letter is a use, as in xₚ or 2ᵐ. That leaves out ᶜ, ᵒ, an ordinal such as 2ⁿᵈ, Greek ones, and
  all capitals but ᴷ, ᴹ and ᴺ.
- Outside dollar signs, "a", "A", "I" and short products such as "by" are told from words by their
  neighbors, which can go wrong. A letter that's read as a word isn't colored or renamed. That of "P. Hall"
  or "Appendix B" is read as a symbol, so **a rename can change it.** Dollar signs settle what's a symbol.
- The 2a of "Case 2a" or "by case 2a" is a case's number, but that of "in this case 2a is even" is a
  formula. Outside dollar signs, (2N) is a tag unless it's beside a sign or follows a function such as log.
- A letter under an accent can be introduced, and is then a symbol of its own, which is renamed with its
  accent. Otherwise it's a use of the plain letter, as a conjugate is. So while z is in force, "suppose
  `\bar z` ∈ A" and "consider `\bar z`" are about that z.
- Once `\tilde C` has been introduced while C is in force, even as a dummy, it never again means that C.
  After it ends, it warns as C′ does, and can't be renamed until that use is mended. A later C starts afresh.

### LaTeX

- **Formulas** are `$…$`, `$$…$$`, `\(…\)`, `\[…\]`, and the environments equation, align, gather, multline
  and eqnarray. The page knows the Greek letters, `\mathcal` capitals and the usual signs.
- **An argument or a subscript without braces** is one letter, so `\frac n2` and `x_n'` are uses of n, and
  `\sum_i a_i` is one of a. In plain text, write `∑_(i,j)` for two.
- **Accents** go on one letter, with or without braces: `\tilde` or `\widetilde`, `\hat` or `\widehat`,
  `\bar` or `\overline`, and `\vec`. The two of a pair are the same accent.
- **Structure** is the environments theorem, lemma, proposition, corollary and proof, and `\qed`.
- **Prose,** even inside a formula, is `\text`, `\mbox`, `\emph`, `\textbf` and their like.
- **There are no symbols** in words such as `H\"older` and `Erd\H{o}s`; in `\mathbb`, `\mathrm` and
  `\operatorname`, with or without braces; in citations, references, section titles, lengths, colors and
  column layouts; or before `\begin{document}`.
- **Layout** is read as a space: `\medskip`, `\vspace{…}`, `\par`, `\quad`, `\item[(a)]`, `\label{…}`,
  `\tag{…}` and their like. So `\par` alone doesn't end a sentence.
- **A comment** is skipped only if its `%` is first on its line, or follows a sentence or layout, since it
  could be a remainder or a percentage.
- **Macros aren't expanded.** Any other command is taken for a sign, and its arguments are read as usual,
  so `\mathbf{x}` and `\mathfrak{x}` are uses of x. The full lists are in `latex.stet` and `notation.stet`.

### Introducing a symbol

- "Choose" and "take" choose a symbol, unless it's chosen "arbitrarily". That word has to be in its own
  description, beside the verb or at the end of the condition. So "choose n arbitrarily large" makes n
  arbitrary, and "pick m > 0 and n > 0 arbitrarily" leaves m chosen.
- A symbol is also arbitrary if "fix", "let … be a" or "let … be an" brings it in with a "such that" which
  mentions no other letter, even π, a dummy or another of its list. Other words don't count, so "fix the
  least n such that n > 5" and "let K be a constant such that K > 5" both make arbitrary symbols.
- The k of "there are k edges" or "choose k edges" is only a use. "Write n = 2k" introduces k only if n is
  in force. "Where k is odd" and "consider k" introduce a k if none is in force, even if one has ended.
- "Define a sequence by" and "define a function by", also with "the", "recursively" or "inductively", are
  read as "define" is. No other noun is. If more words follow, a formula such as x₀ = 1 has to come next, so
  "by doubling k" only uses k. The x of "by x ↦ 2x" is a dummy.
- Terms that are listed with dots, as in x₁, x₂, …, xₙ, are all one sequence. A term that was introduced by
  itself, such as x₀, keeps its meaning when the sequence x is introduced.
- The list of "for all n" stops where its statement begins, so k is only a use in "for all n, k > n". But
  if words follow, as in "for all n, k > n is true", k is taken for a dummy. The one word "holds" or "hold"
  after a formula changes nothing, though it keeps two formulas apart. "Holds true" counts as words.

### Chains of inequalities

- After "let", "choose", "there is", "for some", "where" and the like, but not "suppose", a chain introduces
  each symbol that stands alone in it and isn't in force, apart from π. Those depend on the chain's symbols
  that were in force. If there's nothing new, the phrase is read as any other.
- Its last side is only a use, unless "be" and a plural follow, and no list such as "m, n" shares that
  plural. The plural has to come before any word such as "a", "of" or "that". So b is only a use in "let
  a < b be real" or "be a pair of reals", and "let p > k be primes" introduces k even if a bound was meant.
- After "for", "for all", "whenever" and the like, and under a sum or its like, such symbols are dummies,
  and the last side is only a use. The symbol that directly follows "for all", or is the first under a sum,
  is a dummy even if it's in force, and warns that it hides the old one. But it stays a use if the chain
  makes a later dummy, so with i in force, "for all i < j ≤ n" is about that i, even if a new one was meant.
- A side between the first and the last may be a list, as in 1 ≤ i, j ≤ n, if the signs all point the same
  way. Each symbol on it is read as if it stood there alone.
- The comma parts two formulas instead if a symbol comes back, as in "p > k, q > k" or "m ≥ k, xₘ ≥ 1". So it
  does if the rest has to be the statement, as in "for all 1 ≤ i ≤ n, k ≤ 2i", even with a "by" or a "which"
  after it, though other words there make a list. If m is all that's in force before the comma, "choose
  C > m, D > n" doesn't build C from n.
- A range may go on to another chain after "and". After a comma, it only does so under a sum, before "we"
  or "there", or where the quantifier follows its statement. It also goes on to "and x ∈ A" or "and
  x, y ∈ A", but not to ", x ∈ A" or "x in A".
- A range that has a list and follows a comma, as in "i + j > 0, for all 1 ≤ i, j ≤ n", only reaches back if
  the statement names each symbol of that list.
- A symbol whose case or supposition has ended stays a use, and warns, in "for k > n", after "whenever",
  and after an "each" or "every" that has no "for". Unless "be" and a plural follow, it also does so:
  - as a chain's first side, after a plain "for" or "choose" and the like. So a second case that repeats
    "choose a < b < 1" warns of a. It's still new further on, as in "choose 0 < k < n", as the first term
    of k₁ < … < kₙ, or if "choose" would have nothing else to introduce, as in "k > n > 0".
  - on the list of any chain whose first side is a symbol that isn't in force. So "let p > k, q > n" warns
    of an ended k or q, and so does "for all i < j, k ≤ n", though a list was meant. "Let 0 < k, m < 1"
    makes k afresh.

### Maxima, sets and integrals

- **Under max, min, sup or inf,** in a subscript with no relation, a symbol is a dummy only if it stands
  alone or in a list, and the expression that follows mentions it. The others are uses, as are the ends of
  `[a,b]`, the letters of `\max_{ij}` and the x of `\sup_x f`.
- That expression reaches to the next relation, comma or word, so the set of `\sup_K |K|` is taken for a
  dummy that hides it. But a symbol that's in force or whose case has ended stays a use if it's only
  mentioned after a + or −, or alone under another extremum or an integral. So it does if it has an index,
  or stands in round brackets, as in `\sup_{(a,b)}`.
- **Bars that pair up inside braces are absolute values.** They're counted between one relation or comma
  and the next, and an odd one out starts a set's condition. So the bars of `\{d | d | n\}` pair up, unless
  you write `\mid`, and the lone bar of `\{f|_A, g\}` makes f a dummy.
- **An integral ends with its differential,** or with a run such as `dx\,dy`. `\iint`, `\iiint` and `\oint`
  are integrals too. The differential is the first d before a letter that doesn't follow a + or −, and isn't
  in a limit, an index or a power. Within one term, a dx outside brackets goes first. The search stops at a
  relation, a comma or running prose. So the product dM of `\int dM\,dt` or `\int t\,dt\,dM` is taken for a
  differential, unless you write Md. The dy of `\int P\,dx + Q\,dy` and the d of `d^3x` are taken for products.
- **The letter after that d** is a use if it's in force and the integrand doesn't mention it, and else a
  dummy. So a measure whose case has ended passes in `\int f\,d\mu`, and one in force is hidden in
  `\int \mu(A)\,d\mu`. In `d\mu(x)`, with only symbols in the brackets, μ is always a use and x is the dummy.
  A dummy doesn't reach into the limits, unless they have a relation, as `\int_{|x|<1}` does.
- **A derivative's d's aren't symbols.** That's a `\frac`, or dy/dx with no spaces, whose top begins with d
  and whose bottom is d and one letter, perhaps with an index or a power. Its x needs an introduction. A real
  quotient `\frac{dM}{dN}` is misread, and the d's of `\frac{d^2u}{dx\,dy}` are symbols.

### Cases

- A heading needs no period before it at the start of a line, and "Case 2" needs none after it if a capital
  follows. It counts inside `\paragraph{…}`, `\item[…]`, `\textbf{…}` or `{\bf …}`, but not `\section{…}`.
- A marker such as (a), (ii), 1) or • is passed over before a heading, as a `-` is, and then tags nothing. It
  has to start a sentence, or stand between a colon or a semicolon and "Case". "a." isn't one.
- A case ends at the next case of its series. Those in digits are one series, and those with letters, Roman
  numerals or brackets, such as B, III, (v) or (2), are another. A case of one nests in a case of the other,
  so Case II doesn't end Case 1, and Case (a) does end Case I. A case stays inside one whose number starts
  its own, as 1a, 1.2 and 1(a) do in Case 1, but Case 2a ends Case 1. Subcases only end each other.
- Roman numerals count up to XXXIX, and take a part from a to e. A small one needs a period, a colon or a
  bracket after it, and so does a V or an X with no IV or IX before it, since "Case X − 1 odd" is about X. One
  that's followed by a small word, as in "Case III is alike", is no number, and doesn't end Case II.
- A case also ends at "in both cases", within a sentence's first three words or after words that only draw a
  conclusion, such as "we conclude that". Those are a fixed set, in `cues.stet`. Further on, as in "so k > 0
  in both cases", it ends nothing.
- "This ends the case" ends the innermost case that has a heading, or else the latest "suppose". So does "the
  even case", with any one word that doesn't name a case, since that word isn't matched with a heading. An
  ending that names Case 1, the base case, the inductive step, a direction or the proof ends that, and all
  inside it. So "this completes the proof in the even case" ends the proof.
- "This completes Step 1" and "the first step" end nothing, but a bare "the step" or "this step" is taken
  for the inductive one, and ends the innermost case. Other wordings, such as "this ends the very last case"
  or "Case 2 when …", end and begin nothing.

### Assumptions

- A supposition lasts to the end of its case or proof, unless a contradiction, "conversely" or "this ends
  the supposition" ends it sooner. "We may assume", "we can assume" and "without loss of generality" begin
  none of their own.
- A contradiction that we "seek", "want", "need" or "shall derive" is still to come, and ends nothing. "We
  derive a contradiction" is taken to have reached it.
- An assumption counts as used where it's cited: by its tag, by its own words after a word such as "since",
  as "the assumption of Case 1", or as the induction hypothesis. A silent use isn't seen, and nor is one in
  other words, such as "since n > 0 is true".

### Theorems and their proofs

Lemmas and claims follow the same rules as theorems.

- A theorem lasts to the end of its proof, or else to the next theorem or to a proof that names an earlier
  one. A ∎ just after "this proves the claim" is that claim's.
- A proof belongs to the earlier statement that its heading names, or the latest if several match. With
  none, it belongs to the statement just before it.
- A heading names one by kind and number, as in "Proof of Theorem 1", or by `\ref`, `\cref` or their like to
  a `\label` in the statement. The reference has to follow "of", or "of … in", or be the whole title. Only
  the first counts, with any that are listed with it, so "Proof of Theorem 1, using Lemma 2" names just the
  theorem. A number that LaTeX prints, "Thm. 1", "the main theorem", an equation's `\label`, a later
  statement and a `\section` title name nothing.
- Such a proof ends any other statement that stands just before it, with a proof of that which has no
  ending. A proof that does have one further on goes on around it. Its own theorem's symbols don't come
  back, so if they've ended, a use of one is "never introduced".
- In a statement that's left with no proof, "if f is a function" introduces no f.
- A claim inside a proof has to be proved before that proof ends, or its C has no values, and no box. A claim
  doesn't end the one before it, so two that wait for their proofs warn if each has a C.
- A statement says that C exists by "there is", "∃", "for some" or "has a", even under "for every". It doesn't
  by "let", "where" or "there is no", in a "suppose", directly after "if" or "whenever", or between an "if"
  and its "then".
- That C isn't in force in the proof. Its *values* are each C that the proof chooses or defines, inside a case
  too. An arbitrary C, as in "let C > n", isn't one, and nor is the C of another proof, such as that of a
  claim inside this one.
- The statement's promise about C is held against each value, or against its own C if there's none. The
  listed names mean any symbols of those names in the theorem or its proof. That all goes by name, so a proof
  in other letters goes unchecked, and a C that's used for something else is checked anyway.

### Dependence and promises

- A value depends on what its introducing phrase mentions, even if that cancels, as in C = n − n. A later
  "suppose C > n" adds nothing. The phrase ends at a semicolon or at the next word such as "choose" or
  "given", and leaves out a remark such as ", which is below n" after an equation. "δ = δ(ε)" is no equation,
  and promises nothing.
- A sequence is recursive if its phrase gives one term by an equation in another, or steps from one index to
  the next. It's then built from its *starting terms*, which were introduced by themselves and are in force
  by the end of that sentence.
- Each symbol that's listed after "independent of", "does not depend on" or "depends on neither" is checked.
  The list may repeat its "on" or "of", and "upon" is the same as "on".
- So is each symbol after "depends on m but not on", "and not on" or ", not on". "But not n" needs no "on",
  though "and not n" and ", not n" promise nothing without it. The first list promises nothing, unless it has
  an "only". Then there are two promises, each with its own warning.
- "Depends only on m" rules out each other arbitrary symbol or dummy that the value reaches without passing
  through m, so a supremum of f over X has to list both. "Only depends on", "on only m", "on m only", "on m
  alone" and "solely on m" are the same, and none promises anything after a "not". "Absolute constant" rules
  out all such symbols. A chosen one isn't ruled out, so after "choose k", C = k passes as absolute.
- On any of these lists, a second or later symbol begins a new clause if a verb directly follows it. It's then
  not on the list, and a promise in that clause is about it alone. The verbs are a fixed set, in
  `grammar.stet`. So in "a constant independent of m and n is enough", n goes unchecked, unless you write "and
  of n". In "of n and D and E are …" or "of n and D clearly is …", D stays on the list.
- A promise is about the value that its phrase introduces, as in "there is a C > M independent of n", or else
  about the formula or list before it, such as the K of "D is below K, which is independent of n". After "and"
  or "but", it keeps its statement's subject. "It", "this constant" and a subject such as "the C in (3)" are
  the latest value in force that was chosen or defined, which may not be the one that was meant.
- It's about each symbol of a list that one plural introduces, as in "absolute constants c and C", "constants
  c > 0 and C > 0" or "let c > 0 and C > 0 be constants". The plural has to be a noun, so "there exist c > 0
  and C > 0 independent of n" is only about C. An item such as "a constant C" starts afresh. For symbols
  already in force, the plural has to follow a word such as "the", or be one of a few such as "constants".
- A promise isn't checked against its own subject, so "2n is independent of n" gets no warning.

### Renaming

- A theorem's constant *goes together* with each of its values, whether or not the statement makes a promise.
  If it says twice that there is a C, both go with the proof's, and so with each other.
- For any of them, the dialog has a box, "In the statement and its proof", which is ticked each time it opens.
  Ticked, they're all renamed as one step of undo, and the count and the preview cover them all. A name that
  would be refused for one is refused for all. Unticked, just the picked one is renamed.
- Any other symbol gets no box. So a theorem's promise can lose its warning if you rename its n, untick the
  box, or rename a sequence whose starting term is the constant.
- Starting terms are renamed with their sequence, and with the box ticked, so is whatever goes together with
  them. The c of "there are c₁, …, cₙ" goes together with a c₁ that the proof sets, but only with the terms
  that are written out. Terms keep their numbers, so c₁ can become d₁, but not K.
- A use that isn't in force, as in "in both cases, C works", keeps its letter and its warning, even in a
  promise, and the dialog counts it as staying. Quoted assumptions aren't compared, so their warnings can
  change. Two warnings that come to read the same are listed as one, with both places.
- A rename is refused if:
  - it would capture a use, or two symbols of one name would be in force together. A K in a case where no C is
    in force doesn't stop C from becoming K, so a half-finished rename can be mended. That K is then a value.
  - the symbol's own definition uses the name, even if that isn't in force or is only a dummy there. The C of
    "set C = w + 5" can't become w, but that of "since w > 0, choose C" can. So can one that was only built
    from w by way of another symbol.
  - it would part a starting term from its sequence, or give a sequence a new one. Two sequences that share
    one can't be renamed apart.
  - the name has no small letter to stand in an index such as 2ⁿ⁺¹.
  - the text would be read differently, or a note would build a symbol from something else.
  - the box is ticked, and a broken promise would lose its warning, as when C takes a name on the list of
    "depends only on".

### Notes

A note tells the page where a symbol comes in, and LaTeX doesn't print it. It's a line of its own, about the
next line that's neither blank nor a comment, so several may stand above one line. A `#` title isn't a
comment. A note is left out of quotations, and is never the proof's title.

    % scoped: arbitrary G, X
    % scoped: chosen z from x, T

- It begins with `%` and `scoped:`. Names are parted by commas, with or without dollar signs. Anything else
  spoils the whole note, even "and", a period, an index as in `v_n`, or `\mathbf`.
- Each name before "from" is introduced at its *place*, where its line first names it, just as if "let" stood
  there. So it may crowd out an earlier symbol of that letter in its sentence, and promises treat it as any
  other. A letter that's read as a word names nothing, and two cases on one line can't each get a k.
- A term with no other meaning, such as v₁ or vₙ, names v, and makes v a sequence if it's in the place's
  sentence and line. A `\bar z` with no other meaning names z, but f′ doesn't name f.
- A dummy at the place becomes the lasting symbol, and keeps its uses and what it was built from. If the words
  or an earlier note introduce a lasting symbol there, the note only adds its "from", and not its role.
- The symbol depends on each name after "from", as that's meant at its place, even a dummy. One that isn't in
  force there gets the usual warning, in the note, and so do π and e.
- A chosen one also depends on each earlier symbol that its sentence mentions and that's in force at its place.
  A dummy counts, so the X of "for all x ∈ X" is better called arbitrary. A promise's list doesn't count. Nor
  does a value whose introducing phrase holds the place, or that was built from the noted symbol. So in "let
  m > 0 and n > z", n depends on z, and m and z don't depend on each other.
- A note that does nothing gets a warning that says why: it can't be read, its line doesn't name the symbol,
  the place already means an older lasting symbol of that name, the symbol is introduced there already and
  there's no "from", or a "from" would make it depend on itself. The rest of a readable note still counts.
- Names in a note are uses, which a rename changes. One with no place means whatever is in force at the note.
- Only a "Never introduced" warning has buttons, and only if a note would settle its first place. Each writes
  that note above the place's line, as one step of undo. For v₁ it names just v₁, so change that to v if you
  mean the sequence.

### Saving and speed

- If a save fails, the page says so, and tries again at each key. It keeps what other tabs have saved
  meanwhile. If one of them rewrote the same proof, this tab's text stays unsaved, so download it.
- **After such a clash, the tab can't save a new proof either,** even with room to spare, and a reload loses
  what you typed there. So download your work and reload before you go on.
- The whole text is read again at each key, which suits a proof of a few pages. At about 700 lines, a key took
  a fifth of a second or so, and 240 notes added about 40%. One sentence with 40 rows of nested quantifiers
  takes seconds.

## The proofs in detail

All of this is about what the page found in the text. These parts of reading are only tested:

- which letters are symbols, which symbol a spelling stands for, and what is only a word or markup;
- where a case begins and ends, and which theorem a proof belongs to;
- what a phrase introduces, mentions or cites, and which sentence is a recursion;
- which symbols are arbitrary, chosen or said to exist, and what is called independent of what;
- what a note says, and which line and place it's about.

**Scope,** in `scopes.stet` and `analysis.stet`. It's proved that:

- A symbol or an assumption is in force over all that its phrase asks for, as far as the cases, suppositions,
  proofs and theorems around it allow. No mention outside one of those ever means it. A name in a note counts
  as standing at its place.
- The side panel is given just what's in force. Grouping that by case is only tested.
- A name is known wherever something of that name is in force. Only a newer symbol of the very same name can
  hide one, so x never hides x₀, and C never hides `\tilde C`.
- If `\tilde C` was introduced while C was in force, it isn't taken for that C once it has ended. Otherwise,
  it's known wherever C is. The same goes for `\tilde C_1`, which also isn't taken for C while a `\tilde C` is
  in force. But it may be taken for a C₁ that was introduced by name, alone or in C₁, …, Cₙ.

**Warnings,** in `warnings.stet`. It's proved that each use or citation of something that isn't in force gets
one, and that nothing in force is said not to be. There are three exceptions. In these, a *passage* is a
theorem with the proof that follows it, or a proof that stands apart.

- π, e, O, o, N, Z, Q and R may be let off, even under an accent, if their passage introduces nothing of that
  name, but never in a note. That the last six are only let off beside a sign such as ∈ is only tested.
- Words after "since", a tag such as (3) and "the induction hypothesis" are let off if their passage assumes
  no such thing.
- So are words that the proof has worked out for itself. Finding those is only tested.

It's also proved that the one verdict only says "No warnings" or a number of warnings, with a fixed caveat.
That the number is right is only tested, even for "No warnings", and so is that nothing else on the screen
approves of a proof.

**Dependence,** in `dependence.stet`, `promises.stet` and `constants.stet`. A *link* says that one symbol was
built directly from another. It's proved that:

- A symbol is linked to each lasting symbol that its definition mentions, to each dummy there whose quantifier
  stands in front of the definition, and to its starting terms. Any other link comes from a note.
- A recursive sequence's starting terms are just its numbered terms that aren't dummies, are introduced by the
  end of its sentence and are in force together with it, taking the newest of each name. So none comes from a
  case that has ended.
- A chain of links of any length is found, and each chain that's found is real. "Depends on" lists just what
  such chains reach, and "goes into" what they reach with each link turned round.
- A promise gets a warning that ends with the chain, for each other symbol that it rules out and that the value
  was built from. One that's kept gets none.
- "Depends only on" rules out just the arbitrary symbols and dummies that the value reaches without passing
  through its list. The chain that's shown has no listed symbol on it.
- A theorem's promise is checked against each of its constant's values, where that's introduced, and against
  the statement's own only if there's none. Its list takes in each symbol of those names in the theorem and its
  proofs. No value outside those is blamed.
- Neither a promise nor the box reaches a proof that was found to be another statement's, unless the theorem
  itself, or a proof of it, stands inside that proof.

**Notes,** in `warnings.stet`, `placing.stet`, `links.stet` and `remedies.stet`. It's proved that:

- A note that can't be read gets a warning. So does each name before "from", unless it introduces a lasting
  symbol on its line, or adds a "from" to one that's introduced there. That's checked on every reading. That a
  good note does work is only tested, and so is the reason that a warning gives.
- A noted symbol is unknown outside the case, supposition, proof or theorem that its place is in.
- Each name after "from" becomes a link or gets a warning. A note's link is only dropped if it would build a
  symbol from itself.
- A symbol that a note makes chosen is linked to each earlier symbol that its sentence mentions and that's in
  force at its place, but for a promise's list and a value whose own phrase holds the place. Finding those
  values is only tested, and so is that notes add no other links.
- Only a "Never introduced" warning has buttons. A button puts one note line directly above the line of the
  warning's first place, and keeps every other byte. That it's offered just where it settles that place, and is
  one step of undo, is only tested.

**What a rename changes,** in `targets.stet`, `partners.stet`, `fitting.stet` and `edits.stet`. It's proved that:

- There's one edit at each use of the symbol and of its starting terms. With the box ticked, that takes in the
  symbols that go together with those, then theirs in turn, and nothing else. Two symbols go together just if a
  promise about one would be checked against the other.
- An edit replaces just the part that was read as the old name, so renaming z leaves the `\bar` of `\bar z`.
- It writes the new name, and adds only spaces and balanced braces. A small letter such as ₖ becomes another of
  the same height, or else the new name with a _ or ^ before it.
- Every other byte is kept, but for the closing brace of an accent that goes.

Where those spaces and braces are put is only tested, as in `\frac1k`, so it isn't proved that a formula still
says the same.

**What a rename refuses,** in `renaming.stet`. This is checked on every call, by reading the new text from
scratch. It's proved that a rename succeeds only if:

- Every use still means what it did, the other symbols' uses keep their names, each sequence keeps just its
  starting terms, and notes ask for the same links.
- Nothing that's in force together with a renamed symbol has its new name already, and its own phrase doesn't
  build it from that name. That this takes in the name under an accent, or after a semicolon, is only tested.
- With the box ticked, those that had the picked symbol's name have the new one, and all that were found to go
  together still do. Each promise that was broken is still broken by the same chain, and so gets its warning.
  Two promises of one kind with no symbol between them aren't told apart.

That a harmless rename is accepted is only tested. So are the box, its count, the preview, and taking the
letter d from a typed d₁.

**Saving,** in `shelf.stet`. It's proved only that putting one proof on the shelf keeps the others, and that a
join of two tabs' shelves, if it succeeds, has all that either wrote.

**The rest is only tested:** the warnings' order and wording, including whether a use is called early, ended or
never introduced; the warnings for a reused name, a long name and a stray ending; all that's drawn; undo and
files; and that no text makes the page panic or hang. Scopes, blocks, case numbers, renames, dependence,
promises, named proofs, sequences, accents, notes and chains are also compared with plain models, on generated
proofs.

## The code

    stet prove          # proves the claims
    stet test           # runs the tests, some of them in Chromium

| In site/src | What's there |
|-|-|
| reading/ | From text to `tokens`, `sentences`, `headings` and `blocks`. Then `introductions` and `dummies` draft symbols, which `settling` accepts or drops, and `independence` and `subjects` read promises |
| rules/ | Scopes, dependence, what notes do, warnings and renaming, with their claims. Start at `analysis` |
| layout/ | What the margin, the list and the map draw, as plain values |
| desk.stet, library.stet | The open proof with its cursor and history, and the saved proofs |
| ui/ | The views, with their styles and page tests |

A test file is named for its subject. It stands beside that subject's module, or in site/src if the subject
runs through several. Shared helpers are in `answers.tests`, `steps.tests`, `half_typed.tests` and
`reading/outlines.tests`. `readme.tests` reads the example above back from the page.

The page uses Stet's look, panes, diff_view, undo, uploads, icons, dialog, menus, tabs, toasts, tooltips and
shortcuts. These parts were left:

- code_view's `CodeField` doesn't wrap lines, which prose needs, and can't color each symbol or draw in its
  margin.
- tree_view would repeat a symbol that several others were built from, so the map is an SVG. What's in force is
  one path of blocks, with no branches to open.
- data_table has nothing to do here. The warnings are sentences to click, in the order of the text.
- The `Listener` of shortcuts leaves Ctrl+Z to the textarea, whose own history doesn't know about renames. So
  the page matches its three commands with `keys_of`.
