# Proofs With Scoped Symbols

An editor for proofs that are written in careful English. It tracks where each symbol and assumption
is in force, and what each value was built from. It follows names and not reasoning, so it never
says that a proof is correct.

It's a page with no server, written in Stet. Stet's pages are experimental, and this one has only
been tried in Chromium.

    stet run --watch    # serves it, and prints the address
    stet prove          # proves the claims
    stet test           # runs the tests, which need Node 22.15 or later, and Chromium

## Open questions

None. The owner's answers to the earlier ones are among the rules below.

## Using it

Write with "let", "suppose", "choose", "Case 1" and "this ends the case". Formulas can be plain text
or LaTeX. **Guide** lists the phrases, and the menu under the title has examples.

- In the margin, each symbol and assumption has a line that runs as far as it's in force.
- The side panel lists what's alive at the cursor, and maps what was built from what.
- Warnings are underlined, and listed below the text. Click one to go there.
- To rename a symbol, click it and press **Rename** or F2. You see the change before it's made.
  A theorem's constant is renamed in its proof too, unless you untick the box.
- Proofs are saved in the browser as you type, and can be opened from a file or downloaded.
- Where the page has missed an introduction, press **Arbitrary** or **Chosen** beside the warning.
  That writes a note, which LaTeX doesn't print.

## Notes

A note tells the page where a symbol comes in. It's a line of its own, about the next line that's
neither blank nor a comment, so several may stand above one line.

    % scoped: arbitrary G, X
    % scoped: chosen z from x, T

Each rule is kept simple, and comes with its limit.

- **Writing one.** It begins with `%` and `scoped:`, and any other comment stays unread. Names are
  parted by commas, with or without dollar signs. Anything else spoils the whole note, even "and", a
  period, an index as in `v_n`, or `\mathbf`. A `#` title isn't a comment, so a note stops there.
- **The place.** Each name before "from" is introduced where its line first names it, and lasts as if
  "let" stood there. A letter that's read as a word, as "a" may be, names nothing. A note has one place
  for each name, so two cases on one line can't each get a k. And as with "let", a noted letter may
  crowd out an earlier symbol of that letter in its own sentence.
- A term with no other meaning, such as v₁ or vₙ, names v. It makes v a sequence if it's in the
  place's sentence and line. A `\bar z` with no other meaning names z, but f′ doesn't name f.
- A dummy at the place becomes the lasting symbol, and keeps its uses and what it was built from. If
  the words or an earlier note introduce a lasting symbol there, as they do the k of "n = 2k for some
  k", the note only adds its "from", and the role stays as it was.
- **Dependence.** The symbol depends on each name after "from", as that's meant at its place, even a
  dummy. One that isn't in force there gets the usual warning, in the note, and so do π and e.
- A symbol that a note makes chosen also depends on each symbol that its sentence mentions, if that
  was introduced earlier and is in force at its place. A dummy counts, so a chosen X depends on the x
  of "for all x ∈ X", and is no absolute constant. It's better called arbitrary. A promise's list is no
  mention, even that of "depends only on".
- That leaves out a value whose introducing phrase holds the place, or that was built from the noted
  symbol. Such a value depends on the noted symbol just as it would on any other there. So in "let
  m > 0 and n > z", n depends on z, and m and z don't depend on each other.
- Promises, a theorem's too, treat a noted symbol as any other arbitrary or chosen one.
- **A note that does nothing** gets a warning that says why: it can't be read, its line doesn't name
  the symbol, the place already means an older lasting symbol of that very name, the symbol is
  introduced there already and there's no "from", or a "from" would make it depend on itself. The rest
  of a readable note still counts.
- **Names in a note are uses,** which a rename changes. One that has no place is a use of whatever is
  in force at the note, if anything is. A rename is refused if it would change what a note builds a
  symbol from.
- **The buttons** come with a "Never introduced" warning, if a note for the name that it gives would
  settle its first place. Each writes that note above that place's line, as one step of undo. For v₁
  it names just v₁, so change that to v if you mean the sequence. No other warning has buttons.
- A note isn't part of the proof's wording. It's left out of quotations, and is never the title.

## Renaming a theorem's constant

- **Which go together.** A symbol that a theorem, lemma or claim says exists goes together with each
  symbol of that name that its own proof chooses or defines. Those are just the ones that a promise about
  it would be checked against, whether or not the statement makes one. If a statement says twice that
  there is a C, both go with the proof's, and so with each other.
- **The box.** For any one of them, the dialog has a box, "In the statement and its proof", which is
  ticked each time it opens. Ticked, all of them get the new name at each of their uses, as one step of
  undo, and the count and the preview cover them all. Unticked, just the one that was picked is renamed.
- **A symbol that goes together with no other gets no box,** and is renamed by itself. That includes the
  n of "independent of n", so renaming the statement's n or the proof's alone can still silence a
  promise's warning. So can unticking the box, or renaming a sequence with no box whose starting term is
  the constant.
- **All or none.** If the name would be refused for one of them, it's refused for all. With the box
  ticked, it's also refused if a broken promise would lose its warning, as when C takes a name on the
  list of "depends only on". Two warnings that come to read the same are listed as one, with both places.
- **Sequences.** The c of "there are c₁, …, cₙ" goes together with a c₁ that the proof sets. They change
  their letter and keep their numbers, so that c₁ can become d₁, but not K. Starting terms are renamed
  with their sequences, and so is whatever goes together with such a term.
- **A K of the proof's own** doesn't stop C from becoming K, if it's in a case where no C is in force.
  The owner decided so, since that's how a half-finished rename is mended. That K then goes together
  with the theorem's, and is held to its promise.
- **A C that isn't in force,** as in "in both cases, C works", is a use of no symbol, so the box leaves
  it. The owner decided that too. It keeps its letter and still warns, and the dialog counts it as staying.

## A proof that names its theorem

- **Whose it is.** If a proof's heading names an earlier theorem, lemma or claim, it's that statement's
  own proof, for promises and for the box. Of several matches it takes the latest. With none, it belongs
  to the statement just before it, as a plain "Proof" does.
- **Naming one** is by kind and number, as in "Proof of Theorem 1", or by `\ref`, `\cref` or their like
  to a `\label` in the statement, as in `\begin{proof}[Proof of Theorem~\ref{main}]`. The reference has
  to follow "of", or "of … in", or be the whole title. Only the first counts, with any that are listed
  with it, so "Proof of Theorem 1, using Lemma 2" names just the theorem.
- The page doesn't know the numbers that LaTeX prints, so an environment can only be named by its label.
  "Thm. 1", "the main theorem", an equation's label, a later statement and a `\section` title name nothing.
- **What it ends.** It ends any other statement that stands just before it, with a proof of that which has
  no ending. A proof that does have one further on goes on around it. Its own theorem's symbols don't come
  back, so if they've ended, a use of one is "never introduced" until the proof introduces it again.
- A statement that's left with no proof is read as any such, so its "if f is a function" introduces no f.
- A claim inside a proof has to be proved before that proof ends. If it's named only afterward, it gets no
  box, and its promise is only checked against its own C. A claim doesn't end the one before it, so two
  that wait for their proofs warn if each has a C.

## Sums, maxima, sets and integrals

- **A subscript without braces is one letter,** so the a of `\sum_i a_i` is a use. In plain text, write
  `∑_(i,j)` for two.
- **Under max, min, sup or inf,** in a subscript with no relation, a symbol is a dummy only if it stands
  alone or in a list, and the expression that follows mentions it. The others are uses, as the ends of
  `[a,b]` always are. So are the letters of `\max_{ij}`, which has no comma, and the x of `\sup_x f`.
- That expression reaches to the next relation, comma or word. So a set that it mentions is taken for a
  dummy, as in `\sup_K |K|`, and warns that it hides the old one. But a symbol that's in force or whose case
  has ended stays a use if it's only mentioned after a + or −, or alone under another extremum or an
  integral. So it does if it has an index, or stands in round brackets, as in `\sup_{(a,b)}`.
- **Bars that pair up inside braces are absolute values.** They're counted between one relation or comma
  and the next, and an odd one out starts a set's condition. So the bars of `\{d | d | n\}` pair up, unless
  you write `\mid`, and the lone bar of `\{f|_A, g\}` still makes f a dummy.
- **An integral ends with its differential,** or with a run such as `dx\,dy`. Its limits hold none, and nor
  does an index or a power. `\iint`, `\iiint` and `\oint` are integrals too. The differential is the first d
  before a letter that doesn't follow a + or −, and within one term, a dx outside brackets goes first. The
  search stops at a relation, a comma or running prose.
- So the product dM of `\int dM\,dt` or `\int t\,dt\,dM` is taken for a differential, unless you write Md. The
  dy of `\int P\,dx + Q\,dy` is taken for a product, and so is the d of `d^3x`.
- **The letter after that d** is a use if it's in force and the integrand doesn't mention it. Otherwise it's
  a dummy, so a measure whose case has ended passes in `\int f\,d\mu`, and one in force is hidden in
  `\int \mu(A)\,d\mu`. In `d\mu(x)`, μ is always a use and x is the dummy. That takes brackets with only
  symbols in them. A dummy doesn't reach into the limits, unless they have a relation, as `\int_{|x|<1}` does.
- **If a fraction's bottom is d and one letter,** perhaps with an index or a power, and its top begins with
  d, neither d is a symbol. That goes for `\frac`, and for dy/dx with no spaces in its top or bottom. The
  other letters are uses, so the x needs an introduction. A real quotient `\frac{dM}{dN}` is misread, and
  the d's of `\frac{d^2u}{dx\,dy}` are symbols.

## The LaTeX that it understands

- **Formulas:** `$…$`, `$$…$$`, `\(…\)`, `\[…\]`, and the environments equation, align, gather,
  multline and eqnarray. It knows the Greek letters, `\mathcal` capitals and the usual signs.
- **Arguments without braces** are one letter, so `\frac n2` and `x_n'` are uses of n.
- **Accents** on one letter, with or without braces: `\tilde` or `\widetilde`, `\hat` or `\widehat`,
  `\bar` or `\overline`, and `\vec`. The two of a pair are the same accent.
- **Structure:** the environments theorem, lemma, proposition, corollary and proof, and `\qed`.
- **Prose,** even inside a formula: `\text`, `\mbox`, `\emph`, `\textbf` and their like.
- **Words with accents,** such as `H\"older` and `Erd\H{o}s`, hold no symbols.
- **Markup that holds no symbols:** `\mathbb`, `\mathrm` and `\operatorname`, with or without braces;
  citations, references and section titles; lengths, colors and column layouts; and everything
  before `\begin{document}`.
- **Layout,** which is read as a space wherever it stands: `\medskip`, `\vspace{…}`, `\par`, `\quad`,
  `\item[(a)]`, `\label{…}`, `\tag{…}` and their like. So `\par` alone doesn't end a sentence.
- **Headings** count inside `\paragraph{…}`, `\item[…]`, `\textbf{…}` or `{\bf …}`, but not inside
  `\section{…}`. One needs no period before it at the start of a line, and "Case 2" needs none after it
  if a capital follows.

Macros aren't expanded. Any other command is taken for a sign, and its arguments are read as usual.
So `\mathbf{x}` and `\mathfrak{x}` are uses of x, and a rename changes them. A comment is skipped
only if its `%` is first on its line, or follows a sentence or layout, since it could be a remainder
or a percentage. The full lists are in `latex.stet` and `notation.stet`.

## The rules, and what's proved

The page first reads the text, and then applies its rules to what it found. The rules are proved as far
as this section says. **Reading the text is only tested.** That takes in:

- which letters are symbols, which symbol a spelling stands for, and what is only a word or markup;
- where a case begins and ends, and which theorem a proof belongs to;
- what a phrase introduces, mentions or cites, and which sentence is a recursion;
- which symbols are arbitrary, chosen or said to exist, and what is called independent of what;
- what a note says, and which line and place it's about.

So where the page misreads, any rule below can fail with no warning. A use that it takes for a word, a
label, markup or another symbol is neither checked nor renamed as it should be, and a word that it takes
for a symbol is renamed. REVIEWS.md has examples. That no text makes the page panic or hang is only
tested too.

Below, a *dummy* is a symbol such as the k of "for all k", and any other symbol is *lasting*. A *promise*
is a phrase such as "independent of n". A *link* says that one symbol was built directly from another.

**A symbol introduced inside a case is unknown outside it.** See `scopes.stet` and `analysis.stet`.
It's proved that:

- A symbol or an assumption is in force over all that its phrase asks for, as far as the cases,
  suppositions, proofs and theorems around it allow. No mention outside one of those ever means it.
  A name in a note counts as standing at its place.
- The side panel is given just what's in force. Grouping that by case is only tested.
- A name is known wherever something of that name is in force. Only a newer symbol of the very same
  name can hide one, so x never hides x₀, and C never hides `\tilde C`.
- If `\tilde C` was introduced while C was in force, it isn't taken for that C once it has ended.
  Otherwise, `\tilde C` is known wherever C is.
- The same goes for `\tilde C_1`, which also isn't taken for C while a `\tilde C` is in force. But it may
  be taken for a C₁ that was introduced by name, alone or in C₁, …, Cₙ.

**A use of something that isn't in force gets a warning.** It's proved that each such use gets one,
and that nothing in force is said not to be. The same goes for a cited assumption. See
`warnings.stet`. There are three exceptions:

- π, e, O, o, N, Z, Q and R may be let off, even under an accent, if their theorem introduces nothing
  of that name, but never in a note. That the last six are only let off beside a sign such as ∈ is
  only tested.
- Words after "since", a label such as (3) and "the induction hypothesis" are let off if their
  theorem assumes no such thing.
- So are words that the proof has worked out for itself. Finding those is only tested.

**Dependence carries through any chain of definitions.** See `dependence.stet`, `promises.stet` and
`constants.stet`. It's proved that:

- A symbol is linked to each lasting symbol that its definition mentions, and to each dummy there whose
  quantifier stands in front of the definition. A sequence is also linked to its starting terms. Any
  other link comes from a note.
- A recursive sequence's starting terms are just its numbered terms that aren't dummies, are
  introduced by the end of its sentence and are in force together with it, taking the newest of each
  name. So none comes from a case that has ended.
- A chain of links of any length is found, and each chain that's found is real. "Depends on" lists
  just what such chains reach, and "goes into" what they reach with each link turned round.
- "Independent of", "depends only on" and "absolute constant" get a warning that ends with the chain,
  for each other symbol that they rule out and that the value was built from. A promise that's kept
  gets none.
- "Depends only on" rules out just the arbitrary symbols and dummies that the value reaches without
  passing through its list. The chain that's shown has no listed symbol on it.
- A theorem's promise about a C that it says exists is checked against each C that its proof chooses
  or defines, where that C is introduced, and against the statement's own C only if there's none. Its
  list takes in each symbol of those names in the theorem and its proofs. No value outside those is blamed.
- Neither a promise nor the box reaches a proof that was found to name another statement, unless the
  theorem itself, or a proof that names it, stands inside that proof. Finding the name is only tested.

**No note fails in silence.** See `warnings.stet`, `placing.stet`, `links.stet` and `remedies.stet`.
It's proved that:

- A note that can't be read gets a warning. So does each name before "from", unless it introduces a
  lasting symbol on its line, or adds a "from" to one that's introduced there. That's checked on every
  reading. That a good note does work is only tested, and so is the reason that a warning gives.
- A noted symbol is unknown outside the case, supposition, proof or theorem that its place is in.
- Each name after "from" becomes a link of the noted symbol, or gets a warning.
- A symbol that a note makes chosen is linked to each earlier symbol that its sentence mentions and that
  is in force at its place. That leaves out a promise's list, and a value whose own phrase holds the
  place. Finding those values is only tested, and so is that notes add no other links.
- A note's link is only dropped if it would build a symbol from itself. Dependence carries through the
  rest, as through any other.
- Only a "Never introduced" warning has buttons. A button puts one note line directly above the line
  of the warning's first place, and keeps every other byte. That it's offered just where it settles
  that place, and is one step of undo, is only tested.

**A rename changes only that symbol's own uses.** See `renaming.stet` and `edits.stet`. It's proved
that:

- There's one edit at each of those uses, which for a sequence include those of its starting terms.
  With the box ticked, they also include those of each symbol that goes together with one that's renamed.
- It replaces just the part that was read as the old name. An accent, a number or a prime that isn't
  part of that name stays, so renaming z leaves the `\bar` of `\bar z`.
- It writes the new name, and adds only spaces and balanced braces. A small letter such as ₖ becomes
  another of the same height, or else the new name with a _ or ^ before it.
- Every other byte is kept, but for the closing brace of an accent that goes.

Where those spaces and braces are put is only tested, and the name goes in as you typed it, so it isn't
proved that a formula still says the same. The tests cover `\frac1k`, which may need braces, and the n
of 2ⁿ⁺¹, which stays small. A name that has no such small letter is refused there.

**A rename that would capture another symbol is refused.** This is checked on every call. The new text
is read from scratch, and it's proved that a rename succeeds only if every use still means what it
did, the other symbols' uses keep their names, each sequence keeps just its starting terms, notes ask
for the same links, and nothing that's in force together with the symbol has the new name already. Nor
does the symbol's own phrase build it from that name, even if the name isn't in force. That this takes in
the name under an accent, or after a semicolon in the formula, is only tested, and so is that a harmless
rename is accepted.

A rename can still change the warnings. A use that isn't in force keeps its old letter, even in a
promise, and quoted assumptions aren't compared. A theorem's promise goes by name, so its warning can
vanish if you rename its n, or rename its C with no box ticked.

**With the box ticked, a statement and its proof keep one name for a constant, and no promise loses its
warning.** See `partners.stet` and `renaming.stet`. It's proved that:

- Two symbols go together just if a promise about one would be checked against the other. The rename
  takes in the picked symbol, those that go with it and any starting terms, then theirs in turn, and
  nothing else.
- Afterward, those that had the picked symbol's name have the new one, and all that went together still do.
- Each promise that was broken is still broken by the same chain, and so gets its warning. Two promises
  of one kind with no symbol between them aren't told apart.

The last two are checked on every ticked rename, from the new text. They only cover the symbols that the
page found to go together, so **check the preview:**

- A proof whose heading names no statement that the page knows belongs to the one just before it.
- Of "there are c₁, …, c₃", only the terms that are written out go with the proof's. Its c₂ is neither
  renamed nor held to the promise.

The box, its count, the preview and undo are only tested, and so is taking the letter d from a typed d₁.

**The page never claims that a proof is correct.** It's proved that its one verdict only says "No
warnings" or a number of warnings, with a fixed caveat. That the number is right is only tested, even
for "No warnings", and so is that nothing else on the screen approves of a proof.

The warnings' order and the rest of their wording are only tested, including whether a use is called
early, ended or never introduced. So are the warnings for a reused name, a long name and a stray
ending, all that's drawn, and undo, saving and files. Scopes, nested blocks, renames, those of a
theorem's constant too, dependence, promises, theorems' promises, proofs that name their theorems, the
numbering of cases, sequences, accents, notes and chains of inequalities are also compared with plain
models, on generated proofs. Of saving, it's proved only that putting one proof on the shelf keeps the
others, and that a join of two tabs' shelves, if it succeeds, has all that either wrote.

## What was decided

The brief leaves these open. Each rule is kept simple, and comes with its limit.

- A symbol is one letter, perhaps with an accent, a number or primes. `ε`, `\epsilon` and `epsilon`
  are the same one, but `$mu$` is m times u. π, e, the O of O(n) and the R of x ∈ R need no introduction.
- A small letter is a use, as in xₚ or 2ᵐ. That leaves out ᶜ, ᵒ, an ordinal such as 2ⁿᵈ, Greek ones,
  and all capitals but ᴷ, ᴹ and ᴺ.
- A letter under an accent can be introduced, and is then a symbol of its own. Renaming it replaces
  the accent too. Where it isn't in force, it's a use of the plain letter, as a conjugate is. So
  while z is in force, "suppose `\bar z` ∈ A" and "consider `\bar z`" are about that z.
- Once `\tilde C` has been introduced while C is in force, even as a dummy, it never again means that
  C. After it ends, it warns as C′ does, and can't be renamed until that use is mended, since the use
  would fall to C. A C that's introduced later starts afresh.
- Outside dollar signs, "a", "A", "I" and short products such as "by" are told from words by their
  neighbors, which can go wrong. A letter that was read as a word isn't colored, and a rename leaves
  it alone. Dollar signs settle it.
- Outside formulas, the text can't always settle whether a letter is a symbol, as in "P. Hall" or
  "Appendix B". Such a letter is read as a symbol, so **a rename can change it.** Check the preview.
- The 2a of "Case 2a" or "by case 2a" is a label, but that of "in this case 2a is even" is a formula.
  Outside dollar signs, (2N) is a label unless it's beside a sign or follows a function such as log.
- After "let", "choose", "there is", "for some", "where" and the like, a chain of inequalities
  introduces each symbol that stands alone in it and isn't in force, apart from π. Its last side is
  only a use, unless "be" and a plural follow, and no list such as "m, n" shares that plural. What's
  introduced depends on the chain's symbols that were in force. If there's nothing new, the phrase
  is read as any other. "Suppose" takes no chain.
- A plural is a word that ends in s, but not in ss, us or is, or one of a few such as "radii". It has
  to come before any word such as "a", "of" or "that". So in "let a < b be real" and "be a pair of
  reals", b is only a use, and "let p > k be primes" introduces k even if a bound was meant.
- After "for", "for all", "whenever" and the like, and under a sum or its like, each symbol that
  stands alone in a chain and isn't in force is a dummy. The last side is only a use. The symbol that
  directly follows "for all", or is the first under a sum, is a dummy even if it's in force, and warns
  that it hides the old one, as in "for all k ≤ n".
- But a chain's first symbol is a use if it's in force and a later one, standing alone before the last
  side, isn't. So with i in force, "for all i < j ≤ n" is about that i, even if a new one was meant.
- Wherever a chain introduces symbols, a side between its first and last may be a list, as in
  1 ≤ i, j ≤ n, if its signs all point the same way. Each symbol on it is read as if it stood there
  alone.
- But if the chain's first side is a symbol that isn't in force, an ended symbol on its list is a use,
  unless "be" and a plural follow. So "let p > k, q > n" warns of an ended k or q, and so do "let
  a < k, m < b" and "for all i < j, k ≤ n". "Let 0 < k, m < 1" makes k afresh. That goes for any
  chain, under a sum too, so it's a false warning where a list was meant.
- The comma still parts two formulas if a symbol comes back, as in "p > k, q > k" or "m ≥ k, xₘ ≥ 1".
  So it does if the rest has to be the statement, as in "for all 1 ≤ i ≤ n, k ≤ 2i", even with a "by"
  or a "which" after it. Other words there make a list of n and k. And if m is all that's in force
  before the comma, "choose C > m, D > n" doesn't build C from n.
- A range that has a list and follows a comma, as in "i + j > 0, for all 1 ≤ i, j ≤ n", only reaches
  back if the statement names each symbol of that list.
- Such a range may go on to another chain after "and". After a comma, it only does so under a sum,
  before "we" or "there", or where the quantifier follows its statement. It also goes on from a
  chain to "and x ∈ A" or "and x, y ∈ A", but only by "and" and ∈, so not to ", x ∈ A" or "x in A".
- A symbol whose case has ended still warns where the words may not make a dummy: in "for k > n",
  after "whenever", and after an "each" or "every" that has no "for". The list of "for all n" stops
  where its statement begins, so k is only a use in "for all n, k > n". But if words follow that
  formula, as in "for all n, k > n is true", k is taken for a dummy.
- "Holds" or "hold" after a formula changes nothing, though it keeps two formulas apart. That's just
  the one word, and not "holds true".
- After a plain "for", or "choose" and the like, a chain's first side is a use if it's a symbol whose
  case or supposition has ended, unless "be" and a plural follow. So a second case that repeats
  "choose a < b < 1" warns of a. An ended k is still new further on, as in "choose 0 < k < n", as the
  first term of k₁ < … < kₙ, or if "choose" would have nothing else to introduce, as in "k > n > 0".
- The k of "there are k edges" or "choose k edges" is only a use. "Write n = 2k" introduces k only if
  n is in force. "Where k is odd" and "consider k" introduce a k if none is in force, even if an
  earlier one has ended, as "n = 2k + 1, where k is an integer" has to in a second case.
- A case also ends at the next case of its series, or at "in both cases". "This ends the case" ends
  the innermost case that has a heading, or else the latest "suppose". An ending that names Case 1, the
  base case, the inductive step, a direction or the proof ends that, and all that's inside it.
- Cases that are counted in digits are one series. Those with letters, Roman numerals or brackets, such as
  B, III, (v) or (2), are another, and a case of one nests in a case of the other. So Case II doesn't end
  Case 1, and Case (a) does end Case I. A case stays inside one whose label starts its own, as 1a, 1.2 and
  1(a) do in Case 1, and ends any other of its series. So Case 2a ends Case 1. Subcases only end each other.
- Roman numerals count up to XXXIX, and take a part from a to e. A small one needs a period, a colon or a
  bracket after it, and so does a V or an X with no IV or IX before it, since "Case X − 1 odd" is about X. One
  that's followed by a small word, as in "Case III is alike", is no label, and doesn't end Case II.
- A marker such as (a), (ii), 1) or • is passed over before a heading, as a `-` is, and then labels nothing.
  It has to start a sentence, or stand between a colon or a semicolon and "Case". "a." isn't one.
- "In both cases" counts within a sentence's first three words, or after words that only draw a conclusion,
  such as "we conclude that", "it follows that" or "we have shown that". Those are a fixed set, in
  `cues.stet`. Further on, as in "so k > 0 in both cases", it ends nothing.
- A contradiction that we "seek", "want", "need" or "shall derive" is still to come, and ends nothing. "We
  derive a contradiction" is taken to have reached it.
- "This completes Step 1" and "the first step" end nothing, since a step has no block. But a bare "the step"
  or "this step" is taken for the inductive one, and ends the innermost case.
- In an ending, "the even case", with any one word that doesn't already name a case, is the same as
  "the case". That word isn't matched with a heading, so it's the innermost case that ends, and "this
  completes the proof in the even case" ends the proof. Other wordings, such as "this ends the very
  last case" or "Case 2 when …", end and begin nothing.
- A supposition lasts to the end of its case or proof, unless a contradiction, "conversely" or
  "this ends the supposition" ends it sooner. "We may assume", "we can assume" and "without loss of
  generality" begin none of their own.
- An assumption counts as used where it's cited: by its label, by its own words after a word such as
  "since", as "the assumption of Case 1", or as the induction hypothesis. A silent use isn't seen,
  and nor is one with any other words, such as "since n > 0 is true".
- A value depends on what its introducing phrase mentions, even if that cancels, as in C = n − n. A
  later "suppose C > n" adds nothing. The phrase ends at a semicolon or at the next word such as
  "choose" or "given", and leaves out a remark such as ", which is below n" after an equation.
  "δ = δ(ε)" is no equation, and promises nothing.
- A promise is about the value that its phrase introduces, as in "there is a C > M independent of n",
  or else about the formula or list before it. After "and" or "but", it keeps its statement's subject.
  "It" and "this constant" are the latest value in force that was chosen or defined, which may not be
  the one that was meant. So is a subject that ends in a reference, such as "the C in (3)".
- Each symbol that's listed after "independent of", "does not depend on" or "depends on neither" is
  checked. The list may repeat its "on" or "of", and "upon" is the same as "on".
- In such a list, or that of "depends only on", a second or later symbol begins a new clause if a
  verb directly follows it. It's then not on the list, and a promise in that clause is about it
  alone. The verbs are a fixed set, in `grammar.stet`. So in "a constant independent of m and n is
  enough", n goes unchecked, unless you write "and of n". In "of n and D and E are …", D stays on
  the list, as it does in "of n and D clearly is …". As anywhere, a promise that hangs on another
  symbol is about that one, as in "D is below K, which is independent of n".
- After "depends on" and its list, each symbol after "but not on", "and not on" or ", not on" is
  checked too. The first list promises nothing, unless the words are "depends only on" or "only
  depends on". Then there are two promises, and each gets its own warning. "But not n" needs no "on",
  though "and not n" and ", not n" promise nothing without it.
- "Absolute constants c and C" is a promise about each symbol of that list.
- So is a promise after a list that one plural introduces, as in "constants c > 0 and C > 0" or "let c > 0
  and C > 0 be constants". The plural has to be a noun, so "there exist c > 0 and C > 0 independent of n" is
  only about C. An item with words before it, such as "a constant C", starts afresh. For symbols that are
  already in force, it has to follow a word such as "the", or be one of a few such as "constants".
- "Depends on only m", "on m only", "on m alone" and "solely on m" are the same as "depends only on
  m". None of them promises anything after a "not".
- "Depends only on m" rules out each other arbitrary symbol or dummy that the value reaches without
  passing through m, and the warning gives such a chain. So a supremum of f over X has to list both.
  "Absolute constant" rules out them all. A chosen value isn't ruled out, so after "choose k", C = k
  passes as an absolute constant.
- A symbol is arbitrary if it's chosen "arbitrarily". That word has to be in its own description,
  beside the verb or at the end of the condition, so "choose n arbitrarily large" counts, and "pick
  m > 0 and n > 0 arbitrarily" leaves m chosen. Otherwise "choose" and "take" choose.
- It's also arbitrary if "fix", "let … be a" or "let … be an" brings it in with a "such that" which
  mentions no other symbol. Any other letter counts, even π, a dummy or another of the same list. No
  word but these does, so "fix the least n such that n > 5" makes an arbitrary n. "Let K be a
  constant such that K > 5" makes an arbitrary K, so C = K is then no absolute constant.
- A promise isn't checked against its own subject, so "2n is independent of n" gets no warning. That
  slip is in plain sight.
- A term that was introduced by itself, such as x₀, keeps its meaning when the sequence x is
  introduced. Terms that are listed with dots, as in x₁, x₂, …, xₙ, are all one sequence.
- "Define a sequence by" and "define a function by", also with "the", "recursively" or
  "inductively", are read as "define" is. No other noun is. If more words follow, as "the rule" may,
  a formula such as x₀ = 1 has to come next, so "by doubling k" only uses k. The x of "by x ↦ 2x" is
  a dummy.
- A sequence is defined from its own terms if its phrase gives one term by an equation in another,
  or steps from one index to the next. It's then built from each term that was introduced by itself
  and is in force by the end of that sentence. A term that's set in a later sentence doesn't count.
- Those starting terms are renamed with the sequence. A rename that would part one from a sequence,
  or give a sequence a new one, is refused. So is renaming either of two sequences that share one.
- A theorem lasts to the end of its proof, or else to the next theorem or to a proof that names an
  earlier one. A ∎ just after "this proves the claim" is taken to be that claim's.
- The C that a theorem says exists isn't in force in that theorem's proof. But a promise that the
  statement makes about it is held against each C that the proof chooses or defines, inside a case too.
  The listed names mean any symbols of those names in the theorem or its proof. The statement's own C is
  only checked if the proof has no such C. Lemmas and claims are alike.
- That goes by name. A proof that uses other letters goes unchecked, and a C that it uses for
  something else is checked anyway, against every promise about that letter. An arbitrary C, as in "let
  C > n", isn't checked. Nor is one in another proof, such as that of a claim inside this one. So a
  claim may have a C of its own, and a "set C = 2n" in its proof isn't held to the theorem's promise.
- A statement says that C exists by "there is", "∃", "for some" or "has a", even under "for every". It
  doesn't by "let", "where" or "there is no", in a "suppose", directly after "if" or "whenever", or
  between an "if" and its "then".
- A rename is also refused if two symbols of one name would be in force together, even though no
  use is captured yet.
- So is a name that the symbol's own definition uses, even if it isn't in force or is only a dummy there.
  The C of "set C = w + 5" can't become w. That's just the definition itself, so the w of "since w > 0,
  choose C" is free, and so is one that C was only built from by way of another symbol.
- If a save fails, the page says so, and tries again at each key. It keeps what other tabs have saved
  meanwhile. If one of them rewrote the same proof, this tab's text stays unsaved, so download it.
- The whole text is read again at each key. That suits a proof of a few pages. At about 700 lines, a
  key took a fifth of a second or so, and 240 notes added about 40% to it.

## The code

| In site/src | What's there |
|-|-|
| reading/ | From text to tokens, sentences, blocks, phrases and notes |
| rules/ | Scopes, dependence, what notes do, warnings and renaming, with their claims |
| layout/ | What the margin, the list and the map draw, as plain values |
| desk.stet, library.stet | The open proof with its cursor and history, and the saved proofs |
| ui/ | The views, with their styles and page tests |

It uses Stet's look, panes, diff_view, undo, uploads, icons, dialog, menus, tabs, toasts, tooltips
and shortcuts. These parts were left:

- code_view's `CodeField` doesn't wrap lines, which prose needs, and can't color each symbol or draw
  in its margin.
- tree_view would repeat a symbol that several others were built from, so the map is an SVG. What's
  in force is one path of blocks, with no branches to open.
- data_table has nothing to do here. The warnings are sentences to click, in the order of the text.
- The `Listener` of shortcuts leaves Ctrl+Z to the textarea, whose own history doesn't know about
  renames. So the page matches its three commands with `keys_of`.
