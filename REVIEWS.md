# Reviews

Of the first review's bugs, 1, 2 and 3 have since been fixed, and of the second's, 2 and 4. The other
findings stand.

## 2027-01-08, at 6445942

I tried some 300 short proofs in plain text and LaTeX, on cases, promises, renames and the new box. I
also tried undo, two tabs, a full store and long papers. Each finding below was seen on the page in
Chromium. Here ⏎ is a line break.

The ticket's first case works, and no ticked rename lost a promise's warning. 60,000 mangled texts gave
no panic in reading, warning, layout or renaming. At 3,000 lines, a key takes about 0.8 seconds.

### Bugs, worst first

1. **A ticked rename changes another theorem's proof, and leaves its own.**
   `Theorem 1. There is a C > 0.⏎Theorem 2. There is a C > 1.⏎Proof of Theorem 1. Set C = 1. ∎⏎Proof of Theorem 2. Set C = 2. ∎`
   Rename the C of line 2 to K, with the box ticked. Line 3 should never change, since the ticket says
   "its own proof". Lines 2 and 3 change and line 4 doesn't, so both theorems now differ from their
   proofs, with no warning. README.md only says that such a proof goes unchecked.

2. **After an integral sign, a rename misses uses and a broken promise passes.** Each C below was built
   from the symbol that it's called independent of, so it should warn, and a rename should take every use.
   - `Let $d > 0$ and $M > 0$. Set $C = \int_0^1 t\,dt + dM$. Then $C$ is independent of $d$.`
     It says "No warnings". Renaming d to h leaves `dM`, and neither the dialog nor a warning says so.
   - `Let $\mu$ be a measure. Let $f$ be a function. Set $C = \int f\,d\mu$. Then $C$ is independent of $\mu$.`
     The only warning is a false one, that a new μ hides the old. Renaming the measure to `\nu` leaves
     `d\mu`, and it then says "No warnings".
   - `Let $d>0$. Let $f$ be a function. Set $C = \int_0^d f(t)\,dt$. Then $C$ is independent of $f$.`
     It says that a new f hides the old and that t is never introduced, and nothing of the promise.

3. **A symbol is still known after its case.** SPEC.md says that it's unknown outside it, so the last k
   of each text should warn. None does.
   - `Fix n.⏎Case I: n = 1.⏎Case II: n = 2. Choose k > n.⏎Case III: n > 2. Then k > n.` It says "No
     warnings", and renaming k changes line 4 too. From "Case (iv)" to "Case (v)", only v is warned of.
   - `Fix n.⏎Case 1: n = 2. Choose k > n.⏎Case 2a: n > 2. Then k > n.` Case 2a is no part of Case 1.

4. **A symbol with a raised part is taken for the plain letter.**
   - `Fix $n$. Set $C = 1$ and $C_1 = 2n$. Set $K = C^2_1$. Then $K$ is independent of $n$.` It should
     give K ← C₁ ← n, as it does for `C_1^2`, which prints the same. It says "No warnings". Renaming the
     plain C to D writes `D^2_1`, which changes a use of another symbol.
   - `Let $x>0$. Case 1. Set $x' = 2$. This ends the case. Then $x^\prime > 0$.` That x′ has ended, and
     it says "No warnings".
   - `Fix $n$. Set $C = 1$. Set $C^* = 2n$. Then $C^*$ is independent of $n$.` It says "No warnings". It
     should report the promise, or else that it can't track `C^*`.

5. **A constant that's built from n is called independent of n, and it says "No warnings".** SPEC.md
   asks for a warning, and README.md says that each listed symbol is checked.
   - `Fix $n$. Let $f$ be a function. Set $C = f(1; n)$. Then $C$ is independent of $n$.` With a comma it
     warns. README.md ends a phrase at a semicolon, but this one is inside a formula's brackets.
   - `Fix $n$. Set $C = 2n$. Then $C$ is independent of the positive integer $n$.` The same goes for "of
     the particular choice of $n$", and, with m fixed too, for `of $m \in \mathbb{N}$ and $n$`.
   - `Fix $n$. Set $C = 2n$. Set $D = 1$. Then $C$ in this bound is independent of $n$.`
   - `Fix $n$. Let $C$ be the constant of Eq.~(2) applied to $n$. Then $C$ is independent of $n$.`

6. **A proof that defines or chooses C isn't held to its theorem's promise, and there's no box.**
   `Theorem. Let n ≥ 1. There is a C independent of n.⏎Proof. Let C be 2n. ∎` It should give C ← n, and
   rename both. It says "No warnings", and a rename changes line 1 alone. The same happens with `Choose C
   larger than any divisor of n.`, though README.md says that "choose" chooses. With "every" it works.

7. **A ticked rename leaves out the middle of a list of constants.**
   `Theorem. Let n ≥ 1. There are c₁, …, c₃ independent of n.⏎Proof. Set c₁ = 1. Set c₂ = 2n. Set c₃ = 1. ∎`
   c₂ breaks the promise, and it says "No warnings". Renaming c₁ to d₁ with the box ticked gives d₁, …, d₃
   in the statement, and d₁, c₂, d₃ in the proof. The ticket says that the two never end up with
   different names. The dialog doesn't say that anything stays.

8. **After one clash between tabs, a new proof isn't saved either.** Open one proof in two tabs. Edit it
   in the first while storage is full, free the storage, edit it in the second, and then in the first
   again. There, pick New proof, press Leave, and type. That proof clashes with nothing and there's room,
   so it should be saved. The page says that it couldn't save, and after a reload the proof is gone.

### Known gaps that could hurt, for the owner to decide

README.md names each of these, or a rule that leads to it.

- **`\begin{claim}` isn't a claim,** though the ticket names claims and the group writes LaTeX. With
  `Let $n \ge 1$. There is a $C$ independent of $n$.` in one, and `Set $C = 2n$.` in its proof, the
  promise goes unchecked and there's no box. Inside a theorem's proof, such a claim's own C is renamed
  with the theorem's.
- **A rename can still silence a theorem's promise.** In the ticket's first case, rename the proof's n.
  Or in `Theorem. Let n ≥ 1. There is an x₀ independent of n.⏎Proof. Set x₀ = 2n. Define x_{k+1} = 2x_k. ∎`
  rename the sequence x, which has no box. Each goes from one warning to "No warnings".
- **`Let C be an upper bound for n.` makes an arbitrary C,** so a theorem's promise isn't held against it.
- **A semicolon ends a list of conditions.** `Choose $C$ such that (i) $C > 1$; (ii) $C > n$.` passes as
  independent of n. So does the C of `Set $C = 1$. It suffices to take $C = 2n$.`
- **`\underline{Case 1:}` isn't a heading,** so that case's symbols last on, and nothing says so.
- **A lemma inside a proof ends that proof.** In `Theorem. Let x > 0.⏎Proof. Fix n.⏎Lemma. n > 0.⏎Proof.
  Clear. ∎⏎So n > x. ∎` there are three false warnings, and renaming n changes only line 2.
- **A rename changes words.** Renaming a gives `By b~lemma`, p gives `[3, qq. 10--12]`, and r gives
  `\text{Ps}` and `{\rm ts}`. It leaves the n of `\mathbb{R^n}` and `\mathrm{GL_n}`, with no warning.
- **A new name goes into a formula as it's typed.** `m_12` and `alpha` are accepted as m₁₂ and α, but
  LaTeX prints `$m_12^2$` and `$alpha^2$` as something else.

## 2027-01-08, at 79a3fdb, a second look

The code is as it was above, so those findings stand and aren't repeated. I tried some 350 short proofs
on the built page in Chromium, mainly on references to lemmas, suppositions, cited assumptions, maxima,
sets and text that only looks like a heading or an ending. Here ⏎ is a line break.

I found no bug in the buttons that write notes, in Ctrl+Z inside a dialog, in deleting a proof that
another tab has open, or in opening odd files. A Latin-1 or UTF-16 file is refused with a message.
Nothing panicked. A display of 160 rows is read in under a second. One sentence with 40 rows of nested
quantifiers takes 3 seconds, and with 80 it takes 21, but a real proof is unlikely to have one.

### Bugs, worst first

1. **Citing a lemma can end the proof, so the theorem's promise and a ticked rename miss the rest.**
   - `Theorem. There is a C independent of n such that 1/n ≤ C for all n.⏎Proof. We use Fatou's⏎Lemma. Fix n. Set C = 2n. ∎`
     It should give C ← n and have a box, as it does with a space for the second ⏎. It says "No
     warnings", and has no box. So just wrapping a paragraph can lose a warning. The same happens with
     `This is easy, cf. Lemma 2.` or `Lemma 2 (b) applies.` as the proof's first sentence.
   - `Theorem. There is a C > 0.⏎Proof. Case 1. Set C = 1.⏎Case 2. This is easy, cf. Lemma 2. Set C = 2. ∎`
     Rename the C of line 1 to K, with the box ticked. All three should change, since the ticket says
     that the statement and its proof never end up with different names. Line 3 keeps its C, and it
     says "No warnings".

2. **A symbol under a max or sup, or in braces with a |, is taken for a new one.** Each is a plain use,
   so it should be checked and renamed.
   - `Let $\Omega$ be a domain and $u$ a function. Set $C = \max_\Omega |u|$. Then $C$ is independent of $\Omega$.`
     It should give C ← Ω. The only warning is a false one, that a new Ω hides the old. Renaming the
     domain to D leaves `\max_\Omega`, and it then says "No warnings". The a and b of `\max_{[a,b]} f`
     are also taken for new ones, and so are both letters of `\sup_X f`.
   - `Fix $t > 0$ and $x$. Set $C = \min\{t|x|, 1\}$. Then $C$ is independent of $t$.` It should give
     C ← t, and goes wrong in just the same way, for the warning and the rename.
   - `Case 1. Choose $x > 0$. Case 2. Set $C = \max\{1, |x|\}$.` That x has ended, and it says "No
     warnings". With round brackets it warns. An ended K also passes in `\sup_K |u|`.

3. **One case can cite another's assumption, if its words end some other formula.**
   `Fix x.⏎Case 1: x > 0.⏎Case 2: x < 0. Then -x > 0. Since x > 0, we are done.`
   It should say that "x > 0" ended with Case 1, as it does without the "Then" sentence. README.md only
   lets off words that the proof has worked out, and this one has worked out the opposite. It says "No
   warnings". Likewise, "Then 2n is even" lets the odd case say "Since n is even, we are done".

4. **A symbol is still known after its case or supposition.** The last k or j of each text should warn,
   by SPEC.md, and each says "No warnings".
   - `Fix x. Suppose (H) x > 0. We seek a contradiction. Choose k > x. This is absurd. So k > 1.` Without
     "We seek a contradiction" it warns. If `By (H), x > -1.` comes just after those words, it falsely
     says that (H) has ended.
   - `Fix n.⏎Case 1: n is even. Clearly n > 0. This completes the first step. Choose k > n.⏎Case 2: n is odd. Then k > n.`
     A step of Case 1 isn't Case 1, and README.md says that other wordings end nothing. "This completes
     Step 1" does the same. Renaming k changes line 3 too.
   - `Fix n.⏎(a) Case 1: n is even. Choose k > n.⏎(b) Case 2: n is odd. Then k > n.` The same goes for
     `1)` and `•` before the headings, though `1.` and `-` work. Renaming k changes line 3 too.
   - `Fix n.⏎Case 1: n is even. Choose k > n.⏎Case 2: n is odd. Choose j > n.⏎We conclude that in both cases j > n.`
     README.md says that a case ends at "in both cases". With "Thus" for "We conclude that", it warns.

5. **More broken promises get "No warnings".** Each should give a chain to n, by SPEC.md.
   - `Fix n. Set C₁ = 2n, C₂ = 1 and C₃ = 1. Then C₁, …, C₃ are independent of n.` It warns if C₃ is
     the 2n. Unlike in bug 7 above, the term that's missed is written out.
   - `Fix n. Set C = 2n. Set D = 1. Then neither C nor D depends on n.`
   - `Fix n. Set C = 2n. Then C does not even depend on n.` So do "does not actually depend", and
     `does *not* depend`, though `\emph{not}` works.
   - `Fix n. Choose C so much larger than n that it works. Then C is independent of n.`

6. **In plain text, a use is neither checked nor renamed, and the dialog doesn't say that it stays.**
   Each should give a chain, and a rename should take every use. Each says "No warnings".
   - `Let a, b, c > 0. Set C = 1-abc. Then C is independent of a.` Renaming a leaves `1-abc`. With
     spaces around the minus, it works.
   - `Let A be a matrix. Set C = rank (A). Then C is independent of A.` Renaming A leaves `(A)`, though
     README.md says that it's no label after a function. `det (A)` and `rank(A)` work.

### Known gaps that could hurt, for the owner to decide

README.md or the Guide names each of these, or a rule that leads to it.

- **Finishing the proof for one case ends the whole proof.** In `Theorem. Let n ≥ 1. There is a C
  independent of n.⏎Proof.⏎Case 1: n = 1. Set C = 1. This completes the proof when n = 1.⏎Case 2: n > 1.
  Set C = 2n. ∎` the promise goes unchecked, and n is said to have ended. A ticked rename leaves the C of
  Case 2, which the ticket rules out.
- **A rename merges or changes letters that print differently.** Renaming φ to g makes `Let $\phi$ and
  $\varphi$ be functions.` into `Let $g$ and $g$ be functions.` Renaming the prime p also renames the
  ideal of `Let $\mathfrak{p}$ be an ideal.` A constant c takes the complement `A^c` with it, and a time T
  the transpose `A^T`. None of these has a warning, before or after.
- **A second value for a symbol can go unseen.** After `Fix n. Set C = 1.`, the C of `We simply take
  C = 2n.` passes as independent of n. After `Fix n. Set D = 1.`, so does that of `Set C = 2D, where D = n².`
- **"Choose" and "given" cut a definition short as ordinary words too.** The C of `Let C be the number of
  ways to choose 2 of n things.` passes as independent of n, and so does that of `Let C be the constant
  (given by Lemma 2) for n.`
- **LaTeX's own labels aren't labels.** An equation that Case 1 supposes, with `\label{h}`, can be cited
  as `\eqref{h}` in Case 2 with no warning. After `\tag{H1}`, "By (H1)" is said to be never stated.
- **"Since" needs its comma.** After a case where n is even, `Since n is even there is a k with n = 2k.`
  passes in the odd case. With a comma after "even", it warns.
- **Text that LaTeX doesn't print can introduce a symbol.** `Fix $n$, % choose k > n⏎and note that
  $k > 0$.` says "No warnings". A "Choose" inside `\iffalse` or a comment environment counts too.
- **Some text that does print isn't read.** A line that starts with the `#A` of a set's size is skipped, so
  `Set C =⏎#A + n.` passes as independent of n, and renaming A leaves it. An italic 𝑛, as pasted from a
  PDF, is no symbol, so `Let 𝑛 > 0. Set C = 2𝑛. Then C is independent of 𝑛.` says "No warnings".
