# Reviews

## 2027-01-08, at 6445942

I tried some 300 short proofs in plain text and LaTeX, on cases, promises, renames and the new box. I
also tried undo, two tabs, a full store and long papers. Each finding below was seen on the page in
Chromium. Here ⏎ is a line break.

The ticket's first case works, and no ticked rename lost a promise's warning. 60,000 mangled texts gave
no panic in reading, warning, layout or renaming. At 3,000 lines, a key takes about 0.8 seconds.

### Bugs, worst first

1. **A ticked rename changes another theorem's proof, and leaves its own.**
   `Theorem 1. There is a C > 0.⏎Theorem 2. There is a C > 1.⏎Proof of Theorem 1. Set C = 1. ∎⏎Proof of Theorem 2. Set C = 2. ∎`
   Rename the C of line 2 to K, with the box ticked. Line 3 should never change, since the ticket says
   "its own proof". Lines 2 and 3 change and line 4 doesn't, so both theorems now differ from their
   proofs, with no warning. README.md only says that such a proof goes unchecked.

2. **After an integral sign, a rename misses uses and a broken promise passes.** Each C below was built
   from the symbol that it's called independent of, so it should warn, and a rename should take every use.
   - `Let $d > 0$ and $M > 0$. Set $C = \int_0^1 t\,dt + dM$. Then $C$ is independent of $d$.`
     It says "No warnings". Renaming d to h leaves `dM`, and neither the dialog nor a warning says so.
   - `Let $\mu$ be a measure. Let $f$ be a function. Set $C = \int f\,d\mu$. Then $C$ is independent of $\mu$.`
     The only warning is a false one, that a new μ hides the old. Renaming the measure to `\nu` leaves
     `d\mu`, and it then says "No warnings".
   - `Let $d>0$. Let $f$ be a function. Set $C = \int_0^d f(t)\,dt$. Then $C$ is independent of $f$.`
     It says that a new f hides the old and that t is never introduced, and nothing of the promise.

3. **A symbol is still known after its case.** SPEC.md says that it's unknown outside it, so the last k
   of each text should warn. None does.
   - `Fix n.⏎Case I: n = 1.⏎Case II: n = 2. Choose k > n.⏎Case III: n > 2. Then k > n.` It says "No
     warnings", and renaming k changes line 4 too. From "Case (iv)" to "Case (v)", only v is warned of.
   - `Fix n.⏎Case 1: n = 2. Choose k > n.⏎Case 2a: n > 2. Then k > n.` Case 2a is no part of Case 1.

4. **A symbol with a raised part is taken for the plain letter.**
   - `Fix $n$. Set $C = 1$ and $C_1 = 2n$. Set $K = C^2_1$. Then $K$ is independent of $n$.` It should
     give K ← C₁ ← n, as it does for `C_1^2`, which prints the same. It says "No warnings". Renaming the
     plain C to D writes `D^2_1`, which changes a use of another symbol.
   - `Let $x>0$. Case 1. Set $x' = 2$. This ends the case. Then $x^\prime > 0$.` That x′ has ended, and
     it says "No warnings".
   - `Fix $n$. Set $C = 1$. Set $C^* = 2n$. Then $C^*$ is independent of $n$.` It says "No warnings". It
     should report the promise, or else that it can't track `C^*`.

5. **A constant that's built from n is called independent of n, and it says "No warnings".** SPEC.md
   asks for a warning, and README.md says that each listed symbol is checked.
   - `Fix $n$. Let $f$ be a function. Set $C = f(1; n)$. Then $C$ is independent of $n$.` With a comma it
     warns. README.md ends a phrase at a semicolon, but this one is inside a formula's brackets.
   - `Fix $n$. Set $C = 2n$. Then $C$ is independent of the positive integer $n$.` The same goes for "of
     the particular choice of $n$", and, with m fixed too, for `of $m \in \mathbb{N}$ and $n$`.
   - `Fix $n$. Set $C = 2n$. Set $D = 1$. Then $C$ in this bound is independent of $n$.`
   - `Fix $n$. Let $C$ be the constant of Eq.~(2) applied to $n$. Then $C$ is independent of $n$.`

6. **A proof that defines or chooses C isn't held to its theorem's promise, and there's no box.**
   `Theorem. Let n ≥ 1. There is a C independent of n.⏎Proof. Let C be 2n. ∎` It should give C ← n, and
   rename both. It says "No warnings", and a rename changes line 1 alone. The same happens with `Choose C
   larger than any divisor of n.`, though README.md says that "choose" chooses. With "every" it works.

7. **A ticked rename leaves out the middle of a list of constants.**
   `Theorem. Let n ≥ 1. There are c₁, …, c₃ independent of n.⏎Proof. Set c₁ = 1. Set c₂ = 2n. Set c₃ = 1. ∎`
   c₂ breaks the promise, and it says "No warnings". Renaming c₁ to d₁ with the box ticked gives d₁, …, d₃
   in the statement, and d₁, c₂, d₃ in the proof. The ticket says that the two never end up with
   different names. The dialog doesn't say that anything stays.

8. **After one clash between tabs, a new proof isn't saved either.** Open one proof in two tabs. Edit it
   in the first while storage is full, free the storage, edit it in the second, and then in the first
   again. There, pick New proof, press Leave, and type. That proof clashes with nothing and there's room,
   so it should be saved. The page says that it couldn't save, and after a reload the proof is gone.

### Known gaps that could hurt, for the owner to decide

README.md names each of these, or a rule that leads to it.

- **`\begin{claim}` isn't a claim,** though the ticket names claims and the group writes LaTeX. With
  `Let $n \ge 1$. There is a $C$ independent of $n$.` in one, and `Set $C = 2n$.` in its proof, the
  promise goes unchecked and there's no box. Inside a theorem's proof, such a claim's own C is renamed
  with the theorem's.
- **A rename can still silence a theorem's promise.** In the ticket's first case, rename the proof's n.
  Or in `Theorem. Let n ≥ 1. There is an x₀ independent of n.⏎Proof. Set x₀ = 2n. Define x_{k+1} = 2x_k. ∎`
  rename the sequence x, which has no box. Each goes from one warning to "No warnings".
- **`Let C be an upper bound for n.` makes an arbitrary C,** so a theorem's promise isn't held against it.
- **A semicolon ends a list of conditions.** `Choose $C$ such that (i) $C > 1$; (ii) $C > n$.` passes as
  independent of n. So does the C of `Set $C = 1$. It suffices to take $C = 2n$.`
- **`\underline{Case 1:}` isn't a heading,** so that case's symbols last on, and nothing says so.
- **A lemma inside a proof ends that proof.** In `Theorem. Let x > 0.⏎Proof. Fix n.⏎Lemma. n > 0.⏎Proof.
  Clear. ∎⏎So n > x. ∎` there are three false warnings, and renaming n changes only line 2.
- **A rename changes words.** Renaming a gives `By b~lemma`, p gives `[3, qq. 10--12]`, and r gives
  `\text{Ps}` and `{\rm ts}`. It leaves the n of `\mathbb{R^n}` and `\mathrm{GL_n}`, with no warning.
- **A new name goes into a formula as it's typed.** `m_12` and `alpha` are accepted as m₁₂ and α, but
  LaTeX prints `$m_12^2$` and `$alpha^2$` as something else.
