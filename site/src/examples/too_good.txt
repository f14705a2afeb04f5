# Every function is bounded
% This proof has three slips. Click in it to see what's in force.
Theorem. Let f: ℕ → ℝ. There is a constant C with f(n) ≤ C for all n.

Proof. Let n be a natural number.
Case 1: n is even.
Choose k such that n = 2k.
Then f(n) = f(2k), which is finite. This ends the case.

Case 2: n is odd.
Choose j such that n = 2j + 1.
Then f(n) = f(2k + 1), which is finite. This ends the case.

Choose M such that M > |f(n)|.
Set B = M + 1.
Set C = 2B.
Since n is even, we get f(n) ≤ C.
The constant C is independent of n. ∎
