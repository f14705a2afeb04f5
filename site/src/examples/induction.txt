# Adding up the odd numbers
% The base case leans on something that it doesn't have yet.
Theorem. For every n ≥ 1, we have ∑_{i=1}^n (2i − 1) = n².

Proof. Define S(m) = ∑_{i=1}^m (2i − 1).

Base case.
By the induction hypothesis, S(1) = 1.
This ends the case.

Inductive step.
Let k ≥ 1, and assume S(k) = k².
By the induction hypothesis, S(k + 1) = k² + 2k + 1 = (k + 1)².
This completes the inductive step.

So S(n) = n² for all n ≥ 1. ∎
