# The limit of a sum
% Formulas can be written in LaTeX too.
Theorem. Let $(a_n)$ and $(b_n)$ be sequences, and let $A, B \in \mathbb{R}$.
Suppose (H1) $a_n \to A$.
Suppose (H2) $b_n \to B$.
Then $a_n + b_n \to A + B$.

Proof. Let $\epsilon > 0$.
Set $\delta = \epsilon / 2$.
By (H1), choose $N_1$ such that $|a_n - A| < \delta$ for all $n \ge N_1$.
By (H2), choose $N_2$ such that $|b_n - B| < \delta$ for all $n \ge N_2$.
Set $N = \max(N_1, N_2)$.

Now let $n \ge N$, and note that $N$ does not depend on $n$.
Then $|(a_n + b_n) - (A + B)| < 2\delta = \epsilon$.
This completes the proof.
