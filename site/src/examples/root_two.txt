# The square root of two
Lemma 1. Let m be an integer, and assume m² is even. Then m is even.
Proof. Suppose, for a contradiction, that m is odd.
Then m = 2k + 1 for some integer k.
So m² = 4k² + 4k + 1 is odd, which is a contradiction.
Hence m is even. ∎

Theorem. There is no rational number r with r² = 2.
Proof. Suppose, for a contradiction, that there is a rational r with r² = 2.
Choose coprime integers p and q such that r = p/q.
Then p² = 2q², so p is even by Lemma 1.
Choose k such that p = 2k.
Then q² = 2k², so q is even too.
This contradicts the choice of p and q.
So no such number exists. ∎
