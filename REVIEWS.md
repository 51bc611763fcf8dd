# Reviews

## 2027-01-08, at d2b5a1e
No bug found.

Tried, through a caller that isn't committed, against separately written stepping and polynomial powers:
- 35,000 sequences built from known rules, with 230,000 terms and sums. The moduli were primes, prime powers, near-squares and others, of 2 to 64 bits. Orders went up to 2,100, and indexes up to 1,000 digits for orders below 30. Terms were negative, unreduced, huge, sparse, near half the modulus, or shared its factors. Six rules of order about 20,000 were compared with stepping too.
- Taking those rules down to a divisor 15,000 times, once or twice in a row. Each gave the remainders, and printed as `find_modulo`'s rule does, ties included. Also no terms, unconfirmed rules, and the divisors 0, 1 and numbers that don't divide.
- Builds with and without AVX-512, and smaller runs of the development, Wasm and JavaScript builds.
- Every sequence of 4 to 6 terms (one length each) modulo 4, 6, 8, 9 and 12, against a search of all rules of up to order 2 for a shorter one, and of all ties for a different confirmed answer.
- 400,000 moduli for `find`, including strong pseudoprimes.
- Speed. The slowest 4,100 terms of order 2,000 that I could build took 0.9 s to find or take down, against the limit of 2 s. A jump took at most 2.3 times as long as for a prime of that size, against the limit of about 3.

### For the owner to decide
README.md names all three of these, so they aren't counted as bugs.
1. **Taking a guess down to a small divisor can give wrong answers that are marked confirmed.** The partition numbers p(0) to p(102) follow no linear rule, and modulo 10^9 their rule is unconfirmed. After `.modulo(2)`, `term(103)` gives "1 (confirmed by 3 spare terms)", but p(103) = 271,248,950 is even. `find_modulo(terms, 2)` does the same, and a third of random lists of 101 terms are confirmed modulo 2. Code that's handed only the new rule can't see that the first was a guess. Should a rule stay unconfirmed when it's taken down, or a small modulus need more spare terms?
2. **One wrong term at the end of a very long list takes minutes.** A million Fibonacci numbers modulo 1,000,000,007 take 0.04 s. With 1 added to the last, they take 311 s, and rightly give an unconfirmed rule of order 999,998. With 100,000 terms it's 1.4 s. That's the stated cost of terms times order, far beyond the sizes in the spec, but a caller can't limit the order.
3. **For the usual contest moduli, such as 1,000,000,007 and 1000, that a jump is right is only tested.** NOTES.md allows that, and I found no wrong answer.
