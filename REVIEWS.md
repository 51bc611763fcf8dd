# Reviews
The owner has settled all the questions in the two reviews of 2027-01-08. NOTES.md and README.md say what holds now.

## 2027-01-08, at d2b5a1e
No bug found.

Tried, through a caller that isn't committed, against separately written stepping and polynomial powers:
- 35,000 sequences built from known rules, with 230,000 terms and sums. The moduli were primes, prime powers, near-squares and others, of 2 to 64 bits. Orders went up to 2,100, and indexes up to 1,000 digits for orders below 30. Terms were negative, unreduced, huge, sparse, near half the modulus, or shared its factors. Six rules of order about 20,000 were compared with stepping too.
- Taking those rules down to a divisor 15,000 times, once or twice in a row. Each gave the remainders, and printed as `find_modulo`'s rule does, ties included. Also no terms, unconfirmed rules, and the divisors 0, 1 and numbers that don't divide.
- Builds with and without AVX-512, and smaller runs of the development, Wasm and JavaScript builds.
- Every sequence of 4 to 6 terms (one length each) modulo 4, 6, 8, 9 and 12, against a search of all rules of up to order 2 for a shorter one, and of all ties for a different confirmed answer.
- 400,000 moduli for `find`, including strong pseudoprimes.
- Speed. The slowest 4,100 terms of order 2,000 that I could build took 0.9 s to find or take down, against the limit of 2 s. A jump took at most 2.3 times as long as for a prime of that size, against the limit of about 3.

### For the owner to decide
README.md names all three of these, so they aren't counted as bugs.
1. **Taking a guess down to a small divisor can give wrong answers that are marked confirmed.** The partition numbers p(0) to p(102) follow no linear rule, and modulo 10^9 their rule is unconfirmed. After `.modulo(2)`, `term(103)` gives "1 (confirmed by 3 spare terms)", but p(103) = 271,248,950 is even. `find_modulo(terms, 2)` does the same, and a third of random lists of 101 terms are confirmed modulo 2. Code that's handed only the new rule can't see that the first was a guess. Should a rule stay unconfirmed when it's taken down, or a small modulus need more spare terms?
2. **One wrong term at the end of a very long list takes minutes.** A million Fibonacci numbers modulo 1,000,000,007 take 0.04 s. With 1 added to the last, they take 311 s, and rightly give an unconfirmed rule of order 999,998. With 100,000 terms it's 1.4 s. That's the stated cost of terms times order, far beyond the sizes in the spec, but a caller can't limit the order.
3. **For the usual contest moduli, such as 1,000,000,007 and 1000, that a jump is right is only tested.** NOTES.md allows that, and I found no wrong answer.

## 2027-01-08, at 897ce05
No bug found. This review looked where the one above didn't.

Tried, from a separate project that got the package by `stet add`. Answers were compared with separately written polynomial powers, or with closed forms:
- The floats' limits: 6,000 rules of order 79 to 2,047, with moduli that bring the long jump within a tenth of its limit on rounding errors or carries, and coefficients whose digits are near their largest.
- 3,000 rules that aren't random: coin change, polynomials, sums of powers, repeating sequences, and long starts that don't follow the pattern. Their 48,000 terms and sums were at 0, 1, the order, the modulus, and around 2^64 and 2^128.
- The code for processors without AVX2, forced on this machine, on 3,500 rules. It gave the right answers.
- Rules of order 131,072, an index of 300,000 digits, and the smallest and largest Int as terms.
- One rule shared by `parallel.map`, rules and jumps worked out in constants at build time, and README.md's examples in a caller's `stet release`.
- Eleven familiar sequences that follow no linear rule, cut at every length from 20 to 200, modulo 1,000,000,007. Three were sometimes confirmed, as item 1 says.
- Speed. For every width of modulus, at orders up to 256, a jump took at most 2.1 times as long as for a prime. The slowest of 125 lists of 4,100 terms, most of them built to share factors with the modulus, took 0.9 s to find or take down.

### For the owner to decide
README.md, NOTES.md or the comment on `term` allows each of these, so they aren't counted as bugs.
1. **A sequence whose every other term is 0 can get wrong answers marked confirmed, even modulo a large prime.** Count the full binary trees with n nodes, for n = 0 to 100: 0, 1, 0, 1, 0, 2, 0, 5, 0, 14, …. Modulo 1,000,000,007, `term(101)` gives "265470433 (confirmed by 1 spare term)", but the Catalan number C(50) leaves 265470434. `term(1001)` gives 13745401, also confirmed, where C(500) leaves 591137401. The one spare term is a 0 that was bound to fit. That happens at 45 of the 181 lengths tried, at 30 for ternary trees, and at 5 for the count of primes up to n. README.md's "one time in m" is only for a term that could be any residue, but its warnings name just small moduli and shared factors, so a reader would trust these answers. Should it warn of regular zeros, or should such a term not count?
2. **Without AVX2, one jump at a contest's sizes can take minutes.** At an index of 1,000 digits, order 500 modulo 1,000,000,007 took 10 s. Order 2,000 took 53 s, or 140 s modulo 2^64 - 59, against 0.1 s and 0.3 s with AVX-512. README.md says only "far slower". Do older processors, or virtual machines that hide AVX2, matter?
3. **Modulo 2, a jump of very high order is outside NOTES.md's "about three times".** At index 10^100 and order 130,000, it took 3.6 s against 0.8 s modulo 3, and at order 260,000, 15.5 s against 2.5 s. The two are level at about order 30,000, far beyond the sizes in the spec, and the comment on `term` gives the cost as L^2.
