# Notes

## Open questions
- **Which terms count as confirming a rule?** A rule of order L can be fitted to almost any 2L terms, so only those after the first 2L are counted as spare. Counting all that follow the first L would call most random data confirmed.
- **Is one spare term enough, even for a small prime?** It's taken to be, since SPEC.md only calls a rule unconfirmed when it has none. So 101 random terms come back as confirmed about a third of the time modulo 2, and a quarter of the time modulo 3. Asking for more would stop that, but would mark some true rules as unconfirmed.
- **How large can the prime be?** SPEC.md has products accumulate in double words, so the prime is taken to be one word: any prime below 2^64.
- **How much of the jump's method is fixed?** SPEC.md has it halve the index while multiplying polynomials, "accumulating products in double words and reducing only when necessary". Every jump halves the whole index, and reduces each coefficient once in a step. But I read the double words as asking for exact sums, and not for one type of number: most sums are held in two or more floats, and from order 80 a Fourier transform works them out. Double words throughout, as in series/plain_jump.stet, would take about 8 times as long at order 50, and 30 to 45 times at order 2,000.

## Rules that must always hold
1. The rule that's found reproduces every term that I supplied.
2. No shorter rule reproduces them.
3. A jump gives exactly the term that stepping would give, however long the index or large the prime.
4. A running sum is exactly what adding up the stepped terms would give.
5. A rule with no spare terms is marked as unconfirmed, and so is every answer from it. A term is counted as confirming a rule only if the terms before it predicted it.
6. I never get an answer for a modulus that isn't prime, and no prime is refused.

## Other rules
- Terms that are all 0 modulo the prime give the rule a(n) = 0, of order 0, and each of them confirms it. An empty list gives the same rule, unconfirmed.
- First terms that don't follow the pattern count toward the order, as zeros at the end of the coefficients: 7, 1, 2, 4, 8 gives [2, 0].
- A printed rule leaves out zero coefficients, and shows one above half the prime as negative.
