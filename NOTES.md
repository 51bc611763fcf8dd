# Notes

## Open questions
None.

## Rules that must always hold
1. For any modulus, the rule that's found reproduces every term that I supplied.
2. No shorter rule reproduces them, even where they share factors with the modulus.
3. A jump gives exactly the term that stepping would give, for any modulus and however long the index. The usual way (`term` and `sum_through`) may use floats, so long as it's exact and README.md says that this is only tested.
4. A running sum is exactly what adding up the stepped terms would give.
5. A rule with no spare terms is marked as unconfirmed, and so is every answer from it. A term is counted as confirming a rule only if the terms before it predicted it.
6. If an answer is marked confirmed, every rule as short that fits my terms gives that same answer.
7. `find`, `find_unsigned` and `find_big` never give me a rule for a modulus that isn't prime, and refuse no prime.
8. `find_modulo`, `find_modulo_unsigned` and `find_modulo_big` refuse only the moduli 0 and 1. For a prime, they give exactly the rule that the other three do.
9. The same residues and modulus always give the same rule, whether I find it from the terms or take another rule down to that modulus.
10. If a confirmed rule is taken down to a divisor, each term and each running sum from the new one is the remainder of the first rule's, at any index.
11. I get a rule for every divisor of a rule's modulus from 2 on, and never for any other number.
12. `term_without_floats` and `sum_through_without_floats` use no floats, and are proved to give what stepping gives, at every modulus, order and index.
13. Both ways of jumping mark an answer alike, with the same count of spare terms.

## Other rules
- One spare term is enough to confirm a rule, for any modulus and any terms. So a confirmed answer can be wrong for my sequence, and README.md must say so beside its first example.
- Terms whose residues are all 0 give the rule a(n) = 0, of order 0, and each of them confirms it. An empty list gives the same rule, unconfirmed.
- First terms that don't follow the pattern count toward the order, as zeros at the end of the coefficients: 7, 1, 2, 4, 8 gives [2, 0] modulo 101.
- A rule that's taken down to a divisor is the rule for the same supplied terms, so rules 1 to 6 hold of it too. Its spare terms are counted from its own order, so it may be confirmed even if the first rule isn't.
- A printed rule leaves out zero coefficients, and shows one above half the modulus as negative. Exactly half is positive.
- Finding a rule of order 2,000 from 4,100 terms takes under two seconds for any modulus, and so does taking it down to a divisor. Up to order 30,000, a usual jump takes at most about three times as long as one of the same order for an odd prime of about that size. Only native speed matters.
- Without AVX2, from order 50 to 2,000, a jump without floats is at least about five times as fast as a usual one that has floats. Modulo 2 neither has any, and they take the same time.
