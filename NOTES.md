# Notes

## Open questions
None.

## Rules that must always hold
1. For any modulus, the rule that's found reproduces every term that I supplied, and no shorter rule does, even where they share factors with the modulus.
2. A jump gives exactly the term that stepping would give, and a running sum is exactly what adding up the stepped terms would give, at every modulus, order and index. `term_without_floats` and `sum_through_without_floats` use no floats, and have to be proved to do that. The usual way (`term` and `sum_through`) may use floats, so long as it's exact and README.md says that this is only tested.
3. A term is counted as confirming a rule only if the terms before it predicted it. A rule with no spare terms is marked as unconfirmed. Both ways of jumping give every answer its rule's mark and count of spare terms.
4. If an answer is marked confirmed, every rule as short that fits my terms gives that same answer.
5. `find`, `find_unsigned` and `find_big` refuse exactly the moduli that aren't prime. `find_modulo`, `find_modulo_unsigned` and `find_modulo_big` refuse only 0 and 1.
6. The same residues and modulus always give the same rule, whichever of those six calls finds it, and also if I take another rule down to that modulus.
7. I can take a rule down to every divisor of its modulus from 2 on, and never to any other number. The new rule is the one for the same supplied terms, so all of these rules hold of it too. If the first is confirmed, each term and each running sum from the new one is the remainder of the first rule's, at any index.

## Other rules
- README.md must warn beside its first example that a confirmed answer can be wrong for my sequence.
- Terms whose residues are all 0 give the rule a(n) = 0, of order 0, and each of them confirms it. An empty list gives the same rule, unconfirmed.
- First terms that don't follow the pattern count toward the order, as zeros at the end of the coefficients: 7, 1, 2, 4, 8 gives [2, 0] modulo 101.
- A printed rule leaves out zero coefficients, and shows one above half the modulus as negative. Exactly half is positive.
- Finding a rule of order 2,000 from 4,100 terms takes under two seconds for any modulus, and so does taking it down to a divisor. Up to order 30,000, a usual jump takes at most about three times as long as one of the same order for an odd prime of about that size. Only native speed matters.
