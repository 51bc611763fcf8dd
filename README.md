# recurrence
A Stet package that finds the shortest linear recurrence behind a sequence, modulo a prime or any other number, and jumps to terms at indexes hundreds of digits long.

Add it to your project with `stet add DIR olympiad/recurrence`, where DIR is this folder.

```stet
import big { Nat }
import olympiad/recurrence

fn main() {
  rule = recurrence.find([0, 1, 1, 2, 3, 5, 8, 13], 1_000_000_007)
  Console.print("{rule}")

  match rule.term(Nat.from_u64(10).pow(300)) {
    :confirmed(value, spare_terms) => Console.print("{value}, and {spare_terms} terms agree")
    :unconfirmed(_) => Console.print("compute more terms")
  }
}
```
```text
a(n) = a(n-1) + a(n-2) mod 1000000007 for n >= 2, confirmed by 4 spare terms
156017169, and 4 terms agree
```

**"Confirmed" isn't certain, even modulo a large prime.** It only says that your last few terms fit the rule that the earlier ones settle. Count the full binary trees with 0 to 100 nodes: 0, 1, 0, 1, 0, 2, 0, 5, …. They follow no linear rule, but modulo 1,000,000,007 they get one of order 50. Its term 101 is "265470433 (confirmed by 1 spare term)", and the true count leaves 265470434. That also happens with no zeros among the terms, as with the partition numbers p(0) to p(50), and with several spare terms: the trees of 0 to 90 nodes that each have ten children or none get seven.

So before you trust an answer, compute more terms, find the rule again, and see whether its order stays the same. A true rule keeps its order however many you add. With one more count of binary trees, the order goes from 50 to 52.

demo/main.stet solves a whole problem, the domino tilings of a board of 8 by 10^300 squares:

    stet build demo/main.stet -o tmp/demo && tmp/demo

## Last digits
What are the last three digits of term 10^100 of 2, 4, 8, 16, 32, …, counting from 0? `find` refuses 1000, since a modulus that isn't prime is often a mistyped one. `find_modulo` takes any modulus, and needs none of its factors.

```stet
rule = recurrence.find_modulo([2, 4, 8, 16, 32], 1000)
Console.print("{rule}")
Console.print("{rule.term(Nat.from_u64(10).pow(100))}")
```
```text
a(n) = 2 a(n-1) mod 1000 for n >= 1, confirmed by 3 spare terms
752 (confirmed by 3 spare terms)
```

What's its last digit, and is it odd? `rule.modulo(divisor)` gives the rule for the same terms modulo any divisor of the modulus, so the later parts need only the rule.

```stet
last_digit = rule.modulo(10)
Console.print("{last_digit}")
Console.print("{last_digit.term(Nat.from_u64(10).pow(100))}")
Console.print("{last_digit.modulo(2)}")
```
```text
a(n) = 2 a(n-1) mod 10 for n >= 1, confirmed by 3 spare terms
2 (confirmed by 3 spare terms)
a(n) = 0 mod 2 for n >= 0, confirmed by 5 spare terms
```

The new rule is the shortest for its own modulus, so it may be shorter than the first and have more spare terms. If the first is confirmed, the new one's terms and sums are the remainders of the first's.

**Check `rule.is_confirmed()` before you take a rule down.** If it's only a guess, the new rule may be confirmed and still be wrong, and nothing in it shows that it came from a guess. The partition numbers p(0) to p(102) give an unconfirmed rule modulo 10^9. Taken down to 2, term 103 is "1 (confirmed by 3 spare terms)", but p(103) = 271,248,950 is even. So if the first rule is unconfirmed, compute more terms, until it's confirmed and its order stays the same.

**Ties.** If the modulus isn't prime, several shortest rules may fit even when there are spare terms. These terms are all even, so a(n) = 502 a(n-1) fits them too. You get one of the rules, always the same one for the same residues and modulus, and it needn't be the one with the smallest coefficients. A confirmed term or sum is the same by all of them, but an unconfirmed one may not be.

## Calls
| Call | What it gives |
|-|-|
| `find(terms, prime)` | The shortest rule for a list of Ints, which may be negative or unreduced. Any prime below 2^64 will do, and any other modulus fails with `NotPrime`. |
| `find_unsigned`, `find_big` | The same, for u64s and for `big.Integer`s |
| `find_modulo(terms, modulus)`, `find_modulo_unsigned`, `find_modulo_big` | The same three, for any modulus from 2 to 2^64 - 1. The moduli 0 and 1 fail with `ModulusTooSmall`. A prime gets the rule that `find` gives. |
| `rule.term(index)` | a(index), where the first supplied term is a(0) |
| `rule.sum_through(index)` | a(0) + a(1) + … + a(index) |
| `rule.term_without_floats(index)`, `rule.sum_through_without_floats(index)` | The same two answers, by a jump that's proved for every rule, and is faster without AVX2. See "Two ways to jump". |
| `rule.modulo(divisor)` | The rule that `find_modulo` gives for the same terms and this divisor of the rule's modulus. The divisors 0 and 1 fail with `ModulusTooSmall`, and any other number that doesn't divide it with `NotADivisor`. |
| `rule.order()`, `rule.coefficients()`, `rule.modulus()` | L, [c1, …, cL] and m, where a(n) = c1 a(n-1) + … + cL a(n-L) mod m for n ≥ L. `rule.prime()` gives m too. |
| `rule.spare_terms()`, `rule.is_confirmed()` | How many supplied terms confirmed the rule, and whether any did |

An index is a `big.Nat` of any length. `Nat.parse_decimal(digits)` reads one of up to 5,000 digits, and gives none for a longer one unless you pass a larger `max_digits`. A term or a sum comes back as `:confirmed(value, spare_terms)` or `:unconfirmed(value)`, with a value from 0 to m - 1.

It takes 2L terms to settle a rule of order L, and the spare terms are those after them. With none, the rule is a guess, and others as short may fit too. Its order may even be the number of terms, as it is for 4, 2, 1 modulo 8.

A spare term is evidence and not proof. **The odds here are only for random terms.** Terms with a pattern of their own, such as the counts of trees above, can fit a wrong rule far more often, whatever the modulus.

A random spare term fits by chance one time in m, so a small modulus needs many. A large one may too, if the terms share factors with it. Multiples of 500 modulo 1000 are no better than terms modulo 2, and nor are terms that follow a true rule modulo 500 but none modulo 1000. So the chance can be as high as one time in p, where p is the modulus's smallest prime factor. Of all lists of 101 random terms, about a third come back as confirmed modulo 2, a sixth modulo 4 and one in 18 modulo 10. Modulo 1000 it's about one in 2,000, but a third again if they're multiples of 500.

## Two ways to jump
The usual way is `term` and `sum_through`, which hold whole numbers in floats. The second way is `term_without_floats` and `sum_through_without_floats`. Both take the same indexes, and give the same value, mark and count of spare terms. Choose the second way:
- **For an answer that you'll hand in.** It's proved to give what stepping along the rule gives, at every modulus, order and index, where the usual way is mostly only tested. That can't show that the rule is right for your sequence.
- **On an x86 machine without AVX2,** such as an older one, or a virtual one that hides it. There the floats' fused multiply-add is emulated, and from order 50 to 2,000 the second way is at least about five times as fast. The package doesn't choose for you. On Linux, `grep -c avx2 /proc/cpuinfo` prints 0 on such a machine.

These are for one term at an index of 1,000 digits, on one core of a busy Xeon whose times vary by up to a factor of two (bench/both_ways.stet). A sum takes about as long. The last two columns are from the same machine, with AVX2 hidden from the program.

| Modulus | Order | AVX-512, usual | AVX-512, without floats | No AVX2, usual | No AVX2, without floats |
|-|-:|-:|-:|-:|-:|
| 1000 | 50 | 0.7 ms | 10 ms | 440 ms | 7 ms |
| | 500 | 11 ms | 0.3 s | 5.7 s | 0.5 s |
| | 2,000 | 36 ms | 2.3 s | 31 s | 4.9 s |
| 1,000,000,007 | 50 | 0.6 ms | 9 ms | 780 ms | 18 ms |
| | 500 | 15 ms | 0.4 s | 13 s | 0.5 s |
| | 2,000 | 105 ms | 3.8 s | 64 s | 8.1 s |
| 2^64 - 59 | 50 | 1.8 ms | 23 ms | 2.7 s | 31 ms |
| | 500 | 61 ms | 0.9 s | 40 s | 1.4 s |
| | 2,000 | 210 ms | 7.7 s | 185 s | 10 s |

Modulo 2, the two ways are the same jump, which has no floats.

## Speed
These are for the usual way and an index of 1,000 digits, on one core of a Xeon with AVX-512 (bench/main.stet). With only AVX2, a jump takes about twice as long.

| Terms and order | Prime | Finding the rule | A term or a sum |
|-|-|-:|-:|
| 100 terms, order 50 | 1,000,000,007 | 0.01 ms | 0.5 ms |
| | 2^64 - 59 | 0.03 ms | 1.4 ms |
| 1,000 terms, order 500 | 1,000,000,007 | 0.3 ms | 12 ms |
| | 2^64 - 59 | 0.8 ms | 32 ms |

A contest's batch of 1,010 sequences and 4,040 jumps, with orders up to 1,990, takes about 0.9 s (bench/contest.stet). A jump of order 2,000 works in about 0.2 MB, or 0.4 MB for a 64-bit prime. The package starts no threads, so a caller can give each sequence to another core with `parallel.map`.

For a modulus that isn't prime, a jump takes as long as for an odd prime of that size below order 80, and up to about twice as long from there. Finding a rule of order 2,000 from 4,100 terms usually takes 20 to 100 ms. The slowest terms that were tried, which lose one factor of 2^63 at a time, take about 0.8 s (bench/any_modulus.stet). Taking a rule down to a divisor works the supplied terms out again, and then finds their rule, so it takes about as long as finding one.

Finding a rule (Berlekamp-Massey) takes time in proportion to the terms times the order. If the modulus isn't prime, it follows several rules at once, at most one for each prime factor, counting repeats (series/reeds_sloane.stet). A jump (Bostan-Mori) halves the index once for each of its bits, and multiplies two pairs of polynomials each time. The second way multiplies integers by Karatsuba's method, in time of about L^1.6 (series/integer_jump.stet). How the usual way multiplies depends on the rule:

| Rule | Products | In series/ |
|-|-|-|
| Modulo 2 | Bits, from a table | binary_jump |
| Order 1 to 4, and a modulus above 2^32 | Double words of integers | tiny_jump |
| Other orders below 80 | Exact sums in vectors of floats | narrow_jump, wide_jump |
| Order 80 and up | A Fourier transform, in time of about L log L | long_jump |

Modulo 2, a jump's time grows as L^2, so twice the order takes about four times as long. That's the price of its proof. It's quicker than modulo 3 until about order 30,000, and falls behind from there. These are at index 10^100, on the busy Xeon (bench/modulo_2.stet):

| Order | Modulo 2 | Modulo 3 |
|-:|-:|-:|
| 2,000 | 2 ms | 10 ms |
| 30,000 | 0.2 s | 0.2 s |
| 130,000 | 5.3 s | 1.0 s |
| 260,000 | 22 s | 2.9 s |

The unrolled vector code adds about 6 MB to a program's file on x86-64, of which a run loads a few hundred KB. Most of it is for processors without AVX2, on which a usual jump modulo 1,000,000,007 takes about 0.8 s at order 50 and a minute at order 2,000, as "Two ways to jump" shows.

Wasm and JavaScript give the same answers, but have to emulate the fused multiply-add that the floats rely on. With `stet build` and node, the jumps in this section's first table take hundreds of times as long in Wasm, and thousands in JavaScript: about 3 s and 40 s at order 500 modulo 1,000,000,007.

## What's proved, and what's tested
The claims are on the calls in recurrence.stet, and stepping.stet defines their words. To *step* is to work out each term in turn from the rule. The proofs are about the terms that you supply, and can't say that your sequence keeps to their rule afterwards.

**Most of the usual jumps use floats, and that those give the right answer is only tested.** That includes `term` and `sum_through` for every rule of order 1 or more modulo 1,000,000,007, 1000, 10^9 or 2^32, whether it was found or taken down. For a proved answer, use the second way.

Proved of all six calls that find a rule, for any terms and any modulus that they accept:
- The rule reproduces every supplied term, and no shorter rule does. Its coefficients are below the modulus.
- A rule of order L is confirmed exactly when more than 2L terms were supplied, and its spare terms are those after the first 2L. Any rule of order L or less that fits the first 2L terms predicts the spare ones.

Proved of the moduli that they accept:
- `find_modulo`, `find_modulo_unsigned` and `find_modulo_big` refuse only 0 and 1. For a prime, they give the same coefficients as `find`, `find_unsigned` and `find_big`.
- `find`, `find_unsigned` and `find_big` refuse no prime. They accept only the primes up to 37, and numbers that pass the Miller-Rabin test for the bases 2, 3, 5 and 7 (from 3,215,031,751 on, for every prime base up to 37). That no composite number below 2^64 passes isn't proved here, but taken from the papers named in arithmetic/primes.stet.

Proved of `rule.modulo`, for any rule:
- Every divisor from 2 on is accepted, and no other number is. Only 0 and 1 fail with `ModulusTooSmall`.
- The new rule is the shortest that reproduces the supplied terms modulo the divisor, and its spare terms are counted as above. It's no longer than the first rule, and the modulus itself gives the same rule back.
- If the first rule is confirmed, so is the new one, and stepping along it gives the remainders of the first rule's terms and sums, at any index.

It's also proved that all seven of those calls finish without a panic, unless memory runs out or a composite number passes the test for primes.

Proved of `term_without_floats` and `sum_through_without_floats`, at every modulus, order and index:
- The value is exactly the term that stepping gives, or the residue of the stepped terms' sum.
- It's marked confirmed exactly when its rule is, with the same count of spare terms. So both ways mark an answer alike.
- The call finishes without a panic, unless memory runs out.

Proved of `term` and `sum_through`, for any modulus and index, if the call returns:
- The value is below the modulus. It's marked confirmed exactly when its rule is, with the same count of spare terms.
- If it's confirmed, ties don't matter: all the shortest rules for the supplied terms step to the same terms, and so to the same sums.
- It's exactly the term or the sum that stepping gives, in the cases that use no floats. Those are every rule modulo 2, the terms of a rule of order 0, and, for a modulus above 2^32, terms up to order 4 and sums up to order 3.

The prover can't tell when a product of floats is exact, so the proofs of the other jumps stop short:

| Jump | Proved | Only tested |
|-|-|-|
| All three below | The jump in series/integer_jump.stet gives what stepping gives. | That they give what it gives, and that they return |
| narrow_jump, wide_jump | No sum of products needs more than a float's 53 bits, so long as the residues keep within the limits stated in the code. | That the sums are then exact, that the residues start within those limits, and that reducing a sum is exact and keeps to them. That's tried for the smallest and largest prime of each width, and the smallest and largest number. |
| long_jump | The transform has room for the rule. The digits that it splits residues into meet the stated bounds on rounding errors and carries, which is checked on every call. | That those bounds are right, since they were worked out by hand. Tests compare them with real digits, roots of unity and rounding errors, on large coefficients at orders up to 65,535. |

The public calls are also tested against plain versions that use none of the package's code:
- Rules are compared with Gaussian elimination, on every short sequence modulo 2, 3 and 5, and on random ones for primes up to 2^64. So are those of every short sequence modulo 4, 6, 8, 9 and 12, and of random ones that share factors with moduli up to 2^64 - 1.
- The usual terms and sums are compared with stepping, at every order up to 259 and at some up to 8,191. Indexes of up to 1,000 digits are compared with a second method or with closed forms, and each kind of jump is taken 30,000 digits along a sequence that repeats.
- For moduli that aren't prime, the comparison with stepping is at every order up to 259 and at some up to 1,023. At order 2,000, a term at an index of 1,000 digits is only compared with the package's own answer modulo a factor.
- Rules that are taken down to a divisor are compared with elimination, on every short sequence modulo 12. For moduli up to 2^64 - 1, their distant terms are compared with a second method. Their sums, and their terms at order 2,000, are only compared with the remainders of the first rule's.

These are only tested too:
- Where the usual way uses floats, both ways give the same value. They're compared at every order up to 259 and at some up to 8,191, and at indexes of up to 30,000 digits.
- The second way's speed without AVX2. slow/without_avx2.py checks it, and has to be run by hand.
- Where several shortest rules tie, the same residues and modulus always give the same one, however the terms are written, and whether the rule is found or taken down.
- How rules and answers are printed, and the numbers and words in errors.
