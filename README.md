# recurrence
A Stet package that finds the shortest linear recurrence behind a sequence modulo a prime, and jumps to terms at indexes hundreds of digits long.

Add it to your project with `stet add DIR olympiad/recurrence`, where DIR is this folder.

```stet
import big { Nat }
import olympiad/recurrence

fn main() {
  rule = recurrence.find([0, 1, 1, 2, 3, 5, 8, 13], 1_000_000_007)
  Console.print("{rule}")

  match rule.term(Nat.from_u64(10).pow(300)) {
    :confirmed(value, spare_terms) => Console.print("{value}, and {spare_terms} terms agree")
    :unconfirmed(_) => Console.print("compute more terms")
  }
}
```
```text
a(n) = a(n-1) + a(n-2) mod 1000000007 for n >= 2, confirmed by 4 spare terms
156017169, and 4 terms agree
```

demo/main.stet solves a whole problem, the domino tilings of a board of 8 by 10^300 squares:

    stet build demo/main.stet -o tmp/demo && tmp/demo

## Calls
| Call | What it gives |
|-|-|
| `find(terms, prime)` | The shortest rule for a list of Ints, which may be negative or unreduced. Any prime below 2^64 will do, and any other modulus fails with `NotPrime`. |
| `find_unsigned`, `find_big` | The same, for u64s and for `big.Integer`s |
| `rule.term(index)` | a(index), where the first supplied term is a(0) |
| `rule.sum_through(index)` | a(0) + a(1) + … + a(index) |
| `rule.order()`, `rule.coefficients()`, `rule.prime()` | L, [c1, …, cL] and p, where a(n) = c1 a(n-1) + … + cL a(n-L) mod p for n ≥ L |
| `rule.spare_terms()`, `rule.is_confirmed()` | How many supplied terms confirmed the rule, and whether any did |

An index is a `big.Nat` of any length. `Nat.parse_decimal(digits)` reads one of up to 5,000 digits, and gives none for a longer one unless you pass a larger `max_digits`. A term or a sum comes back as `:confirmed(value, spare_terms)` or `:unconfirmed(value)`, with a value from 0 to p - 1.

It takes 2L terms to settle a rule of order L, and the spare terms are those after them. With none, the rule is a guess, and others as short may fit too. A spare term is evidence and not proof: a random one fits by chance one time in p, so a small prime needs many. Modulo 2, about a third of all lists of 101 random terms come back as confirmed.

## Speed
These are for an index of 1,000 digits, on one core of a Xeon with AVX-512 (bench/main.stet). With only AVX2, a jump takes about twice as long.

| Terms and order | Prime | Finding the rule | A term or a sum |
|-|-|-:|-:|
| 100 terms, order 50 | 1,000,000,007 | 0.01 ms | 0.5 ms |
| | 2^64 - 59 | 0.03 ms | 1.4 ms |
| 1,000 terms, order 500 | 1,000,000,007 | 0.3 ms | 12 ms |
| | 2^64 - 59 | 0.8 ms | 32 ms |

A contest's batch of 1,010 sequences and 4,040 jumps, with orders up to 1,990, takes about 0.9 s (bench/contest.stet). A jump of order 2,000 works in about 0.2 MB, or 0.4 MB for a 64-bit prime. The package starts no threads, so a caller can give each sequence to another core with `parallel.map`.

Finding a rule (Berlekamp-Massey) takes time in proportion to the terms times the order. A jump (Bostan-Mori) halves the index once for each of its bits, and multiplies two pairs of polynomials each time. How it multiplies depends on the rule:

| Rule | Products | In series/ |
|-|-|-|
| Modulo 2 | Bits, from a table | binary_jump |
| Order 1 to 4, and a prime above 2^32 | Double words of integers | tiny_jump |
| Other orders below 80 | Exact sums in vectors of floats | narrow_jump, wide_jump |
| Order 80 and up | A Fourier transform, in time of about L log L | long_jump |

The unrolled vector code adds about 5 MB to a program's file on x86-64, of which a run loads a few hundred KB. Most of it is for processors without AVX2, on which a jump is far slower.

Wasm and JavaScript give the same answers, but have to emulate the fused multiply-add that the floats rely on. With `stet build` and node, the jumps in the first table take hundreds of times as long in Wasm, and thousands in JavaScript: about 3 s and 40 s at order 500 modulo 1,000,000,007.

## What's proved, and what's tested
The claims are on the calls in recurrence.stet, and stepping.stet defines their words.

Proved of `find`, `find_unsigned` and `find_big`, for any terms:
- The rule reproduces every supplied term, and no shorter rule does. Its coefficients are below the prime.
- A rule is unconfirmed exactly when the supplied terms number at most twice its order, and otherwise the rest are counted as its spare terms. Every rule as short that fits the terms before those predicts them.
- No prime is refused, and with a prime the call returns, unless memory runs out.
- Any modulus that's accepted is a prime up to 37, or has passed the Miller-Rabin test for the bases 2, 3, 5 and 7, and from 3,215,031,751 on, for every prime base up to 37. That no composite number below 2^64 gets through that is taken from the papers named in arithmetic/primes.stet.

Proved of `term` and `sum_through`, for any index, if the call returns:
- The value is below the prime, and carries its rule's mark and count.
- It's exactly what stepping gives, or what adding up the stepped terms gives, **where the jump uses no floats**. That's every rule modulo 2, any term of a rule of order 0, and for a prime above 2^32, terms up to order 4 and sums up to order 3.

**Every other jump uses floats, and that its answer is right is only tested.** That includes every rule of order 1 or more modulo 1,000,000,007. The prover can't tell when a product of floats is exact, so these proofs stop short:

| Jump | Proved | Only tested |
|-|-|-|
| All three below | If it gives what series/plain_jump.stet gives, then the term or the sum is what stepping gives. | That it does, and that it returns |
| narrow_jump, wide_jump | The longest sum of the largest products is at most 2^53 units, for the limits that they state on a reduced residue. | That the sums are exact up to there, that a jump starts within those limits, and that reducing the largest sums is exact and keeps to them, for the smallest and largest prime of each width |
| long_jump | The transform has room for the rule. Its digits meet the stated bounds on rounding errors and on carries, which are checked on every call, as they're chosen. | The bounds themselves, which were worked out by hand. Tests compare them with real digits, roots of unity and rounding errors, on large coefficients at orders up to 65,535. |

The public calls are also tested against plain versions that use none of the package's code:
- Rules are compared with Gaussian elimination, on every short sequence modulo 2, 3 and 5, and on random ones for primes up to 2^64.
- Terms and sums are compared with stepping, at every order up to 259 and at some up to 8,191. Indexes of up to 1,000 digits are compared with a second method or with closed forms, and each kind of jump is taken 30,000 digits along a sequence that repeats.

How a rule or an answer is printed is only tested.
