# recurrence
This Stet package finds a term that's very far along a sequence, when you can only compute the first few. It finds the shortest linear rule that gives your terms, modulo a prime or any other number. It then jumps along that rule to a term or a running sum, at an index that may be hundreds of digits long.

## A term and a running sum
In your project, run `stet add DIR olympiad/recurrence`, where DIR is this folder. Save this program as src/main.stet, and run it with `stet run src/main.stet`.

```stet
import big { Nat }
import olympiad/recurrence

fn main() {
  rule = recurrence.find([0, 1, 1, 2, 3, 5, 8, 13], 1_000_000_007)
  index = Nat.from_u64(10).pow(300)
  Console.print("{rule}")
  Console.print("term: {rule.term(index)}")
  Console.print("sum: {rule.sum_through(index)}")

  // This is the second way to jump, which is proved for every rule.
  match rule.term_without_floats(index) {
    :confirmed(value, spare_terms) => Console.print("{value}, and {spare_terms} terms agree")
    :unconfirmed(_) => Console.print("compute more terms")
  }
}
```
```text
a(n) = a(n-1) + a(n-2) mod 1000000007 for n >= 2, confirmed by 4 spare terms
term: 156017169 (confirmed by 4 spare terms)
sum: 803312027 (confirmed by 4 spare terms)
156017169, and 4 terms agree
```

A rule's *order* is how many earlier terms each term is made from. It takes 2L terms to settle a rule of order L, and any after those are *spare*. One spare term confirms the rule. With none it's only a guess, and its answers are marked as unconfirmed.

**"Confirmed" isn't certain, even modulo a large prime.** Count the full binary trees with 0 to 100 nodes: 0, 1, 0, 1, 0, 2, 0, 5, …. They follow no linear rule, but modulo 1,000,000,007 they get one of order 50. Its term 101 is "265470433 (confirmed by 1 spare term)", and the true count leaves 265470434. That also happens with no zeros among the terms, as with the partition numbers p(0) to p(50), and with several spare terms: the trees of 0 to 90 nodes that each have ten children or none get seven.

Even a random term fits by chance one time in m, where m is the modulus, so a small modulus needs many spare terms. If the terms share factors with the modulus, the chance can be as high as one time in its smallest prime factor. Patterned terms such as the trees can fit far more often.

So before you trust an answer, compute more terms, find the rule again, and see whether its order stays the same. A true rule keeps its order however many you add. With one more count of binary trees, the order goes from 50 to 52.

For a whole problem, see demo/main.stet, which counts the domino tilings of a board of 8 by 10^300 squares. Run it from this folder with `stet run demo/main.stet`.

## Last digits
`find` refuses a modulus that isn't prime, since that's often a mistyped one. For the last three digits of a term, use `find_modulo` with 1000. `rule.modulo` then takes that rule down to a divisor, such as 10 for the last digit.

```stet
import big { Nat }
import olympiad/recurrence

fn main() {
  rule = recurrence.find_modulo([2, 4, 8, 16, 32], 1000)
  index = Nat.from_u64(10).pow(100)
  Console.print("last three digits: {rule.term(index)}")
  if rule.is_confirmed() {
    Console.print("last digit: {rule.modulo(10).term(index)}")
    Console.print("{rule.modulo(2)}")
  }
}
```
```text
last three digits: 752 (confirmed by 3 spare terms)
last digit: 2 (confirmed by 3 spare terms)
a(n) = 0 mod 2 for n >= 0, confirmed by 5 spare terms
```

The new rule may be shorter than the first, and so have more spare terms.

**Check `rule.is_confirmed()` before you take a rule down.** If it's only a guess, the new rule may be confirmed and still be wrong, and nothing in it shows that it came from a guess. The partition numbers p(0) to p(102) give an unconfirmed rule modulo 10^9. Taken down to 2, term 103 is "1 (confirmed by 3 spare terms)", but p(103) = 271,248,950 is even.

If the modulus isn't prime, several shortest rules may tie even when there are spare terms. Here both a(n) = 2 a(n-1) and a(n) = 502 a(n-1) fit. You always get the same one for the same residues and modulus, though it needn't have the smallest coefficients.

## Calls
| Call | What it gives |
|-|-|
| `find(terms, prime)` | The shortest rule for a list of Ints, which may be negative or unreduced. Any prime below 2^64 will do, and any other modulus fails with `NotPrime`. |
| `find_modulo(terms, modulus)` | The same, for any modulus from 2 to 2^64 - 1. The moduli 0 and 1 fail with `ModulusTooSmall`. |
| `find_unsigned`, `find_big`, `find_modulo_unsigned`, `find_modulo_big` | The same two, for u64s and for `big.Integer`s |
| `rule.term(index)` | a(index), where the first supplied term is a(0) |
| `rule.sum_through(index)` | a(0) + a(1) + … + a(index) |
| `rule.term_without_floats(index)`, `rule.sum_through_without_floats(index)` | The same two answers, by the second way of jumping |
| `rule.modulo(divisor)` | The rule that `find_modulo` gives for the same terms and this divisor of the rule's modulus. The divisors 0 and 1 fail with `ModulusTooSmall`, and any other number that doesn't divide it with `NotADivisor`. |
| `rule.order()`, `rule.coefficients()`, `rule.modulus()` | L, [c1, …, cL] and m, where a(n) = c1 a(n-1) + … + cL a(n-L) mod m for n ≥ L. `rule.prime()` gives m too. |
| `rule.spare_terms()`, `rule.is_confirmed()` | How many supplied terms confirmed the rule, and whether any did |

An index is a `big.Nat` of any length. `Nat.parse_decimal(digits)` reads one of up to 5,000 digits, or more if you pass a larger `max_digits`. An answer's value is from 0 to m - 1.

## Two ways to jump, and their speed
The usual way holds whole numbers in floats, and is the faster on most machines. Choose the second way, without floats, if you want an answer that's proved to follow from the rule. Choose it too for a long rule on an x86 machine without AVX2, where `grep -c avx2 /proc/cpuinfo` prints 0 on Linux. There it's at least about five times as fast from order 50 to 2,000, though it can be the slower for a very short rule. The package doesn't choose for you.

These times are for one term at an index of 1,000 digits, from `stet build`, on one core of a busy Xeon. They vary by up to a factor of two, and a sum takes about as long. With AVX2 but no AVX-512, a usual jump takes about twice as long as in the first column of times.

| Modulus | Order | AVX-512, usual | AVX-512, without floats | No AVX2, usual | No AVX2, without floats |
|-|-:|-:|-:|-:|-:|
| 1000 | 50 | 0.7 ms | 10 ms | 440 ms | 7 ms |
| | 500 | 11 ms | 0.3 s | 5.7 s | 0.5 s |
| | 2,000 | 36 ms | 2.3 s | 31 s | 4.9 s |
| 1,000,000,007 | 50 | 0.6 ms | 9 ms | 780 ms | 18 ms |
| | 500 | 15 ms | 0.4 s | 13 s | 0.5 s |
| | 2,000 | 105 ms | 3.8 s | 64 s | 8.1 s |
| 2^64 - 59 | 50 | 1.8 ms | 23 ms | 2.7 s | 31 ms |
| | 500 | 61 ms | 0.9 s | 40 s | 1.4 s |
| | 2,000 | 210 ms | 7.7 s | 185 s | 10 s |

Modulo 2, both ways are the same jump, and take the same time. That time grows as the square of the order, so it falls behind other moduli from about order 30,000. These times are at index 10^100:

| Order | Modulo 2 | Modulo 3 |
|-:|-:|-:|
| 2,000 | 2 ms | 10 ms |
| 30,000 | 0.2 s | 0.2 s |
| 130,000 | 5.3 s | 1.0 s |
| 260,000 | 22 s | 2.9 s |

Finding a rule, or taking one down, takes time in proportion to the terms times the order. That's under a millisecond for 1,000 terms modulo a prime, and usually at most 0.1 s for 4,100 terms modulo any number.

Wasm and JavaScript give the same answers, but their usual jumps take hundreds or thousands of times as long.

## What's proved, and what's tested
The proofs are about the terms that you supply, and can't say that your sequence keeps to their rule afterwards. To *step* is to work out each term in turn from the rule.

These things are proved:
- A rule that's found or taken down reproduces every supplied term, and no shorter rule does. Its coefficients are below the modulus.
- A rule of order L is confirmed exactly when more than 2L terms were supplied. Any rule as short that fits the first 2L predicts the spare ones.
- The second way gives exactly the term that stepping gives, or the residue of the stepped terms' sum, at every modulus, order and index.
- So does any answer of the usual way that's worked out without floats. That's for every rule modulo 2, for the terms of a rule of order 0, and, for a modulus above 2^32, for terms up to order 4 and sums up to order 3.
- Every answer is below the modulus, and has its rule's mark and count of spare terms. If it's confirmed, all the rules that tie step to the same terms and sums.
- `find_modulo` refuses only 0 and 1, and `find` refuses no prime. For a prime, they give the same coefficients. The same goes for their forms for u64s and big integers.
- `rule.modulo` accepts exactly the divisors from 2 on. The new rule is no longer than the first. If the first is confirmed then so is the new one, and stepping along it gives the remainders of the first rule's terms and sums.
- Finding a rule, taking one down and jumping the second way all finish without a panic, unless memory runs out or a composite number passes the test for primes.

That test is proved to accept only the primes up to 37, and numbers that pass the Miller-Rabin test for certain bases. That no composite number below 2^64 passes is taken from the papers named in arithmetic/primes.stet.

These things are only tested:
- **The usual way gives the right answer where it uses floats.** That includes `term` and `sum_through` for every rule of order 1 or more modulo 1,000,000,007, 1000, 10^9 or 2^32. They're compared with stepping and with the second way at every order up to 259 and at some in the thousands, and with known answers at indexes of up to 30,000 digits. The limits that keep their floats exact were worked out by hand, and are tried on extreme values.
- The usual way finishes without a panic.
- Where rules tie, you get the same one however the terms are written, and whether the rule is found or taken down.
- Rules, answers and errors are printed as shown here.
- The second way is as fast as this page says without AVX2. That check is run by hand.

The tests also compare the rules that are found with Gaussian elimination, which uses none of the package's code. DESIGN.md says how the package works, for those who change it.
