# How the package works
This page is for those who change the package. AGENTS.md says where things are, and README.md says what's proved and what's tested.

## Finding a rule
Modulo a prime, a rule is found by the Berlekamp-Massey method. For any other modulus, series/reeds_sloane.stet follows several rules at once, at most one for each prime factor, counting repeats. It needs none of the factors. The slowest 4,100 terms of order 2,000 that were tried lose one factor of 2^63 at a time, and take about 0.8 s.

Taking a rule down to a divisor works the supplied terms out again, and then finds their rule.

## Jumping
A jump (Bostan-Mori) halves the index once for each of its bits, and multiplies two pairs of polynomials each time. For a rule of order L, the second way multiplies integers by Karatsuba's method, in time of about L^1.6. How the usual way multiplies depends on the rule:

| Rule | Products | In series/ |
|-|-|-|
| Modulo 2, both ways | Bits, from a table, which is simple enough to prove | binary_jump |
| Order 1 to 4, and a modulus above 2^32 | Double words of integers | tiny_jump |
| Other orders below 80 | Exact sums in vectors of floats | narrow_jump, wide_jump |
| Order 80 and up | A Fourier transform, in time of about L log L | long_jump |

From order 80, a modulus that isn't prime takes up to about twice as long as an odd prime of that size.

The floats rely on a fused multiply-add, which has to be emulated in Wasm, in JavaScript and on x86 without AVX2. The unrolled vector code adds about 6 MB to a program's file on x86-64, most of it for those older processors. A run loads a few hundred KB of it.

A jump of order 2,000 works in about 0.2 MB, or 0.4 MB for a 64-bit prime. The package starts no threads, so a caller can give each sequence to another core with `parallel.map`.

## Measuring
Build a benchmark with `stet build`, since `stet run` doesn't optimize.

| Program | What it times |
|-|-|
| bench/both_ways.stet | The first table in README.md |
| bench/modulo_2.stet | The second table in README.md |
| bench/main.stet | Finding and jumping modulo primes, from 4 to 1,000 terms |
| bench/any_modulus.stet | Finding, taking down and jumping for other moduli |
| bench/contest.stet | A contest's batch of 1,010 sequences and 4,040 jumps, which takes about 0.9 s |
| slow/without_avx2.py | The second way's lead with AVX2 hidden, or any of the programs above |
