// Fermat's little theorem, which is why no prime fails the test in primes.stet.
import ./congruence { add_congruences, congruent, differ_by_multiple, is_prime, scale_congruence }

pub proof fn little_theorem(a: Int, prime: Int) {
  require is_prime(prime), 0 < a < prime
  claim congruent(a.power(prime - 1), 1, prime)

  prime_power_changes_nothing(a, prime)
  cancel(a, a.power(prime - 1), 1, prime)
}

// What holds for a factor also holds for the prime's remainder by it, and so on down to 1.
pub proof fn cancel(factor: Int, x: Int, y: Int, prime: Int) {
  require is_prime(prime), 0 < factor < prime, congruent(factor * x, factor * y, prime)
  decreases factor
  claim congruent(x, y, prime)

  if factor == 1 { return }
  (times, rest) = (prime / factor, prime % factor)
  scale_congruence(-times, factor * x, factor * y, prime)
  differ_by_multiple(rest * x, -times * (factor * x), x, prime)
  differ_by_multiple(rest * y, -times * (factor * y), y, prime)
  cancel(rest, x, y, prime)
}

// The prime divides every term of the binomial sum for (a + 1)^prime, apart from the first and
// last.
proof fn prime_power_changes_nothing(a: Int, prime: Int) {
  require is_prime(prime), a >= 0
  claim congruent(a.power(prime), a, prime)

  if a == 0 { return }
  prime_power_changes_nothing(a - 1, prime)
  binomial_theorem(a - 1, prime)
  inner_terms_vanish(a - 1, prime, prime)
  add_congruences(binomial_sum(a - 1, prime, prime), 1, (a - 1).power(prime), a - 1, prime)
}

spec fn choose(n: Int, k: Int) -> Int {
  require n >= 0
  claim if k < 0 or k > n { result == 0 }
  claim if k == 0 or k == n { result == 1 }

  if n == 0 { Int(k == 0) } else { choose(n - 1, k - 1) + choose(n - 1, k) }
}

// The sum of the first terms of (1 + a)^n, once it's multiplied out.
spec fn binomial_sum(a: Int, n: Int, count: Int) -> Int {
  require n >= 0

  if count <= 0 {
    0
  } else {
    binomial_sum(a, n, count - 1) + choose(n, count - 1) * a.power(count - 1)
  }
}

proof fn binomial_theorem(a: Int, n: Int) {
  require n >= 0
  claim (a + 1).power(n) == binomial_sum(a, n, n + 1)

  if n == 0 { return }
  binomial_theorem(a, n - 1)
  next_binomial_sum(a, n - 1, n)
}

proof fn next_binomial_sum(a: Int, n: Int, count: Int) {
  require n >= 0, count >= 0
  claim binomial_sum(a, n + 1, count + 1)
    == binomial_sum(a, n, count + 1) + a * binomial_sum(a, n, count)

  if count > 0 { next_binomial_sum(a, n, count - 1) }
}

proof fn inner_terms_vanish(a: Int, prime: Int, count: Int) {
  require is_prime(prime), 1 <= count <= prime
  claim congruent(binomial_sum(a, prime, count), 1, prime)

  k = count - 1
  if k == 0 { return }
  inner_terms_vanish(a, prime, k)
  choose_has_factor(prime, k)
  cancel(k, choose(prime, k), 0, prime)
  scale_congruence(a.power(k), choose(prime, k), 0, prime)
  add_congruences(binomial_sum(a, prime, k), 1, choose(prime, k) * a.power(k), 0, prime)
}

proof fn choose_has_factor(n: Int, k: Int) {
  require n >= 1
  claim k * choose(n, k) == n * choose(n - 1, k - 1)

  if n == 1 { return }
  choose_has_factor(n - 1, k)
  choose_has_factor(n - 1, k - 1)
}
