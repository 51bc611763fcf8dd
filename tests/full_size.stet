// Checks long rules at an index of a thousand digits. test/full_size.sh runs this as an optimized
// program, since the other tests never run the processor's vector instructions.
//
// The sequence is 2^n + 3^n + ..., whose distant terms and sums have closed forms.
import big { Nat }
import recurrence { Answer }

const primes: [u64; 5] = [
  998_244_353, 1_431_655_777, 2_147_483_647, 2_147_483_659, 18_446_744_073_709_551_557,
]

fn power_modulo(base: u64, exponent: Nat, modulus: Nat) -> i128 {
  power = big.pow_mod(Nat.from_u64(base), exponent, modulus) else panic("the modulus isn't 0")
  power.to_integer().to_i128() else panic("the modulus fits in an i128")
}

// This is (base^(last + 1) - 1) / (base - 1). The larger modulus keeps that division exact.
fn geometric_sum(base: u64, last: Nat, prime: u64) -> i128 {
  modulus = Nat.from_u64(prime).mul(Nat.from_u64(base - 1))
  (power_modulo(base, last.add(Nat.from_u64(1)), modulus) - 1) / (base - 1)
}

fn sum_over_bases(order: Size, prime: u64, part: fn(u64) -> i128) -> u64 {
  var sum: i128 = 0
  for base in 2..order + 2 { sum += part(u64(base)) }
  u64(sum % prime)
}

fn expected_term(index: Nat, order: Size, prime: u64) -> u64 {
  sum_over_bases(order, prime, base => power_modulo(base, index, Nat.from_u64(prime)))
}

fn main() -> u8 {
  index = Nat.from_u64(3).pow(2095)
  for prime in primes {
    for order in [1, 7, 8, 49, 50, 150] {
      terms = List.filled_by(2 * order + 2, n => expected_term(Nat.from_u64(u64(n)), order, prime))
      rule = recurrence.find_unsigned(terms, prime)
      term = Answer.confirmed(expected_term(index, order, prime), 2)
      sum = sum_over_bases(order, prime, base => geometric_sum(base, index, prime))
      if rule.term(index) != term or rule.sum_through(index) != :confirmed(sum, 2) {
        Log.line("wrong answer for order {order} modulo {prime}")
        return 1
      }
    }
  }

  0
}
