// Checks long rules, and indexes of up to 30,000 digits. test/full_size.sh runs this as an
// optimized program, since the other tests never run the processor's vector instructions.
//
// One sequence is 2^n + 3^n + ..., whose distant terms and sums have closed forms. Another
// repeats, and the rest are random, and are compared with stepping.
import big { Nat }
import random
import recurrence { Answer }
import ./plain
import ./samples

const primes: List<u64> = [
  10_007,
  998_244_353,
  1_000_000_007,
  1_431_655_777,
  2_147_483_647,
  2_147_483_659,
  4_294_967_291,
  4_294_967_311,
  (1 << 61) - 1,
  18_446_744_073_709_551_557,
]

// Each of these has one of its factors beside it.
const composites: List<(u64, u64)> = [
  (1000, 125),
  (1_000_000_000, 1000),
  (1 << 32, 1 << 16),
  (1 << 63, 1 << 32),
  (u64(3).pow(40), u64(3).pow(28)),
  (614_889_782_588_491_410, 30_030),  // The first fifteen primes, and the first six
  (4_294_967_291 * 4_294_967_291, 4_294_967_291),
  (4_294_967_291 * 4_294_967_279, 4_294_967_279),
  (u64.max_value(), 6_700_417),
]

fn power_modulo(base: u64, exponent: Nat, modulus: Nat) -> i128 {
  power = big.pow_mod(Nat.from_u64(base), exponent, modulus) else panic("the modulus isn't 0")
  power.to_integer().to_i128() else panic("the modulus fits in an i128")
}

// This is (base^(last + 1) - 1) / (base - 1). The larger modulus keeps that division exact.
fn geometric_sum(base: u64, last: Nat, prime: u64) -> i128 {
  modulus = Nat.from_u64(prime).mul(Nat.from_u64(base - 1))
  (power_modulo(base, last.add(Nat.from_u64(1)), modulus) - 1) / (base - 1)
}

fn sum_over_bases(order: Size, prime: u64, part: fn(u64) -> i128) -> u64 {
  var sum: i128 = 0
  for base in 2..order + 2 { sum += part(u64(base)) }
  u64(sum % prime)
}

fn matches_closed_forms(order: Size, prime: u64) -> Bool {
  var powers = List.filled(order + 2, u64(1)), terms = List<u64>()
  for _ in 0..2 * order + 2 {
    terms.push(sum_over_bases(order, prime, base => powers[Int(base)]))
    for base in 2..order + 2 {
      powers[base] = plain.multiply(powers[base], u64(base), prime)
    }
  }

  index = Nat.from_u64(3).pow(2095)
  rule = recurrence.find_unsigned(terms, prime)
  term = sum_over_bases(order, prime, base => power_modulo(base, index, Nat.from_u64(prime)))
  sum = sum_over_bases(order, prime, base => geometric_sum(base, index, prime))
  rule.term(index) == Answer.confirmed(term, 2) and rule.sum_through(index) == :confirmed(sum, 2)
}

fn matches_stepping(order: Size, modulus: u64, edit rng: random.Rng) -> Bool {
  terms = samples.uniform_sequence(edit rng, order, modulus).terms(2 * order + 100 + rng.below(100))
  rule = recurrence.find_modulo_unsigned(terms[..2 * order + 1], modulus)
  last = Nat.from_u64(u64(terms.size - 1))
  sum = plain.sum(terms, modulus)
  rule.term(last) == Answer.confirmed(terms[terms.size - 1], rule.spare_terms())
    and rule.sum_through(last) == :confirmed(sum, rule.spare_terms())
}

// A cycle of odd length makes the answer depend on every bit of the index.
fn matches_cycle(period: Size, modulus: u64, edit rng: random.Rng) -> Bool {
  cycle = List.filled_by(period, at => if at < 2 { u64(at) } else { rng.next() % modulus })
  rule = recurrence.find_modulo_unsigned(cycle + cycle + cycle, modulus)

  laps = Nat.from_bytes(rng.bytes(12_500))
  last = rng.below(period)
  index =
    laps.mul(Nat.from_u64(modulus)).mul(Nat.from_u64(u64(period))).add(Nat.from_u64(u64(last)))

  // The count of whole cycles is a multiple of the modulus, so they add up to 0.
  sum = plain.sum(cycle[..=last], modulus)
  rule.term(index) == Answer.confirmed(cycle[last], rule.spare_terms())
    and rule.sum_through(index) == :confirmed(sum, rule.spare_terms())
}

// Finds a rule of order 2,000 from 4,100 terms. Modulo a factor, its distant term has to be what
// that factor's own rule gives.
fn matches_factor(modulus: u64, factor: u64, edit rng: random.Rng) -> Bool {
  terms = samples.long_awkward_terms(edit rng, modulus)
  index = Nat.from_u64(3).pow(2095)
  recurrence.find_modulo_unsigned(terms, modulus).term(index) is :confirmed(value, spare_terms)
    and recurrence.find_modulo_unsigned(terms, factor).term(index) is :confirmed(expected, _)
    and value % factor == expected
    and spare_terms >= 100
}

fn main() -> u8 {
  for prime in primes {
    for order in [1, 3, 7, 8, 49, 50, 79, 150, 700, 1999] {
      if not matches_closed_forms(order, prime) {
        Log.line("order {order} modulo {prime} differs from the closed forms")
        return 1
      }
    }
  }

  // A sum's order is one more, so the long orders are each at the end of one size of transform and
  // the start of the next. The last prime has a long lattice, and needs the most digits.
  var rng = random.new(1)
  orders = List.filled_by(260, order => order) + [319, 383, 447, 511, 895, 1023, 2047, 4095, 8191]
  for prime in primes + [2, 3, 18_446_702_126_965_312_199] {
    for order in orders {
      if not matches_stepping(order, prime, edit rng) {
        Log.line("order {order} modulo {prime} differs from stepping")
        return 1
      }
    }
  }

  // These reach each kind of jump. Modulo 2, a wrong one would often be right by chance.
  for modulus in [u64(2), 1_000_000_007, 18_446_744_073_709_551_557, 1 << 32, u64.max_value()] {
    tries = if modulus == 2 { 20 } else { 1 }
    for period in [3, 11, 79, 269] {
      for _ in 0..tries {
        if not matches_cycle(period, modulus, edit rng) {
          Log.line("a cycle of {period} terms modulo {modulus} is wrong at a very long index")
          return 1
        }
      }
    }
  }

  for (modulus, factor) in composites {
    for order in orders.filter(order => order < 2000) {
      if not matches_stepping(order, modulus, edit rng) {
        Log.line("order {order} modulo {modulus} differs from stepping")
        return 1
      }
    }

    if not matches_factor(modulus, factor, edit rng) {
      Log.line("order 2,000 modulo {modulus} differs from the answer modulo {factor}")
      return 1
    }
  }

  0
}
