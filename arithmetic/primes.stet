// An exact primality test for numbers of one word, by the Miller-Rabin method.
import ./congruence { congruent, residue }
import ./fermat
import ./modular { Modulus }

// No composite number below 2^64 passes for all of these (Sorenson and Webster, 2017).
const bases: [u64; 12] = [2, 3, 5, 7, 11, 13, 17, 19, 23, 29, 31, 37]

// The smallest composite number that passes for the first four (Pomerance and others, 1980).
const first_to_pass_four: u64 = 3_215_031_751

pub fn is_prime(number: u64) -> Bool {
  // No prime is refused.
  claim if congruence.is_prime(number) { result }

  // Whatever is accepted meets the conditions of the published results, which aren't proved here.
  // Their numbers are repeated, so that a slip in the constants above breaks these claims.
  claim if result { number >= 2 }
  claim if result and number <= 37 { congruence.is_prime(number) }
  claim if result and number > 37 {
    every base in [2, 3, 5, 7] { passes(number, base, number - 1) }
  }

  claim if result and number >= 3_215_031_751 {
    every base in [11, 13, 17, 19, 23, 29, 31, 37] { passes(number, base, number - 1) }
  }

  // The long jump's lattice relies on this.
  claim if result { number == 2 or number % 2 == 1 }

  if number < 2 { return false }
  proof if number % 2 == 0 { even_number_fails(number) }
  needed = if number < first_to_pass_four { bases[..4] } else { bases[..] }
  bases.has(number) or needed.all(base => is_strong_probable_prime(number, base))
}

fn is_strong_probable_prime(number: Modulus, base: u64) -> Bool {
  claim result == passes(number, base, number - 1)
  claim if congruence.is_prime(number) and 0 < base < number { result }

  proof if congruence.is_prime(number) and 0 < base < number {
    fermat.little_theorem(base, number)
    prime_passes(number, base, number - 1)
  }

  twos = (number - 1).trailing_zeros()
  odd_part = (number - 1) >> twos
  prove odd_part % 2 == 1 and odd_part * (1 << twos) == number - 1
  var root = modular.power(base, odd_part, number)
  proof doubling_still_passes(number, base, odd_part, 0, twos)
  if root == 1 { return true }
  for squarings in 0..twos {
    spec exponent = odd_part * (1 << squarings)

    invariant root == residue(Int(base).power(exponent), number)
    invariant not passes(number, base, exponent)

    proof doubling_still_passes(number, base, odd_part, squarings + 1, twos)
    if root == number - 1 { return true }
    proof squaring_doubles_exponent(base, exponent, number)
    root = modular.multiply(root, root, number)
  }

  false
}

// The test of Miller and Rabin. As the exponent is halved, the power is -1 at some point, or it's 1
// when the exponent is odd.
pub spec fn passes(number: Int, base: Int, exponent: Int) -> Bool {
  require number >= 2, exponent > 0

  if exponent % 2 == 1 { return residue(base.power(exponent), number) == 1 }
  residue(base.power(exponent / 2), number) == number - 1 or passes(number, base, exponent / 2)
}

proof fn doubling_still_passes(number: Int, base: Int, odd: Int, fewer: Int, more: Int) {
  require number >= 2, odd > 0, 0 <= fewer <= more
  claim if passes(number, base, odd * (1 << fewer)) { passes(number, base, odd * (1 << more)) }

  if fewer < more { doubling_still_passes(number, base, odd, fewer, more - 1) }
}

proof fn squaring_doubles_exponent(base: Int, exponent: Int, m: Int) {
  require exponent >= 0, m > 0

  spec root = residue(base.power(exponent), m)
  claim congruent(root * root, base.power(2 * exponent), m)

  power_of_sum(base, exponent, exponent)
  congruence.multiply_congruences(root, base.power(exponent), root, base.power(exponent), m)
}

// Modulo a prime, the only square roots of 1 are 1 and -1.
proof fn prime_passes(prime: Int, base: Int, exponent: Int) {
  require congruence.is_prime(prime), exponent > 0, congruent(base.power(exponent), 1, prime)
  claim passes(prime, base, exponent)

  if exponent % 2 == 1 { return }
  root = residue(base.power(exponent / 2), prime)
  if root == prime - 1 { return }

  squaring_doubles_exponent(base, exponent / 2, prime)
  congruence.add_congruences(root * root, 1, root, root, prime)
  fermat.cancel(root + 1, root, 1, prime)
  prime_passes(prime, base, exponent / 2)
}

proof fn even_number_fails(number: Int) {
  require number >= 2, number % 2 == 0
  claim not passes(number, 2, number - 1)
}
