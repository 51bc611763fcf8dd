// An exact primality test for numbers of one word, by the Miller-Rabin method.
import ./modular { Modulus }

// No composite number below 2^64 passes for all of these (Sorenson and Webster, 2017).
const bases: [u64; 12] = [2, 3, 5, 7, 11, 13, 17, 19, 23, 29, 31, 37]

// The smallest composite number that passes for the first four (Pomerance and others, 1980).
const first_to_pass_four: u64 = 3_215_031_751

pub fn is_prime(number: u64) -> Bool {
  if number < 2 { return false }
  needed = if number < first_to_pass_four { bases[..4] } else { bases[..] }
  bases.has(number) or needed.all(base => is_strong_probable_prime(number, base))
}

fn is_strong_probable_prime(number: Modulus, base: u64) -> Bool {
  twos = (number - 1).trailing_zeros()
  var root = modular.power(base, (number - 1) >> twos, number)
  if root == 1 { return true }
  for _ in 0..twos {
    if root == number - 1 { return true }
    root = modular.multiply(root, root, number)
  }

  false
}
