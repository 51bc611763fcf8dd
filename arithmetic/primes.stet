// An exact primality test for numbers of one word, by the Miller-Rabin method.
import ./modular { Modulus }

// No composite number below 2^64 passes for all of these (Sorenson and Webster, 2017).
const bases: [u64; 12] = [2, 3, 5, 7, 11, 13, 17, 19, 23, 29, 31, 37]

pub fn is_prime(number: u64) -> Bool {
  if number < 2 { return false }
  bases.has(number) or bases.all(base => is_strong_probable_prime(number, base))
}

fn is_strong_probable_prime(number: Modulus, base: u64) -> Bool {
  twos = (number - 1).trailing_zeros()
  var root = modular.power(base, (number - 1) >> twos, number)
  if root == 1 { return true }
  for _ in 0..twos {
    if root == number - 1 { return true }
    root = modular.multiply(root, root, number)
  }

  false
}
