// Inputs at the limits of the jumps that use floats.
import random
import ../arithmetic/primes

// The smallest and the largest prime of each width, from 3 on.
pub const edge_primes: List<u64> = find_edge_primes()

fn find_edge_primes() -> List<u64> {
  var found = List<u64>()
  for bits in 2..=64 {
    var low = (u64(1) << (bits - 1)) + 1, high = u64.max_value() >> (64 - bits)
    while not primes.is_prime(low) { low += 2 }
    while not primes.is_prime(high) { high -= 2 }
    found.extend([low, high])
  }

  found
}

// Returns a number from -limit to limit, which is usually close to one of them.
pub fn up_to(limit: Int, edit rng: random.Rng) -> Int {
  gap = rng.below(if rng.below(4) == 0 { limit + 1 } else { min(limit + 1, 16) })
  if rng.below(2) == 0 { limit - gap } else { gap - limit }
}

pub fn whole(value: F64) -> i128 {
  expect value == value.floor()
  value.to_int() else panic("it's far too large")
}
