// Checks both ways of jumping on long rules and indexes. test/long_without_floats.sh runs this as
// an optimized program, since the other tests never run the processor's vector instructions.
import big { Nat }
import random
import recurrence { Answer, find_modulo_unsigned }
import ./samples

// The term and the sum of `samples.lagged_terms` at index 10^999.
data Lagged { order: Size, modulus: u64, term: u64, sum: u64 }

const known: List<Lagged> = [
  Lagged { order: 50, modulus: 1_000_000_007, term: 779_355_067, sum: 26_118_750 },
  Lagged { order: 500, modulus: 1_000_000_000, term: 541_806_129, sum: 819_395_338 },
  Lagged {
    order: 500,
    modulus: 18_446_744_073_709_551_557,
    term: 17_958_707_503_902_545_235,
    sum: 9_487_426_415_713_491_701,
  },
  Lagged { order: 2000, modulus: 1_000_000_007, term: 405_551_477, sum: 289_517_939 },
]

// The integers are summed in another way above 2^29, and again from 2^32.
const moduli: List<u64> = [
  2,
  3,
  1000,
  1 << 29,
  (1 << 29) + 1,
  1_000_000_007,
  (1 << 32) - 1,
  1 << 32,
  u64.max_value(),
]

fn Lagged.is_right_both_ways(self) -> Bool {
  rule = find_modulo_unsigned(samples.lagged_terms(@order, @modulus), @modulus)
  index = Nat.from_u64(10).pow(999)
  (term, sum) = (Answer.confirmed(@term, 100), Answer.confirmed(@sum, 100))
  rule.order() == @order
    and rule.term(index) == term
    and rule.term_without_floats(index) == term
    and rule.sum_through(index) == sum
    and rule.sum_through_without_floats(index) == sum
}

fn both_ways_agree(order: Size, modulus: u64, index: Nat, edit rng: random.Rng) -> Bool {
  rule = find_modulo_unsigned(List.filled_by(2 * order, _ => rng.next()), modulus)
  rule.term_without_floats(index) == rule.term(index)
    and rule.sum_through_without_floats(index) == rule.sum_through(index)
}

fn main() -> u8 {
  for lagged in known {
    if not lagged.is_right_both_ways() {
      Log.line("order {lagged.order} modulo {lagged.modulus} differs from the known answers")
      return 1
    }
  }

  // Each order has the bytes of its index beside it. The longest index has 30,000 digits.
  var rng = random.new(1)
  sizes = List.filled_by(260, order => (order, 4)) + [(5, 12_500), (1023, 4), (8191, 4)]
  for modulus in moduli {
    for (order, index_bytes) in sizes {
      if not both_ways_agree(order, modulus, Nat.from_bytes(rng.bytes(index_bytes)), edit rng) {
        Log.line("the two ways differ at order {order} modulo {modulus}")
        return 1
      }
    }
  }

  0
}
