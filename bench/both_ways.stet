// Times both ways of jumping to an index of a thousand digits. To time them without AVX2, run
// `slow/without_avx2.py bench/both_ways.stet`.
import big { Nat }
import random
import recurrence { Answer }

// One call is enough, and without AVX2 it can take minutes.
fn time(name: Str, jump: fn() -> Answer) {
  start = Clock.monotonic()
  answer = jump()
  Console.print("{name}: {answer} in {Clock.monotonic() - start}")
}

fn main() {
  var rng = random.new(1)
  index = Nat.from_u64(3).pow(2095)
  for modulus in [u64(1000), 1_000_000_007, 18_446_744_073_709_551_557] {
    for order in [50, 500, 2000] {
      rule = recurrence.find_modulo_unsigned(List.filled_by(2 * order, _ => rng.next()), modulus)
      name = "order {rule.order()} modulo {modulus}"
      time("{name}, the usual way", () => rule.term(index))
      time("{name}, without floats", () => rule.term_without_floats(index))
    }
  }
}
