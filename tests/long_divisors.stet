// Takes rules of order 2,000 down to divisors. test/long_divisors.sh runs this as an optimized
// program, since the other tests never run the processor's vector instructions.
import big { Nat }
import random
import recurrence { Answer, find_modulo_unsigned }
import ./samples

const divisions: List<(u64, u64)> = [
  (1_000_000_000, 1000),
  (1_000_000_000, 2),
  (1 << 32, 1 << 31),
  (1 << 63, 1 << 62),
  (u64(3).pow(40), u64(3).pow(28)),
  (4_294_967_291 * 4_294_967_291, 4_294_967_291),
  (u64.max_value(), 6_700_417),
]

fn is_remainder(lower: Answer, upper: Answer, divisor: u64) -> Bool {
  lower is :confirmed(remainder, _)
    and upper is :confirmed(value, _)
    and remainder == value % divisor
}

fn main() -> u8 {
  var rng = random.new(1)
  index = Nat.from_u64(3).pow(2095)
  for (modulus, divisor) in divisions {
    terms = samples.long_awkward_terms(edit rng, modulus)
    rule = find_modulo_unsigned(terms, modulus)
    lower = rule.modulo(divisor)
    if "{lower}" != "{find_modulo_unsigned(terms, divisor)}" {
      Log.line("{modulus} taken down to {divisor} isn't the rule that the terms give")
      return 1
    }

    if not is_remainder(lower.term(index), rule.term(index), divisor)
        or not is_remainder(lower.sum_through(index), rule.sum_through(index), divisor) {
      Log.line("{modulus} taken down to {divisor} doesn't give the remainders")
      return 1
    }
  }

  0
}
