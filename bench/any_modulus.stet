// Times finding a rule of order 2,000 for moduli that aren't prime, taking one down to a divisor,
// and jumps to an index of a thousand digits beside those for primes of the same size.
import big { Nat }
import random
import recurrence { find_modulo_unsigned }
import extra/timing

const moduli: List<(Text, u64)> = [
  ("10^9 + 7, a prime", 1_000_000_007),
  ("10^9", 1_000_000_000),
  ("2^32", 1 << 32),
  ("2^64 - 59, a prime", 18_446_744_073_709_551_557),
  ("2^63", 1 << 63),
  ("3^40", u64(3).pow(40)),
  ("15 primes", 614_889_782_588_491_410),
  ("a square", 4_294_967_291 * 4_294_967_291),
  ("2 primes", 4_294_967_291 * 4_294_967_279),
]

fn main() {
  var rng = random.new(1)
  terms = List.filled_by(4100, _ => rng.next())
  index = timing.inputs([Nat.from_u64(3).pow(2095)])
  plain = timing.inputs([terms])

  // Terms that lose a factor of 2 at a time need the most rules to be followed at once.
  awkward_terms = List.filled_by(terms.size, at => terms[at] <<% max(0, 62 - at / 31))
  awkward = timing.inputs([awkward_terms])
  awkward_rule = timing.inputs([find_modulo_unsigned(awkward_terms, 1 << 63)])
  nine_digits = timing.inputs([find_modulo_unsigned(terms, 1_000_000_000)])

  report = timing.run(timing.Options { rounds: 5 }, (edit bench) => {
    bench.time("2^63: find, awkward", awkward, all => find_modulo_unsigned(all, 1 << 63).order())
    bench.time("2^63: down to 2^62, awkward", awkward_rule, rule => rule.modulo(1 << 62).order())
    bench.time("10^9: down to 1000", nine_digits, rule => rule.modulo(1000).order())
    for (name, modulus) in moduli {
      bench.time("{name}: find", plain, all => find_modulo_unsigned(all, modulus).order())
      for order in [50, 500, 2000] {
        rule = find_modulo_unsigned(terms[..2 * order], modulus)
        bench.time("{name}: term, order {rule.order()}", index, at => rule.term(at))
      }
    }
  })

  Console.print(report.text())
}
