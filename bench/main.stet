// Times finding a rule, and jumping to an index of a thousand digits.
import big { Nat }
import random
import recurrence
import extra/timing

const primes: [u64; 3] = [1_000_000_007, 2_147_483_647, 18_446_744_073_709_551_557]

fn main() {
  var rng = random.new(1)
  index = timing.inputs([Nat.from_u64(3).pow(2095)])
  report = timing.run(timing.Options { rounds: 5 }, (edit bench) => {
    for prime in primes {
      for count in [4, 20, 100, 1000] {
        // Random terms need a rule that's half as long as they are, which is the slowest case that
        // they can settle.
        terms = List.filled_by(count, _ => rng.next())
        rule = recurrence.find_unsigned(terms, prime)
        name = "{prime.bit_width()}-bit prime, {count} terms"
        supplied = timing.inputs([terms])
        bench.time("{name}: find", supplied, all => recurrence.find_unsigned(all, prime).order())
        bench.time("{name}: term", index, at => rule.term(at))
        bench.time("{name}: sum", index, at => rule.sum_through(at))
      }
    }
  })

  Console.print(report.text())
}
