// Times both ways of jumping, and fails unless the one without floats is five times as fast.
// slow/without_avx2.py runs this with AVX2 hidden.
import big { Nat }
import random
import recurrence { Rule }
import extra/timing

// The floats are quickest for a small modulus that isn't prime, and the integers get slower at
// 2^32. Modulo 2, neither way uses floats.
const moduli: List<u64> = [
  3, 10, 1000, 100_000, 998_244_353, 1_000_000_000, 1_000_000_007, 4_294_967_296, 4_294_967_311,
  18_446_744_073_709_551_557,
]

const orders: List<Size> = [50, 80, 500, 1000, 2000]

// Returns the lesser speedup of a term's and a sum's. Each bit of an index costs the same, so a
// short one will do.
fn speedup(rule: Rule) -> F64 {
  index = timing.inputs([Nat.from_u64(3).pow(20)])
  report = timing.run(timing.Options { time_per_case: 50ms, rounds: 5 }, (edit bench) => {
    bench.time("term", index, at => rule.term(at))
    bench.time("term without floats", index, at => rule.term_without_floats(at))
    bench.time("sum", index, at => rule.sum_through(at))
    bench.time("sum without floats", index, at => rule.sum_through_without_floats(at))
  })

  times = report.cases.map(case => case.median())
  min(times[0] / times[1], times[2] / times[3])
}

fn main() -> u8 {
  var rng = random.new(1)
  var status: u8 = 0
  for modulus in moduli {
    for order in orders {
      rule = recurrence.find_modulo_unsigned(List.filled_by(2 * order, _ => rng.next()), modulus)
      ratio = speedup(rule)
      Console.print("order {rule.order()} modulo {modulus}: {ratio.to_fixed(1)} times as fast")
      if ratio < 5.0 { status = 1 }
    }
  }

  status
}
