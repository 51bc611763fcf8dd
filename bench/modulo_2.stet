// Times jumps of very high order modulo 2, beside those modulo 3, at the index 10^100. Finding
// their rules takes several minutes.
import big { Nat }
import random
import recurrence
import extra/timing

fn main() {
  var rng = random.new(1)
  index = timing.inputs([Nat.from_u64(10).pow(100)])
  for order in [2000, 30_000, 130_000, 260_000] {
    terms = List.filled_by(2 * order, _ => rng.next())
    (two, three) = (recurrence.find_unsigned(terms, 2), recurrence.find_unsigned(terms, 3))
    report = timing.run(timing.Options { rounds: 5 }, (edit bench) => {
      bench.time("order {order} modulo 2", index, at => two.term(at))
      bench.time("order {order} modulo 3", index, at => three.term(at))
    })

    Console.print(report.text())
  }
}
