// Times a contest's batch of sequences, as an ordinary caller would run it.
//
//     stet build bench/contest.stet -o tmp/contest && tmp/contest [ROUNDS]
//
// It prints a checksum of the answers, and logs where the time went.
import big { Nat }
import random
import recurrence { Answer }
import u128

type Problem { terms: List<u64>, prime: u64, term_indexes: List<Nat>, sum_index: Nat }

type Times { finding: Duration = 0s, jumping: Duration = 0s }

const mersenne_prime: u64 = (1 << 61) - 1
const largest_prime: u64 = 18_446_744_073_709_551_557

const short_primes: [u64; 20] = [
  1_000_000_007,
  998_244_353,
  mersenne_prime,
  1_000_000_007,
  998_244_353,
  1_000_000_007,
  2,
  998_244_353,
  largest_prime,
  1_000_000_007,
  998_244_353,
  1_000_000_007,
  mersenne_prime,
  998_244_353,
  1_000_000_007,
  998_244_353,
  10_007,
  1_000_000_007,
  largest_prime,
  998_244_353,
]

// The count of terms, the order and the prime of each long sequence.
const long_sequences: [(Int, Int, u64); 10] = [
  (500, 200, 1_000_000_007),
  (700, 330, 998_244_353),
  (1000, 480, mersenne_prime),
  (1300, 620, 1_000_000_007),
  (1700, 800, 998_244_353),
  (2100, 1030, 10_007),
  (2600, 1250, 1_000_000_007),
  (3000, 1490, largest_prime),
  (3500, 1720, 998_244_353),
  (4000, 1990, 1_000_000_007),
]

fn random_index(edit rng: random.Rng) -> Nat {
  digits = match rng.below(10) {
    0 => 18
    1 => 1000
    else => rng.between(100, 500)
  }

  var text = "{rng.between(1, 9)}"
  while text.size < digits { text.add_int(rng.below(10)) }
  Nat.parse_decimal(text) else panic("these are digits")
}

fn random_problem(edit rng: random.Rng, count: Size, order: Size, prime: u64) -> Problem {
  coefficients = List.filled_by(order, _ => rng.next() % prime)
  var terms = List.filled_by(order, _ => rng.next() % prime)
  for at in order..count {
    var next: i128 = 0
    for back, coefficient in coefficients {
      product = u128.mul_wide(coefficient, terms[at - 1 - back])
      next += product.high.div_wide(product.low, prime).1
    }

    terms.push(u64(next % prime))
  }

  term_indexes = List.filled_by(3, _ => random_index(edit rng))
  Problem { terms, prime, term_indexes, sum_index: random_index(edit rng) }
}

fn mix(edit checksum: u64, answer: Answer) {
  value = match answer {
    :confirmed(value, spare_terms) => value +% u64(spare_terms)
    :unconfirmed(value) => value
  }

  checksum = checksum *% 1_000_003 +% value
}

fn solve(problem: Problem, edit checksum: u64, edit times: Times) {
  start = Clock.monotonic()
  rule = recurrence.find_unsigned(problem.terms, problem.prime)
  found = Clock.monotonic()
  for index in problem.term_indexes { mix(edit checksum, rule.term(index)) }
  mix(edit checksum, rule.sum_through(problem.sum_index))
  times.finding += found - start
  times.jumping += Clock.monotonic() - found
}

fn main() {
  rounds = Env.args().first()?.to_int() else 1
  var rng = random.new(1)
  var problems = List.filled_by(
    1000,
    n => random_problem(edit rng, 100, 2 + n * 48 / 1000, short_primes[n % 20]),
  )
  for (count, order, prime) in long_sequences {
    problems.push(random_problem(edit rng, count, order, prime))
  }

  var checksum: u64 = 0, groups = Map<(Bool, Int), Times>()
  for _ in 0..rounds {
    for problem in problems {
      group = (problem.terms.size > 100, problem.prime.bit_width())
      solve(problem, edit checksum, edit groups.get_or_insert(group, Times {}))
    }
  }

  var total = 0s
  for (is_long, bits), times in groups {
    name = "{if is_long { "long" } else { "short" }} sequences, {bits}-bit primes"
    Log.line("{name}: {times.finding / rounds} finding, {times.jumping / rounds} jumping")
    total += times.finding + times.jumping
  }

  Log.line("a batch takes {total / rounds}")
  Console.print("{checksum}")
}
