import random

expect [row_count<2>(), row_count<4>(), row_count<6>(), row_count<most_pairs>()] == [1, 1, 2, 10]

// Returns a coefficient of A(x) B(-x).
fn exact(a: [Int], b: [Int], degree: Size) -> Int {
  var sum = 0
  for i in max(0, degree + 1 - a.size)..min(b.size, degree + 1) {
    sum += a[degree - i] * if i % 2 == 0 { b[i] } else { -b[i] }
  }

  sum
}

// Comparing only as floats would round the right answer too.
fn expect_exactly(sum: F64, right: Int) { expect sum == F64(right) and sum.to_int() == right }

fn padded(coefficients: [Int]) -> Padded {
  var polynomial = Padded.zero()
  for at, value in coefficients { polynomial.values[lanes + at] = F64(value) }
  polynomial
}

// The coefficients are just small enough for the sums to fit. Their signs make all of P(x) Q(-x)'s
// products add up, and also those of Q(x) Q(-x) if Q has only even powers or only odd ones.
fn expect_exact_sums<pairs>(even: Int, odd: Int, edit rng: random.Rng) {
  (size, room) = (2 * pairs, row_count<pairs>() * lanes)
  largest = (exact_limit / size).isqrt()
  p = List.filled_by(size - 1, _ => largest - rng.below(1000))
  q = List.filled_by(
    size,
    at => (largest - rng.below(1000)) * if at % 2 == 0 { even } else { -odd },
  )
  reversed = padded(List.filled(room - p.size, 0) + p.reversed())

  bottom = denominator<pairs>(padded(q), padded(q))
  for k in 0..room {
    expect_exactly(bottom[k / lanes].lanes[k % lanes], exact(q, q, 2 * k))
  }

  for parity in 0..2 {
    top = numerator<pairs>(reversed, padded(q), parity)
    for at in 0..room {
      expect_exactly(top[at / lanes].lanes[at % lanes], exact(p, q, 2 * (room - 1 - at) + parity))
    }
  }

  if pairs > 2 { expect_exact_sums<pairs - 2>(even, odd, edit rng) }
}

test "at every size, every sum is exact right up to the limit" (seed: u64) {
  var rng = random.new(seed)
  for (even, odd) in [(1, 1), (1, 0), (0, 1), (-1, 1)] {
    expect_exact_sums<most_pairs>(even, odd, edit rng)
  }
}

// The jumps' proofs rest on `sums_fit`, so it mustn't allow more than the test above has tried.
test "sums are said to fit up to that limit, and no further" {
  largest = (exact_limit / (2 * most_pairs)).isqrt()
  claim sums_fit(largest, largest) and not sums_fit(largest + 1, largest + 1)
}
