import random
import ./extremes { edge_composites, edge_primes, one_row_series, up_to, whole }

test "a jump starts from residues that the bounds allow" (seed: u64) {
  var rng = random.new(seed)
  var p = Padded.zero()
  var q = Denominator { whole: Padded.zero(), low: Padded.zero(), high: Padded.zero() }
  for modulus in (edge_primes + edge_composites).filter(modulus => modulus <= largest_modulus) {
    load(one_row_series(modulus, edit rng), 1, edit p, edit q)
    for lane in 0..lanes {
      expect p.coefficient(lane).abs() <= largest_residue(Int(modulus))
      expect q.whole.coefficient(lane).abs() <= largest_residue(Int(modulus))
    }
  }
}

test "the largest sums are reduced exactly, to residues that the bounds allow" (seed: u64) {
  var rng = random.new(seed)
  for modulus in (edge_primes + edge_composites).filter(modulus => modulus <= largest_modulus) {
    largest = largest_residue(Int(modulus))
    high = i128(up_to(2 * most_pairs * largest * largest.ceil_div(base), edit rng)) * base
    any_low = up_to(2 * most_pairs * largest * base / 2, edit rng)

    // The quotient is likeliest to be wrong when the sum is halfway between multiples of the
    // modulus.
    halfway = any_low - (high + any_low) % modulus + i128(modulus / 2) * any_low.sign()
    for low in [i128(any_low), halfway + up_to(1 << rng.below(18), edit rng)] {
      residue = whole(reduce(Row.of(F64(high)), Row.of(F64(low)), F64(modulus)).lanes[0])
      expect (high + low - residue) % modulus == 0
      expect residue.abs() <= largest
    }
  }
}

test "a residue is split exactly, into parts that the bounds allow" (seed: u64) {
  var rng = random.new(seed)
  var q = Denominator { whole: Padded.zero(), low: Padded.zero(), high: Padded.zero() }
  for residue in [
    up_to(largest_residue(largest_modulus), edit rng),
    up_to(base / 2 + 8, edit rng),
  ] {
    q.set(0, Row.of(F64(residue)))
    (high, low) = (whole(q.high.row(0).lanes[0]), whole(q.low.row(0).lanes[0]))
    expect high + low == residue and q.whole.coefficient(0) == residue
    expect high % base == 0 and low.abs() <= base / 2
  }
}
