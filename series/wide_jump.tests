import random
import ../arithmetic/modular
import ./extremes { edge_composites, edge_primes, one_row_series, up_to, whole }

fn Reducer.digit_limits(self) -> [Int; 3] {
  half = 1 << (@digit_bits - 1)
  [half, half, largest_top_digit(@modulus)]
}

// Returns a row of the largest numbers that a step may be given.
fn Reducer.largest_row(self, edit rng: random.Rng) -> Values {
  var digits = [Row.of(0.0); 3], values = [Padded.zero(); points]
  for place, limit in @digit_limits() { digits[place] = Row.by(_ => F64(up_to(limit, edit rng))) }
  set_row(edit values, 0, digits)
  values
}

fn Reducer.expect_in_bounds(self, values: Values, lane: Size) {
  at_points = values.map(polynomial => whole(polynomial.row(0).lanes[lane]))
  expect at_points.all(value => value.abs() <= largest_value(@modulus))

  digits = [at_points[0], at_points[1] - at_points[0] - at_points[4], at_points[4]]
  for place, limit in @digit_limits() { expect digits[place].abs() <= limit }
}

test "a jump starts from digits that the bounds allow" (seed: u64) {
  var rng = random.new(seed)
  var fraction = [[Padded.zero(); points]; 2]
  for modulus in (edge_primes + edge_composites).filter(
    modulus => modulus > narrow_jump.largest_modulus
  ) {
    reducer = Reducer(modulus)
    reducer.load(one_row_series(modulus, edit rng), 1, edit fraction)
    for values in fraction {
      for lane in 0..lanes { reducer.expect_in_bounds(values, lane) }
    }
  }
}

test "the largest sums are reduced exactly, to digits that the bounds allow" (seed: u64) {
  var rng = random.new(seed)
  for modulus in (edge_primes + edge_composites).filter(
    modulus => modulus > narrow_jump.largest_modulus
  ) {
    reducer = Reducer(modulus)
    (a, b) = (reducer.largest_row(edit rng), reducer.largest_row(edit rng))

    // Each sum has the same product over and over. An odd count keeps its lowest bit in use.
    counts = [2 * most_pairs, 2 * most_pairs - 1]
    var sums = [[Padded.zero(); points]; 2], reduced = [[Padded.zero(); points]; 2]
    for side, count in counts {
      for point in 0..points {
        sums[side][point].set(0, a[point].row(0) * b[point].row(0) * F64(count))
      }
    }

    reducer.reduce_rows(sums, 1, edit reduced)
    for lane in 0..lanes {
      reducer.expect_in_bounds(a, lane)
      product = modular.multiply(reducer.residue(a, lane), reducer.residue(b, lane), modulus)
      for side, count in counts {
        expect reducer.residue(reduced[side], lane)
          == modular.multiply(product, u64(count), modulus)
        reducer.expect_in_bounds(reduced[side], lane)
      }
    }
  }
}
