// The jump that jump.stet describes, a row of coefficients at a time, for odd primes below 2^31.
//
// Write Q(-x) as E(x^2) + x O(x^2). Then coefficient 2k + parity of P(x) Q(-x) is the sum over j of
//
//     P[2j + parity] E[k - j] + P[2j + parity - 1] O[k - j]
//
// so a row of consecutive k needs a row of E and a row of O for each j. The numerator and the
// denominator are worked out together, since they use the same rows.
//
// Each reduction also divides by 2^32. That's never undone, because it happens to both the top and
// the bottom of the fraction.
import big { Nat }
import ../arithmetic/modular
import ../arithmetic/rows { Reducer, SmallModulus, lanes }
import ./series { Series }

// In both lists, the coefficient of x^n is at n + 1. The zeros around the coefficients let the
// loops read past each end of a polynomial.
type Fraction { numerator: List<u32>, denominator: List<u32> }

// E and O, which have at most `size` coefficients each, with a row of zeros on each side.
type Mirror { even: List<u32>, odd: List<u32>, size: Size }

pub fn term(series: Series, index: Nat, prime: SmallModulus) -> u64 {
  require prime == series.prime

  reducer = Reducer(prime)
  var mirror = Mirror(series.order())
  size = series.order() + 2 * lanes + 1
  var fraction = Fraction {
    numerator: padded(series.numerator, size),
    denominator: padded(series.denominator, size),
  }

  var next = copy fraction
  for bit in 0..index.bit_length() {
    mirror.set(fraction.denominator, prime)
    halve(fraction, mirror, series.order(), Int(index.has_bit(bit)), reducer, edit next)
    swap(edit fraction, edit next)
  }

  modular.multiply(fraction.numerator[1], modular.inverse(fraction.denominator[1], prime), prime)
}

fn padded(polynomial: [u64], size: Size) -> List<u32> {
  var coefficients = List.filled(size, u32(0))
  for degree, coefficient in polynomial { coefficients[degree + 1] = u32(coefficient) }
  coefficients
}

fn Mirror.new(order: Size) -> Mirror {
  size = order / 2 + 1
  zeros = List.filled(size + 2 * lanes, u32(0))
  Mirror { even: zeros, odd: zeros, size }
}

// A zero is negated to the prime itself, which `products_per_fold` allows for.
simd fn Mirror.set(edit self, denominator: [u32], prime: u32) {
  for start in 0..@size by lanes {
    pairs = denominator[2 * start + 1..][..2 * lanes]
    var even = [u32(0); lanes], odd = [u32(0); lanes]
    for lane in 0..lanes {
      even[lane] = pairs[2 * lane]
      odd[lane] = prime -% pairs[2 * lane + 1]
    }

    rows.store(edit @even, lanes + start, even)
    rows.store(edit @odd, lanes + start, odd)
  }
}

// Sets `next` to the fraction for the terms whose indexes have this parity.
simd fn halve(
  fraction: Fraction,
  mirror: Mirror,
  order: Size,
  parity: Size,
  reducer: Reducer,
  edit next: Fraction,
) {
  numerator = fraction.numerator[parity..]
  denominator = fraction.denominator[..]
  for k in 0..order + 1 by lanes {
    var top = [u64(0); lanes], bottom = [u64(0); lanes]
    var room = reducer.products_per_fold
    for j in max(0, k + 1 - mirror.size)..min(k + lanes, (order + 1) / 2 + 1) {
      if room < 2 {
        reducer.fold(edit top)
        reducer.fold(edit bottom)
        room = reducer.products_per_fold
      }

      even = rows.load(mirror.even, lanes + k - j)
      odd = rows.load(mirror.odd, lanes + k - j)
      rows.add_products(edit top, even, numerator[2 * j + 1])
      rows.add_products(edit top, odd, numerator[2 * j])
      rows.add_products(edit bottom, even, denominator[2 * j + 1])
      rows.add_products(edit bottom, odd, denominator[2 * j])
      room -= 2
    }

    reducer.fold(edit top)
    reducer.fold(edit bottom)
    rows.store(edit next.numerator, k + 1, reducer.reduce_scaled(top))
    rows.store(edit next.denominator, k + 1, reducer.reduce_scaled(bottom))
  }
}
