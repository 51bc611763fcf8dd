// Arithmetic modulo a number of one word. A residue is a number that's below the modulus.
import big { Integer }
import u128
import ./congruence { congruent, residue }

pub type Modulus = u64 where it >= 2

// This and `subtract` have no branch, which would be mispredicted half of the time.
pub inline fn add(a: u64, b: u64, modulus: Modulus) -> u64 {
  proved require a < modulus, b < modulus
  claim result == residue(a + b, modulus)

  // The sum itself may not fit in a word, so it isn't what's compared.
  room = modulus -% b
  a -% room +% (modulus & (0 -% u64(a < room)))
}

pub inline fn subtract(a: u64, b: u64, modulus: Modulus) -> u64 {
  proved require a < modulus, b < modulus
  claim result == residue(a - b, modulus)

  a -% b +% (modulus & (0 -% u64(a < b)))
}

pub fn negate(a: u64, modulus: Modulus) -> u64 {
  require a < modulus
  claim result == residue(-Int(a), modulus)

  subtract(0, a, modulus)
}

pub fn multiply(a: u64, b: u64, modulus: Modulus) -> u64 {
  claim result == a * b % modulus

  product = u128.mul_wide(a, b)
  ProductSum { low: product.low, high: product.high, carries: 0 }.reduce(modulus)
}

// This leaves out 2^32, which narrow_jump.stet does take. Its residues would fit, but
// `shoup_product` also multiplies by the modulus itself, whose low half would be 0.
pub inline fn fits_half_word(modulus: u64) -> Bool { modulus < 1 << 32 }

// Vector code also applies this to a factor that's small already. That shows the compiler that it
// can multiply half words, which takes one quick instruction.
pub inline fn low_half(word: u64) -> u64 { word & 0xffff_ffff }

// This is `multiply` with no division, for a scale that's used many times. Shoup's method finds the
// product's quotient, or one less, from the scale's ratio to the modulus.
pub inline fn shoup_product(x: u64, scale: u64, ratio: u64, modulus: u64) -> u64 {
  proved require fits_half_word(modulus), x < modulus, scale < modulus
  proved require ratio == scale * (1 << 32) / modulus
  claim result == residue(scale * x, modulus)

  quotient = (low_half(x) * ratio) >> 32
  proof shoup_estimate(x, scale, ratio, quotient, modulus, 1 << 32)
  product = low_half(x) * low_half(scale) -% quotient * low_half(modulus)
  if product < modulus { product } else { product - modulus }
}

// The same for a whole word, where twice the modulus may not fit. So this takes the larger of the
// two quotients, and the estimate's fraction tells whether the remainder then wrapped below 0.
pub inline fn wide_shoup_product(x: u64, scale: u64, ratio: u64, modulus: u64) -> u64 {
  proved require scale < modulus, ratio == scale * (1 << 64) / modulus
  claim result == residue(scale * x, modulus)

  (quotient, fraction) = (x.mul_high(ratio), x *% ratio)
  spec product = scale * x - quotient * modulus
  proof shoup_estimate(x, scale, ratio, quotient, modulus, 1 << 64)
  proof congruence.differ_by_multiple(scale * x, product, quotient, modulus)
  excess = x *% scale -% quotient *% modulus -% modulus
  prove excess == product - modulus + if product < modulus { 1 << 64 } else { 0 }
  excess +% if fraction < excess { modulus } else { 0 }
}

pub fn power(base: u64, exponent: u64, modulus: Modulus) -> u64 {
  claim result == residue(Int(base).power(exponent), modulus)

  var product: u64 = 1, square = base, bits = exponent
  while bits > 0 {
    invariant product < modulus
    invariant congruent(product * Int(square).power(bits), Int(base).power(exponent), modulus)

    proof squaring_keeps_power(product, square, bits, modulus)
    if bits % 2 == 1 { product = multiply(product, square, modulus) }
    square = multiply(square, square, modulus)
    bits /= 2
  }

  product
}

// This uses Euclid's algorithm. Each remainder is a multiple of a, and their signs alternate.
pub fn inverse(a: u64, modulus: Modulus) -> u64? {
  require 0 < a < modulus
  claim if result is some(b) { b < modulus and congruent(a * b, 1, modulus) }
  claim if congruence.is_prime(modulus) { result is not none }
  claim never panics
  claim terminates

  var larger: u64 = modulus
  var smaller = a
  var larger_multiple: u64 = 0
  var multiple: u64 = 1
  var is_negative = false
  spec var larger_laps = 1
  spec var laps = 0
  while smaller > 1 {
    decreases smaller
    invariant smaller < larger and larger > 1 and (larger < modulus or smaller > 0)
    invariant multiple > 0 and larger * multiple + smaller * larger_multiple == modulus
    invariant smaller == laps * modulus + if is_negative { -(a * multiple) } else { a * multiple }
    invariant larger
      == larger_laps * modulus
        + if is_negative { a * larger_multiple } else { -(a * larger_multiple) }

    spec next_laps = larger_laps - larger / smaller * laps
    spec larger_laps = laps
    spec laps = next_laps
    (larger_multiple, multiple) = (multiple, larger_multiple + larger / smaller * multiple)
    (larger, smaller) = (smaller, larger % smaller)
    is_negative = not is_negative
  }

  if smaller == 0 {
    proof division_is_unique(modulus, larger, multiple, 0)
    return none
  }

  proof if is_negative {
    congruence.differ_by_multiple(a * (modulus - multiple), 1, a - laps, modulus)
  } else {
    congruence.differ_by_multiple(a * multiple, 1, -laps, modulus)
  }

  if is_negative { modulus - multiple } else { multiple }
}

// Returns the greatest common divisor of a and the modulus, and what a has to be multiplied by to
// be congruent to it.
pub fn common_divisor(a: u64, modulus: Modulus) -> (u64, u64) {
  claim result.0 > 0 and a % result.0 == 0 and modulus % result.0 == 0
  claim congruent(result.1 * a, result.0, modulus)

  var divisor: u64 = modulus, rest = a
  var multiple: u64 = 0, rest_multiple: u64 = 1
  while rest > 0 {
    decreases rest
    invariant divisor > 0 and gcd(divisor, rest) == gcd(modulus, a)

    // Each of Euclid's remainders is congruent to a known multiple of a.
    invariant multiple < modulus and congruent(multiple * a, divisor, modulus)
    invariant rest_multiple < modulus and congruent(rest_multiple * a, rest, modulus)

    times = divisor / rest
    next_multiple = subtract(multiple, multiply(times, rest_multiple, modulus), modulus)
    proof {
      congruence.subtracting_residue(multiple, times * rest_multiple, modulus)
      congruence.scale_congruence(a, next_multiple, multiple - times * rest_multiple, modulus)
      congruence.scale_congruence(times, rest_multiple * a, rest, modulus)
      congruence.add_congruences(
        multiple * a,
        divisor,
        times * (rest_multiple * a),
        times * rest,
        modulus,
      )
    }

    (multiple, rest_multiple) = (rest_multiple, next_multiple)
    (divisor, rest) = (rest, divisor % rest)
  }

  (divisor, multiple)
}

spec fn gcd(a: Int, b: Int) -> Int {
  require a > 0, b >= 0
  decreases b
  claim result > 0 and a % result == 0 and b % result == 0

  if b == 0 { return a }
  divisor = gcd(b, a % b)
  proof division_is_unique(a, divisor, a / b * (b / divisor) + a % b / divisor, 0)
  divisor
}

// Whether a residue other than 0 has a square root modulo an odd prime, by Euler's criterion.
pub fn is_square(a: u64, prime: Modulus) -> Bool { power(a, prime / 2, prime) == 1 }

// Returns a square root of a residue that `is_square` accepts, by the Tonelli-Shanks method.
pub fn square_root(a: u64, prime: Modulus) -> u64 {
  twos = (prime - 1).trailing_zeros()
  odd_part = (prime - 1) >> twos
  var non_square: u64 = 2
  while is_square(non_square, prime) { non_square += 1 }

  // The root's square is a times the error. Each pass halves the most that the error's order can
  // be.
  var root = power(a, odd_part / 2 + 1, prime), error = power(a, odd_part, prime)
  var unit = power(non_square, odd_part, prime)
  for order_bits in reverse 1..twos {
    squared_unit = multiply(unit, unit, prime)
    if power(error, u64(1) << (order_bits - 1), prime) != 1 {
      root = multiply(root, unit, prime)
      error = multiply(error, squared_unit, prime)
    }

    unit = squared_unit
  }

  root
}

pub fn reduce_big(number: Integer, modulus: Modulus) -> u64 {
  claim result == residue(number.value(), modulus)

  limbs = number.magnitude.limbs
  var rest: u64 = 0
  for at in reverse 0..limbs.size {
    // This is long division, from the top limb down.
    invariant rest == big.limbs_value(limbs[at..]) % modulus

    rest = remainder(rest, limbs[at], modulus)
  }

  proof congruence.subtracting_residue(0, number.magnitude.value(), modulus)
  if number.negative { negate(rest, modulus) } else { rest }
}

// A sum of products that hasn't been reduced yet. It's a double word, with a count of the times
// that it overflowed, so that a sum of any length is reduced only once, at its end.
pub type ProductSum { low: u64, high: u64, carries: u64 }

pub spec fn ProductSum.value(self) -> Int { (@carries * (1 << 64) + @high) * (1 << 64) + @low }

pub spec fn ProductSum.overflows(self) -> Int { @carries }

pub fn ProductSum.new() -> ProductSum { ProductSum { low: 0, high: 0, carries: 0 } }

pub inline fn ProductSum.add(edit self, a: u64, b: u64) {
  claim if old @carries < u64.max_value() { @value() == (old self).value() + a * b }
  claim @overflows() <= (old self).overflows() + 1

  // Written this way, the carries compile to add and adc. The count can't wrap in fewer than 2^64
  // calls, which is more than any list has items.
  product = u128.mul_wide(a, b)
  @low = @low +% product.low
  high = product.high +% u64(@low < product.low)
  @high = @high +% high
  @carries = @carries +% u64(@high < high)
}

pub inline fn ProductSum.reduce(self, modulus: Modulus) -> u64 {
  claim result == @value() % modulus

  proof leading_words_can_be_reduced(@carries, @high, modulus)

  // The remainder of the top two words then stands in for them in the second division.
  proof leading_words_can_be_reduced(@carries * (1 << 64) + @high, @low, modulus)

  var high = @high
  if @carries > 0 or high >= modulus {
    carries = if @carries < modulus { @carries } else { @carries % modulus }
    high = remainder(carries, high, modulus)
  }

  remainder(high, @low, modulus)
}

inline fn remainder(high: u64, low: u64, modulus: Modulus) -> u64 {
  require high < modulus
  claim result == (high * (1 << 64) + low) % modulus

  high.div_wide(low, modulus).1
}

// One step of long division.
proof fn leading_words_can_be_reduced(leading: Int, word: Int, modulus: Int) {
  require leading >= 0, word >= 0, modulus > 0
  claim (leading % modulus * (1 << 64) + word) % modulus == (leading * (1 << 64) + word) % modulus
}

proof fn shoup_estimate(x: Int, scale: Int, ratio: Int, quotient: Int, m: Int, unit: Int) {
  require 0 <= x < unit, 0 <= scale < m < unit
  require ratio == scale * unit / m, quotient == x * ratio / unit

  spec (product, fraction) = (scale * x - quotient * m, x * ratio % unit)
  claim 0 <= product < 2 * m
  claim product - m < fraction < product - m + unit

  prove product * unit == x * (scale * unit % m) + fraction * m
  prove fraction * m <= product * unit < (fraction + unit) * m
}

proof fn squaring_keeps_power(product: Int, base: Int, exponent: Int, m: Int) {
  require product >= 0, base >= 0, exponent > 0, m > 0

  spec next = if exponent % 2 == 1 { product * base % m } else { product }
  claim congruent(next * (base * base % m).power(exponent / 2), product * base.power(exponent), m)

  half = exponent / 2
  power_of_product(base, base, half)
  power_of_sum(base, half, half)
  power_of_remainder(base * base, half, m)
  exact = if exponent % 2 == 1 { product * base } else { product }
  congruence.multiply_congruences(
    next,
    exact,
    (base * base % m).power(half),
    (base * base).power(half),
    m,
  )
}
