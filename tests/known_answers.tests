// The terms and sums of particular sequences.
import big { Integer, Nat }
import recurrence { find_modulo }
import ./checks { expect_answers, nat }
import ./samples { fibonacci }

test "both ways give the Fibonacci numbers and their sums" {
  rule = recurrence.find(fibonacci, 1_000_000_007)
  expect_answers(rule, nat(10).pow(300), term: 156_017_169, sum: 803_312_027, spare_terms: 4)
  expect_answers(rule, nat(0), term: 0, sum: 0, spare_terms: 4)
}

test "the Fibonacci numbers keep their rule for any modulus" {
  cases: List<(u64, u64, u64)> = [
    (1000, 875, 375),
    (1 << 63, 7_621_746_543_550_919_227, 6_820_933_796_898_990_935),
    (u64.max_value(), 9_001_591_103_949_268_215, 15_373_408_050_842_279_490),
    (4_294_967_291 * 4_294_967_291, 7_852_236_029_815_796_372, 10_081_299_684_586_519_508),
    (4_294_967_291 * 4_294_967_279, 8_676_087_790_762_927_748, 17_952_170_477_655_079_773),
  ]

  for (modulus, term, sum) in cases {
    rule = find_modulo(fibonacci, modulus)
    expect rule.coefficients() == [1, 1]
    expect_answers(rule, nat(10).pow(300), term, sum, spare_terms: 4)
  }
}

// Counts the domino tilings of boards of height 8, a square at a time. A profile has a bit for each
// row whose next square is already covered.
fn exact_tilings(widths: Size) -> List<Integer> {
  var counts = List<Integer>()
  var ways = List.filled_by(256, profile => Integer.from_int(Int(profile == 0)))
  for _ in 0..widths {
    counts.push(ways[0])
    for row in 0..8 {
      ways = List.filled_by(256, profile => {
        flat = ways[profile ^ (1 << row)]
        if (profile >> row) & 0b11 == 0b10 { flat.add(ways[profile ^ (2 << row)]) } else { flat }
      })
    }
  }

  counts
}

test "the last nine digits of a count of tilings come from exact or reduced terms" {
  exact = exact_tilings(100)
  reduced = exact.map(count => "{count}".last_bytes(9).to_int() else panic("these are digits"))
  expect reduced[..5] == [1, 1, 34, 153, 2245]

  for rule in [
    recurrence.find_modulo_big(exact, 1_000_000_000),
    find_modulo(reduced, 1_000_000_000),
  ] {
    expect rule.order() == 16
    expect_answers(rule, nat(10).pow(300), term: 859_665_297, sum: 432_793_718, spare_terms: 68)
  }
}

test "either of two tied rules gives the last digits of a power of 2" {
  rule = find_modulo([2, 4, 8, 16, 32], 1000)
  expect rule.coefficients() == [2] or rule.coefficients() == [502]
  expect_answers(rule, nat(10).pow(100), term: 752, sum: 502, spare_terms: 3)
}

test "a rule can be as long as its terms" {
  rule = find_modulo([4, 2, 1], 8)
  expect rule.order() == 3 and not rule.is_confirmed()
  expect rule.term(nat(2)) == :unconfirmed(1)
  expect rule.sum_through(nat(2)) == :unconfirmed(7)
}

test "the odd numbers need a longer rule modulo 12 than modulo 4" {
  expect find_modulo([1, 3, 5, 7, 9, 11], 4).coefficients() == [3]

  rule = find_modulo([1, 3, 5, 7, 9, 11], 12)
  expect rule.order() == 2
  expect_answers(rule, nat(10).pow(100), term: 9, sum: 1, spare_terms: 2)
}

test "a first term that's outside the pattern still counts in a sum" {
  rule = recurrence.find([7, 1, 2, 4, 8], 101)
  expect_answers(rule, nat(0), term: 7, sum: 7, spare_terms: 1)
  expect_answers(rule, nat(10).pow(100), term: 51, sum: 7, spare_terms: 1)
}

test "terms that die out leave their sum" {
  rule = find_modulo([1, 6, 36, 216, 1296, 7776, 46_656], 16)
  expect rule.order() == 1
  expect_answers(rule, nat(3), term: 8, sum: 3, spare_terms: 5)
  expect_answers(rule, nat(10).pow(100), term: 0, sum: 3, spare_terms: 5)
}

test "the largest and smallest Ints are one residue modulo 2^64 - 1, and two modulo 2^64 - 59" {
  terms = List.filled_by(6, at => if at % 2 == 0 { Int.max_value() } else { Int.min_value() })
  index = nat(10).pow(100).add(nat(1))

  same = find_modulo(terms, u64.max_value())
  expect same.order() == 1
  expect_answers(same, index, 9_223_372_036_854_775_807, 14_691_579_614_546_618_529, spare_terms: 4)

  two = recurrence.find(terms, u64.max_value() - 58)
  expect two.order() == 2
  expect_answers(two, index, 9_223_372_036_854_775_749, 12_392_381_713_748_635_071, spare_terms: 2)
}

test "the cubes need order 4 modulo 1000, and still do modulo 8" {
  cubes = find_modulo(List.filled_by(10, n => n.pow(3)), 1000)
  (lower, index) = (cubes.modulo(8), nat(10).pow(100).add(nat(7)))
  expect cubes.order() == 4 and lower.order() == 4
  expect_answers(cubes, index, term: 343, sum: 784, spare_terms: 2)
  expect_answers(lower, index, term: 7, sum: 0, spare_terms: 2)
}

test "the tribonacci numbers are right on each side of the index 2^64" {
  rule = recurrence.find([0, 0, 1, 1, 2, 4, 7, 13, 24, 44], u64.max_value() - 58)
  (below, at) = (Nat.from_u64(u64.max_value()), nat(1).shl(64))
  expect rule.order() == 3
  expect_answers(
    rule,
    below,
    10_550_993_304_378_008_234,
    15_422_184_087_737_154_292,
    spare_terms: 4,
  )
  expect_answers(rule, at, 6_736_309_301_962_588_883, 3_711_749_315_990_191_618, spare_terms: 4)
}

test "a lagged sequence is right at the last short order and the first long one" {
  cases: List<(Size, u64, u64, u64)> = [
    (79, 1_000_000_007, 126_188_164, 58_644_527),
    (80, 1_000_000_007, 285_195_414, 594_643_428),
    (79, u64(10).pow(18), 710_362_497_280_987_722, 91_169_029_605_940_111),
    (80, u64(10).pow(18), 689_253_914_632_039_942, 612_304_482_258_858_510),
  ]

  for (order, modulus, term, sum) in cases {
    rule = recurrence.find_modulo_unsigned(samples.lagged_terms(order, modulus), modulus)
    expect rule.order() == order
    expect_answers(rule, nat(10).pow(100), term, sum, spare_terms: 100)
  }
}

test "a rule of order 0 gives only zeros" {
  expect recurrence.find([], 101).term(nat(0)) == :unconfirmed(0)
  expect recurrence.find([0, 0], 101).term(nat(10).pow(300)) == :confirmed(0, 2)
}

test "an index of more than 5,000 digits can be read by raising the limit" {
  digits = "1" + "0".repeat(5000)
  expect Nat.parse_decimal(digits[..5000]) is not none and Nat.parse_decimal(digits) is none

  // The rule is a(n) = n, and 10^4 is 1 modulo 101.
  index = Nat.parse_decimal(digits, max_digits: digits.size) else panic("these are digits")
  expect recurrence.find([0, 1, 2, 3, 4], 101).term(index) == :confirmed(1, 1)
}
