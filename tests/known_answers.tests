// The terms and sums of particular sequences.
import big { Integer, Nat }
import recurrence { find_modulo }
import ./checks { expect_answers, nat }
import ./samples { fibonacci }

test "both ways give the Fibonacci numbers and their sums" {
  rule = recurrence.find(fibonacci, 1_000_000_007)
  expect_answers(rule, nat(10).pow(300), term: 156_017_169, sum: 803_312_027, spare_terms: 4)
  expect_answers(rule, nat(0), term: 0, sum: 0, spare_terms: 4)
}

test "the Fibonacci numbers keep their rule for any modulus" {
  cases: List<(u64, u64, u64)> = [
    (1000, 875, 375),
    (1 << 63, 7_621_746_543_550_919_227, 6_820_933_796_898_990_935),
    (u64.max_value(), 9_001_591_103_949_268_215, 15_373_408_050_842_279_490),
    (4_294_967_291 * 4_294_967_291, 7_852_236_029_815_796_372, 10_081_299_684_586_519_508),
    (4_294_967_291 * 4_294_967_279, 8_676_087_790_762_927_748, 17_952_170_477_655_079_773),
  ]

  for (modulus, term, sum) in cases {
    rule = find_modulo(fibonacci, modulus)
    expect rule.coefficients() == [1, 1]
    expect_answers(rule, nat(10).pow(300), term, sum, spare_terms: 4)
  }
}

// Counts the domino tilings of boards of height 8, a square at a time. A profile has a bit for each
// row whose next square is already covered.
fn exact_tilings(widths: Size) -> List<Integer> {
  var counts = List<Integer>()
  var ways = List.filled_by(256, profile => Integer.from_int(Int(profile == 0)))
  for _ in 0..widths {
    counts.push(ways[0])
    for row in 0..8 {
      ways = List.filled_by(256, profile => {
        flat = ways[profile ^ (1 << row)]
        if (profile >> row) & 0b11 == 0b10 { flat.add(ways[profile ^ (2 << row)]) } else { flat }
      })
    }
  }

  counts
}

test "the last nine digits of a count of tilings come from exact or reduced terms" {
  exact = exact_tilings(100)
  reduced = exact.map(count => "{count}".last_bytes(9).to_int() else panic("these are digits"))
  expect reduced[..5] == [1, 1, 34, 153, 2245]

  for rule in [
    recurrence.find_modulo_big(exact, 1_000_000_000),
    find_modulo(reduced, 1_000_000_000),
  ] {
    expect rule.order() == 16
    expect_answers(rule, nat(10).pow(300), term: 859_665_297, sum: 432_793_718, spare_terms: 68)
  }
}

test "either of two tied rules gives the last digits of a power of 2" {
  rule = find_modulo([2, 4, 8, 16, 32], 1000)
  expect rule.coefficients() == [2] or rule.coefficients() == [502]
  expect_answers(rule, nat(10).pow(100), term: 752, sum: 502, spare_terms: 3)
}

test "a rule can be as long as its terms" {
  rule = find_modulo([4, 2, 1], 8)
  expect rule.order() == 3 and not rule.is_confirmed()
  expect rule.term(nat(2)) == :unconfirmed(1)
  expect rule.sum_through(nat(2)) == :unconfirmed(7)
}

test "the odd numbers need a longer rule modulo 12 than modulo 4" {
  expect find_modulo([1, 3, 5, 7, 9, 11], 4).coefficients() == [3]

  rule = find_modulo([1, 3, 5, 7, 9, 11], 12)
  expect rule.order() == 2
  expect_answers(rule, nat(10).pow(100), term: 9, sum: 1, spare_terms: 2)
}

test "a rule of order 0 gives only zeros" {
  expect recurrence.find([], 101).term(nat(0)) == :unconfirmed(0)
  expect recurrence.find([0, 0], 101).term(nat(10).pow(300)) == :confirmed(0, 2)
}

test "an index of more than 5,000 digits can be read by raising the limit" {
  digits = "1" + "0".repeat(5000)
  expect Nat.parse_decimal(digits[..5000]) is not none and Nat.parse_decimal(digits) is none

  // The rule is a(n) = n, and 10^4 is 1 modulo 101.
  index = Nat.parse_decimal(digits, max_digits: digits.size) else panic("these are digits")
  expect recurrence.find([0, 1, 2, 3, 4], 101).term(index) == :confirmed(1, 1)
}
