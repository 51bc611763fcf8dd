import big { Integer }
import random
import recurrence { NotPrime, find_modulo }
import ./checks { expect_answers, expect_same_as_stepping, nat, sequence_of }
import ./plain { Sequence }
import ./samples { fibonacci }

fn shown_rule(terms: [Int], modulus: u64) -> Text { "{find_modulo(terms, modulus)}" }

test shown_rule {
  fibonacci, 1000        => "a(n) = a(n-1) + a(n-2) mod 1000 for n >= 2, confirmed by 4 spare terms"
  [4, 2, 1], 15          => "a(n) = -7 a(n-1) mod 15 for n >= 1, confirmed by 1 spare term"
  [1, 3, 5, 7, 9, 11], 4 => "a(n) = -a(n-1) mod 4 for n >= 1, confirmed by 4 spare terms"
  [1, 5, 25, 125], 10    => "a(n) = 5 a(n-1) mod 10 for n >= 1, confirmed by 2 spare terms"
  [-12, 0, 24], 12       => "a(n) = 0 mod 12 for n >= 0, confirmed by 3 spare terms"
  [], 12                 => "a(n) = 0 mod 12 for n >= 0, unconfirmed"
}

expect recurrence.find(fibonacci, 1000) fails NotPrime { modulus: 1000 }

test "the Fibonacci numbers keep their rule for any modulus" {
  cases: List<(u64, u64, u64)> = [
    (1000, 875, 375),
    (1 << 63, 7_621_746_543_550_919_227, 6_820_933_796_898_990_935),
    (u64.max_value(), 9_001_591_103_949_268_215, 15_373_408_050_842_279_490),
    (4_294_967_291 * 4_294_967_291, 7_852_236_029_815_796_372, 10_081_299_684_586_519_508),
    (4_294_967_291 * 4_294_967_279, 8_676_087_790_762_927_748, 17_952_170_477_655_079_773),
  ]

  for (modulus, term, sum) in cases {
    rule = find_modulo(fibonacci, modulus)
    expect rule.coefficients() == [1, 1]
    expect_answers(rule, nat(10).pow(300), term, sum, spare_terms: 4)
  }
}

// Counts the domino tilings of boards of height 8, a square at a time. A profile has a bit for each
// row whose next square is already covered.
fn exact_tilings(widths: Size) -> List<Integer> {
  var counts = List<Integer>()
  var ways = List.filled_by(256, profile => Integer.from_int(Int(profile == 0)))
  for _ in 0..widths {
    counts.push(ways[0])
    for row in 0..8 {
      ways = List.filled_by(256, profile => {
        flat = ways[profile ^ (1 << row)]
        if (profile >> row) & 0b11 == 0b10 { flat.add(ways[profile ^ (2 << row)]) } else { flat }
      })
    }
  }

  counts
}

test "the last nine digits of a count of tilings come from exact or reduced terms" {
  exact = exact_tilings(100)
  reduced = exact.map(count => "{count}".last_bytes(9).to_int() else panic("these are digits"))
  expect reduced[..5] == [1, 1, 34, 153, 2245]

  for rule in [
    recurrence.find_modulo_big(exact, 1_000_000_000),
    find_modulo(reduced, 1_000_000_000),
  ] {
    expect rule.order() == 16
    expect_answers(rule, nat(10).pow(300), term: 859_665_297, sum: 432_793_718, spare_terms: 68)
  }
}

test "either of two tied rules gives the last digits of a power of 2" {
  rule = find_modulo([2, 4, 8, 16, 32], 1000)
  expect rule.coefficients() == [2] or rule.coefficients() == [502]
  expect_answers(rule, nat(10).pow(100), term: 752, sum: 502, spare_terms: 3)
}

test "a rule can be as long as its terms" {
  rule = find_modulo([4, 2, 1], 8)
  expect rule.order() == 3 and not rule.is_confirmed()
  expect rule.term(nat(2)) == :unconfirmed(1)
  expect rule.sum_through(nat(2)) == :unconfirmed(7)
}

test "the odd numbers need a longer rule modulo 12 than modulo 4" {
  expect find_modulo([1, 3, 5, 7, 9, 11], 4).coefficients() == [3]

  rule = find_modulo([1, 3, 5, 7, 9, 11], 12)
  expect rule.order() == 2
  expect_answers(rule, nat(10).pow(100), term: 9, sum: 1, spare_terms: 2)
}

test "terms and sums are what stepping gives, confirmed or not" (seed: u64) {
  var rng = random.new(seed)
  for modulus in samples.composites {
    terms = samples.awkward_sequence(edit rng, rng.below(20), modulus).terms(rng.below(50))
    rule = recurrence.find_modulo_unsigned(terms, modulus)
    expect_same_as_stepping(rule, terms.size, sequence_of(rule, terms), rng.below(200))
  }
}

test "a confirmed answer is the same by every rule that ties" {
  modulus: u64 = each(4, 6, 8)
  pairs = List.filled_by(Int(modulus * modulus), n => [u64(n) % modulus, u64(n) / modulus])

  // These are all the rules of order 2, so they include all that tie for any one list of terms.
  for first in pairs {
    for coefficients in pairs {
      sequence = Sequence { first: first[..], coefficients: coefficients[..], modulus }
      rule = recurrence.find_modulo_unsigned(sequence.terms(5), modulus)
      expect rule.is_confirmed()
      expect_same_as_stepping(rule, 5, sequence, 37)
    }
  }
}
