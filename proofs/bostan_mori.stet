// Why a step of the jump that series/jump.stet describes keeps the wanted term.
import big { Nat }
import ../arithmetic/congruence { add_congruences, congruent, scale_congruence }
import ../arithmetic/products {
  coefficient, coefficient_of_product, commutes, partial_product, product, product_at,
}
import ../series/series { expands, expansion, term_of }
import ./expansions

// What's left of an index after it has been halved some times.
pub spec fn halved(index: Nat, times: Int) -> Int {
  claim result >= 0

  index.value() / big.power(2, times)
}

pub proof fn halving_drops_bit(index: Nat, bit: Int) {
  require bit >= 0
  claim halved(index, bit + 1) == halved(index, bit) / 2
}

// Whether `mirrored` is Q(-x), modulo m.
pub spec fn mirrors(mirrored: [Int], q: [Int], m: Int) -> Bool {
  mirrored.size == q.size and every k in 0..q.size {
    congruent(mirrored[k], if k % 2 == 0 { q[k] } else { -q[k] }, m)
  }
}

// Whether `half` has the coefficients of the product of a and b that have this parity, modulo m.
pub spec fn is_half(half: [Int], a: [Int], b: [Int], parity: Int, m: Int) -> Bool {
  half.size == a.size
    and every k in 0..a.size { congruent(half[k], product_at(a, b, 2 * k + parity), m) }
}

pub proof fn step_keeps_term(
  p: [Int],
  q: [Int],
  mirrored: [Int],
  next_p: [Int],
  next_q: [Int],
  n: Int,
  m: Int,
) {
  require m > 0, n >= 0, coefficient(q, 0) == 1, coefficient(next_q, 0) == 1, q.size <= p.size + 1
  require mirrors(mirrored, q, m),
    is_half(next_p, p, mirrored, n % 2, m),
    is_half(next_q, q, mirrored, 0, m)
  claim term_of(next_p, next_q, n / 2, m) == term_of(p, q, n, m)

  terms = expansion(p, q, n + 1, m)
  kept = range_list(0, n / 2 + 1).map(k => coefficient(terms, 2 * k + n % 2))
  expansions.expansion_expands(p, q, n + 1, m)
  prove every k in 0..kept.size {
    congruent(product_at(next_q, kept, k), coefficient(next_p, k), m)
  } by {
    degree = 2 * k + n % 2
    only_kept_terms_count(q, mirrored, next_q, terms, kept, degree, q.size, m)
    both_sides_can_be_multiplied(p, q, mirrored, terms, degree, m)
    if k >= p.size { products.zeros_add_nothing(p, mirrored, degree, 0, p.size) }
  }

  expansions.expansion_is_unique(next_p, next_q, kept, n / 2, m)
}

pub proof fn first_term_is_constant(p: [Int], q: [Int], m: Int) {
  require 0 <= coefficient(p, 0) < m
  claim term_of(p, q, 0, m) == coefficient(p, 0)
}

proof fn both_sides_can_be_multiplied(
  p: [Int],
  q: [Int],
  factor: [Int],
  terms: [Int],
  n: Int,
  m: Int,
) {
  require m > 0, expands(p, q, terms, m), n < terms.size
  claim congruent(product_at(product(factor, q), terms, n), product_at(p, factor, n), m)

  commutes(product(factor, q), terms, n)
  products.factors_swap(terms, factor, q, n)

  // The terms times Q are P, as far as they go.
  prove every i in 0..n + 1 {
    congruent(coefficient(product(terms, q), i), coefficient(p, i), m)
  } by {
    // It's known of Q times the terms, which is the same product.
    coefficient_of_product(terms, q, i)
    commutes(terms, q, i)
  }

  products.congruent_factors(factor, product(terms, q), p, n, factor.size, m)
}

// Q(x) Q(-x) has only even powers, so its product with the terms never mixes their parities.
proof fn only_kept_terms_count(
  q: [Int],
  mirrored: [Int],
  next_q: [Int],
  terms: [Int],
  kept: [Int],
  n: Int,
  count: Int,
  m: Int,
) {
  require m > 0, mirrors(mirrored, q, m), is_half(next_q, q, mirrored, 0, m)
  require 0 <= count <= q.size, n >= 0, n / 2 < kept.size
  require every k in 0..kept.size { kept[k] == coefficient(terms, 2 * k + n % 2) }

  spec both = product(mirrored, q)
  claim congruent(
    partial_product(next_q, kept, n / 2, count),
    partial_product(both, terms, n, 2 * count),
    m,
  )

  if count == 0 { return }
  i = count - 1
  only_kept_terms_count(q, mirrored, next_q, terms, kept, n, i, m)

  term = coefficient(terms, n - 2 * i)
  commutes(mirrored, q, 2 * i)
  add_congruences(
    partial_product(next_q, kept, n / 2, i),
    partial_product(both, terms, n, 2 * i),
    term * next_q[i],
    term * coefficient(both, 2 * i),
    m,
  )

  skipped = coefficient(terms, n - 2 * i - 1)
  odd_powers_cancel(q, mirrored, 2 * i + 1, m)
  scale_congruence(skipped, coefficient(both, 2 * i + 1), 0, m)
  add_congruences(
    partial_product(next_q, kept, n / 2, count),
    partial_product(both, terms, n, 2 * i + 1),
    0,
    skipped * coefficient(both, 2 * i + 1),
    m,
  )
}

// Swapping the factors negates an odd power's coefficient, and also leaves it the same.
proof fn odd_powers_cancel(q: [Int], mirrored: [Int], n: Int, m: Int) {
  require m > 0, mirrors(mirrored, q, m), n % 2 == 1
  claim congruent(product_at(mirrored, q, n), 0, m)

  exact =
    range_list(0, q.size).map(k => if k % 2 == 0 { coefficient(q, k) } else { -coefficient(q, k) })
  prove every count in 0..q.size + 1 {
    partial_product(exact, q, n, count) == -partial_product(q, exact, n, count)
  }

  commutes(exact, q, n)
  products.congruent_factors(q, mirrored, exact, n, q.size, m)
}
