// Finds the shortest linear rule behind a sequence, modulo a prime or any other number, and jumps
// to terms at indexes of any length.
//
//     rule = recurrence.find([0, 1, 1, 2, 3, 5, 8, 13], 1_000_000_007)
//     answer = rule.term(big.Nat.from_u64(10).pow(300))

pub module

import big { Integer, Nat }
import ./arithmetic/congruence
import ./arithmetic/modular { Modulus }
import ./arithmetic/primes
import ./proofs/divisors
import ./proofs/rules
import ./proofs/running_sums
import ./proofs/ties
import ./series/berlekamp_massey
import ./series/jump
import ./series/reeds_sloane
import ./series/series { Series }
import ./stepping
import ./wording

// A linear recurrence for some modulus, together with the terms that it starts from.
pub type Rule { series: Series, supplied_terms: Size, supplied: ProofOnly<Supplied> }
  claim rules.starts_with(@series, @supplied.terms) and @supplied_terms == @supplied.terms.size
  claim @is_shortest_for(@supplied.terms) and @counts_spare_terms_of(@supplied.terms)

// The terms as the caller gave them, which only proofs read.
spec data Supplied { terms: List<Int> }

// The residue of a term or a sum, with how many supplied terms confirmed the rule that gave it.
// It's a variant, so that a caller can't take the value without seeing whether it's a guess. Even a
// confirmed one can be wrong, since the sequence may leave its rule after the supplied terms.
pub type Answer = confirmed(value: u64, spare_terms: Size) | unconfirmed(value: u64)

Answer is Shown {
  fn text(self) -> Text {
    match self {
      :confirmed(value, spare_terms) => "{value} ({wording.confirmation(spare_terms)})"
      :unconfirmed(value) => "{value} ({wording.confirmation(0)})"
    }
  }
}

// This catches a mistyped prime. For a modulus that isn't meant to be one, use `find_modulo`.
pub data NotPrime { modulus: u64 }

NotPrime is Shown {
  fn text(self) -> Text { "the modulus {@modulus} isn't prime" }
}

pub data ModulusTooSmall { modulus: u64 }

ModulusTooSmall is Shown {
  fn text(self) -> Text { "the modulus {@modulus} is below 2" }
}

pub data NotADivisor { divisor: u64, modulus: u64 }

NotADivisor is Shown {
  fn text(self) -> Text { "the modulus {@divisor} doesn't divide {@modulus}" }
}

// Finds the shortest rule that gives all these terms modulo the prime. The first has index 0. They
// may be negative, and needn't be reduced.
pub fn find(terms: [Int], prime: u64) -> Rule fails NotPrime {
  claim fails == not primes.is_prime(prime)
  claim if congruence.is_prime(prime) { succeeds }
  claim never panics except [berlekamp_massey.composite_got_through]
  claim terminates
  claim if succeeds { result.is_shortest_for(terms) }
  claim if succeeds {
    result.modulus() == prime and result.counts_spare_terms_of(terms)
  }

  rule_for_ints(terms, checked_prime(prime))
}

// Like `find`, for terms that may be 2^63 or more.
pub fn find_unsigned(terms: [u64], prime: u64) -> Rule fails NotPrime {
  claim fails == not primes.is_prime(prime)
  claim if congruence.is_prime(prime) { succeeds }
  claim never panics except [berlekamp_massey.composite_got_through]
  claim terminates
  claim if succeeds { result.is_shortest_for(terms) }
  claim if succeeds {
    result.modulus() == prime and result.counts_spare_terms_of(terms)
  }

  rule_for_unsigned(terms, checked_prime(prime))
}

// Like `find`, for exact terms of any size.
pub fn find_big(terms: [Integer], prime: u64) -> Rule fails NotPrime {
  spec values = terms.map(term => term.value())
  claim fails == not primes.is_prime(prime)
  claim if congruence.is_prime(prime) { succeeds }
  claim never panics except [berlekamp_massey.composite_got_through]
  claim terminates
  claim if succeeds { result.is_shortest_for(values) }
  claim if succeeds {
    result.modulus() == prime and result.counts_spare_terms_of(values)
  }

  rule_for_big(terms, checked_prime(prime))
}

// Like `find`, for any modulus from 2 on, such as 1000 for the last three digits. Several rules may
// then be shortest even with spare terms, but those all give the same terms and sums.
pub fn find_modulo(terms: [Int], modulus: u64) -> Rule fails ModulusTooSmall {
  claim fails == (modulus < 2)
  claim if congruence.is_prime(modulus) {
    succeeds and result.weights() == find(terms, modulus).weights()
  }

  claim never panics except [berlekamp_massey.composite_got_through]
  claim terminates
  claim if succeeds { result.is_shortest_for(terms) }
  claim if succeeds {
    result.modulus() == modulus and result.counts_spare_terms_of(terms)
  }

  rule_for_ints(terms, checked_modulus(modulus))
}

// Like `find_modulo`, for terms that may be 2^63 or more.
pub fn find_modulo_unsigned(terms: [u64], modulus: u64) -> Rule fails ModulusTooSmall {
  claim fails == (modulus < 2)
  claim if congruence.is_prime(modulus) {
    succeeds and result.weights() == find_unsigned(terms, modulus).weights()
  }

  claim never panics except [berlekamp_massey.composite_got_through]
  claim terminates
  claim if succeeds { result.is_shortest_for(terms) }
  claim if succeeds {
    result.modulus() == modulus and result.counts_spare_terms_of(terms)
  }

  rule_for_unsigned(terms, checked_modulus(modulus))
}

// Like `find_modulo`, for exact terms of any size.
pub fn find_modulo_big(terms: [Integer], modulus: u64) -> Rule fails ModulusTooSmall {
  spec values = terms.map(term => term.value())
  claim fails == (modulus < 2)
  claim if congruence.is_prime(modulus) {
    succeeds and result.weights() == find_big(terms, modulus).weights()
  }

  claim never panics except [berlekamp_massey.composite_got_through]
  claim terminates
  claim if succeeds { result.is_shortest_for(values) }
  claim if succeeds {
    result.modulus() == modulus and result.counts_spare_terms_of(values)
  }

  rule_for_big(terms, checked_modulus(modulus))
}

// The test for primes can take longer than finding a short rule, so a call only runs it once.
data CheckedModulus { value: Modulus, is_prime: Bool }

fn checked_prime(modulus: u64) -> CheckedModulus {
  if not primes.is_prime(modulus) { fail NotPrime { modulus } }
  CheckedModulus { value: modulus, is_prime: true }
}

fn checked_modulus(modulus: u64) -> CheckedModulus {
  if modulus < 2 { fail ModulusTooSmall { modulus } }
  CheckedModulus { value: modulus, is_prime: primes.is_prime(modulus) }
}

fn rule_for_ints(terms: [Int], modulus: CheckedModulus) -> Rule {
  residues = terms.map(term => u64(i128(term).floor_mod(modulus.value)))
  rule_for(residues, modulus, proof_only(Supplied { terms }))
}

fn rule_for_unsigned(terms: [u64], modulus: CheckedModulus) -> Rule {
  residues = terms.map(term => term % modulus.value)
  rule_for(residues, modulus, proof_only(Supplied { terms }))
}

fn rule_for_big(terms: [Integer], modulus: CheckedModulus) -> Rule {
  residues = terms.map(term => modular.reduce_big(term, modulus.value))
  rule_for(residues, modulus, proof_only(Supplied { terms: terms.map(term => term.value()) }))
}

fn rule_for(residues: [u64], modulus: CheckedModulus, supplied: ProofOnly<Supplied>) -> Rule {
  proved require rules.are_residues_of(residues, supplied.terms, modulus.value)
  claim result.is_shortest_for(supplied.terms), result.counts_spare_terms_of(supplied.terms)

  series = if modulus.is_prime {
    berlekamp_massey.shortest_series(residues, modulus.value)
  } else {
    reeds_sloane.shortest_series(residues, modulus.value)
  }

  proof rules.shortest_series_has_shortest_rule(series, supplied.terms, residues)
  proof rules.spare_terms_are_predicted(series, supplied.terms, residues)
  proof rules.starts_with_unreduced(series, supplied.terms, residues)
  Rule { series, supplied_terms: residues.size, supplied }
}

// Returns the rule for the same supplied terms, modulo a divisor of this rule's modulus. It may be
// shorter than this one, and so have more spare terms. It takes about as long as finding a rule.
// Check `is_confirmed` first, since a guess can give a new rule that's confirmed and wrong.
pub fn Rule.modulo(self, divisor: u64) -> Rule fails ModulusTooSmall | NotADivisor {
  claim succeeds == (divisor >= 2 and @modulus() % divisor == 0)
  claim (fails ModulusTooSmall) == (divisor < 2)
  claim never panics except [berlekamp_massey.composite_got_through]
  claim terminates
  claim if succeeds { result.is_shortest_for(@supplied.terms) }
  claim if succeeds {
    result.modulus() == divisor and result.counts_spare_terms_of(@supplied.terms)
  }

  claim if divisor == @modulus() { succeeds and identical(result, self) }
  claim if succeeds { result.order() <= @order() }
  claim if succeeds and @is_confirmed() {
    result.is_confirmed() and every index: Nat { result.gives_remainders_of(self, index) }
  }

  if divisor == @modulus() { return self }
  if divisor > 0 and @modulus() % divisor != 0 { fail NotADivisor { divisor, modulus: @modulus() } }
  checked = checked_modulus(divisor)

  // Reducing the coefficients would give a rule that fits, but not always the shortest. So this
  // starts again from the supplied terms, which the series reproduces.
  residues = @series.first_terms(@supplied_terms).map(term => term % checked.value)
  proof divisors.first_terms_give_residues(@series, @supplied.terms, divisor)
  lower = rule_for(residues, checked, @supplied)
  proof divisors.rule_fits_modulo_divisor(@coefficients(), @supplied.terms, @modulus(), divisor)
  prove lower.order() <= @order()
  prove every index: Nat {
    if @is_confirmed() { lower.gives_remainders_of(self, index) }
  } by {
    divisors.stepping_keeps_remainders(lower.series, @series, @supplied.terms, index.value())
  }

  lower
}

// Returns a(index). The time is in proportion to the index's digits. For a rule of order L, it also
// grows as L^2 below order 80 or modulo 2, and otherwise as about L log L.
pub fn Rule.term(self, index: Nat) -> Answer {
  claim result.reports(@spare_terms())
  claim result.value() < @modulus()
  claim if result is :confirmed(_, _) { @ties_agree_through(index) }

  // It's what stepping gives. If the jump uses floats, that it's exact is only tested.
  claim if jump.avoids_floats(@order(), @modulus()) or jump.is_exact(@series, index) {
    result.value() == @stepped_through(index)[index.value()]
  }

  proof @series_give_what_stepping_gives(index)
  @answer(jump.term(@series, index))
}

// Returns a(0) + a(1) + ... + a(index), in about the time that one term takes.
pub fn Rule.sum_through(self, index: Nat) -> Answer {
  claim result.reports(@spare_terms())
  claim result.value() < @modulus()
  claim if result is :confirmed(_, _) { @ties_agree_through(index) }

  // It's what adding up the stepped terms gives. The jump is along a rule that's one longer.
  claim if jump.avoids_floats(@order() + 1, @modulus())
      or jump.is_exact(@series.running_sums(), index) {
    result.value() == congruence.residue(@stepped_through(index).sum(), @modulus())
  }

  proof @series_give_what_stepping_gives(index)
  @answer(jump.term(@series.running_sums(), index))
}

// Returns the same answer as `term`, by a jump that's proved for every rule and index. It's usually
// the slower of the two. But on an x86 processor without AVX2, where `term`'s floats are emulated,
// it's at least about five times as fast from order 50 to 2,000, for any modulus but 2.
pub fn Rule.term_without_floats(self, index: Nat) -> Answer {
  claim result.value() == @stepped_through(index)[index.value()]
  claim result.reports(@spare_terms())
  claim if result is :confirmed(_, _) { @ties_agree_through(index) }
  claim never panics
  claim terminates

  proof @series_give_what_stepping_gives(index)
  @answer(jump.term_without_floats(@series, index))
}

// Returns the same answer as `sum_through`, by the jump that `term_without_floats` makes.
pub fn Rule.sum_through_without_floats(self, index: Nat) -> Answer {
  claim result.value() == congruence.residue(@stepped_through(index).sum(), @modulus())
  claim result.reports(@spare_terms())
  claim if result is :confirmed(_, _) { @ties_agree_through(index) }
  claim never panics
  claim terminates

  proof @series_give_what_stepping_gives(index)
  @answer(jump.term_without_floats(@series.running_sums(), index))
}

// What all four jumps rest on. Each of them then only has to find a term of the right series.
proof fn Rule.series_give_what_stepping_gives(self, index: Nat) {
  spec (last, terms) = (index.value(), @stepped_through(index))
  claim @series.term(last) == terms[last]
  claim @series.running_sums().term(last) == congruence.residue(terms.sum(), @modulus())
  claim if @is_confirmed() { @ties_agree_through(index) }

  rules.stepping_expands_series(@series, @supplied.terms, last)
  running_sums.terms_are_sums(@series.running_sums(), @series, terms)
  if @is_confirmed() { ties.settled_rules_agree(@series, @supplied.terms, last + 1) }
}

fn Rule.answer(self, value: u64) -> Answer {
  if @is_confirmed() { :confirmed(value, @spare_terms()) } else { :unconfirmed(value) }
}

pub fn Rule.modulus(self) -> u64 { @series.modulus }

// Another name for `modulus`, which suits a rule that was found modulo a prime.
pub fn Rule.prime(self) -> u64 {
  claim result == @modulus()

  @modulus()
}

// How many earlier terms each term is made from. The rule holds from this index on.
pub fn Rule.order(self) -> Size { @series.order() }

// Returns [c1, c2, ...], where a(n) = c1 a(n-1) + c2 a(n-2) + ... before it's reduced. The list
// ends in zeros if the sequence begins with terms that don't affect the rest.
pub fn Rule.coefficients(self) -> List<u64> {
  claim result == @weights()
  claim result.size == @order() and result.all(coefficient => coefficient < @modulus())

  @series.denominator[1..].map(coefficient => modular.negate(coefficient, @series.modulus))
}

// How many of the supplied terms confirmed the rule. It takes twice its order to settle a rule, so
// only the terms after those could have contradicted it.
pub fn Rule.spare_terms(self) -> Size { max(@supplied_terms - 2 * @order(), 0) }

// Any terms at all fit some rule, so one that's unconfirmed is only a guess.
pub fn Rule.is_confirmed(self) -> Bool { @spare_terms() > 0 }

// Shows the rule as "a(n) = 2 a(n-1) - a(n-3) mod 101 for n >= 3, confirmed by 4 spare terms".
Rule is Shown {
  fn text(self) -> Text {
    formula = wording.formula(@coefficients(), @modulus())
    "a(n) = {formula} mod {@modulus()} for n >= {@order()}, {wording.confirmation(@spare_terms())}"
  }
}

// The list that `coefficients` returns.
pub spec fn Rule.weights(self) -> [Int] { @series.rule() }

// The rule steps from these terms and reproduces every one of them, and no shorter rule does.
pub spec fn Rule.is_shortest_for(self, terms: [Int]) -> Bool {
  @supplied.terms == terms
    and stepping.reproduces(@weights(), terms, @modulus())
    and stepping.is_shortest(@weights(), terms, @modulus())
}

// Returns a(0) to a(index), by stepping from the supplied terms.
pub spec fn Rule.stepped_through(self, index: Nat) -> [Int] {
  stepping.stepped(@weights(), @supplied.terms, index.value() + 1, @modulus())
}

// Every rule as short that fits the supplied terms gives the same a(0) to a(index).
pub spec fn Rule.ties_agree_through(self, index: Nat) -> Bool {
  stepping.ties_agree(@weights(), @supplied.terms, index.value() + 1, @modulus())
}

// By stepping, a(index) and the sum through it are the remainders of the other rule's.
pub spec fn Rule.gives_remainders_of(self, other: Rule, index: Nat) -> Bool {
  (terms, others, m) = (@stepped_through(index), other.stepped_through(index), @modulus())
  terms[index.value()] == others[index.value()] % m
    and congruence.residue(terms.sum(), m) == congruence.residue(others.sum(), other.modulus()) % m
}

pub spec fn Answer.value(self) -> Int {
  match self {
    :confirmed(value, _) | :unconfirmed(value) => value
  }
}

// The spare terms are those after twice the rule's order, and the terms before them predict them.
pub spec fn Rule.counts_spare_terms_of(self, terms: [Int]) -> Bool {
  if terms.size > 2 * @order() {
    @is_confirmed()
      and @spare_terms() == terms.size - 2 * @order()
      and stepping.are_predicted_from(terms, terms.size - @spare_terms(), @order(), @modulus())
  } else {
    not @is_confirmed() and @spare_terms() == 0
  }
}

// What the claims say of an answer from a rule that has this many spare terms.
pub spec fn Answer.reports(self, spare_terms: Int) -> Bool {
  match self {
    :confirmed(_, reported) => spare_terms > 0 and reported == spare_terms
    :unconfirmed(_) => spare_terms == 0
  }
}
