// Finds the shortest linear rule for a sequence, for any modulus m.
//
// A mistake can only cancel a discrepancy that it divides, so one outgrown denominator is no longer
// enough. Like Reeds and Sloane's method for a prime power, this also follows rules that have a
// multiplier on a(n), which is their denominator's constant. It needs no factors of m, since
// greatest common divisors stand in for the powers of the prime.
//
// For each order L, it keeps a rule of at most that order, whose multiplier is some m / d, and a
// denominator that got at least L terms right and then was wrong by d. By Massey's theorem, that
// mistake leaves no rule of order L with a smaller multiplier. So the answer is the first rule
// for which d is m.
part reeds_sloane_proof

import ../arithmetic/congruence { add_congruences, congruent, residue, scale_congruence }
import ../arithmetic/modular { Modulus }
import ../arithmetic/polynomials { product_coefficient, subtract_multiple }
import ../arithmetic/products { coefficient, is_combination, is_reduced, product_at }
import ../proofs/corrections
import ../proofs/massey
import ./series { Series, annihilates, expands, fits }

// An index into the terms, or just beyond either end of them.
type Position = Int where -1 <= it <= 1 << 56

// A denominator, the first term that it got wrong, and by how much, which divides the modulus.
type Mistake { denominator: List<u64>, failed_at: Position, discrepancy: u64 }

// How many terms it got right, after those that it starts from.
fn Mistake.streak(self) -> Int { @failed_at - (@denominator.size - 1) }

// The rule and the mistake that serve every order from that of the rule to the mistake's streak.
// Each band's discrepancy divides the next one's, so there are at most 64 bands.
type Band { denominator: List<u64>, mistake: Mistake }

// The work of bringing in the term at `at`.
type Step { terms: [u64], at: Size, modulus: Modulus }

// Returns a series of the lowest order that begins with these residues.
pub fn shortest_series(terms: [u64], modulus: Modulus) -> Series {
  proved require is_reduced(terms, modulus)
  claim result.modulus == modulus and result.order() <= terms.size
  claim expands(result.numerator, result.denominator, terms, modulus)
  claim every other: List<u64> {
    if fits(other, terms, terms.size, modulus) { other.size >= result.denominator.size }
  }

  // The first band is for the order -1. Its mistake falls before the terms, so that correcting a
  // rule by it makes that rule too long to be wrong. The last band's mistake is never made.
  var bands: List<Band> = [
    Band { denominator: [], mistake: Mistake { denominator: [1], failed_at: -1, discrepancy: 1 } },
    Band {
      denominator: [1],
      mistake: Mistake { denominator: [], failed_at: terms.size, discrepancy: modulus },
    },
  ]

  for at in 0..terms.size {
    // Every order has its rule and its mistake, for the terms so far.
    invariant are_bands(bands, terms, at, modulus)

    bands = Step { terms, at, modulus }.next_bands(bands)
  }

  denominator = bands[bands.size - 1].denominator
  prove bands[bands.size - 1].is_true_of(terms, terms.size, modulus)
  prove every other: List<u64> {
    if fits(other, terms, terms.size, modulus) { other.size >= denominator.size }
  } by {
    mistake = bands[bands.size - 2].mistake
    if other.size - 1 <= mistake.streak() {
      massey.discrepancies_are_in_proportion(
        other, mistake.denominator, terms, mistake.failed_at, modulus,
      )
      scale_congruence(
        coefficient(mistake.denominator, 0),
        product_at(other, terms, mistake.failed_at),
        0,
        modulus,
      )
    }
  }

  order = denominator.size - 1
  numerator = List.filled_by(order, at => product_coefficient(denominator, terms, at, modulus))
  Series { numerator, denominator, modulus, is_prime: false }
}

// The orders L and at - L are partners. Each one's rule may improve on the other's mistake, and is
// then corrected by it. This takes together each run of orders that share a band and a partner.
fn Step.next_bands(self, bands: [Band]) -> List<Band> {
  proved require is_reduced(@terms, @modulus), @at < @terms.size
  proved require are_bands(bands, @terms, @at, @modulus)
  claim are_bands(result, @terms, @at + 1, @modulus)

  discrepancies = bands.map(band => product_coefficient(band.denominator, @terms, @at, @modulus))
  var next = List<Band>(), order = -1
  while order <= @at + 1 {
    decreases @at + 1 - order
    invariant order >= -1 and (order == -1) == (next.size == 0)
    invariant are_first_bands(next, @terms, @at + 1, @modulus)
    invariant if next.size > 0 { next[next.size - 1].mistake.streak() >= order - 1 }

    (own, partner) = (band_for(bands, order), band_for(bands, @at - order))
    prove bands[own].is_true_of(@terms, @at, @modulus)
    prove bands[partner].is_true_of(@terms, @at, @modulus)
    mistake = @least_mistake(bands[own].mistake, bands[partner].denominator, discrepancies[partner])
    if next.size > 0 and next[next.size - 1].mistake.discrepancy == mistake.discrepancy {
      next[next.size - 1].mistake = mistake
    } else {
      // The multiplier grows by the factor that the mistake lost. That's just enough for the
      // partner's mistake to divide the rule's discrepancy.
      scale = bands[own].mistake.discrepancy / mistake.discrepancy
      denominator =
        @corrected(bands[own].denominator, discrepancies[own], scale, bands[partner].mistake)
      proof correction_holds(
        denominator,
        mistake.discrepancy,
        bands[own],
        bands[partner],
        @terms,
        @at,
        @modulus,
      )
      next.push(Band { denominator, mistake })
    }

    order = 1 + min(bands[own].mistake.streak(), @at - (bands[partner].denominator.size - 1))
  }

  next
}

fn band_for(bands: [Band], order: Int) -> Size {
  proved require bands.size > 0, order <= bands[bands.size - 1].mistake.streak()
  claim result < bands.size and order <= bands[result].mistake.streak()
  claim result == 0 or bands[result - 1].mistake.streak() < order

  var at = 0
  while bands[at].mistake.streak() < order {
    decreases bands.size - at

    at += 1
  }

  at
}

// Combines an earlier mistake with a denominator's discrepancy at this term, into a mistake of
// their greatest common divisor.
fn Step.least_mistake(self, earlier: Mistake, denominator: [u64], discrepancy: u64) -> Mistake {
  proved require @at < @terms.size,
    earlier.is_true_of(@terms, @at, @modulus),
    @is_off_by(denominator, discrepancy)
  claim result.is_true_of(@terms, @at + 1, @modulus)
  claim earlier.discrepancy % result.discrepancy == 0 and discrepancy % result.discrepancy == 0
  claim result.streak() >= min(earlier.streak(), @at - (denominator.size - 1))

  if discrepancy % earlier.discrepancy == 0 { return earlier }

  (divisor, scale) = modular.common_divisor(discrepancy, earlier.discrepancy)
  proof corrections.remainder_is_divisor(
    scale * discrepancy,
    divisor,
    earlier.discrepancy,
    @modulus,
  )
  Mistake {
    denominator: @corrected(denominator, discrepancy, scale, earlier),
    failed_at: @at,
    discrepancy: divisor,
  }
}

// Scales a denominator, and then takes the mistake from its discrepancy as many times as it goes.
fn Step.corrected(
  self,
  denominator: [u64],
  discrepancy: u64,
  scale: u64,
  mistake: Mistake,
) -> List<u64> {
  proved require mistake.is_true_of(@terms, @at, @modulus), @is_off_by(denominator, discrepancy)
  claim is_reduced(result, @modulus)
  claim result.size - 1 <= max(denominator.size - 1, @at - mistake.streak())
  claim is_correction(result, denominator, scale, mistake, @terms, @at, @modulus)

  var corrected = polynomials.scaled(denominator, scale, @modulus)
  spec scaled = corrected
  proof corrections.scaling_scales_discrepancy(scaled, denominator, scale, @terms, @at, @modulus)
  times = modular.multiply(scale, discrepancy, @modulus) / mistake.discrepancy
  if times > 0 {
    start = @at - mistake.failed_at
    end = start + mistake.denominator.size
    corrected.grow_to(end, 0)
    subtract_multiple(edit corrected[start..end], mistake.denominator, times, @modulus)
    proof corrections.subtracting_leaves_remainder(
      corrected, scaled, mistake.denominator, times, mistake.failed_at, @terms, @at, @modulus,
    )
  }

  corrected
}
