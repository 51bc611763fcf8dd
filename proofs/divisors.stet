// Why a rule can be taken down to a divisor of its modulus, without the terms that it came from.
import ../arithmetic/congruence { congruent, congruent_modulo_divisor, residue }
import ../series/series { Series, expansion }
import ./expansions
import ./rules
import ./ties

pub proof fn first_terms_give_residues(series: Series, terms: [Int], divisor: Int) {
  spec (p, q, m) = (series.numerator, series.denominator, series.modulus)
  spec sequence = expansion(p, q, terms.size, m)

  require rules.starts_with(series, terms), divisor > 0, m % divisor == 0

  claim every n in 0..terms.size { sequence[n] % divisor == residue(terms[n], divisor) } by {
    expansions.expansion_expands(p, q, terms.size, m)
    ties.expansions_agree(series, terms, sequence)
    congruent_modulo_divisor(sequence[n], terms[n], m, divisor)
  }
}
