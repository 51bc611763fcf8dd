// Slow and obvious versions to compare the package with. They use none of its code.
//
// This and samples.stet aren't .tests files, since the programs that test/ runs import them too.
import big { Nat }
import u128

pub fn add(a: u64, b: u64, modulus: u64) -> u64 { u64((i128(a) + b) % modulus) }

pub fn sum(terms: [u64], modulus: u64) -> u64 { u64(terms.sum(term => i128(term)) % modulus) }

pub fn multiply(a: u64, b: u64, modulus: u64) -> u64 {
  product = u128.mul_wide(a, b)
  product.high.div_wide(product.low, modulus).1
}

fn add_product(edit sum: u64, a: u64, b: u64, modulus: u64) {
  sum = add(sum, multiply(a, b, modulus), modulus)
}

// After its first terms, a(n) = coefficients[0] a(n-1) + coefficients[1] a(n-2) + ...
pub data Sequence { first: List<u64>, coefficients: List<u64>, modulus: u64 }

// Returns the first terms, by stepping.
pub fn Sequence.terms(self, count: Size) -> List<u64> {
  var terms = copy @first.first_items(count)
  while terms.size < count {
    var next: i128 = 0
    for back, coefficient in @coefficients {
      next += multiply(coefficient, terms[terms.size - 1 - back], @modulus)
    }

    terms.push(u64(next % @modulus))
  }

  terms
}

pub fn Sequence.distant_term(self, index: Nat) -> u64 { @starting_at(index).terms(1)[0] }

// Skips terms that are too many to step over, by another method than the package's. Every term is a
// weighted sum of the first few, and its weights are x^index modulo the rule's polynomial.
pub fn Sequence.starting_at(self, index: Nat) -> Sequence {
  order = @coefficients.size
  var weights = List.filled_by(order, at => u64(at == 0))
  for bit in reverse 0..index.bit_length() {
    shift = Int(index.has_bit(bit))
    var square = List.filled(2 * order, u64(0))
    for i, a in weights {
      for j, b in weights { add_product(edit square[i + j + shift], a, b, @modulus) }
    }

    for at in reverse order..2 * order {
      weight = square[at]
      for back, coefficient in @coefficients {
        add_product(edit square[at - 1 - back], weight, coefficient, @modulus)
      }
    }

    weights = copy square[..order]
  }

  early = @terms(2 * order)
  var first = List.filled(order, u64(0))
  for gap in 0..order {
    for at, weight in weights {
      add_product(edit first[gap], weight, early[gap + at], @modulus)
    }
  }

  Sequence { ..self, first }
}

// Whether any rule of this order gives the terms. Each term after the first few is a linear
// equation in the coefficients, and elimination shows whether those have a solution.
pub fn has_rule_of_order(terms: [u64], order: Size, modulus: u64) -> Bool {
  var equations = List<List<u64>>()
  for at in order..terms.size { equations.push(copy terms[at - order..at + 1]) }
  for column in 0..order {
    // The pivot starts as "modulus times this coefficient is 0". Euclid's algorithm then clears
    // the column without dividing, and leaves a pivot that can be met whenever the others are.
    var pivot = List.filled(order + 1, u64(0))
    pivot[column] = modulus
    for edit equation in equations {
      while equation[column] != 0 {
        minus_times = modulus - pivot[column] / equation[column]
        pivot[column] %= equation[column]
        for i in column + 1..=order {
          add_product(edit pivot[i], equation[i], minus_times, modulus)
        }

        swap(edit pivot, edit equation)
      }
    }
  }

  equations.all(equation => equation[order] == 0)
}
