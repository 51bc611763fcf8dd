// What the public claims mean by a rule, and by stepping along one. It's written from SPEC.md, and
// uses none of the package's code.
import ./arithmetic/congruence { congruent, residue }

// Returns c1 a(n-1) + c2 a(n-2) + ..., before it's reduced.
pub spec fn predicted(rule: [Int], terms: [Int], n: Int) -> Int {
  require rule.size <= n <= terms.size

  range_list(0, rule.size).sum(back => rule[back] * terms[n - 1 - back])
}

pub spec fn reproduces(rule: [Int], terms: [Int], modulus: Int) -> Bool {
  every n in rule.size..terms.size { congruent(terms[n], predicted(rule, terms, n), modulus) }
}

pub spec fn is_shortest(rule: [Int], terms: [Int], modulus: Int) -> Bool {
  every other: List<u64> {
    if other.size < rule.size { not reproduces(other, terms, modulus) }
  }
}

// Whether the first `seen` terms predict the rest, by every rule up to this order that fits them.
pub spec fn are_predicted_from(terms: [Int], seen: Int, order: Int, modulus: Int) -> Bool {
  0 <= seen <= terms.size and every rule: List<u64> {
    if rule.size <= order and reproduces(rule, terms[..seen], modulus) {
      reproduces(rule, terms, modulus)
    }
  }
}

// Returns the sequence's first terms. The rule gives each one after the few that it starts from.
pub spec fn stepped(rule: [Int], start: [Int], count: Int, modulus: Int) -> [Int] {
  require modulus > 0, rule.size <= start.size
  claim result.size == max(count, 0) and every term in result { 0 <= term < modulus }

  if count <= 0 { return [] }
  n = count - 1
  earlier = stepped(rule, start, n, modulus)
  earlier + [residue(if n < rule.size { start[n] } else { predicted(rule, earlier, n) }, modulus)]
}

// Whether every rule as short as this one that fits the terms steps to the same first `count`
// terms.
pub spec fn ties_agree(rule: [Int], terms: [Int], count: Int, modulus: Int) -> Bool {
  require modulus > 0, rule.size <= terms.size

  every other: List<u64> {
    if other.size <= rule.size and reproduces(other, terms, modulus) {
      stepped(other, terms, count, modulus) == stepped(rule, terms, count, modulus)
    }
  }
}
