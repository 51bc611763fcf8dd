// Sequences that follow no linear rule, and yet get a confirmed one. README.md warns of these.
import recurrence { Answer, Rule }
import ./checks { nat }

const prime = 1_000_000_007

// Returns the answer that both ways of jumping give.
fn term(rule: Rule, at: Size) -> Answer {
  answer = rule.term(nat(at))
  expect rule.term_without_floats(nat(at)) == answer
  answer
}

// Counts the full binary trees with 0 nodes, 1 node, and so on.
fn binary_trees(count: Size) -> List<Int> {
  var trees: List<Int> = [0, 1]
  for nodes in 2..count {
    pairs = List.filled_by(nodes, left => trees[left] * trees[nodes - 1 - left] % prime)
    trees.push(pairs.sum() % prime)
  }

  trees
}

// The same, where each node has ten children or none.
fn ten_way_trees(count: Size) -> List<Int> {
  List.filled_by(count, nodes => {
    if nodes % 10 != 1 { return 0 }
    parents = nodes / 10
    var choices = 1
    for chosen in 0..parents { choices = choices * (10 * parents - chosen) / (chosen + 1) }
    choices / (9 * parents + 1) % prime
  })
}

// Returns 1, 2, 4, 9, 21, 51, ...
fn motzkin_numbers(count: Size) -> List<Int> {
  var paths: List<Int> = [1]
  for steps in 1..=count {
    pairs = List.filled_by(steps - 1, inner => paths[inner] * paths[steps - 2 - inner] % prime)
    paths.push((paths[steps - 1] + pairs.sum()) % prime)
  }

  paths[1..]
}

fn partitions(count: Size) -> List<Int> {
  var ways = List.filled_by(count, total => Int(total == 0))
  for part in 1..count {
    for total in part..count { ways[total] += ways[total - part] }
  }

  ways
}

test "a count of binary trees is wrongly confirmed, and one more term changes the order" {
  trees = binary_trees(102)
  rule = recurrence.find(trees[..101], prime)
  expect rule.order() == 50 and term(rule, 101) == :confirmed(265_470_433, 1)

  longer = recurrence.find(trees, prime)
  expect longer.order() == 52 and term(longer, 101) == :unconfirmed(265_470_434)
}

test "it also happens with no zeros among the terms, and with several spare terms" {
  (terms, order, spare_terms, predicted, actual) = each(
    (motzkin_numbers(100), 49, 1, 345_787_717, 345_787_718),
    (partitions(52), 25, 1, 239_945, 239_943),
    (ten_way_trees(92), 42, 7, 588_716_393, 612_835_659),
  )
  last = terms.size - 1
  rule = recurrence.find(terms[..last], prime)
  expect rule.order() == order and term(rule, last) == :confirmed(u64(predicted), spare_terms)
  expect terms[last] == actual
}

test "a guess that's taken down can be wrong and confirmed" {
  counts = partitions(104)
  guess = recurrence.find_modulo(counts[..103], 1_000_000_000)
  expect guess.order() == 52 and not guess.is_confirmed()

  parity = guess.modulo(2)
  expect parity.order() == 50 and term(parity, 103) == :confirmed(1, 3)
  expect counts[103] == 271_248_950
}
