// In how many ways can dominoes tile a board of 8 by 10^300 squares? This counts the tilings of the
// first hundred boards, and leaves the rest to the package.
import big { Nat }
import recurrence

const prime: u64 = 1_000_000_007
const height = 8

// Counts the tilings for each width from 0, by covering one square at a time. A profile has a bit
// for each row, which says whether its next square is already covered.
fn count_tilings(widths: Size) -> List<u64> {
  var counts = List<u64>(), ways = List.filled(1 << height, u64(0))
  ways[0] = 1
  for _ in 0..widths {
    counts.push(ways[0])
    for row in 0..height { ways = cover_square(ways, row) }
  }

  counts
}

fn cover_square(ways: [u64], row: Size) -> List<u64> {
  // Either the square is covered already, or a domino lies flat and covers the row's next one.
  var next = List.filled_by(ways.size, profile => ways[profile ^ (1 << row)])
  if row == height - 1 { return next }

  // If this square and the one below it are free, a domino can also stand on them.
  for profile, count in ways {
    if (profile >> row) & 0b11 == 0 {
      covered = profile | (1 << (row + 1))
      next[covered] = (next[covered] + count) % prime
    }
  }

  next
}

fn main() {
  counts = count_tilings(100)
  width = Nat.from_u64(10).pow(300)

  rule = recurrence.find_unsigned(counts, prime)
  Console.print("From 100 boards, a rule of order {rule.order()}:")
  Console.print("  tilings at width 10^300: {rule.term(width)}")
  Console.print("  at all widths up to it:  {rule.sum_through(width)}")

  // Too few terms still fit a rule, but it's the wrong one, and nothing confirms it.
  guess = recurrence.find_unsigned(counts[..20], prime)
  Console.print("From only 20, a rule of order {guess.order()}:")
  Console.print("  tilings at width 10^300: {guess.term(width)}")
}
