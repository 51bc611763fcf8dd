// Checks another jump against this one, which is proved.
pub fn expect_same_in_integers(jump: fn(Series, Nat) -> u64, series: Series, index: u64) {
  at = Nat.from_u64(index)
  expect jump(series, at) == term(series, at)
}
