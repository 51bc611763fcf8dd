import system { FakeLog, FakeStdout }

expect count_tilings(9) == [1, 1, 34, 153, 2245, 14_824, 167_089, 1_292_697, 12_988_816]

// The two confirmed answers were also worked out from powers of the board's transfer matrix.
test "the demo counts the tilings, and marks its guess" {
  var stdout = FakeStdout.new()
  code = with Console = edit stdout, Log = FakeLog.new() { main() }
  expect code == 0
  expect stdout.out.utf8_lossy().lines() == [
    "From 100 boards, a rule of order 16:",
    "  tilings at width 10^300: 823108653 (confirmed by 68 spare terms)",
    "  at all widths up to it:  169436613 (confirmed by 68 spare terms)",
    "From only 20, a rule of order 10:",
    "  tilings at width 10^300: 479207900 (unconfirmed)",
  ]
}
