test formula {
  [], 101          => "0"
  [0], 101         => "0"
  [2, 0, 100], 101 => "2 a(n-1) - a(n-3)"
  [0, 51, 50], 101 => "-50 a(n-2) + 50 a(n-3)"
  [1, 1], 2        => "a(n-1) + a(n-2)"
}
