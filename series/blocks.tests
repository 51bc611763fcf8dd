test "a root of unity is right in every quarter" {
  for angle in -30..30 {
    root = root_of_unity(angle, 20)
    radians = tau * F64(angle) / 20.0
    expect (root.re - radians.cos()).hypot(root.im - radians.sin()) < 1e-14
  }
}

// A root that's off by e has a full turn that's off by e for each step. The turn is worked out in
// integers, whose own rounding is 512 times finer than a float's.
test "a root of unity is as accurate as the bound on errors assumes" {
  full_turn = each(12, 20, 28, 160, 384, 896, 1024)
  one = i128(1) << 62
  for angle in -full_turn / 2..full_turn {
    root = root_of_unity(angle, full_turn)
    re = root.re.ldexp(62).to_int() else panic("a cosine is at most 1")
    im = root.im.ldexp(62).to_int() else panic("a sine is at most 1")
    var x = one, y = i128(0)
    for _ in 0..full_turn { (x, y) = ((x * re - y * im) >> 62, (x * im + y * re) >> 62) }
    expect F64(x - one).hypot(F64(y)) < 3.5 * 512.0 * F64(full_turn)
  }
}
