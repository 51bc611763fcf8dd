test "a root of unity is right in every quarter" {
  for angle in -30..30 {
    root = root_of_unity(angle, 20)
    radians = tau * F64(angle) / 20.0
    expect (root.re - radians.cos()).hypot(root.im - radians.sin()) < 1e-14
  }
}
