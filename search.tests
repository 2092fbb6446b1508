test "the slope finds a smooth curve's crossing in a few steps" {
  var calls = 0
  found = crossing(x => {
    calls += 1
    (8.0 / x).log1p()
  }, 2.0, 0.01, 100.0)

  expect found.is_near(8.0 / (2.0).expm1(), 1e-9)
  expect calls <= 6
}

test "a useless slope only makes the search slower" {
  slope = each(0.0, F64.nan(), 1.0, -1e12, -1e-12)
  found = crossing(x => Dual { v: 1.0 / x.v, d: [slope] }, 0.125, 1e-50, 1e50)
  expect found.is_near(8.0, 1e-8)
}

test "a target that the curve never meets gives the nearer end" {
  expect crossing(x => 1.0 / x, 2.0, 1.0, 4.0).is_near(1.0, 1e-12)
  expect crossing(x => 1.0 / x, 0.1, 1.0, 4.0).is_near(4.0, 1e-12)
}
