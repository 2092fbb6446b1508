import extra/dual

// The reference is the expression that was fitted, worked to 60 digits in Python.
test "the coupling gives the reference's values, in its range and far outside" {
  (width, gap, thickness, permittivity, outer, inner) = each(
    (0.1, 0.05, 0.1, 1.0, 1.7039900291131e-2, 1.6585252577905e-2),
    (1.25, 0.75, 0.175, 4.3, 4.6379487815880e-3, 4.6951162000929e-3),
    (10.0, 10.0, 2.0, 18.0, 7.2947585576449e-4, 3.1676775152082e-4),
    (1e-50, 1e50, 1e-50, 1.0, 4.2675542279562e-128, 1.8306336067509e-128),
    (1e50, 1e-50, 1e50, 1e300, 7.0948992893016e246, 5.2822932722796e247),
  )
  expect microstrip(permittivity).admittance(width, gap, thickness).is_near(outer, outer * 1e-12)
  expect stripline(permittivity).admittance(width, gap, thickness).is_near(inner, inner * 1e-12)
}

expect differential_ohms(50.0, 0.005).is_near(80.0, 1e-12)

// In floats, 1 / (1 / 49) is more than 49.
test "traces that aren't coupled never have more than twice the impedance of one" {
  for ohms in 1..=200 { expect differential_ohms(F64(ohms), 0.0) <= 2.0 * F64(ohms) }
}

test "the slope against the gap agrees with a finite difference" {
  fit = each(microstrip(4.3), stripline(4.3))
  gap = each(0.05, 1.0, 10.0)
  step = gap * 1e-5
  rise = fit.admittance(1.0, gap + step, 0.1) - fit.admittance(1.0, gap - step, 0.1)
  slope = dual.derivative(s => fit.admittance(dual.Dual { v: 1.0, d: [0.0] }, s, 0.1), gap)
  expect slope.is_near(rise / (2.0 * step), slope.abs() * 1e-7)
}
