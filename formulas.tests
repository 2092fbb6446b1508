import extra/dual

// Thin enough to compare with results for a trace of no thickness.
const foil = 1e-9

fn arithmetic_geometric_mean(x: F64, y: F64) -> F64 {
  var a = x, b = y
  for _ in 0..30 {
    mean = (a + b) / 2.0
    b = (a * b).sqrt()
    a = mean
  }

  a
}

// Cohn's exact solution for a stripline of no thickness in air, which is a ratio of two elliptic
// integrals.
fn exact_stripline(width: F64) -> F64 {
  angle = pi * width / 4.0
  94.18258 * arithmetic_geometric_mean(1.0, 1.0 / angle.cosh())
    / arithmetic_geometric_mean(1.0, angle.tanh())
}

test "a thin stripline is within 0.5% of the exact solution" {
  width = each(0.01, 0.1, 0.5, 1.0, 3.0, 10.0, 20.0)
  permittivity = each(1.0, 4.3, 128.0)
  exact = exact_stripline(width) / permittivity.sqrt()
  expect stripline(width, foil, permittivity).is_near(exact, exact * 0.005)
}

// These come from a separate transcription of the equations, in Python.
expect microstrip(1.0, foil, 1.0).is_near(126.4239, 1e-4)
expect microstrip(1.75, 0.175, 4.3).is_near(50.7091, 1e-4)
expect microstrip(0.02, 0.01, 9.8).is_near(140.2183, 1e-4)
expect microstrip(30.0, 0.1, 2.2).is_near(7.6926, 1e-4)
expect stripline(0.75, 0.175, 4.3).is_near(48.9970, 1e-4)
expect stripline(0.05, 0.5, 2.2).is_near(93.2813, 1e-4)

test "the slopes agree with finite differences" {
  width = each(0.01, 0.3, 2.0, 20.0)
  step = width * 1e-5

  above = (microstrip(width + step, 0.1, 4.3) - microstrip(width - step, 0.1, 4.3)) / (2.0 * step)
  expect dual.derivative(w => microstrip(w, 0.1, 4.3), width).is_near(above, above.abs() * 1e-7)

  inside = (stripline(width + step, 0.1, 4.3) - stripline(width - step, 0.1, 4.3)) / (2.0 * step)
  expect dual.derivative(w => stripline(w, 0.1, 4.3), width).is_near(inside, inside.abs() * 1e-7)
}
