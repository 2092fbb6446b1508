import extra/dual

// Thin enough to compare with results for a trace of no thickness.
const foil = 1e-9

fn arithmetic_geometric_mean(x: F64, y: F64) -> F64 {
  var a = x, b = y
  for _ in 0..30 {
    mean = (a + b) / 2.0
    b = (a * b).sqrt()
    a = mean
  }

  a
}

// Cohn's exact solution for a stripline of no thickness in air, which is a ratio of two elliptic
// integrals.
fn exact_stripline(width: F64) -> F64 {
  angle = pi * width / 4.0
  94.18258 * arithmetic_geometric_mean(1.0, 1.0 / angle.cosh())
    / arithmetic_geometric_mean(1.0, angle.tanh())
}

test "a thin stripline is within 0.5% of the exact solution" {
  width = each(0.01, 0.1, 0.5, 1.0, 3.0, 10.0, 20.0)
  permittivity = each(1.0, 4.3, 128.0)
  exact = exact_stripline(width) / permittivity.sqrt()
  expect stripline(width, foil, permittivity).is_near(exact, exact * 0.005)
}

// These come from a separate transcription of the equations, in Python.
expect microstrip(1.0, foil, 1.0).is_near(126.4239, 1e-4)
expect microstrip(1.75, 0.175, 4.3).is_near(50.7091, 1e-4)
expect microstrip(0.02, 0.01, 9.8).is_near(140.2183, 1e-4)
expect microstrip(30.0, 0.1, 2.2).is_near(7.6926, 1e-4)
expect stripline(0.75, 0.175, 4.3).is_near(48.9970, 1e-4)
expect stripline(0.05, 0.5, 2.2).is_near(93.2813, 1e-4)

// The reference is a second transcription of the equations, in their published form and worked to
// 150 digits. Its only change is that the effective permittivity is held below a width of 1e-4.
test "microstrip gives the reference's values, below, in and above its range" {
  (width, thickness, permittivity, ohms) = each(
    (1e-50, 1e-50, 4.3, 4227.9824617927),
    (1e-20, 0.175, 4.3, 1645.5049442735),
    (1e-6, 1e-9, 128.0, 116.13466879487),
    (9e-5, 1e-9, 4.3, 413.3028469993),
    (1.1e-4, 1e-9, 4.3, 406.02029846136),
    (5e-5, 0.175, 4.3, 334.1912706191),
    (0.001, 0.175, 10.0, 162.49998291308),
    (0.005, 0.001, 1000.0, 18.708239622294),
    (0.01, 0.01, 128.0, 44.341154373288),
    (0.3, 0.175, 1.5, 146.33734552063),
    (1.75, 0.175, 4.3, 50.709086379134),
    (18.0, 1.0, 10.0, 5.7709119439678),
    (100.0, 0.1, 2.2, 2.4525152709839),
    (5000.0, 0.175, 4.3, 0.036292854737805),
    (1e50, 1e50, 1000.0, 1.191325854011e-49),
  )
  expect microstrip(width, thickness, permittivity).is_near(ohms, ohms * 1e-12)
}

test "stripline gives the reference's values, below, in and above its range" {
  (width, thickness, permittivity, ohms) = each(
    (1e-50, 1e-50, 4.3, 3351.1502935327),
    (1e-20, 0.175, 4.3, 95.491446550068),
    (0.001, 1e-9, 1000.0, 16.183974782462),
    (0.01, 0.01, 128.0, 28.49132372927),
    (0.75, 0.175, 4.3, 48.997047135),
    (2.0, 5.0, 1.0, 36.286259520318),
    (20.0, 1.0, 2.2, 5.8771924943743),
    (5000.0, 0.175, 4.3, 0.018431893458279),
    (1e50, 1e50, 1000.0, 5.0041520651446e-50),
  )
  expect stripline(width, thickness, permittivity).is_near(ohms, ohms * 1e-12)
}

// Copper this thin adds nothing to the width, and in air the effective permittivity is 1.
fn apparent_permittivity(width: F64, permittivity: F64) -> F64 {
  (microstrip(width, 1e-50, 1.0) / microstrip(width, 1e-50, permittivity)).powi(2)
}

test "a microstrip's effective permittivity is held below a width of 1e-4, and not above" {
  permittivity = each(1.5, 4.3, 128.0, 1e6)
  held = apparent_permittivity(1e-4, permittivity)
  for width in [0.99e-4, 1e-5, 1e-9, 1e-30] {
    expect apparent_permittivity(width, permittivity).is_near(held, held * 1e-13)
  }

  for width in [1.01e-4, 1e-3, 1e-2] {
    expect apparent_permittivity(width, permittivity) > held * (1.0 + 1e-9)
  }
}

// At least half of the field is in the dielectric, and some of it is in the air.
test "however narrow or wide a microstrip is, its effective permittivity is a possible one" {
  permittivity = each(1.5, 4.3, 128.0, 1e6)
  for exponent in -40..=10 {
    apparent = apparent_permittivity(F64.from_decimal(1, exponent), permittivity)
    expect (permittivity + 1.0) / 2.0 < apparent < permittivity
  }
}

test "the slopes agree with finite differences" {
  width = each(0.01, 0.3, 2.0, 20.0)
  step = width * 1e-5

  above = (microstrip(width + step, 0.1, 4.3) - microstrip(width - step, 0.1, 4.3)) / (2.0 * step)
  expect dual.derivative(w => microstrip(w, 0.1, 4.3), width).is_near(above, above.abs() * 1e-7)

  inside = (stripline(width + step, 0.1, 4.3) - stripline(width - step, 0.1, 4.3)) / (2.0 * step)
  expect dual.derivative(w => stripline(w, 0.1, 4.3), width).is_near(inside, inside.abs() * 1e-7)
}
