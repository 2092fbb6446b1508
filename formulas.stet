// The closed-form formulas. They check nothing, so this module must stay private: a caller who
// could import it would get round both the ranges and a ban on the opt-out.
//
// Lengths are in units of the dielectric's height. Each formula is generic, so that it gives its
// slope too when the width is a dual number.

import math { pi }
import extra/dual { Elementary }

pub const free_space_ohms = 376.730313412
const euler = 2.718281828459045

// The effective permittivity is a fitted curve. Just below this width, far outside its range, it
// turns round and grows without limit, which would give narrower traces lower impedances. The true
// value levels off, so it's held there.
const narrowest_fit = 1e-4

// Returns the impedance of a trace on top of a dielectric, with air above and a plane below.
//
// E. Hammerstad and Ø. Jensen, "Accurate Models for Microstrip Computer-Aided Design", 1980.
pub fn microstrip<T: Elementary>(width: T, thickness: F64, permittivity: F64) -> T {
  thin_width = width + microstrip_widening(width, thickness, permittivity)
  effective = effective_permittivity(thin_width.max(T(narrowest_fit)), permittivity)
  microstrip_in_air(thin_width) / effective.sqrt()
}

// Returns how much wider a trace of no thickness has to be to have the same impedance.
fn microstrip_widening<T: Elementary>(width: T, thickness: F64, permittivity: F64) -> T {
  in_air =
    thickness / pi * (4.0 * euler / thickness * (6.517 * width).sqrt().tanh().powi(2)).log1p()
  (1.0 + 1.0 / (permittivity - 1.0).sqrt().cosh()) / 2.0 * in_air
}

fn microstrip_in_air<T: Elementary>(width: T) -> T {
  inverse = width.powi(-1)
  shape = 6.0 + (2.0 * pi - 6.0) * (-(30.666 * inverse).pow(0.7528)).exp()

  // The paper has ln(shape / width + sqrt(1 + square)). Taking the 1 out keeps a wide trace's
  // digits.
  square = 4.0 * inverse * inverse
  free_space_ohms / (2.0 * pi) * (shape * inverse + square / (1.0 + (1.0 + square).sqrt())).log1p()
}

// Returns the permittivity of the one medium that would act like the dielectric and the air do.
fn effective_permittivity<T: Elementary>(width: T, permittivity: F64) -> T {
  fourth = width.powi(4)
  a = 1.0
    + ((fourth + (width / 52.0).powi(2)) / (fourth + 0.432)).ln() / 49.0
    + (width / 18.1).powi(3).log1p() / 18.7
  b = 0.564 * ((permittivity - 0.9) / (permittivity + 3.0)).pow(0.053)
  filling = (-b * a * (10.0 * width.powi(-1)).log1p()).exp()
  1.0 + (permittivity - 1.0) / 2.0 * (1.0 + filling)
}

// Returns the impedance of a trace that has one height of dielectric, and then a plane, on each
// side.
//
// H. A. Wheeler, "Transmission-Line Properties of a Strip Line Between Parallel Planes", 1978.
pub fn stripline<T: Elementary>(width: T, thickness: F64, permittivity: F64) -> T {
  x = 16.0 / pi * (width + stripline_widening(width, thickness)).powi(-1)
  free_space_ohms / (4.0 * pi * permittivity.sqrt())
    * (x / 2.0 * (x + (x * x + 6.27).sqrt())).log1p()
}

// Returns how much wider a trace of no thickness has to be to have the same impedance.
fn stripline_widening<T: Elementary>(width: T, thickness: F64) -> T {
  wide_term = (thickness / (4.0 + thickness)).powi(2)
  narrow_term = (4.0 * pi * (width / thickness + 1.1)).pow(-6.0 / (3.0 + thickness))
  thickness / pi * (1.0 - (wide_term + narrow_term).ln() / 2.0)
}
