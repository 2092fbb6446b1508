// How much a second trace lowers the impedance of the first. Like the formulas, this checks
// nothing, and must stay private. Lengths are in units of the dielectric's height.
//
// In the odd mode, the plane midway between the traces is at zero volts. So each trace has the
// admittance that it would have alone, and some more to that plane, which is the coupling.
//
// The coupling is fitted to a field solver. It only adds, multiplies, divides and takes square
// roots of positive numbers, and rounding never reverses the order of those. So it never grows with
// the gap or shrinks with the width, even where it's flat or far outside the fit's range. A
// negative coefficient or a logarithm would lose that.

import extra/dual { Elementary }
import ./formulas { free_space_ohms }

// For a width w, a gap s and a thickness t, the coupling is the sum of two parts, times `scale`:
// - the fringing field's, 1 / (a s^(1/4) + b s + (c s^(1/2) + d s^2) / w^(1/2))
// - that of the two sides that face each other, e t / (s + f s^2 + g s^3).
pub type Fit { scale: F64, a: F64, b: F64, c: F64, d: F64, e: F64, f: F64, g: F64 }

// The fringing field is half in the dielectric, and the field between the sides is mostly in air.
pub fn microstrip(permittivity: F64) -> Fit {
  index = ((permittivity + 1.0) / 2.0).sqrt()
  Fit {
    scale: index / free_space_ohms,
    a: 0.392,
    b: 0.249,
    c: 0.307,
    d: 1.154 - 1.064 / (permittivity + 1.0),
    e: 0.378 + 1.66 / index,
    f: 0.191,
    g: 0.0,
  }
}

pub fn stripline(permittivity: F64) -> Fit {
  scale = permittivity.sqrt() / free_space_ohms
  Fit { scale, a: 0.449, b: 0.793, c: 0.237, d: 1.45, e: 1.99, f: 0.246, g: 0.368 }
}

// Returns the coupling, in siemens.
pub fn Fit.admittance<T: Elementary>(self, width: T, gap: T, thickness: F64) -> T {
  fringe = T(1.0) / @fringe_divisor(width, gap)
  sides = T(@e * thickness) / @sides_divisor(gap)
  @scale * (fringe + sides)
}

fn Fit.fringe_divisor<T: Elementary>(self, width: T, gap: T) -> T {
  @a * gap.sqrt().sqrt() + @b * gap + (@c * gap.sqrt() + @d * gap * gap) / width.sqrt()
}

fn Fit.sides_divisor<T: Elementary>(self, gap: T) -> T { gap * (1.0 + gap * (@f + @g * gap)) }

// Returns a pair's impedance, from that of one of its traces alone and their coupling.
pub fn differential_ohms<T: Elementary>(alone: T, coupling: T) -> T {
  odd_mode = T(1.0) / (T(1.0) / alone + coupling)

  // Where the coupling is too small to count, the two divisions can round to a float above `alone`.
  2.0 * odd_mode.min(alone)
}

// The proofs of order. The prover needs a step wherever both operands of an operation change.

pub spec fn Fit.is_positive(self) -> Bool {
  0.0 < @scale < F64.infinity()
    and 0.1 <= @a <= 3.0
    and 0.1 <= @b <= 3.0
    and 0.1 <= @c <= 3.0
    and 0.1 <= @d <= 3.0
    and 0.1 <= @e <= 3.0
    and 0.1 <= @f <= 3.0
    and 0.0 <= @g <= 3.0
}

pub proof fn fits_are_positive(permittivity: F64) {
  require 1.0 <= permittivity < F64.infinity()

  claim microstrip(permittivity).is_positive() and stripline(permittivity).is_positive()

  spec mean = (permittivity + 1.0) / 2.0
  sums_keep_order(permittivity, F64.max_value(), 1.0, 1.0)
  scale_is_positive(mean)
  scale_is_positive(permittivity)
  quotients_keep_order(1.66, 1.66, 1.0, mean.sqrt())
  quotients_keep_order(1.064, 1.064, 2.0, permittivity + 1.0)
}

proof fn scale_is_positive(permittivity: F64) {
  require 1.0 <= permittivity < F64.infinity()

  claim 1.0 <= permittivity.sqrt() and 0.0 < permittivity.sqrt() / free_space_ohms < F64.infinity()
}

pub proof fn wider_or_nearer_couples_more(
  fit: Fit,
  narrow: F64,
  wide: F64,
  near: F64,
  far: F64,
  thickness: F64,
) {
  require fit.is_positive(), 1e-51 <= thickness <= 1e51
  require 1e-51 <= narrow <= wide <= 1e51, 1e-51 <= near <= far <= 1e51

  claim 0.0 <= fit.admittance(narrow, far, thickness) <= fit.admittance(wide, near, thickness)

  fringe_divisor_keeps_order(fit, narrow, wide, near, far)
  sides_divisor_keeps_order(fit, near, far)

  spec (fringe_low, fringe_high) = (fit.fringe_divisor(wide, near), fit.fringe_divisor(narrow, far))
  spec (sides_low, sides_high) = (fit.sides_divisor(near), fit.sides_divisor(far))
  spec copper = fit.e * thickness
  prove 0.0 <= copper <= 1e52
  quotients_keep_order(1.0, 1.0, fringe_low, fringe_high)
  sums_keep_order(1.0 / fringe_high, 1.0 / fringe_low, copper / sides_high, copper / sides_low)
  products_keep_order(
    fit.scale,
    fit.scale,
    1.0 / fringe_high + copper / sides_high,
    1.0 / fringe_low + copper / sides_low,
  )
}

proof fn fringe_divisor_keeps_order(fit: Fit, narrow: F64, wide: F64, near: F64, far: F64) {
  require fit.is_positive(), 1e-51 <= narrow <= wide <= 1e51, 1e-51 <= near <= far <= 1e51

  claim 0.0 < fit.fringe_divisor(wide, near) <= fit.fringe_divisor(narrow, far)

  spec (a, b, c, d) = (fit.a, fit.b, fit.c, fit.d)
  roots_keep_order(near, far)
  sums_keep_order(a * near.sqrt().sqrt(), a * far.sqrt().sqrt(), b * near, b * far)

  products_keep_order(c, c, near.sqrt(), far.sqrt())
  prove 1e-53 <= d * near <= d * far <= 1e52
  sums_keep_order(c * near.sqrt(), c * far.sqrt(), d * near * near, d * far * far)

  spec (low, high) = (c * near.sqrt() + d * near * near, c * far.sqrt() + d * far * far)
  quotients_keep_order(low, high, narrow.sqrt(), wide.sqrt())
  sums_keep_order(
    a * near.sqrt().sqrt() + b * near,
    a * far.sqrt().sqrt() + b * far,
    low / wide.sqrt(),
    high / narrow.sqrt(),
  )
}

proof fn sides_divisor_keeps_order(fit: Fit, near: F64, far: F64) {
  require fit.is_positive(), 1e-51 <= near <= far <= 1e51

  claim 0.0 < fit.sides_divisor(near) <= fit.sides_divisor(far)

  spec (low, high) = (fit.f + fit.g * near, fit.f + fit.g * far)
  products_keep_order(near, far, low, high)
  sums_keep_order(1.0, 1.0, near * low, far * high)
}

pub proof fn more_admittance_lowers_the_impedance(low: F64, high: F64, weak: F64, strong: F64) {
  require 0.0 < low <= high < F64.infinity(), 0.0 <= weak <= strong

  claim differential_ohms(low, strong) <= differential_ohms(high, weak) <= 2.0 * high

  prove 1.0 / F64.max_value() <= 1.0 / high <= 1.0 / low

  sums_keep_order(1.0 / high, 1.0 / low, weak, strong)
  spec (lower, higher) = (1.0 / (1.0 / low + strong), 1.0 / (1.0 / high + weak))
  prove 0.0 <= lower <= higher
  products_keep_order(2.0, 2.0, lower.min(low), higher.min(high))
  products_keep_order(2.0, 2.0, higher.min(high), high)
}

proof fn sums_keep_order(a_low: F64, a_high: F64, b_low: F64, b_high: F64) {
  require 0.0 <= a_low <= a_high, 0.0 <= b_low <= b_high

  claim a_low <= a_low + b_low <= a_high + b_high and b_low <= a_low + b_low

  prove a_low + b_low <= a_high + b_low
}

proof fn products_keep_order(a_low: F64, a_high: F64, b_low: F64, b_high: F64) {
  require 0.0 < a_low <= a_high < F64.infinity(), 0.0 <= b_low <= b_high

  claim 0.0 <= a_low * b_low <= a_high * b_high

  prove 0.0 <= a_low * b_low <= a_high * b_low
  prove a_high * b_low <= a_high * b_high
}

proof fn quotients_keep_order(a_low: F64, a_high: F64, b_low: F64, b_high: F64) {
  require 0.0 <= a_low <= a_high, 0.0 < b_low <= b_high
  require a_high < F64.infinity() or b_high < F64.infinity()

  claim 0.0 <= a_low / b_high <= a_high / b_low

  prove 0.0 <= a_low / b_high <= a_high / b_high
  prove a_high / b_high <= a_high / b_low
}

proof fn roots_keep_order(low: F64, high: F64) {
  require 0.0 <= low <= high

  claim 0.0 <= low.sqrt() <= high.sqrt()
}
