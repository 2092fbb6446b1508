// How much a second trace lowers the impedance of the first. Like the formulas, this checks
// nothing, and must stay private. Lengths are in units of the dielectric's height.
//
// In the odd mode, the plane midway between the traces is at zero volts. So each trace has the
// admittance that it would have alone, and some more to that plane, which is the coupling.
//
// The coupling is fitted to a field solver. It only adds, multiplies, divides and takes square
// roots of positive numbers, and rounding never reverses the order of those. So it never grows with
// the gap or shrinks with the width, even where it's flat or far outside the fit's range. A
// negative coefficient or a logarithm would lose that.

import extra/dual { Elementary }
import ./formulas { free_space_ohms }

// For a width w, a gap s and a thickness t, the coupling is the sum of two parts, times `scale`:
// - the fringing field's, 1 / (a s^(1/4) + b s + (c s^(1/2) + d s^2) / w^(1/2))
// - that of the two sides that face each other, e t / (s + f s^2 + g s^3).
pub type Fit { scale: F64, a: F64, b: F64, c: F64, d: F64, e: F64, f: F64, g: F64 }

// The fringing field is half in the dielectric, and the field between the sides is mostly in air.
pub fn microstrip(permittivity: F64) -> Fit {
  index = ((permittivity + 1.0) / 2.0).sqrt()
  Fit {
    scale: index / free_space_ohms,
    a: 0.392,
    b: 0.249,
    c: 0.307,
    d: 1.154 - 1.064 / (permittivity + 1.0),
    e: 0.378 + 1.66 / index,
    f: 0.191,
    g: 0.0,
  }
}

pub fn stripline(permittivity: F64) -> Fit {
  scale = permittivity.sqrt() / free_space_ohms
  Fit { scale, a: 0.449, b: 0.793, c: 0.237, d: 1.45, e: 1.99, f: 0.246, g: 0.368 }
}

// Returns the coupling, in siemens.
pub fn Fit.admittance<T: Elementary>(self, width: T, gap: T, thickness: F64) -> T {
  fringe = T(1.0) / @fringe_divisor(width, gap)
  sides = T(@e * thickness) / @sides_divisor(gap)
  @scale * (fringe + sides)
}

fn Fit.fringe_divisor<T: Elementary>(self, width: T, gap: T) -> T {
  @a * gap.sqrt().sqrt() + @b * gap + (@c * gap.sqrt() + @d * gap * gap) / width.sqrt()
}

fn Fit.sides_divisor<T: Elementary>(self, gap: T) -> T { gap * (1.0 + gap * (@f + @g * gap)) }

// Returns a pair's impedance, from that of one of its traces alone and their coupling.
pub fn differential_ohms<T: Elementary>(alone: T, coupling: T) -> T {
  odd_mode = T(1.0) / (T(1.0) / alone + coupling)

  // Where the coupling is too small to count, the two divisions can round to a float above `alone`.
  2.0 * odd_mode.min(alone)
}
