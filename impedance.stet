// The characteristic impedance of microstrip and stripline traces, from closed-form formulas that
// refuse inputs outside the range where they can be trusted.
//
//     board = Stackup { line: :microstrip, height: 0.2, thickness: 0.035, permittivity: 4.3 }
//     ohms = board.impedance(0.35).ohms
//     width = board.width_for(50.0).width
//
// Lengths can be in any unit, as long as they're all in the same one. This file has the stackup,
// and the way from it to the formulas. The rest is in its parts.

pub module

must only panic explicitly

import extra/dual { Dual, Elementary }
import ./coupling
import ./formulas
import ./search

// The calls, each with its result and its claims.
part traces, pairs, spreads

// What the calls share.
part refusals, checks, allowances, solving

// What their claims and proofs share.
part terms, lemmas

// The formulas check nothing, so a caller may only reach them by these calls: those that check
// the range, and those that a program can ban. Making a helper `pub` would open a way round both. A
// spread checks the range too, unless it's of what an opt-out returned.
claim never uses formulas.microstrip except [
  Stackup.impedance,
  Stackup.width_for,
  Stackup.extrapolate_impedance,
  Stackup.extrapolate_width_for,
  Stackup.pair_impedance,
  Stackup.pair_width_for,
  Stackup.pair_gap_for,
  Stackup.extrapolate_pair_impedance,
  Stackup.extrapolate_pair_width_for,
  Stackup.extrapolate_pair_gap_for,
  Trace.spread,
  Pair.spread,
]

claim never uses formulas.stripline except [
  Stackup.impedance,
  Stackup.width_for,
  Stackup.extrapolate_impedance,
  Stackup.extrapolate_width_for,
  Stackup.pair_impedance,
  Stackup.pair_width_for,
  Stackup.pair_gap_for,
  Stackup.extrapolate_pair_impedance,
  Stackup.extrapolate_pair_width_for,
  Stackup.extrapolate_pair_gap_for,
  Trace.spread,
  Pair.spread,
]

claim never uses coupling.Fit.admittance except [
  Stackup.pair_impedance,
  Stackup.pair_width_for,
  Stackup.pair_gap_for,
  Stackup.extrapolate_pair_impedance,
  Stackup.extrapolate_pair_width_for,
  Stackup.extrapolate_pair_gap_for,
  Pair.spread,
]

// The numbers from `low` to `high`, including both.
pub data Bounds { low: F64, high: F64 }

fn Bounds.has(self, value: F64) -> Bool { @low <= value <= @high }

// Each kind of line has one formula, which is valid for these ratios of width to height and these
// permittivities, with copper up to `max_thickness_ratio` times the height and the width.
// Wheeler's formula has no upper permittivity of its own, so stripline shares microstrip's.
pub table Line | ratios: Bounds                    | permittivities: Bounds           | max_thickness_ratio: F64 {
  microstrip   | Bounds { low: 0.01, high: 100.0 } | Bounds { low: 1.0, high: 128.0 } | 2.0
  stripline    | Bounds { low: 0.01, high: 20.0 }  | Bounds { low: 1.0, high: 128.0 } | 2.0
}

// Everything about a trace but its width, or about a pair but its width and its gap.
pub data Stackup {
  line: Line,
  // The dielectric between the trace and the plane. A stripline has this much on each side.
  height: F64,
  // The thickness of the trace's copper.
  thickness: F64,
  // The dielectric's relative permittivity, or Dk.
  permittivity: F64,
}

// The impedance of one trace alone, whose width has this ratio to the height.
fn Stackup.ohms_at(self, ratio: F64) -> F64 { @formula(coarsened(ratio)) }

// Rounds to about ten digits. Between one float and the next, a formula's own rounding outweighs
// its slope, and could give the wider trace the higher impedance. These steps are far larger.
fn coarsened(ratio: F64) -> F64 {
  // It gives the nearest float whose last 20 bits are zero.
  claim if ratio > 0.0 {
    result.bits() % 1_048_576 == 0 and (Int(result.bits()) - Int(ratio.bits())).abs() <= 524_288
  }

  F64.from_bits(((ratio.bits() +% (1 << 19)) >> 20) <<% 20)
}

fn Stackup.formula<T: Elementary>(self, ratio: T) -> T {
  match @line {
    :microstrip => formulas.microstrip(ratio, @thickness / @height, @permittivity)
    :stripline => formulas.stripline(ratio, @thickness / @height, @permittivity)
  }
}

// What's printed after an impedance.
fn mark(is_extrapolated: Bool) -> Str {
  if is_extrapolated { " (extrapolated)" } else { "" }
}
