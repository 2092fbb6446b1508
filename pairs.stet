// Differential pairs: two traces of one width, side by side, with a gap from edge to edge.
//
//     ohms = board.pair_impedance(width: 0.25, gap: 0.2).ohms

part of impedance

// The ratios are to the height. The copper may be `max_thickness_ratio` times the height, the width
// and the gap.
pub data PairRange {
  width_ratios: Bounds,
  gap_ratios: Bounds,
  permittivities: Bounds,
  max_thickness_ratio: F64,
}

// Where the formulas for a pair are valid, on both kinds of line.
pub const pair_range: PairRange = PairRange {
  width_ratios: Bounds { low: 0.1, high: 10.0 },
  gap_ratios: Bounds { low: 0.05, high: 10.0 },
  permittivities: Bounds { low: 1.0, high: 18.0 },
  max_thickness_ratio: 2.0,
}

// A width and a gap with their impedance. Only this module can make or change one.
pub type Pair {
  pub readonly stackup: Stackup,
  pub readonly width: F64,
  pub readonly gap: F64,
  // The differential impedance, which is twice the odd mode's.
  pub readonly ohms: F64,
  // True if it came from an opt-out, so that nothing checked the pair's range.
  pub readonly is_extrapolated: Bool,
}

Pair is Shown {
  fn text(self) -> Text {
    "{@ohms.to_fixed(2)} ohms differential{mark(@is_extrapolated)}"
  }
}

// Returns the pair of this width and gap, with its differential impedance.
pub fn Stackup.pair_impedance(self, width: F64, gap: F64) -> Pair fails Refusal uses nothing {
  check_positive(width, :width)
  check_positive(gap, :gap)
  @check_physical()
  @check_permittivity_range(pair_range.permittivities)
  @check_ratio(width, :width, pair_range.width_ratios)
  @check_ratio(gap, :gap, pair_range.gap_ratios)
  @check_thickness(@height, :height, pair_range.max_thickness_ratio)
  @check_thickness(width, :width, pair_range.max_thickness_ratio)
  @check_thickness(gap, :gap, pair_range.max_thickness_ratio)
  @check_computable(@thickness)

  ohms = @pair_ohms_at(width / @height, gap / @height)
  Pair { stackup: self, width, gap, ohms, is_extrapolated: false }
}

fn Stackup.pair_ohms_at(self, width_ratio: F64, gap_ratio: F64) -> F64 {
  @pair_formula(coarsened(width_ratio), coarsened(gap_ratio))
}

fn Stackup.pair_formula<T: Elementary>(self, width_ratio: T, gap_ratio: T) -> T {
  fit = match @line {
    :microstrip => coupling.microstrip(@permittivity)
    :stripline => coupling.stripline(@permittivity)
  }

  admittance = fit.admittance(width_ratio, gap_ratio, @thickness / @height)
  coupling.differential_ohms(@formula(width_ratio), admittance)
}
