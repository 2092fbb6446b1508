// Differential pairs: two traces of one width, side by side, with a gap from edge to edge.
//
//     ohms = board.pair_impedance(width: 0.25, gap: 0.2).ohms
//     width = board.pair_width_for(gap: 0.15, target_ohms: 90.0).width
//     gap = board.pair_gap_for(width: 0.25, target_ohms: 100.0).gap

part of impedance

// The ratios are to the height. The copper may be `max_thickness_ratio` times the height, the width
// and the gap.
pub data PairRange {
  width_ratios: Bounds,
  gap_ratios: Bounds,
  permittivities: Bounds,
  max_thickness_ratio: F64,
}

// Where the formulas for a pair are valid, on both kinds of line.
pub const pair_range: PairRange = PairRange {
  width_ratios: Bounds { low: 0.1, high: 10.0 },
  gap_ratios: Bounds { low: 0.05, high: 10.0 },
  permittivities: Bounds { low: 1.0, high: 18.0 },
  max_thickness_ratio: 2.0,
}

// A width and a gap with their impedance. Only this module can make or change one.
pub type Pair {
  pub readonly stackup: Stackup,
  pub readonly width: F64,
  pub readonly gap: F64,
  // The differential impedance, which is twice the odd mode's.
  pub readonly ohms: F64,
  // True if it came from an opt-out, so that nothing checked the pair's range.
  pub readonly is_extrapolated: Bool,
}

Pair is Shown {
  fn text(self) -> Text {
    "{@ohms.to_fixed(2)} ohms differential{mark(@is_extrapolated)}"
  }
}

// Returns the pair of this width and gap, with its differential impedance.
pub fn Stackup.pair_impedance(self, width: F64, gap: F64) -> Pair fails Refusal uses nothing {
  check_positive(width, :width)
  check_positive(gap, :gap)
  @check_physical()
  @check_permittivity_range(pair_range.permittivities)
  @check_ratio(width, :width, pair_range.width_ratios)
  @check_ratio(gap, :gap, pair_range.gap_ratios)
  @check_thickness(@height, :height, pair_range.max_thickness_ratio)
  @check_thickness(width, :width, pair_range.max_thickness_ratio)
  @check_thickness(gap, :gap, pair_range.max_thickness_ratio)
  @check_computable(@thickness)

  ohms = @pair_ohms_at(width / @height, gap / @height)
  Pair { stackup: self, width, gap, ohms, is_extrapolated: false }
}

// Returns a pair with this gap, whose width is in range, and whose impedance is within
// `tolerance_ohms` of the target.
pub fn Stackup.pair_width_for(self, gap: F64, target_ohms: F64) -> Pair fails Refusal uses nothing {
  @check_pair_search(gap, :gap, pair_range.gap_ratios, target_ohms)

  usable = @usable_ratios(pair_range.width_ratios, pair_range.max_thickness_ratio)
  check_reach(:width, target_ohms, @width_reach(gap, usable), is_extrapolated: false)

  found = @solve_pair_width(gap, target_ohms, pair_range.width_ratios)
  width = max(found, @thickness / pair_range.max_thickness_ratio)
  pair = @pair_impedance(width, gap)
  check_on_target(pair.ohms, target_ohms)
  pair
}

// Returns a pair with this width, whose gap is in range, and whose impedance is within
// `tolerance_ohms` of the target.
pub fn Stackup.pair_gap_for(self, width: F64, target_ohms: F64) -> Pair fails Refusal uses nothing {
  @check_pair_search(width, :width, pair_range.width_ratios, target_ohms)

  usable = @usable_ratios(pair_range.gap_ratios, pair_range.max_thickness_ratio)
  check_reach(:gap, target_ohms, @gap_reach(width, usable), is_extrapolated: false)

  found = @solve_pair_gap(width, target_ohms, pair_range.gap_ratios)
  gap = max(found, @thickness / pair_range.max_thickness_ratio)
  pair = @pair_impedance(width, gap)
  check_on_target(pair.ohms, target_ohms)
  pair
}

// Like `pair_impedance`, but evaluates the formula outside its range too, and marks the result.
pub restricted fn Stackup.extrapolate_pair_impedance(self, width: F64, gap: F64) -> Pair
    fails Refusal uses nothing {
  weakens "The impedance may come from outside the formula's range, and be far from the truth."

  @extrapolated_pair(width, gap)
}

// Like `pair_width_for`, but ignores the pair's range, and marks the result.
pub restricted fn Stackup.extrapolate_pair_width_for(self, gap: F64, target_ohms: F64) -> Pair
    fails Refusal uses nothing {
  weakens "The pair may be outside the formula's range, and miss the target on a real board."

  @check_extrapolated_search(gap, :gap, target_ohms)
  check_reach(:width, target_ohms, @width_reach(gap, computable_ratios), is_extrapolated: true)

  width = @solve_pair_width(gap, target_ohms, computable_ratios)
  pair = @extrapolated_pair(width, gap)
  check_on_target(pair.ohms, target_ohms)
  pair
}

// Like `pair_gap_for`, but ignores the pair's range, and marks the result.
pub restricted fn Stackup.extrapolate_pair_gap_for(self, width: F64, target_ohms: F64) -> Pair
    fails Refusal uses nothing {
  weakens "The pair may be outside the formula's range, and miss the target on a real board."

  @check_extrapolated_search(width, :width, target_ohms)
  check_reach(:gap, target_ohms, @gap_reach(width, computable_ratios), is_extrapolated: true)

  gap = @solve_pair_gap(width, target_ohms, computable_ratios)
  pair = @extrapolated_pair(width, gap)
  check_on_target(pair.ohms, target_ohms)
  pair
}

// The three opt-outs share this, for the same reason as the single trace's share `extrapolated`.
fn Stackup.extrapolated_pair(self, width: F64, gap: F64) -> Pair {
  check_positive(width, :width)
  check_positive(gap, :gap)
  @check_physical()
  @check_computable(width)
  @check_computable(gap)
  @check_computable(@thickness)

  ohms = @pair_ohms_at(width / @height, gap / @height)
  Pair { stackup: self, width, gap, ohms, is_extrapolated: true }
}

fn Stackup.check_extrapolated_search(self, given: F64, input: Input, target_ohms: F64) {
  check_positive(given, input)
  check_positive(target_ohms, :target)
  @check_physical()
  @check_computable(given)
  @check_computable(@thickness)
}

// Checks all that a search was given, in the order that `pair_impedance` would.
fn Stackup.check_pair_search(self, given: F64, input: Input, valid: Bounds, target_ohms: F64) {
  check_positive(given, input)
  check_positive(target_ohms, :target)
  @check_physical()
  @check_permittivity_range(pair_range.permittivities)
  @check_ratio(given, input, valid)
  @check_thickness(@height, :height, pair_range.max_thickness_ratio)
  @check_thickness(given, input, pair_range.max_thickness_ratio)
  @check_computable(@thickness)
}

// The impedances of the pairs with this gap, whose widths have these ratios to the height.
fn Stackup.width_reach(self, gap: F64, ratios: Bounds) -> Bounds {
  Bounds {
    low: @pair_ohms_at(ratios.high, gap / @height),
    high: @pair_ohms_at(ratios.low, gap / @height),
  }
}

// The impedances of the pairs with this width, whose gaps have these ratios to the height.
fn Stackup.gap_reach(self, width: F64, ratios: Bounds) -> Bounds {
  Bounds {
    low: @pair_ohms_at(width / @height, ratios.low),
    high: @pair_ohms_at(width / @height, ratios.high),
  }
}

fn Stackup.solve_pair_width(self, gap: F64, target_ohms: F64, ratios: Bounds) -> F64 {
  gap_ratio = Dual { v: coarsened(gap / @height), d: [0.0] }
  @solve(ratio => @pair_formula(ratio, gap_ratio), target_ohms, ratios)
}

// The impedance rises with the gap, so this follows its reciprocal, which falls.
fn Stackup.solve_pair_gap(self, width: F64, target_ohms: F64, ratios: Bounds) -> F64 {
  width_ratio = Dual { v: coarsened(width / @height), d: [0.0] }
  @solve(ratio => 1.0 / @pair_formula(width_ratio, ratio), 1.0 / target_ohms, ratios)
}

fn Stackup.pair_ohms_at(self, width_ratio: F64, gap_ratio: F64) -> F64 {
  @pair_formula(coarsened(width_ratio), coarsened(gap_ratio))
}

fn Stackup.pair_formula<T: Elementary>(self, width_ratio: T, gap_ratio: T) -> T {
  fit = match @line {
    :microstrip => coupling.microstrip(@permittivity)
    :stripline => coupling.stripline(@permittivity)
  }

  admittance = fit.admittance(width_ratio, gap_ratio, @thickness / @height)
  coupling.differential_ohms(@formula(width_ratio), admittance)
}
