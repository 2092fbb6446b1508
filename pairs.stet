// Differential pairs: two traces of one width, side by side, with a gap from edge to edge.
//
//     ohms = board.pair_impedance(width: 0.25, gap: 0.2).ohms
//     width = board.pair_width_for(gap: 0.15, target_ohms: 90.0).width
//     gap = board.pair_gap_for(width: 0.25, target_ohms: 100.0).gap

part of impedance

// The ratios are to the height. The copper may be `max_thickness_ratio` times the height, the width
// and the gap.
pub data PairRange {
  width_ratios: Bounds,
  gap_ratios: Bounds,
  permittivities: Bounds,
  max_thickness_ratio: F64,
}

// Where the formulas for a pair are valid, on both kinds of line.
pub const pair_range: PairRange = PairRange {
  width_ratios: Bounds { low: 0.1, high: 10.0 },
  gap_ratios: Bounds { low: 0.05, high: 10.0 },
  permittivities: Bounds { low: 1.0, high: 18.0 },
  max_thickness_ratio: 2.0,
}

// A width and a gap with their impedance. Only this module can make or change one.
pub type Pair {
  pub readonly stackup: Stackup,
  pub readonly width: F64,
  pub readonly gap: F64,
  // The differential impedance, which is twice the odd mode's.
  pub readonly ohms: F64,
  // True if it came from an opt-out, so that nothing checked the pair's range.
  pub readonly is_extrapolated: Bool,
}
  claim is_physical(@stackup, @width) and is_positive(@gap)
  claim @is_extrapolated or is_pair_in_range(@stackup, @width, @gap, most_slack(:drawn))
  claim is_computable_beside(@stackup, @width, most_slack(:drawn))
    and is_computable(@stackup, @gap, most_slack(:drawn))
  claim identical(
    @ohms,
    pair_formula_ohms(@stackup, @width / @stackup.height, @gap / @stackup.height),
  )

Pair is Shown {
  fn text(self) -> Text {
    "{@ohms.to_fixed(2)} ohms differential{mark(@is_extrapolated)}"
  }
}

// Returns the pair of this width and gap, with its differential impedance.
pub fn Stackup.pair_impedance(self, width: F64, gap: F64) -> Pair fails Refusal uses nothing {
  claim never panics
  claim if succeeds {
    is_pair_of(result, self, width, gap) and not result.is_extrapolated
  }

  claim if is_physical(self, width)
      and is_positive(gap)
      and is_pair_in_range(self, width, gap, 0.0)
      and is_computable(self, @thickness, 0.0) {
    succeeds
  }

  claim if fails refusal {
    refusal.is_true_of(self, :width, width, pair_widths())
      or refusal.is_true_of(self, :gap, gap, pair_gaps())
  }

  check_positive(width, :width)
  check_positive(gap, :gap)
  @check_physical()
  @check_permittivity_range(pair_range.permittivities)
  @check_ratio(width, :width, pair_range.width_ratios)
  @check_ratio(gap, :gap, pair_range.gap_ratios)
  @check_thickness(@height, :height, pair_range.max_thickness_ratio)
  @check_thickness(width, :width, pair_range.max_thickness_ratio)
  @check_thickness(gap, :gap, pair_range.max_thickness_ratio)
  @check_computable(@thickness)

  ohms = @pair_ohms_at(width / @height, gap / @height)
  Pair { stackup: self, width, gap, ohms, is_extrapolated: false }
}

// Returns a pair with this gap, whose width is in range, and whose impedance is within
// `tolerance_ohms` of the target.
pub fn Stackup.pair_width_for(self, gap: F64, target_ohms: F64) -> Pair fails Refusal uses nothing {
  claim terminates
  claim never panics except [search_missed]
  claim if succeeds { @pair_impedance(result.width, gap) succeeds }
  claim if succeeds { identical(result, @pair_impedance(result.width, gap)) }
  claim if succeeds { not result.is_extrapolated }
  claim if succeeds { (result.ohms - target_ohms).abs() <= 0.1 }

  spec reach = width_reach_of(self, gap, ratios_in_range(self, pair_widths().ratios))
  spec is_searchable = is_positive(target_ohms) and is_valid_beside(self, gap, pair_gaps())
  spec is_height_moderate = 1e-50 <= @height <= 1e50

  claim if is_searchable and is_within(target_ohms, reach) and is_height_moderate { succeeds }
  claim if is_searchable and not is_within(target_ohms, reach) {
    fails :out_of_reach(:width, _, _, _)
  }

  claim if fails refusal {
    match refusal {
      :out_of_reach(:width, target, reachable, false) =>
        target == target_ohms and identical(reachable, reach) and not is_within(target, reach)
      :not_positive(:target) => not is_positive(target_ohms)
      :not_computable => not (is_computable(self, @thickness, 0.0) and is_height_moderate)
      :ratio_out_of_range(:width, _, _) | :too_thick(:width, _, _) => not is_height_moderate
      else => refusal.is_true_of(self, :gap, gap, pair_gaps())
    }
  }

  @check_pair_search(gap, :gap, pair_range.gap_ratios, target_ohms)

  width = @solve_in_range(
    :width,
    target_ohms,
    pair_range.width_ratios,
    pair_range.max_thickness_ratio,
    ratios => @width_reach(gap, ratios),
    ratios => @solve_pair_width(gap, target_ohms, ratios),
  )
  prove if is_height_moderate {
    pair_range.width_ratios.has_ratio(width / @height, :drawn)
      and @allows_copper(width, 2.0, :drawn)
  }

  pair = @pair_impedance(width, gap)
  check_on_target(pair.ohms, target_ohms)
  pair
}

// Returns a pair with this width, whose gap is in range, and whose impedance is within
// `tolerance_ohms` of the target.
pub fn Stackup.pair_gap_for(self, width: F64, target_ohms: F64) -> Pair fails Refusal uses nothing {
  claim terminates
  claim never panics except [search_missed]
  claim if succeeds { @pair_impedance(width, result.gap) succeeds }
  claim if succeeds { identical(result, @pair_impedance(width, result.gap)) }
  claim if succeeds { not result.is_extrapolated }
  claim if succeeds { (result.ohms - target_ohms).abs() <= 0.1 }

  spec reach = gap_reach_of(self, width, ratios_in_range(self, pair_gaps().ratios))
  spec is_searchable = is_positive(target_ohms) and is_valid_beside(self, width, pair_widths())
  spec is_height_moderate = 1e-50 <= @height <= 1e50

  claim if is_searchable and is_within(target_ohms, reach) and is_height_moderate { succeeds }
  claim if is_searchable and not is_within(target_ohms, reach) {
    fails :out_of_reach(:gap, _, _, _)
  }

  claim if fails refusal {
    match refusal {
      :out_of_reach(:gap, target, reachable, false) =>
        target == target_ohms and identical(reachable, reach) and not is_within(target, reach)
      :not_positive(:target) => not is_positive(target_ohms)
      :not_computable => not (is_computable(self, @thickness, 0.0) and is_height_moderate)
      :ratio_out_of_range(:gap, _, _) | :too_thick(:gap, _, _) => not is_height_moderate
      else => refusal.is_true_of(self, :width, width, pair_widths())
    }
  }

  @check_pair_search(width, :width, pair_range.width_ratios, target_ohms)

  gap = @solve_in_range(
    :gap,
    target_ohms,
    pair_range.gap_ratios,
    pair_range.max_thickness_ratio,
    ratios => @gap_reach(width, ratios),
    ratios => @solve_pair_gap(width, target_ohms, ratios),
  )
  prove if is_height_moderate {
    pair_range.gap_ratios.has_ratio(gap / @height, :drawn) and @allows_copper(gap, 2.0, :drawn)
  }

  pair = @pair_impedance(width, gap)
  check_on_target(pair.ohms, target_ohms)
  pair
}

// Like `pair_impedance`, but evaluates the formula outside its range too, and marks the result.
pub restricted fn Stackup.extrapolate_pair_impedance(self, width: F64, gap: F64) -> Pair
    fails Refusal uses nothing {
  weakens "The impedance may come from outside the formula's range, and be far from the truth."

  claim never panics
  claim if succeeds {
    is_pair_of(result, self, width, gap) and result.is_extrapolated
  }

  claim if is_physical(self, width)
      and is_positive(gap)
      and is_computable_beside(self, width, 0.0)
      and is_computable(self, gap, 0.0) {
    succeeds
  }

  claim if fails refusal {
    match refusal {
      :not_computable =>
        not (is_computable_beside(self, width, 0.0) and is_computable(self, gap, 0.0))
      else =>
        refusal.names_a_bad_input(self, :width, width) or refusal.names_a_bad_input(self, :gap, gap)
    }
  }

  @extrapolated_pair(width, gap)
}

// Like `pair_width_for`, but ignores the pair's range, and marks the result.
pub restricted fn Stackup.extrapolate_pair_width_for(self, gap: F64, target_ohms: F64) -> Pair
    fails Refusal uses nothing {
  weakens "The pair may be outside the formula's range, and miss the target on a real board."

  claim terminates
  claim never panics except [search_missed]
  claim if succeeds { @extrapolate_pair_impedance(result.width, gap) succeeds }
  claim if succeeds {
    identical(result, @extrapolate_pair_impedance(result.width, gap))
  }

  claim if succeeds { result.is_extrapolated }
  claim if succeeds { (result.ohms - target_ohms).abs() <= 0.1 }

  spec reach = width_reach_of(self, gap, Bounds { low: 1e-50, high: 1e50 })
  spec is_searchable =
    is_positive(target_ohms) and is_physical(self, gap) and is_computable_beside(self, gap, 0.0)
  spec is_height_moderate = 1e-6 <= @height <= 1e9

  claim if is_searchable and is_within(target_ohms, reach) and is_height_moderate { succeeds }
  claim if is_searchable and not is_within(target_ohms, reach) {
    fails :out_of_reach(:width, _, _, _)
  }

  claim if fails refusal {
    match refusal {
      :out_of_reach(:width, target, reachable, true) =>
        target == target_ohms and identical(reachable, reach) and not is_within(target, reach)
      :not_positive(:target) => not is_positive(target_ohms)
      :not_computable => not (is_computable_beside(self, gap, 0.0) and is_height_moderate)
      else => refusal.names_a_bad_input(self, :gap, gap)
    }
  }

  @check_extrapolated_search(gap, :gap, target_ohms)
  check_reach(:width, target_ohms, @width_reach(gap, computable_ratios), is_extrapolated: true)

  width = @solve_pair_width(gap, target_ohms, computable_ratios)
  pair = @extrapolated_pair(width, gap)
  check_on_target(pair.ohms, target_ohms)
  pair
}

// Like `pair_gap_for`, but ignores the pair's range, and marks the result.
pub restricted fn Stackup.extrapolate_pair_gap_for(self, width: F64, target_ohms: F64) -> Pair
    fails Refusal uses nothing {
  weakens "The pair may be outside the formula's range, and miss the target on a real board."

  claim terminates
  claim never panics except [search_missed]
  claim if succeeds { @extrapolate_pair_impedance(width, result.gap) succeeds }
  claim if succeeds {
    identical(result, @extrapolate_pair_impedance(width, result.gap))
  }

  claim if succeeds { result.is_extrapolated }
  claim if succeeds { (result.ohms - target_ohms).abs() <= 0.1 }

  spec reach = gap_reach_of(self, width, Bounds { low: 1e-50, high: 1e50 })
  spec is_searchable =
    is_positive(target_ohms) and is_physical(self, width) and is_computable_beside(self, width, 0.0)
  spec is_height_moderate = 1e-6 <= @height <= 1e9

  claim if is_searchable and is_within(target_ohms, reach) and is_height_moderate { succeeds }
  claim if is_searchable and not is_within(target_ohms, reach) {
    fails :out_of_reach(:gap, _, _, _)
  }

  claim if fails refusal {
    match refusal {
      :out_of_reach(:gap, target, reachable, true) =>
        target == target_ohms and identical(reachable, reach) and not is_within(target, reach)
      :not_positive(:target) => not is_positive(target_ohms)
      :not_computable => not (is_computable_beside(self, width, 0.0) and is_height_moderate)
      else => refusal.names_a_bad_input(self, :width, width)
    }
  }

  @check_extrapolated_search(width, :width, target_ohms)
  check_reach(:gap, target_ohms, @gap_reach(width, computable_ratios), is_extrapolated: true)

  gap = @solve_pair_gap(width, target_ohms, computable_ratios)
  pair = @extrapolated_pair(width, gap)
  check_on_target(pair.ohms, target_ohms)
  pair
}

// A pair's three opt-outs share this, for the reason given at `extrapolated`.
fn Stackup.extrapolated_pair(self, width: F64, gap: F64) -> Pair {
  check_positive(width, :width)
  check_positive(gap, :gap)
  @check_physical()
  @check_computable(width)
  @check_computable(gap)
  @check_computable(@thickness)

  ohms = @pair_ohms_at(width / @height, gap / @height)
  Pair { stackup: self, width, gap, ohms, is_extrapolated: true }
}

fn Stackup.check_extrapolated_search(self, given: F64, input: Input, target_ohms: F64) {
  check_positive(given, input)
  check_positive(target_ohms, :target)
  @check_physical()
  @check_computable(given)
  @check_computable(@thickness)
}

// Checks all that a search was given, in the order that `pair_impedance` would.
fn Stackup.check_pair_search(self, given: F64, input: Input, valid: Bounds, target_ohms: F64) {
  check_positive(given, input)
  check_positive(target_ohms, :target)
  @check_physical()
  @check_permittivity_range(pair_range.permittivities)
  @check_ratio(given, input, valid)
  @check_thickness(@height, :height, pair_range.max_thickness_ratio)
  @check_thickness(given, input, pair_range.max_thickness_ratio)
  @check_computable(@thickness)
}

// The impedances of the pairs with this gap, whose widths have these ratios to the height.
fn Stackup.width_reach(self, gap: F64, ratios: Bounds) -> Bounds {
  Bounds {
    low: @pair_ohms_at(ratios.high, gap / @height),
    high: @pair_ohms_at(ratios.low, gap / @height),
  }
}

// The impedances of the pairs with this width, whose gaps have these ratios to the height.
fn Stackup.gap_reach(self, width: F64, ratios: Bounds) -> Bounds {
  Bounds {
    low: @pair_ohms_at(width / @height, ratios.low),
    high: @pair_ohms_at(width / @height, ratios.high),
  }
}

fn Stackup.solve_pair_width(self, gap: F64, target_ohms: F64, ratios: Bounds) -> F64 {
  gap_ratio = Dual { v: coarsened(gap / @height), d: [0.0] }
  @solve(ratio => @pair_formula(ratio, gap_ratio), target_ohms, ratios)
}

// The impedance rises with the gap, so this follows its reciprocal, which falls.
fn Stackup.solve_pair_gap(self, width: F64, target_ohms: F64, ratios: Bounds) -> F64 {
  width_ratio = Dual { v: coarsened(width / @height), d: [0.0] }
  @solve(ratio => 1.0 / @pair_formula(width_ratio, ratio), 1.0 / target_ohms, ratios)
}

fn Stackup.pair_ohms_at(self, width_ratio: F64, gap_ratio: F64) -> F64 {
  @pair_formula(coarsened(width_ratio), coarsened(gap_ratio))
}

fn Stackup.pair_formula<T: Elementary>(self, width_ratio: T, gap_ratio: T) -> T {
  fit = match @line {
    :microstrip => coupling.microstrip(@permittivity)
    :stripline => coupling.stripline(@permittivity)
  }

  admittance = fit.admittance(width_ratio, gap_ratio, @thickness / @height)
  coupling.differential_ohms(@formula(width_ratio), admittance)
}

// The three rules of order, for any results, marked or not. They rest on the single trace's
// formula, of which it's only tested that it's finite, above zero, and falls with the width.

pub proof fn moving_apart_never_lowers_the_impedance(near: Pair, far: Pair, alone: Trace) {
  require is_one_of(alone, near), is_one_of(alone, far), is_positive(alone.ohms)
  require near.gap <= far.gap

  claim near.ohms <= far.ohms

  pairs_keep_order(near.stackup, near.width, near.width, near.gap, far.gap)
}

pub proof fn widening_never_raises_the_impedance(
  narrow: Pair,
  narrow_alone: Trace,
  wide: Pair,
  wide_alone: Trace,
) {
  require is_one_of(narrow_alone, narrow), is_one_of(wide_alone, wide)
  require 0.0 < wide_alone.ohms <= narrow_alone.ohms < F64.infinity()
  require identical(narrow.stackup, wide.stackup),
    narrow.gap == wide.gap,
    narrow.width <= wide.width

  claim wide.ohms <= narrow.ohms

  pairs_keep_order(wide.stackup, narrow.width, wide.width, wide.gap, wide.gap)
}

pub proof fn a_pair_is_at_most_twice_one_trace(pair: Pair, alone: Trace) {
  require is_one_of(alone, pair), is_positive(alone.ohms)

  claim pair.ohms <= 2.0 * alone.ohms

  pairs_keep_order(pair.stackup, pair.width, pair.width, pair.gap, pair.gap)
}

// This takes lengths and not pairs, since a spread's end may be just outside what a Pair can have.
proof fn pairs_keep_order(stackup: Stackup, narrow: F64, wide: F64, near: F64, far: F64) {
  spec height = stackup.height
  spec (low_alone, high_alone) =
    (formula_ohms(stackup, wide / height), formula_ohms(stackup, narrow / height))

  require is_physical(stackup, narrow),
    is_computable(stackup, stackup.thickness, most_slack(:drawn))
  require are_in_order(stackup, narrow, wide), are_in_order(stackup, near, far)
  require 0.0 < low_alone <= high_alone < F64.infinity()

  claim pair_formula_ohms(stackup, wide / height, near / height)
    <= pair_formula_ohms(stackup, narrow / height, far / height)
    <= 2.0 * high_alone

  spec (fit, thickness) = (fit_of(stackup), stackup.thickness / height)
  spec (narrow_ratio, wide_ratio) = (coarsened(narrow / height), coarsened(wide / height))
  spec (near_ratio, far_ratio) = (coarsened(near / height), coarsened(far / height))

  coarsened_lengths_keep_order(stackup, narrow, wide)
  coarsened_lengths_keep_order(stackup, near, far)
  coupling.fits_are_positive(stackup.permittivity)
  coupling.wider_or_nearer_couples_more(
    fit, narrow_ratio, wide_ratio, near_ratio, far_ratio, thickness,
  )
  coupling.more_admittance_lowers_the_impedance(
    low_alone,
    high_alone,
    fit.admittance(narrow_ratio, far_ratio, thickness),
    fit.admittance(wide_ratio, near_ratio, thickness),
  )
}

proof fn coarsened_lengths_keep_order(stackup: Stackup, less: F64, more: F64) {
  require is_positive(stackup.height), are_in_order(stackup, less, more)

  claim 1e-51 <= coarsened(less / stackup.height) <= coarsened(more / stackup.height) <= 1e51

  rounding_keeps_widths_in_order(less, more, stackup.height)
}

// The claims' terms for pairs. Like those in terms.stet, they repeat the limits on purpose.

spec fn pair_widths() -> Limits {
  Limits { ratios: Bounds { low: 0.1, high: 10.0 }, max_permittivity: 18.0 }
}

spec fn pair_gaps() -> Limits {
  Limits { ratios: Bounds { low: 0.05, high: 10.0 }, max_permittivity: 18.0 }
}

spec fn is_pair_in_range(stackup: Stackup, width: F64, gap: F64, slack: F64) -> Bool {
  is_in_range(stackup, width, pair_widths(), slack)
    and is_in_range(stackup, gap, pair_gaps(), slack)
}

// True if there's no fault in the stackup or in the length that was given.
spec fn is_valid_beside(stackup: Stackup, given: F64, limits: Limits) -> Bool {
  is_physical(stackup, given)
    and is_in_range(stackup, given, limits, 0.0)
    and is_computable(stackup, stackup.thickness, 0.0)
}

// True of two lengths that a pair or a spread's end could have, if the first isn't the greater.
spec fn are_in_order(stackup: Stackup, less: F64, more: F64) -> Bool {
  0.0 < less <= more < F64.infinity()
    and is_computable(stackup, less, most_slack(:etched))
    and is_computable(stackup, more, most_slack(:etched))
}

spec fn is_pair_of(pair: Pair, stackup: Stackup, width: F64, gap: F64) -> Bool {
  identical(pair.stackup, stackup) and pair.width == width and pair.gap == gap
}

spec fn is_one_of(trace: Trace, pair: Pair) -> Bool {
  identical(trace.stackup, pair.stackup) and trace.width == pair.width
}

spec fn fit_of(stackup: Stackup) -> coupling.Fit {
  match stackup.line {
    :microstrip => coupling.microstrip(stackup.permittivity)
    :stripline => coupling.stripline(stackup.permittivity)
  }
}

// The impedance that the line's own formula and fit give at these ratios to the height.
spec fn pair_formula_ohms(stackup: Stackup, width: F64, gap: F64) -> F64 {
  thickness = stackup.thickness / stackup.height
  admittance = fit_of(stackup).admittance(coarsened(width), coarsened(gap), thickness)
  coupling.differential_ohms(formula_ohms(stackup, width), admittance)
}

// The impedances from that of the widest of these ratios to that of the narrowest.
spec fn width_reach_of(stackup: Stackup, gap: F64, ratios: Bounds) -> Bounds {
  Bounds {
    low: pair_formula_ohms(stackup, ratios.high, gap / stackup.height),
    high: pair_formula_ohms(stackup, ratios.low, gap / stackup.height),
  }
}

// The impedances from that of the narrowest of these ratios to that of the widest.
spec fn gap_reach_of(stackup: Stackup, width: F64, ratios: Bounds) -> Bounds {
  Bounds {
    low: pair_formula_ohms(stackup, width / stackup.height, ratios.low),
    high: pair_formula_ohms(stackup, width / stackup.height, ratios.high),
  }
}
