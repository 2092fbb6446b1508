// How far a fabricator's etching can move an impedance.
//
//     spread = board.width_for(50.0).spread(tolerance: 0.02)
//     is_good = 45.0 <= spread.low_ohms and spread.high_ohms <= 55.0

part of impedance

// The lowest and the highest impedance that etching may give. Only this module can make or change
// one.
pub type Spread {
  pub readonly low_ohms: F64,
  pub readonly high_ohms: F64,
  // True if it's a pair's, so that both impedances are differential.
  pub readonly is_differential: Bool,
  // True if its trace or pair came from an opt-out, so that nothing checked the formula's range.
  pub readonly is_extrapolated: Bool,
}

Spread is Shown {
  fn text(self) -> Text {
    unit = if @is_differential { "ohms differential" } else { "ohms" }
    "{@low_ohms.to_fixed(2)} to {@high_ohms.to_fixed(2)} {unit}{mark(@is_extrapolated)}"
  }
}

// How far past a bound an etched length may be, as a share of it. Subtracting the tolerance keeps
// the rounding of both numbers, and in range they can be 10,000 times what's left. So a length
// that's on a bound in the caller's decimals may come out up to 2.3e-12 past it.
const etching_allowance = 1e-11

// Returns the impedances that this trace may have, if its finished width is within `tolerance` of
// the drawn one. Unless the trace is extrapolated, all of those widths have to be in range.
pub fn Trace.spread(self, tolerance: F64) -> Spread fails Refusal uses nothing {
  spec narrow = @width - tolerance
  spec wide = @width + tolerance

  claim never panics
  claim if succeeds {
    result.is_extrapolated == @is_extrapolated and not result.is_differential
  }

  claim if succeeds {
    identical(result.low_ohms, formula_ohms(@stackup, wide / @stackup.height))
      and identical(result.high_ohms, formula_ohms(@stackup, narrow / @stackup.height))
  }

  claim if succeeds {
    allows_width(self, narrow, 1e-10) and allows_width(self, wide, 1e-10)
  }

  claim (fails :not_positive(:tolerance)) == not is_positive(tolerance)

  // In floats, an end that's meant to be on a bound may be past it by up to about half this slack.
  claim if is_positive(tolerance)
      and allows_width(self, narrow, 5e-12)
      and allows_width(self, wide, 5e-12) {
    succeeds
  }

  // Nothing is wrong as drawn, so any other refusal is of the etch, and is true of it.
  claim if is_positive(tolerance) and fails refusal {
    refusal is :bad_etch(given, fault)
      and given == tolerance
      and (fault == :nothing_left(:width)) == (narrow <= 0.0)
      and (is_fault_of(fault, @stackup, :width, narrow, valid_ratios(@stackup.line))
        or is_fault_of(fault, @stackup, :width, wide, valid_ratios(@stackup.line)))
  }

  check_positive(tolerance, :tolerance)
  check_some_is_left(@width, :width, tolerance)

  high_ohms = @etched_ohms(@width - tolerance) catch e { fail e.of_etch(tolerance) }
  low_ohms = @etched_ohms(@width + tolerance) catch e { fail e.of_etch(tolerance) }
  Spread { low_ohms, high_ohms, is_differential: false, is_extrapolated: @is_extrapolated }
}

// The same for a pair. Its traces keep their centers, so the gap shrinks by as much as they widen.
pub fn Pair.spread(self, tolerance: F64) -> Spread fails Refusal uses nothing {
  spec narrow = @width - tolerance
  spec wide = @width + tolerance
  spec near = @gap - tolerance
  spec far = @gap + tolerance
  spec height = @stackup.height

  claim never panics
  claim if succeeds {
    result.is_extrapolated == @is_extrapolated and result.is_differential
  }

  claim if succeeds {
    identical(result.low_ohms, pair_formula_ohms(@stackup, wide / height, near / height))
      and identical(result.high_ohms, pair_formula_ohms(@stackup, narrow / height, far / height))
  }

  claim if succeeds {
    allows_lengths(self, narrow, far, 1e-10) and allows_lengths(self, wide, near, 1e-10)
  }

  claim (fails :not_positive(:tolerance)) == not is_positive(tolerance)
  claim if is_positive(tolerance)
      and allows_lengths(self, narrow, far, 5e-12)
      and allows_lengths(self, wide, near, 5e-12) {
    succeeds
  }

  claim if is_positive(tolerance) and fails refusal {
    refusal is :bad_etch(given, fault)
      and given == tolerance
      and (fault == :nothing_left(:width)) == (narrow <= 0.0)
      and (fault == :nothing_left(:gap)) == (narrow > 0.0 and near <= 0.0)
      and (is_fault_of(fault, @stackup, :width, narrow, pair_widths())
        or is_fault_of(fault, @stackup, :width, wide, pair_widths())
        or is_fault_of(fault, @stackup, :gap, near, pair_gaps())
        or is_fault_of(fault, @stackup, :gap, far, pair_gaps()))
  }

  check_positive(tolerance, :tolerance)

  // As in every call, a length that can't exist is refused ahead of one that's out of range.
  check_some_is_left(@width, :width, tolerance)
  check_some_is_left(@gap, :gap, tolerance)

  high_ohms = @etched_ohms(@width - tolerance, @gap + tolerance) catch e {
    fail e.of_etch(tolerance)
  }

  low_ohms = @etched_ohms(@width + tolerance, @gap - tolerance) catch e {
    fail e.of_etch(tolerance)
  }

  Spread { low_ohms, high_ohms, is_differential: true, is_extrapolated: @is_extrapolated }
}

fn check_some_is_left(length: F64, input: Input, tolerance: F64) {
  if length - tolerance <= 0.0 { fail Refusal.bad_etch(tolerance, :nothing_left(input)) }
}

// Turns the refusal of a length into that of an etch. Some of the length is known to be left, so it
// can only be `not_positive` by overflowing.
fn Refusal.of_etch(self, tolerance: F64) -> Refusal {
  fault: EtchFault = match self {
    :not_positive(length) => :not_finite(length)
    :ratio_out_of_range(length, ratio, valid) => :ratio_out_of_range(length, ratio, valid)
    :too_thick(length, thickness, allowed) => :too_thick(length, thickness, allowed)
    :not_computable => :not_computable
    else => return self  // The others aren't about a width or a gap.
  }

  :bad_etch(tolerance, fault)
}

// Returns the impedance at this finished width, which has the drawn one's bounds. So only a caller
// who has used an opt-out gets past the range. A width that the allowance lets in isn't moved onto
// its bound, or the spread could leave out an etch between the two.
fn Trace.etched_ohms(self, width: F64) -> F64 {
  claim if succeeds { allows_width(self, width, 1e-10) }
  claim if allows_width(self, width, 5e-12) { succeeds }
  claim if fails refusal {
    is_refusal_of(refusal, @stackup, :width, width, valid_ratios(@stackup.line))
  }

  check_positive(width, :width)
  if not @is_extrapolated {
    @stackup.check_ratio(width, :width, @stackup.line.ratios, etching_allowance)
    @stackup.check_thickness(width, :width, @stackup.line.max_thickness_ratio, etching_allowance)
  }

  @stackup.check_computable(width, etching_allowance)
  @stackup.ohms_at(width / @stackup.height)
}

fn Pair.etched_ohms(self, width: F64, gap: F64) -> F64 {
  claim if succeeds { allows_lengths(self, width, gap, 1e-10) }
  claim if allows_lengths(self, width, gap, 5e-12) { succeeds }
  claim if fails refusal {
    is_refusal_of(refusal, @stackup, :width, width, pair_widths())
      or is_refusal_of(refusal, @stackup, :gap, gap, pair_gaps())
  }

  check_positive(width, :width)
  check_positive(gap, :gap)
  if not @is_extrapolated {
    @stackup.check_ratio(width, :width, pair_range.width_ratios, etching_allowance)
    @stackup.check_ratio(gap, :gap, pair_range.gap_ratios, etching_allowance)
    @stackup.check_thickness(width, :width, pair_range.max_thickness_ratio, etching_allowance)
    @stackup.check_thickness(gap, :gap, pair_range.max_thickness_ratio, etching_allowance)
  }

  @stackup.check_computable(width, etching_allowance)
  @stackup.check_computable(gap, etching_allowance)
  @stackup.pair_ohms_at(width / @stackup.height, gap / @stackup.height)
}

// The two rules of a spread, for any trace or pair, marked or not. Like the pair's rules of order,
// they rest on what's only tested of the single trace's formula.

// `growth` is how much wider than drawn it was etched, and may be negative or zero.
pub proof fn a_spread_holds_every_etch(drawn: Trace, tolerance: F64, etched: Trace, growth: F64) {
  require falls_with_width(drawn.stackup), drawn.spread(tolerance) succeeds
  require -tolerance <= growth <= tolerance
  require identical(etched.stackup, drawn.stackup), etched.width == drawn.width + growth

  claim holds(drawn.spread(tolerance), etched.ohms) and holds(drawn.spread(tolerance), drawn.ohms)

  etching_keeps_order(drawn.width, tolerance, growth)
}

pub proof fn more_tolerance_never_shrinks_a_spread(drawn: Trace, less: F64, more: F64) {
  require falls_with_width(drawn.stackup), less <= more
  require drawn.spread(less) succeeds, drawn.spread(more) succeeds

  claim drawn.spread(more).low_ohms <= drawn.spread(less).low_ohms
  claim drawn.spread(less).high_ohms <= drawn.spread(more).high_ohms

  etching_keeps_order(drawn.width, more, less)
}

pub proof fn a_pairs_spread_holds_every_etch(
  drawn: Pair,
  tolerance: F64,
  etched: Pair,
  growth: F64,
) {
  require falls_with_width(drawn.stackup), drawn.spread(tolerance) succeeds
  require -tolerance <= growth <= tolerance
  require is_pair_of(etched, drawn.stackup, drawn.width + growth, drawn.gap - growth)

  claim holds(drawn.spread(tolerance), etched.ohms) and holds(drawn.spread(tolerance), drawn.ohms)

  etching_keeps_order(drawn.width, tolerance, growth)
  etching_keeps_order(drawn.gap, tolerance, growth)
  a_pair_between_the_ends_is_held(drawn, tolerance, etched.width, etched.gap)

  // It may be etched exactly as drawn.
  a_pair_between_the_ends_is_held(drawn, tolerance, drawn.width, drawn.gap)
}

pub proof fn more_tolerance_never_shrinks_a_pairs_spread(drawn: Pair, less: F64, more: F64) {
  require falls_with_width(drawn.stackup), less <= more
  require drawn.spread(less) succeeds, drawn.spread(more) succeeds

  claim drawn.spread(more).low_ohms <= drawn.spread(less).low_ohms
  claim drawn.spread(less).high_ohms <= drawn.spread(more).high_ohms

  etching_keeps_order(drawn.width, more, less)
  etching_keeps_order(drawn.gap, more, less)
  a_pair_between_the_ends_is_held(drawn, more, drawn.width + less, drawn.gap - less)
  a_pair_between_the_ends_is_held(drawn, more, drawn.width - less, drawn.gap + less)
}

proof fn a_pair_between_the_ends_is_held(drawn: Pair, tolerance: F64, width: F64, gap: F64) {
  spec stackup = drawn.stackup

  require falls_with_width(stackup), drawn.spread(tolerance) succeeds
  require is_computable(stackup, width, 1e-10), is_computable(stackup, gap, 1e-10)
  require drawn.width - tolerance <= width <= drawn.width + tolerance
  require drawn.gap - tolerance <= gap <= drawn.gap + tolerance

  claim holds(
    drawn.spread(tolerance),
    pair_formula_ohms(stackup, width / stackup.height, gap / stackup.height),
  )

  pairs_keep_order(stackup, width, drawn.width + tolerance, drawn.gap - tolerance, gap)
  pairs_keep_order(stackup, drawn.width - tolerance, width, gap, drawn.gap + tolerance)
}

// Rounding never takes a length past either end of its tolerance.
proof fn etching_keeps_order(length: F64, tolerance: F64, growth: F64) {
  require is_positive(length), is_positive(tolerance), -tolerance <= growth <= tolerance

  claim length - tolerance <= length + growth <= length + tolerance
  claim length - tolerance <= length - growth <= length + tolerance
  claim length - tolerance <= length <= length + tolerance

  prove length - tolerance == length + -tolerance and length - growth == length + -growth
  prove length + -tolerance <= length + growth <= length + tolerance
  prove -tolerance <= -growth <= tolerance
  prove length + -tolerance <= length + -growth <= length + tolerance
}

// The claims' terms.

spec fn holds(spread: Spread, ohms: F64) -> Bool { spread.low_ohms <= ohms <= spread.high_ohms }

// True if a single trace's impedance is finite and above zero, and never rises with its width.
spec fn falls_with_width(stackup: Stackup) -> Bool {
  every narrow: F64, wide: F64 {
    if 0.0 < narrow <= wide
        and is_computable(stackup, narrow, 1e-10)
        and is_computable(stackup, wide, 1e-10) {
      0.0
        < formula_ohms(stackup, wide / stackup.height)
        <= formula_ohms(stackup, narrow / stackup.height)
        < F64.infinity()
    }
  }
}

// True if the trace could have this width instead: one in range, or if it's marked, any that floats
// can compute with.
spec fn allows_width(trace: Trace, width: F64, slack: F64) -> Bool {
  is_positive(width)
    and is_computable_beside(trace.stackup, width, slack)
    and (trace.is_extrapolated or is_in_range(trace.stackup, width, slack))
}

spec fn allows_lengths(pair: Pair, width: F64, gap: F64, slack: F64) -> Bool {
  is_positive(width)
    and is_positive(gap)
    and is_computable_beside(pair.stackup, width, slack)
    and is_computable(pair.stackup, gap, slack)
    and (pair.is_extrapolated or is_pair_in_range(pair.stackup, width, gap, slack))
}

// True if the length called `name` really has this fault once it's etched to `length`, and the
// figures are right.
spec fn is_fault_of(
  fault: EtchFault,
  stackup: Stackup,
  name: Input,
  length: F64,
  valid: Bounds,
) -> Bool {
  match fault {
    :nothing_left(input) => input == name and length <= 0.0
    :not_finite(input) => input == name and length == F64.infinity()
    :ratio_out_of_range(input, ratio, bounds) =>
      is_true_of(:ratio_out_of_range(input, ratio, bounds), stackup, name, length, valid)
    :too_thick(input, thickness, allowed) =>
      is_true_of(:too_thick(input, thickness, allowed), stackup, name, length, valid)
    :not_computable => not is_computable_beside(stackup, length, 0.0)
  }
}

// The same for a refusal that isn't yet an etch's.
spec fn is_refusal_of(
  refusal: Refusal,
  stackup: Stackup,
  name: Input,
  length: F64,
  valid: Bounds,
) -> Bool {
  match refusal {
    :not_positive(input) => input == name and not is_positive(length)
    :ratio_out_of_range(_, _, _) | :too_thick(_, _, _) =>
      is_true_of(refusal, stackup, name, length, valid)
    :not_computable => not is_computable(stackup, length, 0.0)
    else => false
  }
}
