// How far a fabricator's etching can move an impedance.
//
//     spread = board.width_for(50.0).spread(tolerance: 0.02)
//     is_good = 45.0 <= spread.low_ohms and spread.high_ohms <= 55.0

part of impedance

// The lowest and the highest impedance that etching may give. Only this module can make or change
// one.
pub type Spread {
  pub readonly low_ohms: F64,
  pub readonly high_ohms: F64,
  // True if it's a pair's, so that both impedances are differential.
  pub readonly is_differential: Bool,
  // True if its trace or pair came from an opt-out, so that nothing checked the formula's range.
  pub readonly is_extrapolated: Bool,
}

Spread is Shown {
  fn text(self) -> Text {
    unit = if @is_differential { "ohms differential" } else { "ohms" }
    "{@low_ohms.to_fixed(2)} to {@high_ohms.to_fixed(2)} {unit}{mark(@is_extrapolated)}"
  }
}

// Returns the impedances that this trace may have, if its finished width is within `tolerance` of
// the drawn one. Unless the trace is extrapolated, all of those widths have to be in range.
pub fn Trace.spread(self, tolerance: F64) -> Spread fails Refusal uses nothing {
  spec narrow = @width - tolerance
  spec wide = @width + tolerance

  claim never panics
  claim if succeeds {
    result.is_extrapolated == @is_extrapolated and not result.is_differential
  }

  claim if succeeds {
    identical(result.low_ohms, formula_ohms(@stackup, wide / @stackup.height))
      and identical(result.high_ohms, formula_ohms(@stackup, narrow / @stackup.height))
  }

  claim if succeeds {
    allows_width(self, narrow, most_slack(:etched))
      and allows_width(self, wide, most_slack(:etched))
  }

  claim (fails :not_positive(:tolerance)) == not is_positive(tolerance)

  claim if is_positive(tolerance)
      and allows_width(self, narrow, least_slack(:etched))
      and allows_width(self, wide, least_slack(:etched)) {
    succeeds
  }

  // Nothing is wrong as drawn, so any other refusal is of the etch, and is true of it.
  claim if is_positive(tolerance) and fails refusal {
    refusal is :bad_etch(given, fault)
      and given == tolerance
      and (fault == :nothing_left(:width)) == (narrow <= 0.0)
      and (fault.is_true_of(@stackup, :width, narrow, trace_widths(@stackup.line))
        or fault.is_true_of(@stackup, :width, wide, trace_widths(@stackup.line)))
  }

  check_positive(tolerance, :tolerance)
  check_some_is_left(@width, :width, tolerance)

  high_ohms = @etched_ohms(@width - tolerance) catch fault {
    fail Refusal.bad_etch(tolerance, fault)
  }

  low_ohms = @etched_ohms(@width + tolerance) catch fault {
    fail Refusal.bad_etch(tolerance, fault)
  }

  Spread { low_ohms, high_ohms, is_differential: false, is_extrapolated: @is_extrapolated }
}

// The same for a pair. Its traces keep their centers, so the gap shrinks by as much as they widen.
pub fn Pair.spread(self, tolerance: F64) -> Spread fails Refusal uses nothing {
  spec narrow = @width - tolerance
  spec wide = @width + tolerance
  spec near = @gap - tolerance
  spec far = @gap + tolerance
  spec height = @stackup.height

  claim never panics
  claim if succeeds {
    result.is_extrapolated == @is_extrapolated and result.is_differential
  }

  claim if succeeds {
    identical(result.low_ohms, pair_formula_ohms(@stackup, wide / height, near / height))
      and identical(result.high_ohms, pair_formula_ohms(@stackup, narrow / height, far / height))
  }

  claim if succeeds {
    allows_lengths(self, narrow, far, most_slack(:etched))
      and allows_lengths(self, wide, near, most_slack(:etched))
  }

  claim (fails :not_positive(:tolerance)) == not is_positive(tolerance)
  claim if is_positive(tolerance)
      and allows_lengths(self, narrow, far, least_slack(:etched))
      and allows_lengths(self, wide, near, least_slack(:etched)) {
    succeeds
  }

  claim if is_positive(tolerance) and fails refusal {
    refusal is :bad_etch(given, fault)
      and given == tolerance
      and (fault == :nothing_left(:width)) == (narrow <= 0.0)
      and (fault == :nothing_left(:gap)) == (narrow > 0.0 and near <= 0.0)
      and (fault.is_true_of(@stackup, :width, narrow, pair_widths())
        or fault.is_true_of(@stackup, :width, wide, pair_widths())
        or fault.is_true_of(@stackup, :gap, near, pair_gaps())
        or fault.is_true_of(@stackup, :gap, far, pair_gaps()))
  }

  check_positive(tolerance, :tolerance)

  // As in every call, a length that can't exist is refused ahead of one that's out of range.
  check_some_is_left(@width, :width, tolerance)
  check_some_is_left(@gap, :gap, tolerance)

  high_ohms = @etched_ohms(@width - tolerance, @gap + tolerance) catch fault {
    fail Refusal.bad_etch(tolerance, fault)
  }

  low_ohms = @etched_ohms(@width + tolerance, @gap - tolerance) catch fault {
    fail Refusal.bad_etch(tolerance, fault)
  }

  Spread { low_ohms, high_ohms, is_differential: true, is_extrapolated: @is_extrapolated }
}

fn check_some_is_left(length: F64, input: Input, tolerance: F64) {
  if length - tolerance <= 0.0 { fail Refusal.bad_etch(tolerance, :nothing_left(input)) }
}

// Returns the impedance at this finished width, which has the drawn one's bounds. So only a caller
// who has used an opt-out gets past the range. A width that the allowance lets in isn't moved onto
// its bound, or the spread could leave out an etch between the two.
fn Trace.etched_ohms(self, width: F64) -> F64 fails EtchFault {
  proved require width > 0.0

  claim if succeeds { allows_width(self, width, most_slack(:etched)) }
  claim if allows_width(self, width, least_slack(:etched)) { succeeds }
  claim if fails fault {
    fault.is_true_of(@stackup, :width, width, trace_widths(@stackup.line))
  }

  check_etched_finite(width, :width)
  if not @is_extrapolated {
    @stackup.check_etched_ratio(width, :width, @stackup.line.ratios)
    @stackup.check_etched_thickness(width, :width, @stackup.line.max_thickness_ratio)
  }

  @stackup.check_etched_computable(width)
  @stackup.ohms_at(width / @stackup.height)
}

fn Pair.etched_ohms(self, width: F64, gap: F64) -> F64 fails EtchFault {
  proved require width > 0.0, gap > 0.0

  claim if succeeds { allows_lengths(self, width, gap, most_slack(:etched)) }
  claim if allows_lengths(self, width, gap, least_slack(:etched)) { succeeds }
  claim if fails fault {
    fault.is_true_of(@stackup, :width, width, pair_widths())
      or fault.is_true_of(@stackup, :gap, gap, pair_gaps())
  }

  check_etched_finite(width, :width)
  check_etched_finite(gap, :gap)
  if not @is_extrapolated {
    @stackup.check_etched_ratio(width, :width, pair_range.width_ratios)
    @stackup.check_etched_ratio(gap, :gap, pair_range.gap_ratios)
    @stackup.check_etched_thickness(width, :width, pair_range.max_thickness_ratio)
    @stackup.check_etched_thickness(gap, :gap, pair_range.max_thickness_ratio)
  }

  @stackup.check_etched_computable(width)
  @stackup.check_etched_computable(gap)
  @stackup.pair_ohms_at(width / @stackup.height, gap / @stackup.height)
}

// An etched length has a drawn one's bounds, but its own allowance and its own faults.

fn check_etched_finite(length: F64, input: Input) {
  if not length.is_finite() { fail EtchFault.not_finite(input) }
}

fn Stackup.check_etched_ratio(self, length: F64, input: Input, valid: Bounds) {
  ratio = length / @height
  if not valid.has_ratio(ratio, :etched) { fail EtchFault.ratio_out_of_range(input, ratio, valid) }
}

fn Stackup.check_etched_thickness(self, length: F64, input: Input, max_ratio: F64) {
  if not @allows_copper(length, max_ratio, :etched) {
    fail EtchFault.too_thick(input, @thickness, max_ratio * length)
  }
}

fn Stackup.check_etched_computable(self, length: F64) {
  if not computable_ratios.has_ratio(length / @height, :etched) { fail EtchFault.not_computable }
}

// The two rules of a spread, for any trace or pair, marked or not. Like the pair's rules of order,
// they rest on what's only tested of the single trace's formula.

// `growth` is how much wider than drawn it was etched, and may be negative or zero.
pub proof fn a_spread_holds_every_etch(drawn: Trace, tolerance: F64, etched: Trace, growth: F64) {
  require falls_with_width(drawn.stackup), drawn.spread(tolerance) succeeds
  require -tolerance <= growth <= tolerance
  require identical(etched.stackup, drawn.stackup), etched.width == drawn.width + growth

  claim holds(drawn.spread(tolerance), etched.ohms) and holds(drawn.spread(tolerance), drawn.ohms)

  etching_keeps_order(drawn.width, tolerance, growth)
}

pub proof fn more_tolerance_never_shrinks_a_spread(drawn: Trace, less: F64, more: F64) {
  require falls_with_width(drawn.stackup), less <= more
  require drawn.spread(less) succeeds, drawn.spread(more) succeeds

  claim drawn.spread(more).low_ohms <= drawn.spread(less).low_ohms
  claim drawn.spread(less).high_ohms <= drawn.spread(more).high_ohms

  etching_keeps_order(drawn.width, more, less)
}

pub proof fn a_pairs_spread_holds_every_etch(
  drawn: Pair,
  tolerance: F64,
  etched: Pair,
  growth: F64,
) {
  require falls_with_width(drawn.stackup), drawn.spread(tolerance) succeeds
  require -tolerance <= growth <= tolerance
  require is_pair_of(etched, drawn.stackup, drawn.width + growth, drawn.gap - growth)

  claim holds(drawn.spread(tolerance), etched.ohms) and holds(drawn.spread(tolerance), drawn.ohms)

  etching_keeps_order(drawn.width, tolerance, growth)
  etching_keeps_order(drawn.gap, tolerance, growth)
  a_pair_between_the_ends_is_held(drawn, tolerance, etched.width, etched.gap)

  // It may be etched exactly as drawn.
  a_pair_between_the_ends_is_held(drawn, tolerance, drawn.width, drawn.gap)
}

pub proof fn more_tolerance_never_shrinks_a_pairs_spread(drawn: Pair, less: F64, more: F64) {
  require falls_with_width(drawn.stackup), less <= more
  require drawn.spread(less) succeeds, drawn.spread(more) succeeds

  claim drawn.spread(more).low_ohms <= drawn.spread(less).low_ohms
  claim drawn.spread(less).high_ohms <= drawn.spread(more).high_ohms

  etching_keeps_order(drawn.width, more, less)
  etching_keeps_order(drawn.gap, more, less)
  a_pair_between_the_ends_is_held(drawn, more, drawn.width + less, drawn.gap - less)
  a_pair_between_the_ends_is_held(drawn, more, drawn.width - less, drawn.gap + less)
}

proof fn a_pair_between_the_ends_is_held(drawn: Pair, tolerance: F64, width: F64, gap: F64) {
  spec stackup = drawn.stackup

  require falls_with_width(stackup), drawn.spread(tolerance) succeeds
  require is_computable(stackup, width, most_slack(:etched)),
    is_computable(stackup, gap, most_slack(:etched))
  require drawn.width - tolerance <= width <= drawn.width + tolerance
  require drawn.gap - tolerance <= gap <= drawn.gap + tolerance

  claim holds(
    drawn.spread(tolerance),
    pair_formula_ohms(stackup, width / stackup.height, gap / stackup.height),
  )

  pairs_keep_order(stackup, width, drawn.width + tolerance, drawn.gap - tolerance, gap)
  pairs_keep_order(stackup, drawn.width - tolerance, width, gap, drawn.gap + tolerance)
}

// Rounding never takes a length past either end of its tolerance.
proof fn etching_keeps_order(length: F64, tolerance: F64, growth: F64) {
  require is_positive(length), is_positive(tolerance), -tolerance <= growth <= tolerance

  claim length - tolerance <= length + growth <= length + tolerance
  claim length - tolerance <= length - growth <= length + tolerance
  claim length - tolerance <= length <= length + tolerance

  prove length - tolerance == length + -tolerance and length - growth == length + -growth
  prove length + -tolerance <= length + growth <= length + tolerance
  prove -tolerance <= -growth <= tolerance
  prove length + -tolerance <= length + -growth <= length + tolerance
}

// The claims' terms for spreads.

spec fn holds(spread: Spread, ohms: F64) -> Bool { spread.low_ohms <= ohms <= spread.high_ohms }

// True if a single trace's impedance is finite and above zero, and never rises with its width.
spec fn falls_with_width(stackup: Stackup) -> Bool {
  every narrow: F64, wide: F64 {
    if 0.0 < narrow <= wide
        and is_computable(stackup, narrow, most_slack(:etched))
        and is_computable(stackup, wide, most_slack(:etched)) {
      0.0
        < formula_ohms(stackup, wide / stackup.height)
        <= formula_ohms(stackup, narrow / stackup.height)
        < F64.infinity()
    }
  }
}

// True if the trace could have this width instead: one in range, or if it's marked, any that floats
// can compute with.
spec fn allows_width(trace: Trace, width: F64, slack: F64) -> Bool {
  is_positive(width)
    and is_computable_beside(trace.stackup, width, slack)
    and (trace.is_extrapolated or is_trace_in_range(trace.stackup, width, slack))
}

spec fn allows_lengths(pair: Pair, width: F64, gap: F64, slack: F64) -> Bool {
  is_positive(width)
    and is_positive(gap)
    and is_computable_beside(pair.stackup, width, slack)
    and is_computable(pair.stackup, gap, slack)
    and (pair.is_extrapolated or is_pair_in_range(pair.stackup, width, gap, slack))
}

// True if the length called `name` really has this fault once it's etched to `length`, and the
// figures are right.
spec fn EtchFault.is_true_of(
  self,
  stackup: Stackup,
  name: Input,
  length: F64,
  limits: Limits,
) -> Bool {
  match self {
    :nothing_left(input) => input == name and length <= 0.0
    :not_finite(input) => input == name and length == F64.infinity()
    :ratio_out_of_range(input, ratio, valid) =>
      Refusal.ratio_out_of_range(input, ratio, valid).is_true_of(stackup, name, length, limits)
    :too_thick(input, thickness, allowed) =>
      Refusal.too_thick(input, thickness, allowed).is_true_of(stackup, name, length, limits)
    :not_computable => not is_computable(stackup, length, 0.0)
  }
}
