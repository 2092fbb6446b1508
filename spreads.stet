// How far a fabricator's etching can move an impedance.
//
//     spread = board.width_for(50.0).spread(tolerance: 0.02)
//     is_good = 45.0 <= spread.low_ohms and spread.high_ohms <= 55.0

part of impedance

// The lowest and the highest impedance that etching may give. Only this module can make or change
// one.
pub type Spread {
  pub readonly low_ohms: F64,
  pub readonly high_ohms: F64,
  // True if it's a pair's, so that both impedances are differential.
  pub readonly is_differential: Bool,
  // True if its trace or pair came from an opt-out, so that nothing checked the formula's range.
  pub readonly is_extrapolated: Bool,
}

Spread is Shown {
  fn text(self) -> Text {
    unit = if @is_differential { "ohms differential" } else { "ohms" }
    "{@low_ohms.to_fixed(2)} to {@high_ohms.to_fixed(2)} {unit}{mark(@is_extrapolated)}"
  }
}

// Returns the impedances that this trace may have, if its finished width is within `tolerance` of
// the drawn one. Unless the trace is extrapolated, all of those widths have to be in range.
pub fn Trace.spread(self, tolerance: F64) -> Spread fails Refusal uses nothing {
  spec narrow = @width - tolerance
  spec wide = @width + tolerance

  claim never panics
  claim if succeeds {
    result.is_extrapolated == @is_extrapolated and not result.is_differential
  }

  claim if succeeds {
    identical(result.low_ohms, formula_ohms(@stackup, wide / @stackup.height))
      and identical(result.high_ohms, formula_ohms(@stackup, narrow / @stackup.height))
  }

  claim if succeeds {
    allows_width(self, narrow, 1e-14) and allows_width(self, wide, 1e-14)
  }

  claim (fails :not_positive(:tolerance)) == not is_positive(tolerance)
  claim if is_positive(tolerance)
      and allows_width(self, narrow, 0.0)
      and allows_width(self, wide, 0.0) {
    succeeds
  }

  check_positive(tolerance, :tolerance)

  narrowest = @etched_to(@width - tolerance)
  widest = @etched_to(@width + tolerance)
  Spread {
    low_ohms: widest.ohms,
    high_ohms: narrowest.ohms,
    is_differential: false,
    is_extrapolated: @is_extrapolated,
  }
}

// The same for a pair. Its traces keep their centers, so the gap shrinks by as much as they widen.
pub fn Pair.spread(self, tolerance: F64) -> Spread fails Refusal uses nothing {
  spec narrow = @width - tolerance
  spec wide = @width + tolerance
  spec near = @gap - tolerance
  spec far = @gap + tolerance
  spec height = @stackup.height

  claim never panics
  claim if succeeds {
    result.is_extrapolated == @is_extrapolated and result.is_differential
  }

  claim if succeeds {
    identical(result.low_ohms, pair_formula_ohms(@stackup, wide / height, near / height))
      and identical(result.high_ohms, pair_formula_ohms(@stackup, narrow / height, far / height))
  }

  claim if succeeds {
    allows_lengths(self, narrow, far, 1e-14) and allows_lengths(self, wide, near, 1e-14)
  }

  claim (fails :not_positive(:tolerance)) == not is_positive(tolerance)
  claim if is_positive(tolerance)
      and allows_lengths(self, narrow, far, 0.0)
      and allows_lengths(self, wide, near, 0.0) {
    succeeds
  }

  check_positive(tolerance, :tolerance)

  // As in every call, a length that can't exist is refused ahead of one that's out of range.
  check_positive(@width - tolerance, :width)
  check_positive(@gap - tolerance, :gap)

  narrowest = @etched_to(@width - tolerance, @gap + tolerance)
  widest = @etched_to(@width + tolerance, @gap - tolerance)
  Spread {
    low_ohms: widest.ohms,
    high_ohms: narrowest.ohms,
    is_differential: true,
    is_extrapolated: @is_extrapolated,
  }
}

// Returns the trace of this finished width, checked just as the drawn one was. So only a caller who
// has used an opt-out gets past the range.
fn Trace.etched_to(self, width: F64) -> Trace {
  if @is_extrapolated { @stackup.extrapolated(width) } else { @stackup.impedance(width) }
}

fn Pair.etched_to(self, width: F64, gap: F64) -> Pair {
  if @is_extrapolated {
    @stackup.extrapolated_pair(width, gap)
  } else {
    @stackup.pair_impedance(width, gap)
  }
}

// The claims' terms.

// True if the trace could have this width instead: one in range, or if it's marked, any that floats
// can compute with.
spec fn allows_width(trace: Trace, width: F64, slack: F64) -> Bool {
  is_positive(width)
    and is_computable_beside(trace.stackup, width, slack)
    and (trace.is_extrapolated or is_in_range(trace.stackup, width, slack))
}

spec fn allows_lengths(pair: Pair, width: F64, gap: F64, slack: F64) -> Bool {
  is_positive(width)
    and is_positive(gap)
    and is_computable_beside(pair.stackup, width, slack)
    and is_computable(pair.stackup, gap, slack)
    and (pair.is_extrapolated or is_pair_in_range(pair.stackup, width, gap, slack))
}
