// How far a fabricator's etching can move an impedance.
//
//     spread = board.width_for(50.0).spread(tolerance: 0.02)
//     is_good = 45.0 <= spread.low_ohms and spread.high_ohms <= 55.0

part of impedance

// The lowest and the highest impedance that etching may give. Only this module can make or change
// one.
pub type Spread {
  pub readonly low_ohms: F64,
  pub readonly high_ohms: F64,
  // True if it's a pair's, so that both impedances are differential.
  pub readonly is_differential: Bool,
  // True if its trace or pair came from an opt-out, so that nothing checked the formula's range.
  pub readonly is_extrapolated: Bool,
}

Spread is Shown {
  fn text(self) -> Text {
    unit = if @is_differential { "ohms differential" } else { "ohms" }
    "{@low_ohms.to_fixed(2)} to {@high_ohms.to_fixed(2)} {unit}{mark(@is_extrapolated)}"
  }
}

// Returns the impedances that this trace may have, if its finished width is within `tolerance` of
// the drawn one. Unless the trace is extrapolated, all of those widths have to be in range.
pub fn Trace.spread(self, tolerance: F64) -> Spread fails Refusal uses nothing {
  check_positive(tolerance, :tolerance)

  narrowest = @etched(-tolerance)
  widest = @etched(tolerance)
  Spread {
    low_ohms: widest.ohms,
    high_ohms: narrowest.ohms,
    is_differential: false,
    is_extrapolated: @is_extrapolated,
  }
}

// The same for a pair. Its traces keep their centers, so the gap shrinks by as much as they widen.
pub fn Pair.spread(self, tolerance: F64) -> Spread fails Refusal uses nothing {
  check_positive(tolerance, :tolerance)

  // As in every call, a length that can't exist is refused ahead of one that's out of range.
  check_positive(@width - tolerance, :width)
  check_positive(@gap - tolerance, :gap)

  narrowest = @etched(-tolerance)
  widest = @etched(tolerance)
  Spread {
    low_ohms: widest.ohms,
    high_ohms: narrowest.ohms,
    is_differential: true,
    is_extrapolated: @is_extrapolated,
  }
}

// Returns this trace made wider by `growth`, and checked just as this one was. So only a caller who
// has used an opt-out gets past the range.
fn Trace.etched(self, growth: F64) -> Trace {
  width = @width + growth
  if @is_extrapolated { @stackup.extrapolated(width) } else { @stackup.impedance(width) }
}

fn Pair.etched(self, growth: F64) -> Pair {
  (width, gap) = (@width + growth, @gap - growth)
  if @is_extrapolated {
    @stackup.extrapolated_pair(width, gap)
  } else {
    @stackup.pair_impedance(width, gap)
  }
}
