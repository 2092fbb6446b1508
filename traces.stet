// Single traces: the impedance of a width, and the width for an impedance.
//
//     ohms = board.impedance(0.35).ohms
//     width = board.width_for(50.0).width

part of impedance

// A width with its impedance. Only this module can make or change one.
pub type Trace {
  pub readonly stackup: Stackup,
  pub readonly width: F64,
  pub readonly ohms: F64,
  // True if it came from an opt-out, so that nothing checked the formula's range.
  pub readonly is_extrapolated: Bool,
}
  claim is_physical(@stackup, @width)
  claim @is_extrapolated or is_trace_in_range(@stackup, @width, most_slack(:drawn))
  claim is_computable(@stackup, @width, most_slack(:drawn))
    and is_computable(@stackup, @stackup.thickness, most_slack(:drawn))
  claim identical(@ohms, formula_ohms(@stackup, @width / @stackup.height))

Trace is Shown {
  fn text(self) -> Text { "{@ohms.to_fixed(2)} ohms{mark(@is_extrapolated)}" }
}

// Returns the trace of this width, with its characteristic impedance.
pub fn Stackup.impedance(self, width: F64) -> Trace fails Refusal uses nothing {
  claim never panics
  claim if succeeds { identical(result.stackup, self) and result.width == width }
  claim if succeeds { not result.is_extrapolated }
  claim if is_physical(self, width)
      and is_trace_in_range(self, width, 0.0)
      and is_computable(self, @thickness, 0.0) {
    succeeds
  }

  claim if fails refusal { refusal.is_true_of(self, :width, width, trace_widths(@line)) }
  claim if fails :too_thick(:width, _, _) { is_thin_enough(self, @height, most_slack(:drawn)) }

  check_positive(width, :width)
  @check_physical()
  @check_permittivity_range(@line.permittivities)
  @check_ratio(width, :width, @line.ratios)
  @check_thickness(@height, :height, @line.max_thickness_ratio)
  @check_thickness(width, :width, @line.max_thickness_ratio)
  @check_computable(@thickness)
  Trace { stackup: self, width, ohms: @ohms_at(width / @height), is_extrapolated: false }
}

// Returns a trace whose width is in range, and whose impedance is within `tolerance_ohms` of the
// target.
pub fn Stackup.width_for(self, target_ohms: F64) -> Trace fails Refusal uses nothing {
  claim terminates
  claim never panics except [search_missed]
  claim if succeeds { @impedance(result.width) succeeds }
  claim if succeeds { identical(result, @impedance(result.width)) }
  claim if succeeds { not result.is_extrapolated }
  claim if fails :out_of_reach(_, _, _, is_extrapolated) { not is_extrapolated }
  claim if succeeds { (result.ohms - target_ohms).abs() <= 0.1 }

  spec reach = reach_of(self, ratios_in_range(self, trace_widths(@line).ratios))
  spec is_searchable = is_physical(self, target_ohms)
    and @permittivity <= 128.0
    and is_thin_enough(self, @height, 0.0)
    and is_computable(self, @thickness, 0.0)

  // The prover only follows rounding in floats of moderate size, so other heights are tested.
  spec is_height_moderate = 1e-50 <= @height <= 1e50

  claim if is_searchable and is_within(target_ohms, reach) and is_height_moderate { succeeds }
  claim if is_searchable and not is_within(target_ohms, reach) {
    fails :out_of_reach(:width, _, _, _)
  }

  claim if is_physical(self, target_ohms)
      and @permittivity <= 128.0
      and not is_thin_enough(self, @height, most_slack(:drawn)) {
    fails :too_thick(:height, _, _)
  }

  claim if fails refusal {
    match refusal {
      :out_of_reach(:width, target, reachable, _) =>
        target == target_ohms and identical(reachable, reach) and not is_within(target, reach)
      :permittivity_out_of_range(_, _) | :too_thick(:height, _, _) =>
        refusal.is_true_of(self, :height, @height, trace_widths(@line))
      :not_computable => not (is_computable(self, @thickness, 0.0) and is_height_moderate)
      :ratio_out_of_range(:width, _, _) | :too_thick(:width, _, _) => not is_height_moderate
      else => refusal.names_a_bad_input(self, :target, target_ohms)
    }
  }

  check_positive(target_ohms, :target)
  @check_physical()
  @check_permittivity_range(@line.permittivities)
  @check_thickness(@height, :height, @line.max_thickness_ratio)
  @check_computable(@thickness)

  width = @solve_in_range(
    :width,
    target_ohms,
    @line.ratios,
    @line.max_thickness_ratio,
    ratios => @reach(ratios),
    ratios => @solve_width(target_ohms, ratios),
  )
  trace = @impedance(width)
  check_on_target(trace.ohms, target_ohms)
  trace
}

// Like `impedance`, but evaluates the formula outside its range too, and marks the result.
pub restricted fn Stackup.extrapolate_impedance(self, width: F64) -> Trace fails Refusal
    uses nothing {
  weakens "The impedance may come from outside the formula's range, and be far from the truth."

  claim never panics
  claim if succeeds { identical(result.stackup, self) and result.width == width }
  claim if succeeds { result.is_extrapolated }
  claim if is_physical(self, width)
      and is_computable(self, width, 0.0)
      and is_computable(self, @thickness, 0.0) {
    succeeds
  }

  claim if fails refusal {
    match refusal {
      :not_computable =>
        not (is_computable(self, width, 0.0) and is_computable(self, @thickness, 0.0))
      else => refusal.names_a_bad_input(self, :width, width)
    }
  }

  @extrapolated(width)
}

// Like `width_for`, but searches outside the formula's range too, and marks the result.
pub restricted fn Stackup.extrapolate_width_for(self, target_ohms: F64) -> Trace fails Refusal
    uses nothing {
  weakens "The width may come from outside the formula's range, and miss the target on a real board."

  claim terminates
  claim never panics except [search_missed]
  claim if succeeds { identical(result, @extrapolate_impedance(result.width)) }
  claim if succeeds { result.is_extrapolated }
  claim if fails :out_of_reach(_, _, _, is_extrapolated) { is_extrapolated }
  claim if succeeds { (result.ohms - target_ohms).abs() <= 0.1 }

  spec reach = reach_of(self, Bounds { low: 1e-50, high: 1e50 })
  spec is_searchable = is_physical(self, target_ohms) and is_computable(self, @thickness, 0.0)

  // The widths span far more than in `width_for`, which leaves the prover less room for the height.
  spec is_height_moderate = 1e-6 <= @height <= 1e9

  claim if is_searchable and is_within(target_ohms, reach) and is_height_moderate { succeeds }
  claim if is_searchable and not is_within(target_ohms, reach) {
    fails :out_of_reach(:width, _, _, _)
  }

  claim if fails refusal {
    match refusal {
      :out_of_reach(:width, target, reachable, _) =>
        target == target_ohms and identical(reachable, reach) and not is_within(target, reach)
      :not_computable => not (is_computable(self, @thickness, 0.0) and is_height_moderate)
      else => refusal.names_a_bad_input(self, :target, target_ohms)
    }
  }

  check_positive(target_ohms, :target)
  @check_physical()
  @check_computable(@thickness)
  check_reach(:width, target_ohms, @reach(computable_ratios), is_extrapolated: true)

  width = @solve_width(target_ohms, computable_ratios)
  trace = @extrapolated(width)
  check_on_target(trace.ohms, target_ohms)
  trace
}

// A single trace's two opt-outs share this. If one opt-out called another, users would have to
// grant the package that call.
fn Stackup.extrapolated(self, width: F64) -> Trace {
  check_positive(width, :width)
  @check_physical()
  @check_computable(width)
  @check_computable(@thickness)
  Trace { stackup: self, width, ohms: @ohms_at(width / @height), is_extrapolated: true }
}

// The impedances of the traces whose widths have these ratios to the height.
fn Stackup.reach(self, ratios: Bounds) -> Bounds {
  Bounds { low: @ohms_at(ratios.high), high: @ohms_at(ratios.low) }
}

fn Stackup.solve_width(self, target_ohms: F64, ratios: Bounds) -> F64 {
  @solve(ratio => @formula(ratio), target_ohms, ratios)
}

// The claims' terms for single traces. Like those in terms.stet, they repeat the limits on purpose.

spec fn trace_widths(line: Line) -> Limits {
  ratios = match line {
    :microstrip => Bounds { low: 0.01, high: 100.0 }
    :stripline => Bounds { low: 0.01, high: 20.0 }
  }

  Limits { ratios, max_permittivity: 128.0 }
}

spec fn is_trace_in_range(stackup: Stackup, width: F64, slack: F64) -> Bool {
  is_in_range(stackup, width, trace_widths(stackup.line), slack)
}

// The impedances from that of the widest of these ratios to that of the narrowest.
spec fn reach_of(stackup: Stackup, ratios: Bounds) -> Bounds {
  Bounds { low: formula_ohms(stackup, ratios.high), high: formula_ohms(stackup, ratios.low) }
}
