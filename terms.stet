// The terms that the claims about traces, pairs and spreads share. They repeat the code's limits
// and formulas on purpose, so that a slip in the code can't move them. allowances.stet explains
// `slack`.

part of impedance

spec fn is_positive(value: F64) -> Bool { 0.0 < value < F64.infinity() }

// True if a board could have this stackup. `given` is a width, a gap or a target.
spec fn is_physical(stackup: Stackup, given: F64) -> Bool {
  is_positive(given)
    and is_positive(stackup.height)
    and is_positive(stackup.thickness)
    and 1.0 <= stackup.permittivity < F64.infinity()
}

// Where a formula is valid, as far as one length goes. The ratios are that length's to the height.
spec data Limits { ratios: Bounds, max_permittivity: F64 }

// True of the ratios in each range that the package has.
spec fn is_moderate(ratios: Bounds) -> Bool {
  0.01 <= ratios.low <= 1.0 and 10.0 <= ratios.high <= 100.0
}

// The ratios of the least and the greatest length that's `valid`, and that the copper allows. The
// reach is claimed exactly, so this repeats a drawn length's allowance, and doesn't take a slack.
spec fn ratios_in_range(stackup: Stackup, valid: Bounds) -> Bounds {
  Bounds { ..valid, low: max(valid.low, stackup.thickness * (1.0 - 1e-15) / 2.0 / stackup.height) }
}

// True if the stackup and this one length are in range.
spec fn is_in_range(stackup: Stackup, length: F64, limits: Limits, slack: F64) -> Bool {
  valid = limits.ratios
  valid.low * (1.0 - slack) <= length / stackup.height <= valid.high * (1.0 + slack)
    and 1.0 <= stackup.permittivity <= limits.max_permittivity
    and is_thin_enough(stackup, stackup.height, slack)
    and is_thin_enough(stackup, length, slack)
}

spec fn is_thin_enough(stackup: Stackup, length: F64, slack: F64) -> Bool {
  stackup.thickness * (1.0 - slack) <= 2.0 * length
}

spec fn is_computable(stackup: Stackup, length: F64, slack: F64) -> Bool {
  1e-50 * (1.0 - slack) <= length / stackup.height <= 1e50 * (1.0 + slack)
}

// True if both the length and the stackup's copper are computable.
spec fn is_computable_beside(stackup: Stackup, length: F64, slack: F64) -> Bool {
  is_computable(stackup, length, slack) and is_computable(stackup, stackup.thickness, slack)
}

// The impedance that the line's own formula gives at this ratio of width to height.
spec fn formula_ohms(stackup: Stackup, ratio: F64) -> F64 {
  thickness = stackup.thickness / stackup.height
  match stackup.line {
    :microstrip => formulas.microstrip(coarsened(ratio), thickness, stackup.permittivity)
    :stripline => formulas.stripline(coarsened(ratio), thickness, stackup.permittivity)
  }
}

spec fn is_within(value: F64, bounds: Bounds) -> Bool { bounds.low <= value <= bounds.high }

// True if the refusal is about a real fault in the stackup or in the length called `name`, and
// gives the right figures.
spec fn Refusal.is_true_of(
  self,
  stackup: Stackup,
  name: Input,
  length: F64,
  limits: Limits,
) -> Bool {
  match self {
    :permittivity_out_of_range(value, valid) => value == stackup.permittivity
      and value > limits.max_permittivity
      and valid == Bounds { low: 1.0, high: limits.max_permittivity }
    :ratio_out_of_range(input, ratio, valid) => input == name
      and ratio == length / stackup.height
      and valid == limits.ratios
      and not is_within(ratio, limits.ratios)
    :too_thick(:height, thickness, allowed) =>
      is_too_thick(stackup, stackup.height, thickness, allowed)
    :too_thick(input, thickness, allowed) =>
      input == name and is_too_thick(stackup, length, thickness, allowed)
    :not_computable => not is_computable(stackup, stackup.thickness, 0.0)
    else => @names_a_bad_input(stackup, name, length)
  }
}

// The part of `is_true_of` that needs no limits, and so suits an opt-out or a target too. It's true
// if the refusal is about an input that no board could have, and names the right one.
spec fn Refusal.names_a_bad_input(self, stackup: Stackup, name: Input, given: F64) -> Bool {
  match self {
    :not_positive(:height) => not is_positive(stackup.height)
    :not_positive(:thickness) => not is_positive(stackup.thickness)
    :not_positive(input) => input == name and not is_positive(given)
    :impossible_permittivity => not (1.0 <= stackup.permittivity < F64.infinity())
    else => false
  }
}

spec fn is_too_thick(stackup: Stackup, length: F64, reported: F64, allowed: F64) -> Bool {
  reported == stackup.thickness and allowed == 2.0 * length and reported > allowed
}
