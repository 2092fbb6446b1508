// Lemmas about how floats round, for the proofs in the other parts.

part of impedance

// A solved ratio is multiplied by the height and later divided by it, and both of those round.
proof fn a_ratio_in_range_survives_scaling(height: F64, ratio: F64, valid: Bounds) {
  claim if 1e-50 <= height <= 1e50 and is_moderate(valid) and is_within(ratio, valid) {
    F64.smallest_normal() <= height * ratio <= F64.max_value()
      and valid.has_ratio(height * ratio / height, :drawn)
  }

  if 1e-50 <= height <= 1e50 and is_moderate(valid) and is_within(ratio, valid) {
    prove 1e-53 <= height * ratio <= 1e53
  }
}

proof fn a_computable_ratio_survives_scaling(height: F64, ratio: F64) {
  claim if 1e-6 <= height <= 1e9 and 1e-50 <= ratio <= 1e50 {
    F64.smallest_normal() <= height * ratio <= F64.max_value()
      and computable_ratios.has_ratio(height * ratio / height, :drawn)
  }

  if 1e-6 <= height <= 1e9 and 1e-50 <= ratio <= 1e50 {
    prove ratio * 0.9999999999999994 <= height * ratio / height <= ratio * 1.0000000000000007
  }
}

proof fn widening_stays_in_range(stackup: Stackup, valid: Bounds, found: F64, length: F64) {
  spec height = stackup.height
  spec thickness = stackup.thickness

  require is_physical(stackup, found), is_thin_enough(stackup, height, most_slack(:drawn))
  require is_moderate(valid)
  require length == max(found, thickness / 2.0)

  claim is_positive(length)
  claim if 1e-50 <= height <= 1e50 and valid.has_ratio(found / height, :drawn) {
    valid.has_ratio(length / height, :drawn)
      and thickness * (1.0 - Allowance.drawn.share) <= 2.0 * length
  }

  an_allowance_is_between_its_slacks(thickness, :drawn)
  prove 0.0 <= thickness / 2.0 <= F64.max_value() / 2.0
  prove 0.0 < found <= length < F64.infinity()
  if 1e-50 <= height <= 1e50 and valid.has_ratio(found / height, :drawn) {
    prove thickness <= 1e51
    prove found / height <= length / height
    prove thickness / 2.0 / height <= 2.0
    if found < 1e-53 { prove found / height <= 1e-53 / height <= 0.002 }
    if found > 1e53 { prove found / height >= 1e53 / height >= 999.0 }
    prove 1e-53 <= found <= 1e53
    prove thickness * (1.0 - Allowance.drawn.share) <= 2.0 * length
  }
}

proof fn an_allowance_is_between_its_slacks(thickness: F64, allowance: Allowance) {
  claim if is_positive(thickness) {
    thickness * (1.0 - most_slack(allowance))
      <= thickness * (1.0 - allowance.share)
      <= thickness * (1.0 - least_slack(allowance))
      <= thickness
  }

  claim if is_positive(thickness) { thickness * (1.0 - 0.0) == thickness }
}

// This is the package's share of "a wider trace never has a higher impedance". The rest is that the
// formulas fall from each rounded ratio to the next, which is only tested.
pub proof fn rounding_keeps_widths_in_order(narrow: F64, wide: F64, height: F64) {
  require 0.0 < narrow <= wide < F64.infinity(), 0.0 < height < F64.infinity()

  claim coarsened(narrow / height) <= coarsened(wide / height)

  prove 0.0 <= narrow / height <= wide / height

  coarsening_keeps_order(narrow / height, wide / height)
}

proof fn coarsening_keeps_order(low: F64, high: F64) {
  require 0.0 <= low <= high

  claim coarsened(low) <= coarsened(high)
}
