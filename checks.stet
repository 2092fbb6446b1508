// The checks of what a call was given, which traces and pairs share. Each call lists those that it
// needs, in the order that it refuses them.

part of impedance

// A length's ratio to the height. The formulas take fourth powers, which overflow not far beyond.
const computable_ratios = Bounds { low: 1e-50, high: 1e50 }

fn check_positive(value: F64, input: Input) {
  if not (value.is_finite() and value > 0.0) { fail Refusal.not_positive(input) }
}

fn Stackup.check_physical(self) {
  check_positive(@height, :height)
  check_positive(@thickness, :thickness)
  if not (@permittivity.is_finite() and @permittivity >= 1.0) {
    fail Refusal.impossible_permittivity
  }
}

fn Stackup.check_permittivity_range(self, valid: Bounds) {
  if not valid.has(@permittivity) { fail Refusal.permittivity_out_of_range(@permittivity, valid) }
}

fn Stackup.check_ratio(self, length: F64, input: Input, valid: Bounds) {
  ratio = length / @height
  if not valid.has_ratio(ratio, :drawn) { fail Refusal.ratio_out_of_range(input, ratio, valid) }
}

fn Stackup.check_thickness(self, length: F64, input: Input, max_ratio: F64) {
  if not @allows_copper(length, max_ratio, :drawn) {
    fail Refusal.too_thick(input, @thickness, max_ratio * length)
  }
}

fn Stackup.check_computable(self, length: F64) {
  if not computable_ratios.has_ratio(length / @height, :drawn) { fail Refusal.not_computable }
}
