// Solving for the width or the gap that has a target impedance, which traces and pairs share.

part of impedance

// How far the impedance of a solved width or gap may be from the target.
pub const tolerance_ohms = 0.1

// Returns the `sought` length that has the target impedance, among those that have `valid` ratios
// to the height and that the copper allows. For any ratios, `reach` gives their impedances, and
// `solve` searches them.
//
// The reach is that of the usable ratios, but the search covers all of the valid ones. It stops
// once it's near enough, so the last digits of its answer depend on where it starts. Those digits
// have to stay as they are, since callers already have solved lengths in their designs, and the
// same inputs must go on giving the same length. Starting from the usable ratios would move them.
// The price is that the search may stop just short of the length that the copper needs, so its
// answer is raised to that.
fn Stackup.solve_in_range(
  self,
  sought: Input,
  target_ohms: F64,
  valid: Bounds,
  max_thickness_ratio: F64,
  reach: fn(Bounds) -> Bounds,
  solve: fn(Bounds) -> F64 fails Refusal,
) -> F64 {
  proved require is_physical(self, target_ohms), is_thin_enough(self, @height, most_slack(:drawn))
  proved require is_moderate(valid), max_thickness_ratio == 2.0

  usable = @usable_ratios(valid, max_thickness_ratio)
  check_reach(sought, target_ohms, reach(usable), is_extrapolated: false)

  found = solve(valid)
  length = max(found, @thickness / max_thickness_ratio)
  proof widening_stays_in_range(self, valid, found, length)
  length
}

// The `valid` ratios, without those that are too narrow for the copper. A length that only the
// allowance lets in can have another impedance than half the thickness has, so it counts too.
fn Stackup.usable_ratios(self, valid: Bounds, max_thickness_ratio: F64) -> Bounds {
  claim if max_thickness_ratio == 2.0 { identical(result, ratios_in_range(self, valid)) }

  narrowest = @thickness * (1.0 - Allowance.drawn.share) / max_thickness_ratio
  Bounds { ..valid, low: max(valid.low, narrowest / @height) }
}

fn check_reach(sought: Input, target_ohms: F64, reachable: Bounds, is_extrapolated: Bool) {
  if not reachable.has(target_ohms) {
    fail Refusal.out_of_reach(sought, target_ohms, reachable, is_extrapolated)
  }
}

// Returns the length at which a falling curve meets its target, among those that have these ratios
// to the height. The curve takes the ratio.
fn Stackup.solve(
  self,
  curve: fn(Dual<F64, 1>) -> Dual<F64, 1>,
  target: F64,
  ratios: Bounds,
) -> F64 {
  claim if succeeds { is_positive(result) }
  claim if fails refusal { refusal == :not_computable }
  claim if is_moderate(ratios) and 1e-50 <= @height <= 1e50 {
    succeeds and ratios.has_ratio(result / @height, :drawn)
  }

  claim if ratios == computable_ratios and 1e-6 <= @height <= 1e9 {
    succeeds and computable_ratios.has_ratio(result / @height, :drawn)
  }

  found = search.crossing(curve, target, ratios.low, ratios.high)
  length = @height * found
  proof a_ratio_in_range_survives_scaling(@height, found, ratios)
  proof a_computable_ratio_survives_scaling(@height, found)

  // Below the smallest normal float, a length has too few digits to stand for the ratio.
  if not (F64.smallest_normal() <= length <= F64.max_value()) { fail Refusal.not_computable }
  length
}

// The search isn't proved to converge, so each answer is put back through the formula and checked.
fn check_on_target(ohms: F64, target_ohms: F64) {
  if not ohms.is_near(target_ohms, tolerance_ohms) { search_missed() }
}

fn search_missed() -> never { panic("the search missed an impedance that's within reach") }
