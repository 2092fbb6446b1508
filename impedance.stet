// The characteristic impedance of microstrip and stripline traces, from closed-form formulas that
// refuse inputs outside the range where they can be trusted.
//
//     board = Stackup { line: :microstrip, height: 0.2, thickness: 0.035, permittivity: 4.3 }
//     ohms = board.impedance(0.35).ohms
//     width = board.width_for(50.0).width
//
// Lengths can be in any unit, as long as they're all in the same one. pairs.stet has the calls for
// differential pairs, and spreads.stet has those for an etching tolerance.

pub module

must only panic explicitly

import extra/dual { Dual, Elementary }
import ./coupling
import ./formulas
import ./search

part allowances, pairs, spreads

// The formulas check nothing, so a caller may only reach them by these calls: those that check
// the range, and those that a program can ban. Making a helper `pub` would open a way round both. A
// spread checks the range too, unless it's of what an opt-out returned.
claim never uses formulas.microstrip except [
  Stackup.impedance,
  Stackup.width_for,
  Stackup.extrapolate_impedance,
  Stackup.extrapolate_width_for,
  Stackup.pair_impedance,
  Stackup.pair_width_for,
  Stackup.pair_gap_for,
  Stackup.extrapolate_pair_impedance,
  Stackup.extrapolate_pair_width_for,
  Stackup.extrapolate_pair_gap_for,
  Trace.spread,
  Pair.spread,
]

claim never uses formulas.stripline except [
  Stackup.impedance,
  Stackup.width_for,
  Stackup.extrapolate_impedance,
  Stackup.extrapolate_width_for,
  Stackup.pair_impedance,
  Stackup.pair_width_for,
  Stackup.pair_gap_for,
  Stackup.extrapolate_pair_impedance,
  Stackup.extrapolate_pair_width_for,
  Stackup.extrapolate_pair_gap_for,
  Trace.spread,
  Pair.spread,
]

claim never uses coupling.Fit.admittance except [
  Stackup.pair_impedance,
  Stackup.pair_width_for,
  Stackup.pair_gap_for,
  Stackup.extrapolate_pair_impedance,
  Stackup.extrapolate_pair_width_for,
  Stackup.extrapolate_pair_gap_for,
  Pair.spread,
]

// The numbers from `low` to `high`, including both.
pub data Bounds { low: F64, high: F64 }

// Each kind of line has one formula, which is valid for these ratios of width to height and these
// permittivities, with copper up to `max_thickness_ratio` times the height and the width.
// Wheeler's formula has no upper permittivity of its own, so stripline shares microstrip's.
pub table Line | ratios: Bounds                    | permittivities: Bounds           | max_thickness_ratio: F64 {
  microstrip   | Bounds { low: 0.01, high: 100.0 } | Bounds { low: 1.0, high: 128.0 } | 2.0
  stripline    | Bounds { low: 0.01, high: 20.0 }  | Bounds { low: 1.0, high: 128.0 } | 2.0
}

// Everything about a trace but its width, or about a pair but its width and its gap.
pub data Stackup {
  line: Line,
  // The dielectric between the trace and the plane. A stripline has this much on each side.
  height: F64,
  // The thickness of the trace's copper.
  thickness: F64,
  // The dielectric's relative permittivity, or Dk.
  permittivity: F64,
}

// A width with its impedance. Only this module can make or change one.
pub type Trace {
  pub readonly stackup: Stackup,
  pub readonly width: F64,
  pub readonly ohms: F64,
  // True if it came from an opt-out, so that nothing checked the formula's range.
  pub readonly is_extrapolated: Bool,
}
  claim is_physical(@stackup, @width)
  claim @is_extrapolated or is_trace_in_range(@stackup, @width, most_slack(:drawn))
  claim is_computable(@stackup, @width, most_slack(:drawn))
    and is_computable(@stackup, @stackup.thickness, most_slack(:drawn))
  claim identical(@ohms, formula_ohms(@stackup, @width / @stackup.height))

Trace is Shown {
  fn text(self) -> Text { "{@ohms.to_fixed(2)} ohms{mark(@is_extrapolated)}" }
}

fn mark(is_extrapolated: Bool) -> Str {
  if is_extrapolated { " (extrapolated)" } else { "" }
}

pub type Input = width | height | thickness | target | gap | tolerance

pub type Refusal =
  // The input is zero, negative, infinite or NaN.
  | not_positive(Input)
  // The permittivity is less than a vacuum's, infinite or NaN.
  | impossible_permittivity
  // The `ratio` is that of the `length` to the height.
  | ratio_out_of_range(length: Input, ratio: F64, valid: Bounds)
  | permittivity_out_of_range(permittivity: F64, valid: Bounds)
  // The `length`, which is the height, the width or the gap, is too small for the copper. `allowed`
  // is the greatest thickness that it allows.
  | too_thick(length: Input, thickness: F64, allowed: F64)
  // No `sought` length that the call may use has the target impedance. They have `reachable` ohms.
  // Those are marked as extrapolated if they came from an opt-out, just as a Trace is.
  | out_of_reach(sought: Input, target: F64, reachable: Bounds, is_extrapolated: Bool)
  // The lengths are too extreme for 64-bit floats.
  | not_computable
  // The lengths are fine as drawn, but not at one end of a spread's `tolerance`.
  | bad_etch(tolerance: F64, fault: EtchFault)

// What's wrong with an etched width or gap. A Refusal could say it, but one that held another would
// print by recursion, which a caller that says `must not panic` couldn't release.
pub type EtchFault =
  // The `length` would be zero or less.
  | nothing_left(length: Input)
  // The `length` would be too large for a float.
  | not_finite(length: Input)
  // These are as in a Refusal, with the etched figures.
  | ratio_out_of_range(length: Input, ratio: F64, valid: Bounds)
  | too_thick(length: Input, thickness: F64, allowed: F64)
  | not_computable

Refusal is Shown {
  fn text(self) -> Text {
    match self {
      :not_positive(input) => not_positive_text(input)
      :impossible_permittivity => "the permittivity has to be a finite number, and at least 1"
      :ratio_out_of_range(length, ratio, valid) => ratio_text(length, ratio, valid)
      :permittivity_out_of_range(permittivity, valid) => "the permittivity is {permittivity}, but the formula is valid from {valid.low} to {valid.high}"
      :too_thick(length, thickness, allowed) => too_thick_text(length, thickness, allowed)
      :out_of_reach(sought, target, reachable, is_extrapolated) => {
        lengths = if is_extrapolated {
          "computable {sought.name}"
        } else {
          "{sought.name} in range"
        }

        Bounds { low, high } = reachable.rounded_inward()
        "no {lengths} gives {target} ohms, only about {low} to {high}{mark(is_extrapolated)}"
      }
      :not_computable => not_computable_text
      :bad_etch(tolerance, fault) => fault.text_at(tolerance)
    }
  }
}

fn EtchFault.text_at(self, tolerance: F64) -> Text {
  reason = match self {
    :nothing_left(length) => return "an etching tolerance of {tolerance} leaves no {length.name}"
    :not_finite(length) => not_positive_text(length)
    :ratio_out_of_range(length, ratio, valid) => ratio_text(length, ratio, valid)
    :too_thick(length, thickness, allowed) => too_thick_text(length, thickness, allowed)
    :not_computable => not_computable_text
  }

  "at an etching tolerance of {tolerance}, {reason}"
}

fn not_positive_text(input: Input) -> Text {
  "the {input.name} has to be a finite number above zero"
}

fn ratio_text(length: Input, ratio: F64, valid: Bounds) -> Text {
  "the {length.name}-to-height ratio is {ratio}, but the formula is valid from {valid.low} to {valid.high}"
}

fn too_thick_text(length: Input, thickness: F64, allowed: F64) -> Text {
  "the {length.name} is too small for the copper: the thickness is {thickness}, and the {length.name} allows {allowed}"
}

const not_computable_text = "the lengths are too extreme to compute with"

// How far the impedance of a solved width or gap may be from the target.
pub const tolerance_ohms = 0.1

// A length's ratio to the height. The formulas take fourth powers, which overflow not far beyond.
const computable_ratios = Bounds { low: 1e-50, high: 1e50 }

// Returns the trace of this width, with its characteristic impedance.
pub fn Stackup.impedance(self, width: F64) -> Trace fails Refusal uses nothing {
  claim never panics
  claim if succeeds { identical(result.stackup, self) and result.width == width }
  claim if succeeds { not result.is_extrapolated }
  claim if is_physical(self, width)
      and is_trace_in_range(self, width, 0.0)
      and is_computable(self, @thickness, 0.0) {
    succeeds
  }

  claim if fails refusal { refusal.is_true_of(self, :width, width, trace_widths(@line)) }
  claim if fails :too_thick(:width, _, _) { is_thin_enough(self, @height, most_slack(:drawn)) }

  check_positive(width, :width)
  @check_physical()
  @check_permittivity_range(@line.permittivities)
  @check_ratio(width, :width, @line.ratios)
  @check_thickness(@height, :height, @line.max_thickness_ratio)
  @check_thickness(width, :width, @line.max_thickness_ratio)
  @check_computable(@thickness)
  Trace { stackup: self, width, ohms: @ohms_at(width / @height), is_extrapolated: false }
}

// Returns a trace whose width is in range, and whose impedance is within `tolerance_ohms` of the
// target.
pub fn Stackup.width_for(self, target_ohms: F64) -> Trace fails Refusal uses nothing {
  claim terminates
  claim never panics except [search_missed]
  claim if succeeds { @impedance(result.width) succeeds }
  claim if succeeds { identical(result, @impedance(result.width)) }
  claim if succeeds { not result.is_extrapolated }
  claim if fails :out_of_reach(_, _, _, is_extrapolated) { not is_extrapolated }
  claim if succeeds { (result.ohms - target_ohms).abs() <= 0.1 }

  spec reach = reach_of(self, ratios_in_range(self, trace_widths(@line).ratios))
  spec is_searchable = is_physical(self, target_ohms)
    and @permittivity <= 128.0
    and is_thin_enough(self, @height, 0.0)
    and is_computable(self, @thickness, 0.0)

  // The prover only follows rounding in floats of moderate size, so other heights are tested.
  spec is_height_moderate = 1e-50 <= @height <= 1e50

  claim if is_searchable and is_within(target_ohms, reach) and is_height_moderate { succeeds }
  claim if is_searchable and not is_within(target_ohms, reach) {
    fails :out_of_reach(:width, _, _, _)
  }

  claim if is_physical(self, target_ohms)
      and @permittivity <= 128.0
      and not is_thin_enough(self, @height, most_slack(:drawn)) {
    fails :too_thick(:height, _, _)
  }

  claim if fails refusal {
    match refusal {
      :out_of_reach(:width, target, reachable, _) =>
        target == target_ohms and identical(reachable, reach) and not is_within(target, reach)
      :permittivity_out_of_range(_, _) | :too_thick(:height, _, _) =>
        refusal.is_true_of(self, :height, @height, trace_widths(@line))
      :not_computable => not (is_computable(self, @thickness, 0.0) and is_height_moderate)
      :ratio_out_of_range(:width, _, _) | :too_thick(:width, _, _) => not is_height_moderate
      else => refusal.names_a_bad_input(self, :target, target_ohms)
    }
  }

  check_positive(target_ohms, :target)
  @check_physical()
  @check_permittivity_range(@line.permittivities)
  @check_thickness(@height, :height, @line.max_thickness_ratio)
  @check_computable(@thickness)

  usable = @usable_ratios(@line.ratios, @line.max_thickness_ratio)
  check_reach(:width, target_ohms, @reach(usable), is_extrapolated: false)

  // The search covers all of the line's ratios, since the last digits of its answer depend on where
  // it starts. So at the narrow end, it may stop just short of the width that the copper needs.
  found = @solve(ratio => @formula(ratio), target_ohms, @line.ratios)
  width = max(found, @thickness / @line.max_thickness_ratio)
  proof widening_stays_in_range(self, @line.ratios, found, width)
  trace = @impedance(width)
  check_on_target(trace.ohms, target_ohms)
  trace
}

// Like `impedance`, but evaluates the formula outside its range too, and marks the result.
pub restricted fn Stackup.extrapolate_impedance(self, width: F64) -> Trace fails Refusal
    uses nothing {
  weakens "The impedance may come from outside the formula's range, and be far from the truth."

  claim never panics
  claim if succeeds { identical(result.stackup, self) and result.width == width }
  claim if succeeds { result.is_extrapolated }
  claim if is_physical(self, width)
      and is_computable(self, width, 0.0)
      and is_computable(self, @thickness, 0.0) {
    succeeds
  }

  claim if fails refusal {
    match refusal {
      :not_computable =>
        not (is_computable(self, width, 0.0) and is_computable(self, @thickness, 0.0))
      else => refusal.names_a_bad_input(self, :width, width)
    }
  }

  @extrapolated(width)
}

// Like `width_for`, but searches outside the formula's range too, and marks the result.
pub restricted fn Stackup.extrapolate_width_for(self, target_ohms: F64) -> Trace fails Refusal
    uses nothing {
  weakens "The width may come from outside the formula's range, and miss the target on a real board."

  claim terminates
  claim never panics except [search_missed]
  claim if succeeds { identical(result, @extrapolate_impedance(result.width)) }
  claim if succeeds { result.is_extrapolated }
  claim if fails :out_of_reach(_, _, _, is_extrapolated) { is_extrapolated }
  claim if succeeds { (result.ohms - target_ohms).abs() <= 0.1 }

  spec reach = reach_of(self, Bounds { low: 1e-50, high: 1e50 })
  spec is_searchable = is_physical(self, target_ohms) and is_computable(self, @thickness, 0.0)

  // The widths span far more than in `width_for`, which leaves the prover less room for the height.
  spec is_height_moderate = 1e-6 <= @height <= 1e9

  claim if is_searchable and is_within(target_ohms, reach) and is_height_moderate { succeeds }
  claim if is_searchable and not is_within(target_ohms, reach) {
    fails :out_of_reach(:width, _, _, _)
  }

  claim if fails refusal {
    match refusal {
      :out_of_reach(:width, target, reachable, _) =>
        target == target_ohms and identical(reachable, reach) and not is_within(target, reach)
      :not_computable => not (is_computable(self, @thickness, 0.0) and is_height_moderate)
      else => refusal.names_a_bad_input(self, :target, target_ohms)
    }
  }

  check_positive(target_ohms, :target)
  @check_physical()
  @check_computable(@thickness)
  check_reach(:width, target_ohms, @reach(computable_ratios), is_extrapolated: true)

  width = @solve(ratio => @formula(ratio), target_ohms, computable_ratios)
  trace = @extrapolated(width)
  check_on_target(trace.ohms, target_ohms)
  trace
}

// Both opt-outs call this. If one called the other, users would have to grant the package that
// call.
fn Stackup.extrapolated(self, width: F64) -> Trace {
  check_positive(width, :width)
  @check_physical()
  @check_computable(width)
  @check_computable(@thickness)
  Trace { stackup: self, width, ohms: @ohms_at(width / @height), is_extrapolated: true }
}

// The `valid` ratios, without those that are too narrow for the copper. A length that only the
// allowance lets in can have another impedance than half the thickness has, so it counts too.
fn Stackup.usable_ratios(self, valid: Bounds, max_thickness_ratio: F64) -> Bounds {
  claim if max_thickness_ratio == 2.0 { identical(result, ratios_in_range(self, valid)) }

  narrowest = @thickness * (1.0 - Allowance.drawn.share) / max_thickness_ratio
  Bounds { ..valid, low: max(valid.low, narrowest / @height) }
}

// The impedances of the traces whose widths have these ratios to the height.
fn Stackup.reach(self, ratios: Bounds) -> Bounds {
  Bounds { low: @ohms_at(ratios.high), high: @ohms_at(ratios.low) }
}

fn check_reach(sought: Input, target_ohms: F64, reachable: Bounds, is_extrapolated: Bool) {
  if not reachable.has(target_ohms) {
    fail Refusal.out_of_reach(sought, target_ohms, reachable, is_extrapolated)
  }
}

// Returns the length at which a falling curve meets its target, among those that have these ratios
// to the height. The curve takes the ratio.
fn Stackup.solve(
  self,
  curve: fn(Dual<F64, 1>) -> Dual<F64, 1>,
  target: F64,
  ratios: Bounds,
) -> F64 {
  claim if succeeds { is_positive(result) }
  claim if fails refusal { refusal == :not_computable }
  claim if is_moderate(ratios) and 1e-50 <= @height <= 1e50 {
    succeeds and ratios.has_ratio(result / @height, :drawn)
  }

  claim if ratios == computable_ratios and 1e-6 <= @height <= 1e9 {
    succeeds and computable_ratios.has_ratio(result / @height, :drawn)
  }

  found = search.crossing(curve, target, ratios.low, ratios.high)
  length = @height * found
  proof a_ratio_in_range_survives_scaling(@height, found, ratios)
  proof a_computable_ratio_survives_scaling(@height, found)

  // Below the smallest normal float, a length has too few digits to stand for the ratio.
  if not (F64.smallest_normal() <= length <= F64.max_value()) { fail Refusal.not_computable }
  length
}

// A solved ratio is multiplied by the height and later divided by it, and both of those round.
proof fn a_ratio_in_range_survives_scaling(height: F64, ratio: F64, valid: Bounds) {
  claim if 1e-50 <= height <= 1e50 and is_moderate(valid) and is_within(ratio, valid) {
    F64.smallest_normal() <= height * ratio <= F64.max_value()
      and valid.has_ratio(height * ratio / height, :drawn)
  }

  if 1e-50 <= height <= 1e50 and is_moderate(valid) and is_within(ratio, valid) {
    prove 1e-53 <= height * ratio <= 1e53
  }
}

proof fn widening_stays_in_range(stackup: Stackup, valid: Bounds, found: F64, length: F64) {
  spec height = stackup.height
  spec thickness = stackup.thickness

  require is_physical(stackup, found), is_thin_enough(stackup, height, most_slack(:drawn))
  require is_moderate(valid)
  require length == max(found, thickness / 2.0)

  claim is_positive(length)
  claim if 1e-50 <= height <= 1e50 and valid.has_ratio(found / height, :drawn) {
    valid.has_ratio(length / height, :drawn)
      and thickness * (1.0 - Allowance.drawn.share) <= 2.0 * length
  }

  an_allowance_is_between_its_slacks(thickness, :drawn)
  prove 0.0 <= thickness / 2.0 <= F64.max_value() / 2.0
  prove 0.0 < found <= length < F64.infinity()
  if 1e-50 <= height <= 1e50 and valid.has_ratio(found / height, :drawn) {
    prove thickness <= 1e51
    prove found / height <= length / height
    prove thickness / 2.0 / height <= 2.0
    if found < 1e-53 { prove found / height <= 1e-53 / height <= 0.002 }
    if found > 1e53 { prove found / height >= 1e53 / height >= 999.0 }
    prove 1e-53 <= found <= 1e53
    prove thickness * (1.0 - Allowance.drawn.share) <= 2.0 * length
  }
}

proof fn a_computable_ratio_survives_scaling(height: F64, ratio: F64) {
  claim if 1e-6 <= height <= 1e9 and 1e-50 <= ratio <= 1e50 {
    F64.smallest_normal() <= height * ratio <= F64.max_value()
      and computable_ratios.has_ratio(height * ratio / height, :drawn)
  }

  if 1e-6 <= height <= 1e9 and 1e-50 <= ratio <= 1e50 {
    prove ratio * 0.9999999999999994 <= height * ratio / height <= ratio * 1.0000000000000007
  }
}

// The search isn't proved to converge, so each answer is put back through the formula and checked.
fn check_on_target(ohms: F64, target_ohms: F64) {
  if not ohms.is_near(target_ohms, tolerance_ohms) { search_missed() }
}

fn search_missed() -> never { panic("the search missed an impedance that's within reach") }

fn check_positive(value: F64, input: Input) {
  if not (value.is_finite() and value > 0.0) { fail Refusal.not_positive(input) }
}

fn Stackup.check_physical(self) {
  check_positive(@height, :height)
  check_positive(@thickness, :thickness)
  if not (@permittivity.is_finite() and @permittivity >= 1.0) {
    fail Refusal.impossible_permittivity
  }
}

fn Stackup.check_permittivity_range(self, valid: Bounds) {
  if not valid.has(@permittivity) { fail Refusal.permittivity_out_of_range(@permittivity, valid) }
}

fn Stackup.check_ratio(self, length: F64, input: Input, valid: Bounds) {
  ratio = length / @height
  if not valid.has_ratio(ratio, :drawn) { fail Refusal.ratio_out_of_range(input, ratio, valid) }
}

fn Stackup.check_thickness(self, length: F64, input: Input, max_ratio: F64) {
  if not @allows_copper(length, max_ratio, :drawn) {
    fail Refusal.too_thick(input, @thickness, max_ratio * length)
  }
}

fn Stackup.check_computable(self, length: F64) {
  if not computable_ratios.has_ratio(length / @height, :drawn) { fail Refusal.not_computable }
}

fn Bounds.has(self, value: F64) -> Bool { @low <= value <= @high }

// Rounds to hundredths, so that whoever reads an end and asks for it isn't refused. Bounds that are
// too close for that keep all their digits.
fn Bounds.rounded_inward(self) -> Bounds {
  low = (@low * 100.0).ceil() / 100.0
  high = (@high * 100.0).floor() / 100.0
  if @low <= low < high <= @high { Bounds { low, high } } else { self }
}

fn Stackup.ohms_at(self, ratio: F64) -> F64 { @formula(coarsened(ratio)) }

// Rounds to about ten digits. Between one float and the next, a formula's own rounding outweighs
// its slope, and could give the wider trace the higher impedance. These steps are far larger.
fn coarsened(ratio: F64) -> F64 {
  // It gives the nearest float whose last 20 bits are zero.
  claim if ratio > 0.0 {
    result.bits() % 1_048_576 == 0 and (Int(result.bits()) - Int(ratio.bits())).abs() <= 524_288
  }

  F64.from_bits(((ratio.bits() +% (1 << 19)) >> 20) <<% 20)
}

// This is the package's share of "a wider trace never has a higher impedance". The rest is that the
// formulas fall from each rounded ratio to the next, which is only tested.
pub proof fn rounding_keeps_widths_in_order(narrow: F64, wide: F64, height: F64) {
  require 0.0 < narrow <= wide < F64.infinity(), 0.0 < height < F64.infinity()

  claim coarsened(narrow / height) <= coarsened(wide / height)

  prove 0.0 <= narrow / height <= wide / height

  coarsening_keeps_order(narrow / height, wide / height)
}

proof fn coarsening_keeps_order(low: F64, high: F64) {
  require 0.0 <= low <= high

  claim coarsened(low) <= coarsened(high)
}

fn Stackup.formula<T: Elementary>(self, ratio: T) -> T {
  match @line {
    :microstrip => formulas.microstrip(ratio, @thickness / @height, @permittivity)
    :stripline => formulas.stripline(ratio, @thickness / @height, @permittivity)
  }
}

// The claims' terms. They repeat the limits on purpose, so that a slip in the code can't move them.

spec fn is_positive(value: F64) -> Bool { 0.0 < value < F64.infinity() }

// `given` is the call's width or its target.
spec fn is_physical(stackup: Stackup, given: F64) -> Bool {
  is_positive(given)
    and is_positive(stackup.height)
    and is_positive(stackup.thickness)
    and 1.0 <= stackup.permittivity < F64.infinity()
}

// Where a formula is valid, as far as one length goes. The ratios are that length's to the height.
spec data Limits { ratios: Bounds, max_permittivity: F64 }

spec fn trace_widths(line: Line) -> Limits {
  ratios = match line {
    :microstrip => Bounds { low: 0.01, high: 100.0 }
    :stripline => Bounds { low: 0.01, high: 20.0 }
  }

  Limits { ratios, max_permittivity: 128.0 }
}

// True of the ratios in each range that the package has.
spec fn is_moderate(ratios: Bounds) -> Bool {
  0.01 <= ratios.low <= 1.0 and 10.0 <= ratios.high <= 100.0
}

// The ratios of the least and the greatest length that's `valid`, and that the copper allows.
spec fn ratios_in_range(stackup: Stackup, valid: Bounds) -> Bounds {
  Bounds { ..valid, low: max(valid.low, stackup.thickness * (1.0 - 1e-15) / 2.0 / stackup.height) }
}

// True if the stackup and this one length are in range.
spec fn is_in_range(stackup: Stackup, length: F64, limits: Limits, slack: F64) -> Bool {
  valid = limits.ratios
  valid.low * (1.0 - slack) <= length / stackup.height <= valid.high * (1.0 + slack)
    and 1.0 <= stackup.permittivity <= limits.max_permittivity
    and is_thin_enough(stackup, stackup.height, slack)
    and is_thin_enough(stackup, length, slack)
}

spec fn is_trace_in_range(stackup: Stackup, width: F64, slack: F64) -> Bool {
  is_in_range(stackup, width, trace_widths(stackup.line), slack)
}

spec fn is_thin_enough(stackup: Stackup, length: F64, slack: F64) -> Bool {
  stackup.thickness * (1.0 - slack) <= 2.0 * length
}

spec fn is_computable(stackup: Stackup, length: F64, slack: F64) -> Bool {
  1e-50 * (1.0 - slack) <= length / stackup.height <= 1e50 * (1.0 + slack)
}

// The impedance that the line's own formula gives at this ratio of width to height.
spec fn formula_ohms(stackup: Stackup, ratio: F64) -> F64 {
  thickness = stackup.thickness / stackup.height
  match stackup.line {
    :microstrip => formulas.microstrip(coarsened(ratio), thickness, stackup.permittivity)
    :stripline => formulas.stripline(coarsened(ratio), thickness, stackup.permittivity)
  }
}

// The impedances from that of the widest of these ratios to that of the narrowest.
spec fn reach_of(stackup: Stackup, ratios: Bounds) -> Bounds {
  Bounds { low: formula_ohms(stackup, ratios.high), high: formula_ohms(stackup, ratios.low) }
}

spec fn is_within(value: F64, bounds: Bounds) -> Bool { bounds.low <= value <= bounds.high }

// True if the refusal is about a real fault in the stackup or in the length called `name`, and
// gives the right figures.
spec fn Refusal.is_true_of(
  self,
  stackup: Stackup,
  name: Input,
  length: F64,
  limits: Limits,
) -> Bool {
  match self {
    :permittivity_out_of_range(value, valid) => value == stackup.permittivity
      and value > limits.max_permittivity
      and valid == Bounds { low: 1.0, high: limits.max_permittivity }
    :ratio_out_of_range(input, ratio, valid) => input == name
      and ratio == length / stackup.height
      and valid == limits.ratios
      and not is_within(ratio, limits.ratios)
    :too_thick(:height, thickness, allowed) =>
      is_too_thick(stackup, stackup.height, thickness, allowed)
    :too_thick(input, thickness, allowed) =>
      input == name and is_too_thick(stackup, length, thickness, allowed)
    :not_computable => not is_computable(stackup, stackup.thickness, 0.0)
    else => @names_a_bad_input(stackup, name, length)
  }
}

// The part of `is_true_of` that needs no limits, and so suits an opt-out or a target too. It's true
// if the refusal is about an input that no board could have, and names the right one.
spec fn Refusal.names_a_bad_input(self, stackup: Stackup, name: Input, given: F64) -> Bool {
  match self {
    :not_positive(:height) => not is_positive(stackup.height)
    :not_positive(:thickness) => not is_positive(stackup.thickness)
    :not_positive(input) => input == name and not is_positive(given)
    :impossible_permittivity => not (1.0 <= stackup.permittivity < F64.infinity())
    else => false
  }
}

spec fn is_too_thick(stackup: Stackup, length: F64, reported: F64, allowed: F64) -> Bool {
  reported == stackup.thickness and allowed == 2.0 * length and reported > allowed
}
