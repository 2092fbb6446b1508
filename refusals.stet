// Why a call is refused, as data and in words.

part of impedance

pub type Input = width | height | thickness | target | gap | tolerance

pub type Refusal =
  // The input is zero, negative, infinite or NaN.
  | not_positive(Input)
  // The permittivity is less than a vacuum's, infinite or NaN.
  | impossible_permittivity
  // The `ratio` is that of the `length` to the height.
  | ratio_out_of_range(length: Input, ratio: F64, valid: Bounds)
  | permittivity_out_of_range(permittivity: F64, valid: Bounds)
  // The `length`, which is the height, the width or the gap, is too small for the copper. `allowed`
  // is the greatest thickness that it allows.
  | too_thick(length: Input, thickness: F64, allowed: F64)
  // No `sought` length that the call may use has the target impedance. They have `reachable` ohms.
  // Those are marked as extrapolated if they came from an opt-out, just as a Trace is.
  | out_of_reach(sought: Input, target: F64, reachable: Bounds, is_extrapolated: Bool)
  // The lengths are too extreme for 64-bit floats.
  | not_computable
  // The lengths are fine as drawn, but not at one end of a spread's `tolerance`.
  | bad_etch(tolerance: F64, fault: EtchFault)

// What's wrong with an etched width or gap. A Refusal could say it, but one that held another would
// print by recursion, which a caller that says `must not panic` couldn't release.
pub type EtchFault =
  // The `length` would be zero or less.
  | nothing_left(length: Input)
  // The `length` would be too large for a float.
  | not_finite(length: Input)
  // These are as in a Refusal, with the etched figures.
  | ratio_out_of_range(length: Input, ratio: F64, valid: Bounds)
  | too_thick(length: Input, thickness: F64, allowed: F64)
  | not_computable

Refusal is Shown {
  fn text(self) -> Text {
    match self {
      :not_positive(input) => not_positive_text(input)
      :impossible_permittivity => "the permittivity has to be a finite number, and at least 1"
      :ratio_out_of_range(length, ratio, valid) => ratio_text(length, ratio, valid)
      :permittivity_out_of_range(permittivity, valid) => "the permittivity is {permittivity}, but the formula is valid from {valid.low} to {valid.high}"
      :too_thick(length, thickness, allowed) => too_thick_text(length, thickness, allowed)
      :out_of_reach(sought, target, reachable, is_extrapolated) => {
        lengths = if is_extrapolated {
          "computable {sought.name}"
        } else {
          "{sought.name} in range"
        }

        Bounds { low, high } = reachable.rounded_inward()
        "no {lengths} gives {target} ohms, only about {low} to {high}{mark(is_extrapolated)}"
      }
      :not_computable => not_computable_text
      :bad_etch(tolerance, fault) => fault.text_at(tolerance)
    }
  }
}

fn EtchFault.text_at(self, tolerance: F64) -> Text {
  reason = match self {
    :nothing_left(length) => return "an etching tolerance of {tolerance} leaves no {length.name}"
    :not_finite(length) => not_positive_text(length)
    :ratio_out_of_range(length, ratio, valid) => ratio_text(length, ratio, valid)
    :too_thick(length, thickness, allowed) => too_thick_text(length, thickness, allowed)
    :not_computable => not_computable_text
  }

  "at an etching tolerance of {tolerance}, {reason}"
}

fn not_positive_text(input: Input) -> Text {
  "the {input.name} has to be a finite number above zero"
}

fn ratio_text(length: Input, ratio: F64, valid: Bounds) -> Text {
  "the {length.name}-to-height ratio is {ratio}, but the formula is valid from {valid.low} to {valid.high}"
}

fn too_thick_text(length: Input, thickness: F64, allowed: F64) -> Text {
  "the {length.name} is too small for the copper: the thickness is {thickness}, and the {length.name} allows {allowed}"
}

const not_computable_text = "the lengths are too extreme to compute with"

// Rounds to hundredths, so that whoever reads an end and asks for it isn't refused. Bounds that are
// too close for that keep all their digits.
fn Bounds.rounded_inward(self) -> Bounds {
  low = (@low * 100.0).ceil() / 100.0
  high = (@high * 100.0).floor() / 100.0
  if @low <= low < high <= @high { Bounds { low, high } } else { self }
}
