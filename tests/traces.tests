// Tests the calls for single traces, as a user sees them.

import /impedance { Bounds, Line, Refusal, Stackup, Trace }
import ./helpers {
  Board, Share, Span, along, expect_printed_reach_is_solved, inner, message, outer, refusal,
  width_in_range,
}

expect outer.impedance(0.35).ohms.is_near(50.7091, 1e-4)
expect inner.impedance(0.15).ohms.is_near(48.9970, 1e-4)

test "the unit of length doesn't matter" {
  microns = Stackup { ..outer, height: 200.0, thickness: 35.0 }
  expect microns.impedance(350.0).ohms == outer.impedance(0.35).ohms
}

test "a ratio outside the range is refused" {
  expect outer.impedance(each(0.001999, 20.001)) fails :ratio_out_of_range(:width, _, _)
  expect inner.impedance(each(0.001999, 4.001)) fails :ratio_out_of_range(:width, _, _)
}

test "a permittivity outside the range is refused" {
  ceramic = Stackup { ..each(outer, inner), permittivity: 128.001 }
  expect ceramic.impedance(0.2) fails :permittivity_out_of_range(_, _)
}

test "the ends of the range are in it, however the division rounds" {
  (line, widest) = each((Line.microstrip, 100), (Line.stripline, 20))
  permittivity = each(1.0, 128.0)
  for microns in 1..=2000 {
    height = F64.from_decimal(microns, -3)
    stackup = Stackup { line, height, thickness: min(0.035, 0.02 * height), permittivity }
    narrow = stackup.impedance(F64.from_decimal(microns, -5))
    wide = stackup.impedance(F64.from_decimal(microns * widest, -3))
    expect narrow.ohms > wide.ohms
    expect_round_trip(stackup, narrow.ohms)
    expect_round_trip(stackup, wide.ohms)
  }
}

expect Line.all.all(line => line.max_thickness_ratio == 2.0)

test "copper in microns, beside a height in millimeters, is refused except by the opt-out" {
  stackup = Stackup { ..outer, thickness: 35.0 }
  expect refusal(() => stackup.impedance(0.35)) == :too_thick(:height, 35.0, 0.4)
  expect message(() => stackup.impedance(0.35))
    == "the height is too small for the copper: the thickness is 35, and the height allows 0.4"
  expect "{stackup.extrapolate_impedance(0.35)}" == "31.19 ohms (extrapolated)"

  for target in [30.0, 1e-300, 1e300] {
    expect refusal(() => stackup.width_for(target)) == :too_thick(:height, 35.0, 0.4)
  }
}

test "the copper may be twice as thick as the dielectric is high, and no more" {
  flex = Stackup { line: :stripline, height: 0.025, thickness: 0.05, permittivity: 3.4 }
  expect "{flex.impedance(0.05)}" == "24.40 ohms"
  expect refusal(() => Stackup { ..flex, thickness: 0.051 }.impedance(0.05))
    == :too_thick(:height, 0.051, 0.05)
}

test "a flex board, whose copper is thicker than its film, gets a width" {
  flex = Stackup { line: :microstrip, height: 0.025, thickness: 0.035, permittivity: 3.4 }
  trace = flex.width_for(50.0)
  expect trace.width.to_fixed(4) == "0.0407" and not trace.is_extrapolated
}

test "the height allows for rounding in the thickness, and for no more" (board: Board) {
  stackup = board.in_trace_range()
  allowed = 2.0 * stackup.height
  rounded = Stackup { ..stackup, thickness: allowed * (1.0 + 5e-16) }
  expect_round_trip(rounded, rounded.impedance(allowed).ohms)

  beyond = Stackup { ..stackup, thickness: allowed * (1.0 + 2e-15) }
  expect refusal(() => beyond.impedance(allowed)) == :too_thick(:height, beyond.thickness, allowed)
  expect refusal(() => beyond.width_for(50.0)) == :too_thick(:height, beyond.thickness, allowed)
}

test "the copper may be twice as thick as the trace is wide, and no more" {
  expect "{outer.impedance(0.0175)}" == "128.58 ohms"
  expect refusal(() => outer.impedance(0.017)) == :too_thick(:width, 0.035, 0.034)
  expect message(() => outer.impedance(0.017))
    == "the width is too small for the copper: the thickness is 0.035, and the width allows 0.034"
  expect "{outer.extrapolate_impedance(0.017)}" == "129.16 ohms (extrapolated)"
}

test "the width allows for rounding in the thickness, and for no more" {
  stackup = each(outer, inner)
  expect stackup.impedance(0.0175 * (1.0 - 5e-16)).ohms == stackup.impedance(0.0175).ohms
  expect stackup.impedance(0.0175 * (1.0 - 2e-15)) fails :too_thick(:width, _, _)
}

// Half of this thickness isn't a float, and would round down to the width.
test "the bound on copper holds for the very smallest floats" {
  stackup = Stackup { ..outer, height: 5e-323, thickness: 2.5e-323 }
  expect stackup.impedance(1e-323) fails :too_thick(:width, _, _)
}

test "the ratio and the height are blamed before a width that's too narrow for the copper" {
  expect refusal(() => outer.impedance(0.001))
    == :ratio_out_of_range(:width, 0.005, outer.line.ratios)
  expect Stackup { ..outer, thickness: 0.5 }.impedance(0.1) fails :too_thick(:height, _, _)
}

test "bad inputs, the permittivity and the ratio are checked before the copper" {
  thick = Stackup { ..each(outer, inner), thickness: 35.0 }
  expect thick.impedance(0.0) fails :not_positive(:width)
  expect thick.width_for(0.0) fails :not_positive(:target)
  expect thick.impedance(each(0.001, 25.0)) fails :ratio_out_of_range(:width, _, _)

  (permittivity, reason) = each(
    (0.5, Refusal.impossible_permittivity),
    (200.0, Refusal.permittivity_out_of_range(200.0, Bounds { low: 1.0, high: 128.0 })),
  )
  expect refusal(() => Stackup { ..thick, permittivity }.impedance(0.35)) == reason
  expect refusal(() => Stackup { ..thick, permittivity }.width_for(50.0)) == reason
}

test "a dimension has to be a finite number above zero" {
  bad = each(0.0, -0.0, -0.2, F64.nan(), F64.infinity(), -F64.infinity())
  stackup = each(outer, inner)
  expect stackup.impedance(bad) fails :not_positive(:width)
  expect Stackup { ..stackup, height: bad }.impedance(0.2) fails :not_positive(:height)
  expect Stackup { ..stackup, thickness: bad }.impedance(0.2) fails :not_positive(:thickness)
}

test "negative dimensions are refused even though their ratios are in range" {
  upside_down = Stackup { ..outer, height: -0.2, thickness: -0.035 }
  expect upside_down.impedance(-0.35) fails :not_positive(:width)
}

test "a permittivity that no material has is refused" {
  permittivity = each(0.999, 0.0, -4.3, F64.nan(), F64.infinity())
  expect Stackup { ..outer, permittivity }.impedance(0.2) fails :impossible_permittivity
}

test "a thickness that floats can't compute with is refused, even by the opt-out" {
  (thickness, reason) = each(
    (1e-300, Refusal.not_computable),
    (1.99e-51, Refusal.not_computable),
    (2.01e49, Refusal.too_thick(:height, 2.01e49, 0.4)),
    (1e300, Refusal.too_thick(:height, 1e300, 0.4)),
  )
  stackup = Stackup { ..each(outer, inner), thickness }
  expect refusal(() => stackup.impedance(0.2)) == reason
  expect refusal(() => stackup.width_for(50.0)) == reason
  expect stackup.extrapolate_impedance(0.2) fails :not_computable
  expect stackup.extrapolate_width_for(50.0) fails :not_computable
}

test "a refusal says what's wrong" {
  expect message(() => outer.impedance(0.0)) == "the width has to be a finite number above zero"
  expect message(() => outer.width_for(0.0)) == "the target has to be a finite number above zero"
  expect message(() => Stackup { ..outer, height: 0.0 }.impedance(0.2))
    == "the height has to be a finite number above zero"
  expect message(() => Stackup { ..outer, thickness: 0.0 }.impedance(0.2))
    == "the thickness has to be a finite number above zero"
  expect message(() => inner.impedance(5.0))
    == "the width-to-height ratio is 25, but the formula is valid from 0.01 to 20"
  expect message(() => Stackup { ..outer, permittivity: 200.0 }.impedance(0.2))
    == "the permittivity is 200, but the formula is valid from 1 to 128"
  expect message(() => Stackup { ..outer, permittivity: 0.5 }.impedance(0.2))
    == "the permittivity has to be a finite number, and at least 1"
  expect message(() => Stackup { ..outer, thickness: 1e-300 }.impedance(0.2))
    == "the lengths are too extreme to compute with"
}

test "impedance falls across the whole range" (board: Board) {
  stackup = board.in_trace_range()
  var previous = F64.infinity()
  for step in 0..=100 {
    ohms = stackup.impedance(width_in_range(stackup, step * 10)).ohms
    expect 0.0 < ohms < previous
    previous = ohms
  }
}

test "the slightest widening never raises the impedance" (board: Board, start: Share) {
  stackup = board.in_trace_range()
  var width = width_in_range(stackup, min(start, 999)), previous = stackup.impedance(width).ohms
  for growth in [0.0, 1e-13, 1e-10] {
    for _ in 0..30 {
      width = (width * (1.0 + growth)).nextafter(F64.infinity())
      ohms = stackup.impedance(width).ohms
      expect ohms <= previous
      previous = ohms
    }
  }
}

fn expect_round_trip(stackup: Stackup, target: F64) {
  trace = stackup.width_for(target)
  expect stackup.impedance(trace.width).ohms == trace.ohms

  // This is far tighter than the promise, so that a weaker search shows before it matters.
  expect trace.ohms.is_near(target, 1e-6)
}

expect outer.width_for(50.7091).width.is_near(0.35, 1e-5)
expect inner.width_for(48.9970).width.is_near(0.15, 1e-5)

test "the impedance of any width in range can be solved for" (board: Board, share: Share) {
  stackup = board.in_trace_range()
  expect_round_trip(stackup, stackup.impedance(width_in_range(stackup, share)).ohms)
}

test "the reach ends exactly at the narrowest and the widest trace" (board: Board) {
  stackup = board.in_trace_range()
  high = stackup.impedance(width_in_range(stackup, 0)).ohms
  low = stackup.impedance(width_in_range(stackup, 1000)).ohms
  expect_round_trip(stackup, high)
  expect_round_trip(stackup, low)

  for target in [high.nextafter(F64.infinity()), low.nextafter(0.0), 1e300, 1e-300] {
    expect refusal(() => stackup.width_for(target))
      == :out_of_reach(:width, target, Bounds { low, high }, false)
  }
}

test "a target out of reach is told what can be reached" {
  expect message(() => inner.width_for(200.0))
    == "no width in range gives 200 ohms, only about 4.33 to 83.01"
}

test "the reach ends at half the thickness, where that's wider than 0.01 heights" {
  expect message(() => outer.width_for(150.0))
    == "no width in range gives 150 ohms, only about 1.77 to 128.58"
  expect message(() => inner.width_for(90.0))
    == "no width in range gives 90 ohms, only about 4.33 to 83.01"
  expect_round_trip(outer, each(1.77, 128.58))
  expect outer.width_for(50.0).width.to_fixed(3) == "0.359"

  explored = outer.extrapolate_width_for(150.0)
  expect explored.width.to_fixed(5) == "0.00557" and explored.is_extrapolated
}

test "the reach ends at 0.01 heights, where that's wider than half the thickness" {
  tall = Stackup { ..outer, height: 1.6, thickness: 0.018 }
  expect "{tall.impedance(0.016)}" == "215.21 ohms"
  expect message(() => tall.width_for(300.0))
    == "no width in range gives 300 ohms, only about 1.77 to 215.21"
}

test "a solved width keeps its last digits, even near the ends of the range" {
  (stackup, target, width) = each(
    (outer, 1.77, 19.889819432636138),
    (outer, 50.0, 0.35901089804505915),
    (outer, 128.58, 0.017501147269269445),
    (inner, 4.33, 3.991986158960807),
    (inner, 50.0, 0.14284570605282476),
    (inner, 83.01, 0.017504903900183874),
  )
  expect stackup.width_for(target).width.is_near(width, width * 1e-12)
}

test "a solved width is wide enough for the copper without the allowance" (board: Board) {
  stackup = board.in_trace_range()
  highest = stackup.impedance(width_in_range(stackup, 0)).ohms
  expect stackup.thickness <= 2.0 * stackup.width_for(highest).width
}

// Half of this thickness is just where the ratio's rounding steps up. So a width that's one float
// narrower, which the allowance lets in, has a higher impedance.
test "a width that only the allowance lets in is within reach" {
  half = F64.from_bits(((each(0.0875, 0.5, 0.99).bits() >> 20) << 20) + (1 << 19))
  stackup = Stackup { ..each(outer, inner), height: 1.0, thickness: 2.0 * half }
  target = stackup.impedance(half.nextafter(0.0)).ohms
  expect target > stackup.impedance(half).ohms
  expect_round_trip(stackup, target)
  expect stackup.width_for(target.nextafter(F64.infinity())) fails :out_of_reach(:width, _, _, _)
}

// This finds the narrowest trace by trial, with half the thickness on each side of a step in the
// ratio's rounding.
test "the reach ends at the last float that's accepted as a width" (board: Board, share: Share) {
  unbounded = board.in_trace_range()
  step = ((along(share, 0.011, 0.99).bits() >> 20) << 20) + (1 << 19)
  for bits in step - 4..step + 16 {
    stackup = Stackup { ..unbounded, thickness: 2.0 * unbounded.height * F64.from_bits(bits) }
    var narrowest = stackup.impedance(stackup.thickness / 2.0)
    loop {
      narrowest = stackup.impedance(narrowest.width.nextafter(0.0)) catch :too_thick(_, _, _) {
        break
      }
    }

    expect_round_trip(stackup, narrowest.ohms)
    expect stackup.width_for(narrowest.ohms.nextafter(F64.infinity())) fails :out_of_reach(
      :width, _, _, _,
    )
  }
}

// The widest trace has a little over 1.76 ohms.
test "a target just out of reach isn't told that it can be reached" {
  expect message(() => outer.width_for(1.76))
    == "no width in range gives 1.76 ohms, only about 1.77 to 128.58"
}

test "solving refuses what the forward formula does" {
  bad = each(0.0, -50.0, F64.nan(), F64.infinity())
  expect outer.width_for(bad) fails :not_positive(:target)
  expect Stackup { ..outer, height: bad }.width_for(50.0) fails :not_positive(:height)
  expect Stackup { ..outer, thickness: bad }.width_for(50.0) fails :not_positive(:thickness)
  expect Stackup { ..outer, permittivity: bad }.width_for(50.0) fails :impossible_permittivity
  expect Stackup { ..outer, permittivity: 129.0 }.width_for(50.0) fails :permittivity_out_of_range(
    _, _,
  )
}

test "a width that a float can't hold is refused" {
  height = each(5e-324, F64.max_value())
  expect Stackup { ..outer, height, thickness: height }.width_for(20.0) fails :not_computable
}

// The claims say when solving succeeds only for moderate heights. This covers every power of ten.
fn expect_solved_at_any_height(ratio: F64, solve: fn(Stackup, F64) -> Trace fails Refusal) {
  unit = Stackup { ..each(outer, inner), height: 1.0, thickness: 1.0 }
  target = unit.extrapolate_impedance(ratio).ohms
  unit_width = solve(unit, target).width
  for exponent in -323..=308 {
    height = F64.from_decimal(1, exponent)
    stackup = Stackup { ..unit, height, thickness: height }
    if F64.smallest_normal() <= height * unit_width < F64.infinity() {
      expect solve(stackup, target).ohms.is_near(target, 1e-5)
    } else {
      expect solve(stackup, target) fails :not_computable
    }
  }
}

test "at any height, a target within reach is solved if a normal float can hold its width" {
  expect_solved_at_any_height(each(0.7, 20.0), (stackup, ohms) => stackup.width_for(ohms))
}

test "at any height, the narrowest trace is solved for if a normal float can hold its width" {
  line = each(Line.all)
  thickness = each(0.01, 0.02, 1.0, 2.0)
  for exponent in -321..=307 {
    height = F64.from_decimal(1, exponent)
    stackup = Stackup { ..outer, line, height, thickness: height * thickness }
    width = max(height * 0.01, stackup.thickness / 2.0)
    if width >= F64.smallest_normal() {
      expect_round_trip(stackup, stackup.impedance(width).ohms)
    } else {
      // A width this small has few digits, and may have been rounded out of range.
      target = stackup.impedance(width.nextafter(1.0)).ohms
      expect stackup.width_for(target) fails :not_computable
    }
  }
}

test "every whole number of ohms is solved, unless it's beyond the ends of the range" {
  stackup = Stackup { ..each(outer, inner), permittivity: each(1.0, 4.3, 128.0) }
  high = stackup.impedance(width_in_range(stackup, 0)).ohms
  low = stackup.impedance(width_in_range(stackup, 1000)).ohms
  for ohms in 1..=500 {
    if low <= F64(ohms) <= high {
      expect_round_trip(stackup, F64(ohms))
    } else {
      expect stackup.width_for(F64(ohms)) fails :out_of_reach(:width, _, _, _)
    }
  }
}

test "the opt-out evaluates what's refused by default, and marks it" {
  stackup = Stackup { ..each(outer, inner), permittivity: each(4.3, 500.0) }
  trace = stackup.extrapolate_impedance(each(0.0002, 200.0))
  expect stackup.impedance(trace.width) fails _
  expect trace.is_extrapolated and trace.ohms > 0.0
}

test "a very wide microstrip tends to a pair of parallel plates" {
  plates = 376.7303 / outer.permittivity.sqrt() / 1e6
  expect outer.extrapolate_impedance(outer.height * 1e6).ohms.is_near(plates, plates * 1e-4)
}

test "in range, the opt-out gives the same impedance, but still marks it" (
  board: Board,
  share: Share,
) {
  stackup = board.in_trace_range()
  width = width_in_range(stackup, share)
  (marked, checked) = (stackup.extrapolate_impedance(width), stackup.impedance(width))
  expect (marked.stackup, marked.width, marked.ohms)
    == (checked.stackup, checked.width, checked.ohms)
  expect marked.is_extrapolated
}

test "the mark is printed" {
  expect "{outer.impedance(0.35)}" == "50.71 ohms"
  expect "{outer.extrapolate_impedance(0.35)}" == "50.71 ohms (extrapolated)"
}

test "every impedance that an opt-out prints is marked, and no other is" (
  board: Board,
  share: Share,
) {
  stackup = board.in_trace_range()
  thick = board.within(:thin_or_thick)
  width = width_in_range(stackup, share)
  expect not "{stackup.impedance(width)}".contains("extrapolated")
  expect "{thick.extrapolate_impedance(width)}".ends_with(" (extrapolated)")

  for target in [1e-300, 1e300] {
    expect not message(() => stackup.width_for(target)).contains("extrapolated")
    expect message(() => thick.extrapolate_width_for(target)).ends_with(" (extrapolated)")
  }
}

// In range, this stackup's impedance stops at 83.01 ohms.
test "the opt-out's reach is marked, and isn't said to be in range" {
  expect message(() => inner.extrapolate_width_for(200.0)).ends_with("95.49 (extrapolated)")
  expect not message(() => inner.extrapolate_width_for(200.0)).contains("in range")
}

test "even the opt-out refuses what can't exist" {
  bad = each(0.0, -0.0, -0.2, F64.nan(), F64.infinity())
  expect outer.extrapolate_impedance(bad) fails :not_positive(:width)
  expect outer.extrapolate_width_for(bad) fails :not_positive(:target)

  (stackup, reason) = each(
    (Stackup { ..outer, height: bad }, Refusal.not_positive(:height)),
    (Stackup { ..outer, thickness: bad }, Refusal.not_positive(:thickness)),
    (Stackup { ..outer, permittivity: bad }, Refusal.impossible_permittivity),
  )
  expect refusal(() => stackup.extrapolate_impedance(0.2)) == reason
  expect refusal(() => stackup.extrapolate_width_for(50.0)) == reason
}

test "the opt-out refuses a width that floats can't compute with" {
  expect outer.extrapolate_impedance(each(1e-60, 1.99e-51, 2.01e49, 1e60)) fails :not_computable
}

test "the opt-out solves for a target that's out of reach in range" {
  target = each(1.0, 200.0)
  expect outer.width_for(target) fails :out_of_reach(:width, _, _, _)
  trace = outer.extrapolate_width_for(target)
  expect trace.is_extrapolated
  expect outer.extrapolate_impedance(trace.width).ohms.is_near(target, 1e-6)
}

test "at any height, the opt-out solves a target if a normal float can hold its width" {
  expect_solved_at_any_height(
    each(1e-5, 0.7, 1e50),
    (stackup, ohms) => stackup.extrapolate_width_for(ohms),
  )
}

test "the opt-out's reach ends exactly at the narrowest and the widest computable trace" (
  board: Board,
) {
  for span in Span.all {
    stackup = board.within(span)
    high = stackup.extrapolate_impedance(stackup.height * 1e-50).ohms
    low = stackup.extrapolate_impedance(stackup.height * 1e50).ohms
    expect 0.0 < low < high < F64.infinity()
    for target in [low, high] {
      expect stackup.extrapolate_width_for(target).ohms.is_near(target, target * 1e-9)
    }

    for target in [high.nextafter(F64.infinity()), low.nextafter(0.0)] {
      expect refusal(() => stackup.extrapolate_width_for(target))
        == :out_of_reach(:width, target, Bounds { low, high }, true)
    }
  }
}

// However narrow a stripline is, its thickness keeps its impedance down.
expect inner.extrapolate_width_for(200.0) fails :out_of_reach(:width, _, _, _)

test "of two hair-thin microstrips, the narrower has the higher impedance" {
  expect outer.extrapolate_impedance(1e-30).ohms > outer.extrapolate_impedance(1e-6).ohms
}

test "an extrapolated impedance never rises with the width" (board: Board) {
  for span in Span.all {
    stackup = board.within(span)
    var previous = F64.max_value()
    for step in 0..=200 {
      ohms = stackup.extrapolate_impedance(stackup.height * along(step * 5, 1e-50, 1e50)).ohms
      expect 0.0 < ohms <= previous
      previous = ohms
    }
  }
}

test "the slightest widening never raises an extrapolated impedance" (board: Board, start: Share) {
  for span in Span.all {
    stackup = board.within(span)
    var width = stackup.height * along(start, 1e-49, 1e49), previous = F64.max_value()
    for _ in 0..50 {
      width *= 1.0 + 1e-10
      ohms = stackup.extrapolate_impedance(width).ohms
      expect ohms <= previous
      previous = ohms
    }
  }
}

test "any extrapolated impedance can be solved for" (board: Board, share: Share) {
  for span in Span.all {
    stackup = board.within(span)
    target = stackup.extrapolate_impedance(stackup.height * along(share, 1e-50, 1e50)).ohms
    expect stackup.extrapolate_width_for(target).ohms.is_near(target, 1e-5)
  }
}

test "up to the largest permittivity, impedance never rises with the width and can be solved for" (
  board: Board,
) {
  permittivity = along(board.permittivity, 1e12, F64.max_value())
  stackup = Stackup { ..board.within(:any_length), permittivity }
  var previous = F64.max_value()
  for step in 0..=20 {
    ohms = stackup.extrapolate_impedance(stackup.height * along(step * 50, 1e-50, 1e50)).ohms
    expect 0.0 < ohms <= previous
    previous = ohms

    // These impedances are so small that any width would be within a tenth of an ohm.
    expect stackup.extrapolate_width_for(ohms).ohms.is_near(ohms, ohms * 1e-9)
  }
}

// A stripline that's far narrower than it's thick has an impedance that hardly changes, so rounding
// the ratio doesn't keep it in order. Each step here moves the effective width by about one float.
test "where a stripline's curve is flat, its impedance still never rises" (
  thickness: Share,
  start: Share,
) {
  stackup = Stackup { ..inner, thickness: inner.height * along(thickness, 1e-3, 1e14) }
  var width = stackup.thickness * along(start, 1e-17, 1e-6), previous = F64.max_value()
  for _ in 0..200 {
    width += stackup.thickness * 1e-16
    ohms = stackup.extrapolate_impedance(width).ohms
    expect ohms <= previous
    previous = ohms
  }
}

test "the impedances that a refusal offers can be solved for" (board: Board) {
  stackup = board.in_trace_range()
  expect_printed_reach_is_solved(ohms => stackup.width_for(ohms).ohms)

  foil = Stackup { ..stackup, thickness: stackup.height * along(board.thickness, 1e-50, 2.0) }
  expect_printed_reach_is_solved(ohms => foil.width_for(ohms).ohms)

  // These include reaches that are narrower than a hundredth of an ohm.
  for span in Span.all {
    expect_printed_reach_is_solved(ohms => board.within(span).extrapolate_width_for(ohms).ohms)
  }
}

test "any floats at all get a refusal or a finite impedance" (stackup: Stackup, x: F64) {
  for call in 0..4 {
    trace = match call {
      0 => stackup.impedance(x)
      1 => stackup.width_for(x)
      2 => stackup.extrapolate_impedance(x)
      else => stackup.extrapolate_width_for(x)
    } catch _ {
      continue
    }

    expect 0.0 < trace.ohms < F64.infinity()
  }
}
