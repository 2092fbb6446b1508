// Tests the calls for differential pairs, as a user sees them.

import /impedance { Bounds, Input, Line, Pair, PairRange, Refusal, Stackup, pair_range }
import ./helpers {
  Board, Share, Span, along, expect_printed_reach_is_solved, inner, length_in_range, message, outer,
  refusal,
}

const width_ratios = Bounds { low: 0.1, high: 10.0 }
const gap_ratios = Bounds { low: 0.05, high: 10.0 }
const permittivities = Bounds { low: 1.0, high: 18.0 }

expect pair_range
  == PairRange { width_ratios, gap_ratios, permittivities, max_thickness_ratio: 2.0 }

test "common pairs are close to the owner's field solver" {
  two_layer = Stackup { ..outer, height: 1.6 }
  flex = Stackup { ..outer, height: 0.025, permittivity: 3.4 }
  (stackup, width, gap, ohms, tolerance) = each(
    (outer, 0.25, 0.2, 100.0, 0.03),
    (outer, 0.25, 0.15, 94.2, 0.03),
    (outer, 0.25, 2.0, 120.0, 0.03),
    (inner, 0.12, 0.2, 93.9, 0.03),
    (inner, 0.12, 0.15, 87.6, 0.03),
    (two_layer, 0.8, 0.15, 85.5, 0.05),
    (flex, 0.04, 0.05, 84.7, 0.05),
  )
  pair = stackup.pair_impedance(width, gap)
  expect pair.ohms.is_near(ohms, ohms * tolerance)
  expect (pair.stackup, pair.width, pair.gap, pair.is_extrapolated) == (stackup, width, gap, false)
}

expect outer.pair_impedance(0.25, 2.0).ohms <= 2.0 * 60.36

test "a pair doesn't print as a single trace does" {
  expect "{outer.pair_impedance(width: 0.25, gap: 0.2)}" == "100.51 ohms differential"
}

test "the unit of length doesn't matter to a pair" {
  microns = Stackup { ..outer, height: 200.0, thickness: 35.0 }
  expect microns.pair_impedance(250.0, 150.0).ohms == outer.pair_impedance(0.25, 0.15).ohms
}

test "a refusal names the gap when it's at fault" {
  (gap, reason, words) = each(
    (
      2.1,
      Refusal.ratio_out_of_range(:gap, 10.5, gap_ratios),
      "the gap-to-height ratio is 10.5, but the formula is valid from 0.05 to 10",
    ),
    (
      0.017,
      Refusal.too_thick(:gap, 0.035, 0.034),
      "the gap is too small for the copper: the thickness is 0.035, and the gap allows 0.034",
    ),
    (0.0, Refusal.not_positive(:gap), "the gap has to be a finite number above zero"),
    (-0.1, Refusal.not_positive(:gap), "the gap has to be a finite number above zero"),
  )
  expect refusal(() => outer.pair_impedance(0.25, gap)) == reason
  expect reason.text() == words
}

test "a pair's range is narrower than a single trace's" {
  expect refusal(() => outer.pair_impedance(0.019, each(0.15, 2.1)))
    == :ratio_out_of_range(:width, 0.019 / 0.2, width_ratios)

  ceramic = Stackup { ..outer, permittivity: 20.0 }
  expect message(() => ceramic.pair_impedance(0.019, 0.15))
    == "the permittivity is 20, but the formula is valid from 1 to 18"
  expect outer.impedance(0.019) succeeds
  expect ceramic.impedance(0.019) succeeds
}

// Each row mends the fault that the one above was refused for, and leaves the later ones.
test "a pair's faults are refused in order" {
  (width, gap, height, thickness, permittivity, reason) = each(
    (0.0, 0.0, 0.0, 0.0, 0.5, Refusal.not_positive(:width)),
    (0.01, 0.0, 0.0, 0.0, 0.5, Refusal.not_positive(:gap)),
    (0.01, 0.01, 0.0, 0.0, 0.5, Refusal.not_positive(:height)),
    (0.01, 0.01, 1.0, 0.0, 0.5, Refusal.not_positive(:thickness)),
    (0.01, 0.01, 1.0, 3.0, 0.5, Refusal.impossible_permittivity),
    (0.01, 0.01, 1.0, 3.0, 20.0, Refusal.permittivity_out_of_range(20.0, permittivities)),
    (0.01, 0.01, 1.0, 3.0, 4.3, Refusal.ratio_out_of_range(:width, 0.01, width_ratios)),
    (0.25, 0.01, 1.0, 3.0, 4.3, Refusal.ratio_out_of_range(:gap, 0.01, gap_ratios)),
    (0.25, 0.1, 1.0, 3.0, 4.3, Refusal.too_thick(:height, 3.0, 2.0)),
    (0.25, 0.1, 1.0, 1.0, 4.3, Refusal.too_thick(:width, 1.0, 0.5)),
    (0.5, 0.1, 1.0, 1.0, 4.3, Refusal.too_thick(:gap, 1.0, 0.2)),
    (0.5, 0.1, 1.0, 1e-60, 4.3, Refusal.not_computable),
  )
  stackup = Stackup { line: each(Line.all), height, thickness, permittivity }
  expect refusal(() => stackup.pair_impedance(width, gap)) == reason
}

test "a pair's range allows for rounding, and for no more" {
  foil = Stackup { ..each(outer, inner), height: 1.0, thickness: 0.01, permittivity: 18.0 }
  thick = Stackup { ..foil, thickness: 2.0 }
  for (excess, is_accepted) in [(0.0, true), (5e-16, true), (2e-15, false)] {
    (less, more) = (1.0 - excess, 1.0 + excess)
    (stackup, width, gap) = each(
      (foil, 0.1 * less, 1.0),
      (foil, 10.0 * more, 1.0),
      (foil, 1.0, 0.05 * less),
      (foil, 1.0, 10.0 * more),
      (thick, less, 1.0),
      (thick, 1.0, less),
      (Stackup { ..foil, thickness: 2.0 * more }, 2.0, 2.0),
    )
    if is_accepted {
      expect stackup.pair_impedance(width, gap) succeeds
    } else {
      expect stackup.pair_impedance(width, gap) fails _
    }
  }
}

test "across the range, impedance rises with the gap, falls with the width, and is under double" (
  board: Board,
  share: Share,
) {
  stackup = board.in_pair_range()
  width = length_in_range(stackup, width_ratios, share)
  gap = length_in_range(stackup, gap_ratios, share)
  var closer = 0.0, narrower = F64.infinity()
  for step in 0..=50 {
    apart = stackup.pair_impedance(width, length_in_range(stackup, gap_ratios, step * 20)).ohms
    expect closer < apart < 2.0 * stackup.impedance(width).ohms
    closer = apart

    wider = stackup.pair_impedance(length_in_range(stackup, width_ratios, step * 20), gap).ohms
    expect 0.0 < wider < narrower
    narrower = wider
  }
}

// This lets one test cover both solvers. `given` is the length that isn't sought.
table Sought | input: Input | ratios: Bounds | given_input: Input | given_ratios: Bounds {
  width      | :width       | width_ratios   | :gap               | gap_ratios
  gap        | :gap         | gap_ratios     | :width             | width_ratios
}

fn Sought.pair(self, stackup: Stackup, given: F64, length: F64) -> Pair {
  match self {
    :width => stackup.pair_impedance(length, given)
    :gap => stackup.pair_impedance(given, length)
  }
}

fn Sought.solve(self, stackup: Stackup, given: F64, target: F64) -> Pair {
  match self {
    :width => stackup.pair_width_for(given, target)
    :gap => stackup.pair_gap_for(given, target)
  }
}

fn Sought.of(self, pair: Pair) -> F64 {
  if self is :width { pair.width } else { pair.gap }
}

fn Sought.expect_round_trip(self, stackup: Stackup, given: F64, target: F64) {
  pair = @solve(stackup, given, target)
  expect @pair(stackup, given, @of(pair)) == pair

  // This is far tighter than the promise, so that a weaker search shows before it matters.
  expect pair.ohms.is_near(target, 1e-6)
}

// Expects that the reach runs between these two impedances, and returns it.
fn Sought.expect_reach(self, stackup: Stackup, given: F64, one: F64, other: F64) -> Bounds {
  reach = Bounds { low: min(one, other), high: max(one, other) }
  @expect_round_trip(stackup, given, reach.low)
  @expect_round_trip(stackup, given, reach.high)
  for target in [reach.low.nextafter(0.0), reach.high.nextafter(F64.infinity()), 1e-300, 1e300] {
    expect refusal(() => @solve(stackup, given, target))
      == :out_of_reach(@input, target, reach, false)
  }

  reach
}

test "USB gets its width, and Ethernet its gap" {
  expect 0.255 <= outer.pair_width_for(gap: 0.15, target_ohms: 90.0).width <= 0.303
  Sought.width.expect_round_trip(outer, 0.15, 90.0)
  expect 0.17 <= outer.pair_gap_for(width: 0.25, target_ohms: 100.0).gap <= 0.24
  Sought.gap.expect_round_trip(outer, 0.25, 100.0)
}

test "a stripline pair gets its width and its gap, or is told what the gaps reach" {
  expect inner.pair_width_for(gap: 0.2, target_ohms: 100.0).width.to_fixed(4) == "0.0968"
  expect inner.pair_gap_for(width: 0.12, target_ohms: 90.0).gap.to_fixed(4) == "0.1699"
  expect message(() => inner.pair_gap_for(width: 0.12, target_ohms: 120.0))
    == "no gap in range gives 120 ohms, only about 37.58 to 106.87"
}

test "a pair's solved length keeps its last digits, even near the ends of the range" {
  (sought, stackup, given, target, length) = each(
    (Sought.width, outer, 0.15, 26.87, 1.999048568513938),
    (Sought.width, outer, 0.15, 90.0, 0.27860217914908814),
    (Sought.width, outer, 0.15, 189.11, 0.020005818310863097),
    (Sought.width, inner, 0.15, 90.0, 0.10978084699671334),
    (Sought.gap, outer, 0.25, 47.81, 0.017504084766349962),
    (Sought.gap, outer, 0.25, 100.0, 0.19508181470145056),
    (Sought.gap, inner, 0.12, 90.0, 0.16987970100398012),
  )
  expect sought.of(sought.solve(stackup, given, target)).is_near(length, length * 1e-12)
}

test "a target that no gap reaches is told what the gaps do reach" {
  (near, far) = (outer.pair_impedance(0.25, 0.0175), outer.pair_impedance(0.25, 2.0))
  expect Sought.gap.expect_reach(outer, 0.25, near.ohms, far.ohms).low.is_near(48.7, 48.7 * 0.05)
  expect message(() => outer.pair_gap_for(0.25, 125.0))
    == "no gap in range gives 125 ohms, only about 47.81 to 120.1"
  expect_printed_reach_is_solved(ohms => outer.pair_gap_for(0.25, ohms).ohms)
}

test "a target that no width reaches is told what the widths do reach" {
  (wide, narrow) = (outer.pair_impedance(2.0, 0.15), outer.pair_impedance(0.02, 0.15))
  reach = Sought.width.expect_reach(outer, 0.15, wide.ohms, narrow.ohms)
  expect reach.low.is_near(26.8, 26.8 * 0.05) and reach.high.is_near(186.4, 186.4 * 0.05)
  expect message(() => outer.pair_width_for(0.15, 20.0))
    == "no width in range gives 20 ohms, only about 26.87 to 189.11"
}

expect refusal(() => outer.pair_width_for(0.017, 90.0)) == :too_thick(:gap, 0.035, 0.034)

// As above, each row mends one fault. No pair has this target.
test "solving refuses what it was given in order, and before it looks at the reach" {
  sought = each(Sought.all)
  (name, valid) = (sought.given_input, sought.given_ratios)
  (given, target, height, thickness, permittivity, reason) = each(
    (0.0, 0.0, 0.0, 0.0, 0.5, Refusal.not_positive(name)),
    (20.0, 0.0, 0.0, 0.0, 0.5, Refusal.not_positive(:target)),
    (20.0, 1e6, 0.0, 0.0, 0.5, Refusal.not_positive(:height)),
    (20.0, 1e6, 1.0, 0.0, 0.5, Refusal.not_positive(:thickness)),
    (20.0, 1e6, 1.0, 3.0, 0.5, Refusal.impossible_permittivity),
    (20.0, 1e6, 1.0, 3.0, 20.0, Refusal.permittivity_out_of_range(20.0, permittivities)),
    (20.0, 1e6, 1.0, 3.0, 4.3, Refusal.ratio_out_of_range(name, 20.0, valid)),
    (0.01, 1e6, 1.0, 3.0, 4.3, Refusal.ratio_out_of_range(name, 0.01, valid)),
    (0.25, 1e6, 1.0, 3.0, 4.3, Refusal.too_thick(:height, 3.0, 2.0)),
    (0.25, 1e6, 1.0, 1.0, 4.3, Refusal.too_thick(name, 1.0, 0.5)),
    (0.25, 1e6, 1.0, 1e-60, 4.3, Refusal.not_computable),
  )
  stackup = Stackup { line: each(Line.all), height, thickness, permittivity }
  expect refusal(() => sought.solve(stackup, given, target)) == reason
}

test "any pair in range can be solved for, and the reach ends at the ends of the range" (
  board: Board,
  sought: Sought,
  given_share: Share,
  share: Share,
) {
  stackup = board.in_pair_range()
  given = length_in_range(stackup, sought.given_ratios, given_share)
  ohms = [0, share, 1000].map(at => {
    sought.pair(stackup, given, length_in_range(stackup, sought.ratios, at)).ohms
  })

  sought.expect_round_trip(stackup, given, ohms[1])
  _ = sought.expect_reach(stackup, given, ohms[0], ohms[2])
  expect_printed_reach_is_solved(target => sought.solve(stackup, given, target).ohms)
}

// This finds the narrowest length by trial, with half the thickness on each side of a step in the
// ratio's rounding.
test "a pair's reach ends at the last float that's accepted" (
  board: Board,
  sought: Sought,
  share: Share,
) {
  unbounded = board.in_pair_range()
  (given, widest) = (unbounded.height, 10.0 * unbounded.height)
  step = ((along(share, 0.11, 0.99).bits() >> 20) << 20) + (1 << 19)
  for bits in step - 4..step + 16 {
    stackup = Stackup { ..unbounded, thickness: 2.0 * unbounded.height * F64.from_bits(bits) }
    var narrowest = sought.pair(stackup, given, stackup.thickness / 2.0)
    loop {
      length = sought.of(narrowest).nextafter(0.0)
      narrowest = sought.pair(stackup, given, length) catch :too_thick(_, _, _) { break }
    }

    _ = sought.expect_reach(
      stackup,
      given,
      narrowest.ohms,
      sought.pair(stackup, given, widest).ohms,
    )
  }
}

test "at any height, both ends of a pair's range are solved for if a normal float can hold them" {
  sought = each(Sought.all)
  line = each(Line.all)
  thickness = each(0.01, 0.1, 0.2, 2.0)
  for exponent in -320..=307 {
    height = F64.from_decimal(1, exponent)
    stackup = Stackup { ..outer, line, height, thickness: height * thickness }
    for length in [max(height * sought.ratios.low, stackup.thickness / 2.0), height * 10.0] {
      if length >= F64.smallest_normal() {
        sought.expect_round_trip(stackup, height, sought.pair(stackup, height, length).ohms)
      } else {
        // A length this small has few digits, and may have been rounded out of range.
        inside = length.nextafter(2.0 * height)
        target = sought.pair(stackup, height, inside).ohms
        expect sought.solve(stackup, height, target) fails :not_computable
      }
    }
  }
}

fn Sought.extrapolate(self, stackup: Stackup, given: F64, length: F64) -> Pair {
  match self {
    :width => stackup.extrapolate_pair_impedance(length, given)
    :gap => stackup.extrapolate_pair_impedance(given, length)
  }
}

fn Sought.explore(self, stackup: Stackup, given: F64, target: F64) -> Pair {
  match self {
    :width => stackup.extrapolate_pair_width_for(given, target)
    :gap => stackup.extrapolate_pair_gap_for(given, target)
  }
}

test "the opt-outs give what's refused by default, and mark it" {
  expect "{outer.extrapolate_pair_impedance(0.25, 2.1)}"
    == "120.16 ohms differential (extrapolated)"

  wide = outer.extrapolate_pair_width_for(0.15, 20.0)
  expect wide.width > 2.0 and wide.is_extrapolated and wide.ohms.is_near(20.0, 1e-6)

  close = Stackup { ..outer, permittivity: 20.0 }.extrapolate_pair_gap_for(0.019, 20.0)
  expect close.gap < 0.0175 and close.is_extrapolated and close.ohms.is_near(20.0, 1e-6)
}

test "no gap gives more than twice a single trace's impedance, even to the opt-out" {
  expect outer.extrapolate_pair_gap_for(0.25, 125.0) fails :out_of_reach(:gap, _, _, true)
  expect message(() => outer.extrapolate_pair_gap_for(0.25, 125.0))
    == "no computable gap gives 125 ohms, only about 0.01 to 120.72 (extrapolated)"
}

test "in range, a pair's opt-out gives the same impedance, but still marks it" (
  board: Board,
  width_share: Share,
  gap_share: Share,
) {
  stackup = board.in_pair_range()
  width = length_in_range(stackup, width_ratios, width_share)
  gap = length_in_range(stackup, gap_ratios, gap_share)
  pair = stackup.extrapolate_pair_impedance(width, gap)
  expect pair.ohms == stackup.pair_impedance(width, gap).ohms and pair.is_extrapolated
}

test "every call for a pair refuses what can't exist, even an opt-out" {
  bad = each(0.0, -0.0, -0.1, F64.nan(), F64.infinity())
  sought = each(Sought.all)
  (stackup, given, reason) = each(
    (outer, bad, Refusal.not_positive(sought.given_input)),
    (Stackup { ..outer, height: bad }, 0.2, Refusal.not_positive(:height)),
    (Stackup { ..outer, thickness: bad }, 0.2, Refusal.not_positive(:thickness)),
    (Stackup { ..outer, permittivity: bad }, 0.2, Refusal.impossible_permittivity),
  )
  expect refusal(() => sought.pair(stackup, given, 0.2)) == reason
  expect refusal(() => sought.solve(stackup, given, 90.0)) == reason
  expect refusal(() => sought.extrapolate(stackup, given, 0.2)) == reason
  expect refusal(() => sought.explore(stackup, given, 90.0)) == reason
  expect sought.solve(outer, 0.2, bad) fails :not_positive(:target)
  expect sought.explore(outer, 0.2, bad) fails :not_positive(:target)
}

// Each row mends the fault that the one above was refused for.
test "the opt-out refuses a pair's faults in order" {
  (width, gap, height, thickness, permittivity, reason) = each(
    (0.0, 0.0, 0.0, 0.0, 0.5, Refusal.not_positive(:width)),
    (1e-60, 0.0, 0.0, 0.0, 0.5, Refusal.not_positive(:gap)),
    (1e-60, 0.2, 0.0, 0.0, 0.5, Refusal.not_positive(:height)),
    (1e-60, 0.2, 0.2, 0.0, 0.5, Refusal.not_positive(:thickness)),
    (1e-60, 0.2, 0.2, 0.035, 0.5, Refusal.impossible_permittivity),
    (1e-60, 0.2, 0.2, 0.035, 4.3, Refusal.not_computable),
  )
  stackup = Stackup { line: each(Line.all), height, thickness, permittivity }
  expect refusal(() => stackup.extrapolate_pair_impedance(width, gap)) == reason
}

expect message(() => outer.extrapolate_pair_impedance(1e-60, 0.2))
  == "the lengths are too extreme to compute with"

test "a pair's opt-outs refuse lengths that floats can't compute with" {
  extreme = each(1.99e-51, 2.01e49)
  sought = each(Sought.all)
  (stackup, given) = each((outer, extreme), (Stackup { ..outer, thickness: extreme }, 0.2))
  expect sought.extrapolate(stackup, given, 0.2) fails :not_computable
  expect sought.explore(stackup, given, 90.0) fails :not_computable
}

// Expects the three rules of order at each of these ratios, which rise.
fn Sought.expect_order(self, stackup: Stackup, given: F64, ratios: [F64]) {
  pairs = ratios.map(ratio => @extrapolate(stackup, given, stackup.height * ratio))
  for pair in pairs {
    expect 0.0 < pair.ohms <= 2.0 * stackup.extrapolate_impedance(pair.width).ohms
  }

  ohms = pairs.map(pair => pair.ohms)
  expect ohms.all(x => x.is_finite())
  expect (if self is :gap { ohms } else { ohms.reversed() }).is_sorted()
}

test "an extrapolated pair keeps its order, over long steps and the very slightest" (
  board: Board,
  sought: Sought,
  given_share: Share,
  start: Share,
) {
  for span in Span.all {
    stackup = board.within(span)
    given = stackup.height * span.ratio(given_share)
    sought.expect_order(stackup, given, List.filled_by(101, i => span.ratio(i * 10)))

    first = span.ratio(min(start, 999))
    for growth in [2e-16, 1e-10, 1e-6] {
      sought.expect_order(stackup, given, List.filled_by(30, i => first * (1.0 + growth * F64(i))))
    }
  }
}

test "any extrapolated pair can be solved for, and the reach ends at the computable lengths" (
  board: Board,
  sought: Sought,
  given_share: Share,
  share: Share,
) {
  for span in Span.all {
    stackup = board.within(span)
    given = stackup.height * span.ratio(given_share)
    ohms = [1e-50, span.ratio(share), 1e50].map(ratio => {
      sought.extrapolate(stackup, given, stackup.height * ratio).ohms
    })

    for target in ohms {
      pair = sought.explore(stackup, given, target)
      expect pair.ohms.is_near(target, target * 1e-9)
      expect sought.extrapolate(stackup, given, sought.of(pair)) == pair
    }

    reach = Bounds { low: min(ohms[0], ohms[2]), high: max(ohms[0], ohms[2]) }
    for target in [reach.low.nextafter(0.0), reach.high.nextafter(F64.infinity())] {
      expect refusal(() => sought.explore(stackup, given, target))
        == :out_of_reach(sought.input, target, reach, true)
    }

    expect_printed_reach_is_solved(target => sought.explore(stackup, given, target).ohms)
  }
}

test "any floats at all get a refusal or a pair with a finite impedance" (
  stackup: Stackup,
  sought: Sought,
  given: F64,
  x: F64,
) {
  for call in 0..4 {
    pair = match call {
      0 => sought.pair(stackup, given, x)
      1 => sought.solve(stackup, given, x)
      2 => sought.extrapolate(stackup, given, x)
      else => sought.explore(stackup, given, x)
    } catch _ {
      continue
    }

    expect 0.0 < pair.ohms < F64.infinity()
  }
}
