// Tests the spreads of traces and pairs, as a user sees them. The tests come in five groups:
// - what a spread gives, and its mark
// - that it holds every etch
// - a bad tolerance
// - an etch that's refused
// - an etch that's on a bound, or just beyond

import /impedance { Bounds, EtchFault, Input, Line, Refusal, Spread, Stackup, pair_range }
import ./helpers {
  Board, Share, Span, along, inner, length_in_range, message, outer, refusal, width_in_range,
}

// What a spread gives, and its mark.

test "a trace's spread runs from its widest etch to its narrowest" {
  (trace, tolerance, wide, narrow, words) = each(
    (outer.impedance(0.35), 0.02, 0.37, 0.33, "49.16 to 52.36 ohms"),
    (outer.impedance(0.35), 0.04, 0.39, 0.31, "47.72 to 54.14 ohms"),
    (inner.impedance(0.15), 0.02, 0.17, 0.13, "46.41 to 51.92 ohms"),
  )
  spread = trace.spread(tolerance)
  expect spread.low_ohms == trace.stackup.impedance(wide).ohms
  expect spread.high_ohms == trace.stackup.impedance(narrow).ohms
  expect "{spread}" == words and not spread.is_extrapolated
}

expect "{outer.width_for(50.0).spread(0.02)}" == "48.50 to 51.60 ohms"

test "a pair's gap shrinks by as much as etching widens its traces" {
  spread = inner.pair_impedance(0.12, 0.2).spread(0.02)
  expect spread.low_ohms == inner.pair_impedance(0.14, 0.18).ohms
  expect spread.high_ohms == inner.pair_impedance(0.1, 0.22).ohms
  expect "{spread}" == "86.25 to 100.80 ohms differential"
  expect spread.is_differential and not spread.is_extrapolated
}

expect "{outer.pair_width_for(0.15, 90.0).spread(0.02)}" == "84.42 to 95.66 ohms differential"

test "a solved gap has a spread, as a solved width does" {
  expect "{outer.pair_gap_for(0.25, 100.0).spread(0.02)}" == "94.46 to 105.78 ohms differential"
}

test "the lengths and the tolerance may be in mils" {
  mils = Stackup { ..outer, height: 8.0, thickness: 1.4 }
  trace = mils.width_for(50.0)
  expect trace.width.to_fixed(3) == "14.360"
  expect "{trace.spread(0.8)}" == "48.50 to 51.60 ohms"

  pair = mils.pair_width_for(gap: 6.0, target_ohms: 90.0)
  expect pair.width.to_fixed(3) == "11.144"
  expect "{pair.spread(0.8)}" == "84.42 to 95.66 ohms differential"
}

test "an extrapolated trace's spread is marked, even in range" {
  expect "{outer.extrapolate_impedance(25.0).spread(0.5)}" == "1.39 to 1.44 ohms (extrapolated)"

  marked = outer.extrapolate_impedance(0.35).spread(0.02)
  checked = outer.impedance(0.35).spread(0.02)
  expect (marked.low_ohms, marked.high_ohms) == (checked.low_ohms, checked.high_ohms)
  expect marked.is_extrapolated and not marked.is_differential
}

test "an extrapolated pair's spread is marked, even in range" {
  expect "{outer.extrapolate_pair_impedance(0.25, 2.5).spread(0.02)}"
    == "115.84 to 125.19 ohms differential (extrapolated)"
  expect "{inner.extrapolate_pair_impedance(0.12, 0.2).spread(0.02)}"
    == "86.25 to 100.80 ohms differential (extrapolated)"
}

test "what an opt-out solves has a marked spread, if some width is left" {
  trace = outer.extrapolate_width_for(150.0)
  expect "{trace.spread(0.002)}" == "144.41 to 158.23 ohms (extrapolated)"
  expect message(() => trace.spread(0.02)) == "an etching tolerance of 0.02 leaves no width"

  pair = outer.extrapolate_pair_width_for(gap: 0.15, target_ohms: 20.0)
  expect "{pair.spread(0.02)}" == "19.72 to 20.26 ohms differential (extrapolated)"
}

// A spread holds every etch.

// Widens the tolerance from far less than one float of any length, up to `most`. `ohms_at` is the
// impedance once the width has grown by that much.
fn expect_spreads_hold(
  most: F64,
  is_marked: Bool,
  spread_at: fn(F64) -> Spread fails Refusal,
  ohms_at: fn(F64) -> F64 fails Refusal,
) {
  var low = ohms_at(0.0), high = low
  for step in 0..=40 {
    tolerance = most * along(step * 25, 1e-20, 1.0)
    spread = spread_at(tolerance)
    expect spread.is_extrapolated == is_marked
    expect 0.0 < spread.low_ohms <= low and high <= spread.high_ohms < F64.infinity()
    low = spread.low_ohms
    high = spread.high_ohms

    for share in [-1.0, -0.999999, -0.5, 0.0, 0.5, 0.999999, 1.0] {
      expect low <= ohms_at(share * tolerance) <= high
    }
  }
}

// How far a length can move either way, and stay in range.
fn room_in_range(stackup: Stackup, ratios: Bounds, length: F64) -> F64 {
  min(length - length_in_range(stackup, ratios, 0), length_in_range(stackup, ratios, 1000) - length)
}

test "a trace's spread holds every etch, and never shrinks as the tolerance grows" (
  board: Board,
  share: Share,
) {
  stackup = board.in_trace_range()
  trace = stackup.impedance(width_in_range(stackup, share.clamp(1, 999)))
  room = room_in_range(stackup, stackup.line.ratios, trace.width)
  expect_spreads_hold(
    0.999 * room,
    is_marked: false,
    tolerance => trace.spread(tolerance),
    growth => stackup.impedance(trace.width + growth).ohms,
  )
}

test "a pair's spread holds every etch, and never shrinks as the tolerance grows" (
  board: Board,
  width_share: Share,
  gap_share: Share,
) {
  stackup = board.in_pair_range()
  pair = stackup.pair_impedance(
    length_in_range(stackup, pair_range.width_ratios, width_share.clamp(1, 999)),
    length_in_range(stackup, pair_range.gap_ratios, gap_share.clamp(1, 999)),
  )
  room = min(
    room_in_range(stackup, pair_range.width_ratios, pair.width),
    room_in_range(stackup, pair_range.gap_ratios, pair.gap),
  )
  expect_spreads_hold(
    0.999 * room,
    is_marked: false,
    tolerance => pair.spread(tolerance),
    growth => stackup.pair_impedance(pair.width + growth, pair.gap - growth).ohms,
  )
}

test "a marked trace's spread holds every etch, and never shrinks as the tolerance grows" (
  board: Board,
  share: Share,
) {
  for span in Span.all {
    stackup = board.within(span)
    trace = stackup.extrapolate_impedance(stackup.height * along(share, 1e-46, 1e49))
    expect_spreads_hold(
      0.999 * trace.width,
      is_marked: true,
      tolerance => trace.spread(tolerance),
      growth => stackup.extrapolate_impedance(trace.width + growth).ohms,
    )
  }
}

test "a marked pair's spread holds every etch, and never shrinks as the tolerance grows" (
  board: Board,
  width_share: Share,
  gap_share: Share,
) {
  for span in Span.all {
    stackup = board.within(span)
    pair = stackup.extrapolate_pair_impedance(
      stackup.height * span.ratio(width_share.clamp(20, 980)),
      stackup.height * span.ratio(gap_share.clamp(20, 980)),
    )
    expect_spreads_hold(
      0.9 * min(pair.width, pair.gap),
      is_marked: true,
      tolerance => pair.spread(tolerance),
      growth => stackup.extrapolate_pair_impedance(pair.width + growth, pair.gap - growth).ohms,
    )
  }
}

test "any tolerance at all gets a refusal or a spread around the trace" (tolerance: F64) {
  for trace in [outer.impedance(0.35), inner.extrapolate_impedance(1e30)] {
    spread = trace.spread(tolerance) catch _ { continue }
    expect 0.0 < spread.low_ohms <= trace.ohms <= spread.high_ohms < F64.infinity()
  }
}

test "any tolerance at all gets a refusal or a spread around the pair" (tolerance: F64) {
  for pair in [outer.pair_impedance(0.25, 0.15), inner.extrapolate_pair_impedance(1e30, 1e29)] {
    spread = pair.spread(tolerance) catch _ { continue }
    expect 0.0 < spread.low_ohms <= pair.ohms <= spread.high_ohms < F64.infinity()
  }
}

// A bad tolerance.

test "a trace's tolerance has to be a finite number above zero" {
  trace = each(
    outer.impedance(0.35),
    outer.extrapolate_impedance(25.0),
    outer.extrapolate_impedance(0.35),
  )
  bad = each(0.0, -0.0, -0.02, F64.infinity(), -F64.infinity(), F64.nan())
  expect trace.spread(bad) fails :not_positive(:tolerance)
  expect message(() => trace.spread(bad)) == "the tolerance has to be a finite number above zero"
}

test "a pair's tolerance has to be a finite number above zero" {
  pair = each(outer.pair_width_for(0.15, 90.0), outer.extrapolate_pair_impedance(0.25, 2.5))
  bad = each(0.0, -0.0, -0.02, F64.infinity(), -F64.infinity(), F64.nan())
  expect pair.spread(bad) fails :not_positive(:tolerance)
  expect message(() => pair.spread(bad)) == "the tolerance has to be a finite number above zero"
}

// An etch that's refused.

test "a trace that could be etched away has no spread, even if it's marked" {
  trace = each(outer.impedance(0.35), outer.extrapolate_impedance(0.35))
  tolerance = each(0.35, 0.4, 25.0, F64.max_value())
  expect refusal(() => trace.spread(tolerance)) == :bad_etch(tolerance, :nothing_left(:width))
}

// In the second row, the narrowest etch is out of range too.
test "a pair that could be etched away or shorted has no spread, even if it's marked" {
  (tolerance, length) =
    each((0.15, Input.gap), (0.24, Input.gap), (0.25, Input.width), (1e300, Input.width))
  pair = each(outer.pair_impedance(0.25, 0.15), outer.extrapolate_pair_impedance(0.25, 0.15))
  expect refusal(() => pair.spread(tolerance)) == :bad_etch(tolerance, :nothing_left(length))
}

test "a pair's refusal says which length the tolerance would use up" {
  pair = each(outer.pair_impedance(0.25, 0.15), outer.extrapolate_pair_impedance(0.25, 0.15))
  expect message(() => pair.spread(0.8)) == "an etching tolerance of 0.8 leaves no width"
  expect message(() => pair.spread(0.15)) == "an etching tolerance of 0.15 leaves no gap"
}

test "a trace that etching takes out of range has a spread only if it's marked" {
  foil = Stackup { ..outer, height: 1.0, thickness: 0.001 }
  (stackup, width, tolerance, fault) = each(
    (outer, 0.03125, 0.015625, EtchFault.too_thick(:width, 0.035, 0.03125)),
    (outer, 20.0, 0.5, EtchFault.ratio_out_of_range(:width, 102.5, outer.line.ratios)),
    (foil, 0.015625, 0.0078125, EtchFault.ratio_out_of_range(:width, 0.0078125, foil.line.ratios)),
    // Both ends are out of range.
    (outer, 16.0, 15.984375, EtchFault.too_thick(:width, 0.035, 0.03125)),
  )
  expect refusal(() => stackup.impedance(width).spread(tolerance)) == :bad_etch(tolerance, fault)
  expect stackup.extrapolate_impedance(width).spread(tolerance).is_extrapolated
}

test "a trace's etch has to be in the range of its own line" {
  widest = inner.impedance(4.0)
  expect message(() => widest.spread(0.1))
    == "at an etching tolerance of 0.1, the width-to-height ratio is 20.499999999999996, but the formula is valid from 0.01 to 20"
  expect "{outer.impedance(4.0).spread(0.1)}" == "7.87 to 8.23 ohms"
}

test "a pair that etching takes out of range has a spread only if it's marked" {
  (thickness, width, gap, tolerance, fault) = each(
    (
      0.01,
      0.125,
      1.0,
      0.0625,
      EtchFault.ratio_out_of_range(:width, 0.0625, pair_range.width_ratios),
    ),
    (
      0.01,
      10.0,
      1.0,
      0.0625,
      EtchFault.ratio_out_of_range(:width, 10.0625, pair_range.width_ratios),
    ),
    (
      0.01,
      1.0,
      0.0625,
      0.03125,
      EtchFault.ratio_out_of_range(:gap, 0.03125, pair_range.gap_ratios),
    ),
    (0.01, 1.0, 10.0, 0.0625, EtchFault.ratio_out_of_range(:gap, 10.0625, pair_range.gap_ratios)),
    (1.0, 0.5, 1.0, 0.25, EtchFault.too_thick(:width, 1.0, 0.5)),
    (1.0, 1.0, 0.5, 0.25, EtchFault.too_thick(:gap, 1.0, 0.5)),
    // Both ends are out of range, and the narrowest etch is checked first.
    (1.0, 0.5, 0.5, 0.25, EtchFault.too_thick(:width, 1.0, 0.5)),
  )
  stackup = Stackup { ..each(outer, inner), height: 1.0, thickness }
  expect refusal(() => stackup.pair_impedance(width, gap).spread(tolerance))
    == :bad_etch(tolerance, fault)
  expect stackup.extrapolate_pair_impedance(width, gap).spread(tolerance).is_extrapolated
}

test "a trace's refusal says when it's the etch that's at fault" {
  expect message(() => outer.impedance(0.35).spread(0.35))
    == "an etching tolerance of 0.35 leaves no width"
  expect message(() => outer.impedance(0.03).spread(0.02))
    .starts_with("at an etching tolerance of 0.02, the width is too small for the copper")
  expect message(() => outer.impedance(0.03).spread(0.0))
    == "the tolerance has to be a finite number above zero"
}

test "a pair's refusal says when it's only the etch that's out of range" {
  pair = Stackup { ..outer, height: 1.6 }.pair_width_for(gap: 0.1, target_ohms: 90.0)
  expect "{pair.spread(0.02)}" == "82.95 to 96.35 ohms differential"
  expect message(() => pair.spread(0.025))
    == "at an etching tolerance of 0.025, the gap-to-height ratio is 0.04687500000000001, but the formula is valid from 0.05 to 10"
  expect refusal(() => pair.spread(0.025))
    == :bad_etch(0.025, :ratio_out_of_range(:gap, 0.04687500000000001, pair_range.gap_ratios))
}

test "a marked trace's spread is refused if floats can't compute with an end" {
  (width, tolerance) = each((3e-51, 2e-51), (1.5e49, 1e49))
  reason = refusal(() => outer.extrapolate_impedance(width).spread(tolerance))
  expect reason == :bad_etch(tolerance, :not_computable)
  expect reason.text()
    == "at an etching tolerance of {tolerance}, the lengths are too extreme to compute with"
}

test "a marked pair's spread is refused if floats can't compute with an end" {
  (length, other, tolerance) = each((3e-51, 0.2, 2e-51), (1.9e49, 1e49, 2e48))
  pair = each(
    outer.extrapolate_pair_impedance(length, other),
    outer.extrapolate_pair_impedance(other, length),
  )
  expect refusal(() => pair.spread(tolerance)) == :bad_etch(tolerance, :not_computable)
}

test "a width that etching makes too large for a float is refused, marked or not" {
  huge = Stackup { ..outer, height: 1e308, thickness: 1e307 }
  trace = each(huge.impedance(1.5e308), huge.extrapolate_impedance(1.5e308))
  expect refusal(() => trace.spread(1e308)) == :bad_etch(1e308, :not_finite(:width))
  expect message(() => trace.spread(1e308))
    == "at an etching tolerance of {1e308}, the width has to be a finite number above zero"
}

test "a gap that etching makes too large for a float is refused, marked or not" {
  huge = Stackup { ..outer, height: 1e308, thickness: 1e307 }
  pair = each(huge.pair_impedance(1e308, 1.5e308), huge.extrapolate_pair_impedance(1e308, 1.5e308))
  expect pair.ohms.to_fixed(2) == "123.44"
  expect refusal(() => pair.spread(5e307)) == :bad_etch(5e307, :not_finite(:gap))
}

// Returns the words of a call's refusal, or none if it succeeds.
fn refusal_text<T>(call: fn() -> T fails Refusal) -> Text? {
  _ = call() catch e { return e.text() }
  none
}

// A spread has its own list of checks, which has to keep the order that drawn lengths get.
test "a pair's etch is refused for what those lengths would be if they were drawn" {
  stackup = Stackup { line: :stripline, height: 16.0, thickness: each(1.0, 5.0), permittivity: 4.3 }

  // These reach past each of the bounds, and floats subtract them exactly.
  lengths = [1.0, 2.0, 3.0, 5.0, 9.0, 17.0, 80.0, 158.0, 160.0]
  for width in lengths {
    for gap in lengths {
      pair = stackup.pair_impedance(width, gap) catch _ { continue }
      for tolerance in [0.25, 0.5, 1.5, 2.5, 4.5, 8.5, 79.5, 157.5] {
        if tolerance >= min(width, gap) { break }

        as_drawn = refusal_text(() => stackup.pair_impedance(width - tolerance, gap + tolerance))
          else refusal_text(() => stackup.pair_impedance(width + tolerance, gap - tolerance))
        expect refusal_text(() => pair.spread(tolerance))
          == as_drawn.map(words => "at an etching tolerance of {tolerance}, {words}")
      }
    }
  }
}

// An etch that's on a bound, or just beyond.

test "a trace may be etched to the very end of the range" {
  expect outer.impedance(0.0375).spread(0.02).high_ohms == outer.impedance(0.0175).ohms
  expect outer.impedance(19.98).spread(0.02).low_ohms == outer.impedance(20.0).ohms
}

test "a tolerance that's many times what it leaves may still reach the end of the range" {
  trace = Stackup { ..inner, height: 0.3, thickness: 0.005 }.impedance(0.043)
  expect "{trace.spread(0.04)}" == "81.17 to 147.11 ohms"
  expect trace.spread(0.04000000001) fails :bad_etch(_, :ratio_out_of_range(:width, _, _))
}

// This leaves half the thickness.
expect "{outer.impedance(0.2815).spread(0.264)}" == "38.94 to 128.58 ohms"

test "a pair may be etched to the very end of its range" {
  spread = outer.pair_impedance(0.04, 0.0375).spread(0.02)
  expect spread.low_ohms == outer.pair_impedance(0.06, 0.0175).ohms
  expect spread.high_ohms == outer.pair_impedance(0.02, 0.0575).ohms
}

// This leaves a gap of 0.05 heights.
expect "{Stackup { ..outer, height: 1.0 }.pair_impedance(2.0, 0.563).spread(0.513)}"
  == "43.74 to 100.50 ohms differential"

// The rest etch a width or a gap to each of its bounds. Every length is worked out in whole
// numbers, as a caller's decimals would be, and only then becomes a float.

// The bounds are in hundredths of the height.
table Etched | least: Int | most: Int {
  microstrip | 1          | 10_000
  stripline  | 1          | 2_000
  pair_width | 10         | 1_000
  pair_gap   | 5          | 1_000
}

type Digits = Int where 1 <= it <= 2000
type Exponent = Int where -40 <= it <= 20

// The unit of length is 10^`exponent`. This many of them leave room for a part in 10^9.
const billion = 1_000_000_000

// A board whose lengths are whole numbers of some unit, with one of them to be etched.
data DecimalBoard {
  etched: Etched,
  line: Line,
  hundredth: Digits,
  copper: Digits,
  exponent: Exponent,
}

fn DecimalBoard.length(self, units: Int) -> F64 { F64.from_decimal(units, @exponent) }
fn DecimalBoard.hundredths(self, count: Int) -> Int { count * @hundredth * billion }

// This is up to half the height, so it's the copper that sets some narrow ends and not others.
fn DecimalBoard.half_thickness(self) -> Int {
  (1 + @copper * @copper * @hundredth / 80_000) * billion
}

fn DecimalBoard.least(self) -> Int { max(@hundredths(@etched.least), @half_thickness()) }
fn DecimalBoard.most(self) -> Int { @hundredths(@etched.most) }

fn DecimalBoard.stackup(self) -> Stackup {
  Stackup {
    line: Line.from_name(@etched.name) else @line,
    height: @length(@hundredths(100)),
    thickness: @length(2 * @half_thickness()),
    permittivity: 4.3,
  }
}

// A pair's other length is drawn where it has the most room.
fn DecimalBoard.other(self) -> Int {
  (max(@hundredths(10), @half_thickness()) + @hundredths(1000)) / 2
}

fn DecimalBoard.room(self) -> Int {
  if @etched is :pair_width | :pair_gap { @most() - @other() } else { (@most() - @least()) / 2 }
}

fn DecimalBoard.spread(self, drawn: Int, tolerance: Int) -> Spread fails Refusal {
  (stackup, length, other) = (@stackup(), @length(drawn), @length(@other()))
  match @etched {
    :microstrip | :stripline => stackup.impedance(length).spread(@length(tolerance))
    :pair_width => stackup.pair_impedance(length, other).spread(@length(tolerance))
    :pair_gap => stackup.pair_impedance(other, length).spread(@length(tolerance))
  }
}

// The impedance of a board that's drawn as it would be after this much `growth`.
fn DecimalBoard.ohms(self, drawn: Int, growth: Int) -> F64 {
  (stackup, length, other) = (@stackup(), @length(drawn + growth), @length(@other() - growth))
  match @etched {
    :microstrip | :stripline => stackup.impedance(length).ohms
    :pair_width => stackup.pair_impedance(length, other).ohms
    :pair_gap => stackup.pair_impedance(other, length).ohms
  }
}

// These run from the largest tolerance that there's room for to a millionth of it.
fn DecimalBoard.tolerances(self) -> List<Int> {
  var tolerances = List<Int>(), tolerance = @room()
  while tolerance >= @room() / 1_000_000 {
    tolerances.push(tolerance)
    tolerance = tolerance / 10 * 9
  }

  tolerances
}

test "an etch that's exactly on a bound gets its spread, however large the tolerance" (
  board: DecimalBoard,
) {
  for tolerance in board.tolerances() {
    for drawn in [board.least() + tolerance, board.most() - tolerance] {
      spread = board.spread(drawn, tolerance)
      expect not spread.is_extrapolated

      // Ratios are rounded to about ten digits, and the two ways to an end may round apart.
      ends = [board.ohms(drawn, -tolerance), board.ohms(drawn, tolerance)].sorted()
      expect spread.low_ohms.is_near(ends[0], ends[0] * 1e-9)
      expect spread.high_ohms.is_near(ends[1], ends[1] * 1e-9)
    }
  }
}

test "an etch that's outside a bound by a part in 10^9 is refused" (board: DecimalBoard) {
  for tolerance in board.tolerances() {
    narrow = board.least() - board.least() / billion
    wide = board.most() + board.most() / billion
    for drawn in [narrow + tolerance, wide - tolerance] {
      expect board.spread(drawn, tolerance) fails :bad_etch(
        _,
        :ratio_out_of_range(_, _, _) | :too_thick(_, _, _),
      )
    }
  }
}

test "a marked trace or pair may be etched to exactly the least length that's computable" (
  hundredth: Digits,
  line: Line,
) {
  height = F64.from_decimal(hundredth, -2)
  stackup = Stackup { line, height, thickness: 0.035, permittivity: 4.3 }
  for times in 1..=100 {
    tolerance = F64.from_decimal(hundredth * times * times, -52)
    drawn = F64.from_decimal(hundredth * (times * times + 1), -52)
    expect stackup.extrapolate_impedance(drawn).spread(tolerance) succeeds
    expect stackup.extrapolate_pair_impedance(drawn, drawn).spread(tolerance) succeeds
  }
}
