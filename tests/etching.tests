// Etches a width or a gap to exactly each of its bounds, and to just beyond. Every length is worked
// out in whole numbers, as a caller's decimals would be, and only then becomes a float.

import /impedance { Line, Refusal, Spread, Stackup }

// The bounds are in hundredths of the height.
table Etched | least: Int | most: Int {
  microstrip | 1          | 10_000
  stripline  | 1          | 2_000
  pair_width | 10         | 1_000
  pair_gap   | 5          | 1_000
}

type Digits = Int where 1 <= it <= 2000
type Exponent = Int where -40 <= it <= 20

// The unit of length is 10^`exponent`. This many of them leave room for a part in 10^9.
const billion = 1_000_000_000

data Board { etched: Etched, line: Line, hundredth: Digits, copper: Digits, exponent: Exponent }

fn Board.length(self, units: Int) -> F64 { F64.from_decimal(units, @exponent) }
fn Board.hundredths(self, count: Int) -> Int { count * @hundredth * billion }

// This is up to half the height, so it's the copper that sets some narrow ends and not others.
fn Board.half_thickness(self) -> Int { (1 + @copper * @copper * @hundredth / 80_000) * billion }

fn Board.least(self) -> Int { max(@hundredths(@etched.least), @half_thickness()) }
fn Board.most(self) -> Int { @hundredths(@etched.most) }

fn Board.stackup(self) -> Stackup {
  Stackup {
    line: Line.from_name(@etched.name) else @line,
    height: @length(@hundredths(100)),
    thickness: @length(2 * @half_thickness()),
    permittivity: 4.3,
  }
}

// A pair's other length is drawn where it has the most room.
fn Board.other(self) -> Int {
  (max(@hundredths(10), @half_thickness()) + @hundredths(1000)) / 2
}

fn Board.room(self) -> Int {
  if @etched is :pair_width | :pair_gap { @most() - @other() } else { (@most() - @least()) / 2 }
}

fn Board.spread(self, drawn: Int, tolerance: Int) -> Spread fails Refusal {
  (stackup, length, other) = (@stackup(), @length(drawn), @length(@other()))
  match @etched {
    :microstrip | :stripline => stackup.impedance(length).spread(@length(tolerance))
    :pair_width => stackup.pair_impedance(length, other).spread(@length(tolerance))
    :pair_gap => stackup.pair_impedance(other, length).spread(@length(tolerance))
  }
}

// The impedance of a board that's drawn as it would be after this much `growth`.
fn Board.ohms(self, drawn: Int, growth: Int) -> F64 {
  (stackup, length, other) = (@stackup(), @length(drawn + growth), @length(@other() - growth))
  match @etched {
    :microstrip | :stripline => stackup.impedance(length).ohms
    :pair_width => stackup.pair_impedance(length, other).ohms
    :pair_gap => stackup.pair_impedance(other, length).ohms
  }
}

// These run from the largest tolerance that there's room for to a millionth of it.
fn Board.tolerances(self) -> List<Int> {
  var tolerances = List<Int>(), tolerance = @room()
  while tolerance >= @room() / 1_000_000 {
    tolerances.push(tolerance)
    tolerance = tolerance / 10 * 9
  }

  tolerances
}

test "an etch that's exactly on a bound gets its spread, however large the tolerance" (
  board: Board,
) {
  for tolerance in board.tolerances() {
    for drawn in [board.least() + tolerance, board.most() - tolerance] {
      spread = board.spread(drawn, tolerance)
      expect not spread.is_extrapolated

      // Ratios are rounded to about ten digits, and the two ways to an end may round apart.
      ends = [board.ohms(drawn, -tolerance), board.ohms(drawn, tolerance)].sorted()
      expect spread.low_ohms.is_near(ends[0], ends[0] * 1e-9)
      expect spread.high_ohms.is_near(ends[1], ends[1] * 1e-9)
    }
  }
}

test "an etch that's outside a bound by a part in 10^9 is refused" (board: Board) {
  for tolerance in board.tolerances() {
    narrow = board.least() - board.least() / billion
    wide = board.most() + board.most() / billion
    for drawn in [narrow + tolerance, wide - tolerance] {
      expect board.spread(drawn, tolerance) fails :bad_etch(
        _,
        :ratio_out_of_range(_, _, _) | :too_thick(_, _, _),
      )
    }
  }
}

test "a marked trace or pair may be etched to exactly the least length that's computable" (
  hundredth: Digits,
  line: Line,
) {
  height = F64.from_decimal(hundredth, -2)
  stackup = Stackup { line, height, thickness: 0.035, permittivity: 4.3 }
  for times in 1..=100 {
    tolerance = F64.from_decimal(hundredth * times * times, -52)
    drawn = F64.from_decimal(hundredth * (times * times + 1), -52)
    expect stackup.extrapolate_impedance(drawn).spread(tolerance) succeeds
    expect stackup.extrapolate_pair_impedance(drawn, drawn).spread(tolerance) succeeds
  }
}

// Returns the words of a call's refusal, or none if it succeeds.
fn refusal_text<T>(call: fn() -> T fails Refusal) -> Text? {
  _ = call() catch e { return e.text() }
  none
}

// A spread has its own list of checks, which has to keep the order that drawn lengths get.
test "a pair's etch is refused for what those lengths would be if they were drawn" {
  stackup = Stackup { line: :stripline, height: 16.0, thickness: each(1.0, 5.0), permittivity: 4.3 }

  // These reach past each of the bounds, and floats subtract them exactly.
  lengths = [1.0, 2.0, 3.0, 5.0, 9.0, 17.0, 80.0, 158.0, 160.0]
  for width in lengths {
    for gap in lengths {
      pair = stackup.pair_impedance(width, gap) catch _ { continue }
      for tolerance in [0.25, 0.5, 1.5, 2.5, 4.5, 8.5, 79.5, 157.5] {
        if tolerance >= min(width, gap) { break }

        as_drawn = refusal_text(() => stackup.pair_impedance(width - tolerance, gap + tolerance))
          else refusal_text(() => stackup.pair_impedance(width + tolerance, gap - tolerance))
        expect refusal_text(() => pair.spread(tolerance))
          == as_drawn.map(words => "at an etching tolerance of {tolerance}, {words}")
      }
    }
  }
}
