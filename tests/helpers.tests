// What the tests of traces, pairs and spreads share.

import /impedance { Bounds, Line, Refusal, Stackup }

pub const outer = Stackup { line: :microstrip, height: 0.2, thickness: 0.035, permittivity: 4.3 }
pub const inner = Stackup { ..outer, line: :stripline }

// Generated floats seldom land in a range, so the tests draw how far along one to go.
pub type Share = Int where 0 <= it <= 1000

pub fn along(share: Share, low: F64, high: F64) -> F64 {
  (low * (high / low).pow(F64(share) / 1000.0)).clamp(low, high)
}

// A generated stackup, before it's placed in a range or a Span.
pub data Board { line: Line, height: Share, thickness: Share, permittivity: Share }

pub fn Board.in_trace_range(self) -> Stackup { @stackup(Bounds { low: 1e-6, high: 2.0 }, 128.0) }
pub fn Board.in_pair_range(self) -> Stackup { @stackup(Bounds { low: 1e-6, high: 2.0 }, 18.0) }
pub fn Board.within(self, span: Span) -> Stackup { @stackup(span.ratios, span.max_permittivity) }

fn Board.stackup(self, thickness_ratios: Bounds, max_permittivity: F64) -> Stackup {
  height = along(@height, 1e-6, 1e4)
  Stackup {
    line: @line,
    height,
    thickness: height * along(@thickness, thickness_ratios.low, thickness_ratios.high),
    permittivity: along(@permittivity, 1.0, max_permittivity),
  }
}

// How far beyond the ranges a test of the opt-outs goes. The widest span alone would seldom draw a
// likely board, or an impedance that's large enough to miss by a tenth of an ohm.
pub table Span  | ratios: Bounds                    | max_permittivity: F64 {
  near          | Bounds { low: 1e-3, high: 1e3 }   | 200.0
  thin_or_thick | Bounds { low: 1e-6, high: 1e3 }   | 128.0
  far           | Bounds { low: 1e-18, high: 1e18 } | 1e12
  any_length    | Bounds { low: 1e-50, high: 1e50 } | 1e12
  widest        | Bounds { low: 1e-50, high: 1e50 } | F64.max_value()
}

pub fn Span.ratio(self, share: Share) -> F64 { along(share, @ratios.low, @ratios.high) }

// Returns a length that has one of these ratios to the height, and is wide enough for the copper.
pub fn length_in_range(stackup: Stackup, ratios: Bounds, share: Share) -> F64 {
  narrowest = max(stackup.height * ratios.low, stackup.thickness * (1.0 - 1e-15) / 2.0)
  along(share, narrowest, stackup.height * ratios.high)
}

// The same for a single trace's width.
pub fn width_in_range(stackup: Stackup, share: Share) -> F64 {
  length_in_range(stackup, stackup.line.ratios, share)
}

pub fn refusal<T>(call: fn() -> T fails Refusal) -> Refusal {
  _ = call() catch e { return e }
  panic("the call wasn't refused")
}

pub fn message<T>(call: fn() -> T fails Refusal) -> Text { refusal(call).text() }

// Reads the two ends out of a refusal's message, as its user would, and asks for each.
// `solved_ohms` solves for a target, and returns the answer's impedance.
pub fn expect_printed_reach_is_solved(solved_ohms: fn(F64) -> F64 fails Refusal) {
  text = message(() => solved_ohms(1e300))
  reach = text.cut_text("only about ").1 else panic("the message has no reach")
  [low, "to", high, ..] = reach.words().list() else panic("the reach doesn't have two ends")
  for end in [low, high] {
    target = end.to_float() else panic("an end isn't a number")
    expect solved_ohms(target).is_near(target, 1e-5)
  }
}
