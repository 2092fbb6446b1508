// The pairs' fit can put two stackups in the wrong order. These check what README.md says of that.

import /impedance { Line, Stackup }

const readme: Str = embed "../README.md"

// Returns the percentage that follows these words in the README, as a share.
fn stated_share(words: Str) -> F64 {
  rest = readme.cut_text(words).1 else panic("the README doesn't say \"{words}\"")
  percent = rest.cut('%').0.trim().to_float() else panic("no percentage follows \"{words}\"")
  percent / 100.0
}

fn stated_fall() -> F64 { stated_share("can lower a pair's impedance, by up to") }

test "a stripline pair can fall with height, by no more than the README says" {
  (thickness, height, before, after) =
    each((0.018, 1.6, "85.20", "84.37"), (0.00001, 2.0, "95.37", "92.72"))
  stackup = Stackup { line: :stripline, height: 0.8, thickness, permittivity: 4.3 }
  thin = stackup.pair_impedance(0.2, 0.1).ohms
  thick = Stackup { ..stackup, height }.pair_impedance(0.2, 0.1).ohms
  expect (thin.to_fixed(2), thick.to_fixed(2)) == (before, after)
  expect 1.0 - thick / thin <= stated_fall()
}

// Returns `count` equal steps on a logarithmic scale, with both ends.
fn steps(low: F64, high: F64, count: Size) -> List<F64> {
  List.filled_by(count + 1, i => (low * (high / low).pow(F64(i) / F64(count))).clamp(low, high))
}

// These are shares of the thickest copper that's accepted.
const coppers = [1e-40, 1e-4, 0.01, 0.1, 0.3, 1.0]

// Returns the largest fall from any height in range to any greater one, for a pair of width 1.
fn largest_fall(line: Line, permittivity: F64, gap: F64, copper: F64) -> F64 {
  thickness = copper * 2.0 * min(1.0, gap)
  lowest = max(max(1.0, gap) / 10.0, thickness / 2.0)
  highest = min(10.0, gap * 20.0)

  var peak = 0.0, fall = 0.0
  for height in steps(lowest, highest, 80) {
    ohms = Stackup { line, height, thickness, permittivity }.pair_impedance(1.0, gap).ohms
    peak = max(peak, ohms)
    fall = max(fall, 1.0 - ohms / peak)
  }

  fall
}

// The README rounds up to a tenth of a percent.
fn expect_is_stated(found: F64, stated: F64) { expect stated - 0.001 < found <= stated }

test "the README gives the largest fall with height, across the range" {
  set_time_limit(120s)

  // The height has the most room at a gap of 0.5, where both lengths reach their narrow ends at
  // once.
  gaps = steps(0.005, 0.5, 40) + steps(0.5, 100.0, 40)
  var fall = 0.0
  for line in Line.all {
    for permittivity in [1.0, 2.0, 4.3, 18.0] {
      for gap in gaps {
        for copper in coppers {
          fall = max(fall, largest_fall(line, permittivity, gap, copper))
        }
      }
    }
  }

  expect_is_stated(fall, stated_fall())
}

// Returns the largest share by which a stripline pair in range is above the same microstrip pair.
fn largest_excess(permittivity: F64) -> F64 {
  var excess = -1.0
  for width in steps(0.1, 10.0, 40) {
    for gap in steps(0.05, 10.0, 60) {
      for copper in coppers {
        thickness = copper * 2.0 * min(1.0, min(width, gap))
        inner = Stackup { line: :stripline, height: 1.0, thickness, permittivity }
        outer = Stackup { ..inner, line: :microstrip }
        ratio = inner.pair_impedance(width, gap).ohms / outer.pair_impedance(width, gap).ohms
        excess = max(excess, ratio - 1.0)
      }
    }
  }

  excess
}

test "the README says how far a stripline pair can be above a microstrip pair, and where" {
  set_time_limit(120s)
  stated = stated_share("above the same microstrip pair, by up to")
  expect_is_stated(largest_excess(1.0), stated)
  expect [1.02, 1.05].all(permittivity => largest_excess(permittivity) <= stated)
  expect [1.1, 2.0, 4.3, 18.0].all(permittivity => largest_excess(permittivity) < 0.0)
}
