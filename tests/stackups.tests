// The pairs' fit can put two stackups in the wrong order. These check what README.md says of that.

import /impedance { Stackup }

const readme: Str = embed "../README.md"

// Returns the percentage that follows these words in the README, as a share.
fn stated_share(words: Str) -> F64 {
  rest = readme.cut_text(words).1 else panic("the README doesn't say \"{words}\"")
  percent = rest.cut('%').0.trim().to_float() else panic("no percentage follows \"{words}\"")
  percent / 100.0
}

fn stated_fall() -> F64 { stated_share("can lower a pair's impedance, by up to") }

test "the README's figure covers the falls that were reported" {
  (thickness, height, before, after) =
    each((0.018, 1.6, "85.20", "84.37"), (0.00001, 2.0, "95.37", "92.72"))
  stackup = Stackup { line: :stripline, height: 0.8, thickness, permittivity: 4.3 }
  thin = stackup.pair_impedance(0.2, 0.1).ohms
  thick = Stackup { ..stackup, height }.pair_impedance(0.2, 0.1).ohms
  expect (thin.to_fixed(2), thick.to_fixed(2)) == (before, after)
  expect 1.0 - thick / thin <= stated_fall()
}
