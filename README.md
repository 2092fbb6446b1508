# impedance

A Stet package that gives the characteristic impedance of a microstrip or stripline trace, or the width for a target impedance. It uses closed-form formulas, and refuses inputs outside the range where they're valid.

Add it to your program, where DIR is this folder:

    stet add DIR pcb/impedance

```stet
import pcb/impedance { Stackup }

fn main() {
  board = Stackup { line: :microstrip, height: 0.2, thickness: 0.035, permittivity: 4.3 }
  Console.print("{board.impedance(0.35)}")  // 50.71 ohms
  Console.print(board.width_for(50.0).width.to_fixed(3))  // 0.359

  _ = board.width_for(200.0) catch e {
    Console.print("{e}")  // no width in range gives 200 ohms, only about 1.76 to 169.57
  }
}
```

Lengths can be in any one unit. `thickness` is the copper's, and `height` is the dielectric between the trace and the plane. A stripline has that much on **each** side, so its planes are `2 * height + thickness` apart.

Each call returns a `Trace`, with its `width`, `ohms`, `stackup` and `is_extrapolated`, or fails with a `Refusal` that says why. demo/main.stet is a longer example.

## Ranges and accuracy

| Line | Formula | Width / height | Permittivity |
|-|-|-|-|
| `:microstrip` | Hammerstad and Jensen, 1980 | 0.01 to 100 | 1 to 128 |
| `:stripline` | Wheeler, 1978 | 0.01 to 20 | 1 to 128 |

In code, these are `line.ratios` and `line.permittivities`.

At points across these ranges, the formulas are within 1.5% of a field solver. For microstrip that's up to a permittivity of 10, and it's 3.5% at 128. **Those figures are for copper that's no thicker than the trace is wide or the dielectric is high.** Thicker copper isn't refused, and can be off by 20% or more. Frequency, loss, solder mask and neighboring traces aren't modeled.

## The opt-out

`board.extrapolate_impedance(width)` and `board.extrapolate_width_for(ohms)` ignore the ranges, for quick exploration. Their results have `is_extrapolated` set, and print as `200.00 ohms (extrapolated)`. They still refuse a dimension that's zero or negative.

A fabrication check bans both in its package.stet, and then doesn't build if it calls one:

    limits src/main.stet
      nobody may use other opt-outs

To ban just these two, write this line instead:

      nobody may use pcb/impedance.Stackup.extrapolate_impedance, pcb/impedance.Stackup.extrapolate_width_for

## What's proved

- A result that isn't marked as extrapolated has a ratio and a permittivity in its line's range. The ratio may be past an end by a part in 10^14, which allows for rounding.
- The opt-outs mark every result, and the other two calls mark none.
- No result has a dimension that's zero, negative, infinite or NaN.
- `impedance` answers for the width and the stackup that it was given, and never panics. It accepts all finite, positive dimensions that are in range, with a thickness from 10^-50 to 10^50 heights.
- Both ways of solving for a width always end.

**Checked on every call:** a solved width is put back through the forward formula, and has to give the target within 0.1 ohm. A miss would be a bug, and would panic.

**Only tested:**
- The formulas' values, against the exact solution for a thin stripline and a field solver in tests/.
- That a wider trace never has a higher impedance, even when it's extrapolated or only one float wider.
- That a width is found for every target within reach, and that the rest are refused.
- That a program's limits can ban the opt-outs.
