# impedance

This is a Stet package for sizing the traces of a circuit board. Give it a microstrip or stripline trace, and it returns the characteristic impedance. Give it a target impedance, and it returns the width. It also sizes differential pairs, and says how far a fabricator's etching can move an impedance.

It uses closed-form formulas, so it's a quick step to take before you run a field solver. A formula can only be trusted over some range, and the package refuses inputs outside it. You can opt out of that to explore, and the answer is then marked as extrapolated.

## An example

Start in an empty folder, and create a program that uses the package. These commands expect the package to be in a folder named impedance, next to yours.

```sh
stet new . tool empty
stet add ../impedance pcb/impedance
```

Replace src/main.stet with this:

```stet
import pcb/impedance { Stackup }

fn main() {
  board = Stackup { line: :microstrip, height: 0.2, thickness: 0.035, permittivity: 4.3 }
  Console.print("A width of 0.35 gives {board.impedance(0.35)}")
  Console.print("50 ohms needs a width of {board.width_for(50.0).width.to_fixed(3)}")

  _ = board.width_for(200.0) catch e { Console.print("Refused: {e}") }
}
```

Then run it:

```console
$ stet run
A width of 0.35 gives 50.71 ohms
50 ohms needs a width of 0.359
Refused: no width in range gives 200 ohms, only about 1.77 to 128.58
```

Lengths can be in any one unit, and these are in millimeters. `thickness` is the copper's, and `height` is the dielectric between the trace and the plane. A stripline has that much on **each** side, so its planes are `2 * height + thickness` apart.

Each call returns a `Trace`, with its `width`, `ohms`, `stackup` and `is_extrapolated`, or fails with a `Refusal` that says why. demo/main.stet is a longer example.

## What's proved, in short

These things are proved, with a tiny allowance for rounding:
- An answer that isn't marked as extrapolated has inputs within its formula's range, and every answer from an opt-out is marked.
- A dimension that's zero or negative never gets an answer.
- A solved width or gap is accepted when you put it back in.
- Unless the lengths are extreme, a refusal's reason is true, and inputs that are in range are refused only if the target is out of reach or the etch leaves the range.

These things are only tested:
- The formulas are within a few percent of a field solver. The next sections give the figures.
- A single trace's impedance is finite and above zero, and never rises as the trace gets wider. If that's so, it's proved that a pair's impedance never rises with its width or falls with its gap, and that every etch within your tolerance is within the spread.
- The search finds a length that's within a tenth of an ohm of your target. That's also checked on every call, and a miss would panic.
- The ban that's given below stops the opt-outs.

[The full account](#whats-proved-in-full) is at the end, with the limits of each proof.

## Ranges and accuracy

| Line | Formula | Width / height | Permittivity | Thickness / height, and thickness / width |
|-|-|-|-|-|
| `:microstrip` | Hammerstad and Jensen, 1980 | 0.01 to 100 | 1 to 128 | up to 2 |
| `:stripline` | Wheeler, 1978 | 0.01 to 20 | 1 to 128 | up to 2 |

In code, these are `line.ratios`, `line.permittivities` and `line.max_thickness_ratio`.

Thicker copper is refused as `too_thick`, which names the height or the width, and gives the thickness and the most that this length allows. So the narrowest trace in range is the wider of 0.01 heights and half the thickness.

At points across all that's accepted, thickest copper included, the formulas are within 2.3% of a field solver. For microstrip that's up to a permittivity of 10, and the error then grows to 4.7% at 128. For copper that's no thicker than the trace is wide or the dielectric is high, those figures are 1.5% and 3.5%. Frequency, loss, solder mask and neighboring traces aren't modeled, apart from a pair's other trace.

**The formulas haven't been compared with the two papers,** which weren't at hand. They and their ranges of ratio and permittivity were written from memory, and the field solver wouldn't show a slip in a last digit.

## Differential pairs

A pair is two traces of one width, side by side, with a gap from edge to edge. Its impedance is the differential one, which is twice the odd mode's. On the board above:

```stet
usb = board.pair_width_for(gap: 0.15, target_ohms: 90.0)
Console.print("{usb.width.to_fixed(3)} gives {usb}")  // 0.279 gives 90.00 ohms differential

Console.print(board.pair_gap_for(width: 0.25, target_ohms: 100.0).gap.to_fixed(3))  // 0.195
Console.print("{board.pair_impedance(width: 0.25, gap: 0.2)}")  // 100.51 ohms differential
```

Each call returns a `Pair`, with its `width`, `gap`, `ohms`, `stackup` and `is_extrapolated`, or fails with a `Refusal`. The first field of `ratio_out_of_range` and `too_thick` is the length at fault, and that of `out_of_reach` is the one that was sought.

A pair has its own range, which is the same for both lines:

| Width / height | Gap / height | Permittivity | Thickness / height, thickness / width, and thickness / gap |
|-|-|-|-|
| 0.1 to 10 | 0.05 to 10 | 1 to 18 | up to 2 |

In code, these are `pair_range.width_ratios`, `.gap_ratios`, `.permittivities` and `.max_thickness_ratio`. The narrowest width in range is the wider of 0.1 heights and half the thickness, and the narrowest gap is the wider of 0.05 heights and half the thickness.

**The formulas for pairs were fitted for this package, and aren't published.** Each trace has the admittance that the single trace's formula gives it, plus a coupling to the other, which has one term for the fringing field and one for the copper's facing sides. coupling.stet has the closed form. Its coefficients were fitted to 4,752 pairs, solved by the method of moments as in tests/field_solver.tests, but with more panels.

**The worst error measured is 3.1% for microstrip and 2.8% for stripline,** rounded up, and a typical one is about 1%. That's over those pairs, 20,000 random ones and a closer look at the worst places, which take in the corners of the range, and copper from nearly none to the thickest. The tests repeat it for 450 pairs. Outside the range, the error hasn't been measured.

**Within that error, two stackups can come out in the wrong order,** so don't search for a height by following a pair's impedance:
- A thicker dielectric can lower a pair's impedance, by up to 2.8% within the range, where a real one's rises. The worst is a stripline pair with nearly no copper, whose gap is half its width. At a permittivity of 4.3, with copper of 0.00001, width 0.2 and gap 0.1, it has 95.37 ohms at a height of 0.8, and 92.72 at 2.
- A stripline pair can come out above the same microstrip pair, by up to 2.4%, where a real one is below. That takes a permittivity under 1.1.

## Etching tolerance

Any trace or pair can be asked for its spread. The tolerance is the most by which the finished width differs from the drawn one, either way, in the stackup's unit. With the board and the USB pair above:

```stet
Console.print("{board.width_for(50.0).spread(tolerance: 0.02)}")  // 48.50 to 51.60 ohms
Console.print("{usb.spread(tolerance: 0.02)}")  // 84.42 to 95.66 ohms differential
```

The lowest impedance is at the width plus the tolerance, and the highest at the width less it. A pair's traces keep their centers, so its gap shrinks by as much as its width grows. The stackup doesn't vary. **A spread doesn't include the formulas' own error,** so leave room for that too when you compare it with your limits.

Each call returns a `Spread`, with its unrounded `low_ohms` and `high_ohms`, `is_differential` and `is_extrapolated`. It's marked just when its trace or pair is, so a check that bans the opt-outs can still ask for spreads.

A tolerance that's zero, negative, infinite or NaN is refused first, as `not_positive(:tolerance)`. Any other refusal is `bad_etch(tolerance, fault)`, which no other call gives. The `EtchFault` says why:
- Etching would leave no width, or no gap, even of a marked trace or pair. That's `nothing_left(:width)` or `nothing_left(:gap)`, and prints as "an etching tolerance of 0.8 leaves no width".
- **Etching would take an unmarked trace or pair out of range.** That's `ratio_out_of_range` or `too_thick`, with the fields that `impedance` or `pair_impedance` gives for the etched lengths. It prints as "at an etching tolerance of 0.025, " and then their words. To explore there, ask an opt-out's trace or pair.
- An etched length is outside the opt-outs' limits below, which is `not_computable`, or is too large for a float, which is `not_finite`. These print in the same way.

An etch that's exactly on a bound in your decimals is in range, however large the tolerance. To allow for the subtraction's rounding, an etched length may be past a bound by a part in 10^11.

## The opt-outs

`board.extrapolate_impedance(width)` and `board.extrapolate_width_for(ohms)` ignore the ranges, for quick exploration. Their results have `is_extrapolated` set, and print as `200.00 ohms (extrapolated)`. The impedances in an `out_of_reach` refusal are marked in the same way. Both calls still refuse a dimension that's zero or negative.

For pairs, `extrapolate_pair_impedance`, `extrapolate_pair_width_for` and `extrapolate_pair_gap_for` do the same. Within the range, an opt-out gives the same impedances as the call that checks it.

All five refuse a width, a gap or a thickness outside 10^-50 to 10^50 heights as `not_computable`, and search only those lengths. They also refuse a solved length that's too large or too small for a normal float (about 10^-308 to 10^308).

A fabrication check bans all five by name in its package.stet. Then it doesn't build if it calls one, even through a package that it trusts:

    limits src/main.stet
      nobody may use pcb/impedance.Stackup.extrapolate_impedance, pcb/impedance.Stackup.extrapolate_width_for, pcb/impedance.Stackup.extrapolate_pair_impedance, pcb/impedance.Stackup.extrapolate_pair_width_for, pcb/impedance.Stackup.extrapolate_pair_gap_for

**Don't rely on `nobody may use other opt-outs`.** That line lets through any opt-out that a `trusted` package calls for you.

The ban goes by the name that this package was added under. If another package brings a copy of it under a different name, such as vendor/impedance, repeat the line with that name. `stet needs` lists the opt-outs that your check still uses, whatever they're called.

## What's proved, in full

The proofs are about what the formulas give. How close that is to a real board is only tested.

Three limits apply throughout:
- A ratio or a thickness may be past its bound by a part in 10^14, which allows for rounding. At a spread's ends, that's a part in 10^10.
- An input is only *valid* if its width, gap and thickness are from 10^-50 to 10^50 heights. Unless the call is an opt-out, it also has to be in range.
- A rule with a † rests on something that's **only tested: that a single trace's impedance is finite and above zero, and never rises as the trace gets wider.**

These hold of every trace and pair:
- Its impedance is what its line's formula gives for its lengths and its stackup, with their ratios to the height rounded to about ten digits. So lengths that are closer than that may have the same impedance.
- Unless it's marked as extrapolated, its ratios, permittivity and copper are all in range. The opt-outs mark every answer, including the impedances in an `out_of_reach` refusal, and the five calls that check the range mark none.
- None of its dimensions is zero, negative, infinite or NaN. Its width, gap and thickness are from 10^-50 to 10^50 heights.

These hold when you ask for an impedance:
- Every valid input gets an answer, for just the lengths and the stackup that you gave. The call never panics.
- A refusal's reason is true, and so is any length that it names. `impedance` blames the width for thick copper only if the height allows that copper.

These hold when you solve for a width or a gap:
- The solved length is accepted when you put it back in, and gives the same trace or pair.
- A target is *within reach* if it lies between the impedances at the least and the greatest length that the call may use. With valid inputs, any other target is refused as `out_of_reach`, with those two impedances and the length that was sought. That's so even if it's within a tenth of an ohm of one of them.
- With valid inputs, a target within reach is never refused. Any refusal's reason is true. Both are proved for heights from 10^-50 to 10^50, or from 10^-6 to 10^9 for the opt-outs, in whatever unit you use.
- If the copper is too thick for the height, `width_for` says so whatever the target, unless an input is bad or the permittivity is out of range.
- The search always ends. **That it finds the target is only tested, and checked on every call:** the answer is put back through the formula, and has to be within 0.1 ohm. A miss would be a bug, and is the only way that these calls can panic.

These hold of pairs, marked or not:
- Moving the traces apart never lowers the impedance, and widening them never raises it.†
- The impedance is never more than twice that of one such trace alone.†

These hold of spreads, marked or not:
- The two impedances are the formula's at the two ends of the tolerance, with a pair's gap moving against its width.
- A spread is marked just when its trace or pair is, and is differential just when it's a pair's.
- A bad tolerance is refused as such, ahead of anything else. A good one gets a spread just when the etched lengths at both ends are valid, so an unmarked spread stays in range. It's still given if rounding takes an end past a bound by up to 5 parts in 10^12. Neither call panics.
- Any other refusal is a `bad_etch` with your tolerance. Its fault is true of the length that it names at one end of the tolerance, and so are its figures. If no width is left it says so, and otherwise it says so if no gap is.
- A trace or a pair that's etched anywhere within the tolerance, or exactly as drawn, has an impedance within the spread.† That's for etched lengths as floats work them out. The same length typed as a decimal can round differently, and be outside in about the tenth digit.
- A larger tolerance, unless it's refused, never raises the lowest impedance or lowers the highest.†

**The compiler checks** that the formulas can only be reached through the five calls that check the range, the five opt-outs and the two for spreads.

**The rest is only tested:**
- A single trace's impedance is finite and above zero, and a wider trace never has a higher one, even when it's extrapolated or only one float wider. That's also why no length gives a target that's out of reach. It's proved that rounding the ratio never puts two widths in the wrong order.
- The formulas' values are compared with the exact solution for a thin stripline, with a field solver in tests/, and to twelve digits with a second transcription of the equations. The last covers widths far outside the ranges, and the field solver covers microstrip down to 10^-7 heights.
- The coupling's values are compared with the field solver, and to twelve digits with a second transcription.
- Two stackups are in the wrong order by no more than the figures above. tests/stackups.tests searches a grid across the pair's range, and compares what it finds with them.
- The reach ends at the very narrowest width or gap that's accepted.
- Bad inputs, the permittivity and the ratio are refused ahead of thick copper, and all of a pair's refusals come in a fixed order, which NOTES.md gives.
- An etch that's exactly on a bound in your decimals gets its spread.
- When some of each length is left, but the etched lengths have several faults, a spread reports the first in the order that NOTES.md gives.
- At more extreme heights than those above, a target within reach is refused only if a normal float can't hold the length that the search finds.
- The printed text shows the mark and says when an etch is at fault, and the impedances that a refusal offers can be solved for.
- A caller can't make up a pair, pass one off as a trace, or change a spread.
- The ban above stops the opt-outs, through trusted packages too, and the package offers nothing else, such as a wrapper round one. test/interface.sh lists all that's public.

To check all of this yourself, run `stet prove --thorough` and then `stet test --thorough --scripts` in this folder.
