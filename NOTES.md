# Notes

## Open questions
- **Should very thick copper be refused?** SPEC.md bounds a formula by width-to-height ratio and permittivity alone, so thickness has no range. But the formulas lose accuracy once the copper is thicker than the trace is wide, or than the dielectric is high. On FR-4, a microstrip that's 0.01 heights wide comes out 11% too high at a thickness of 0.175 heights, 20% at 0.35 and 43% at 1. Giving README.md's 35 microns of copper as `35.0`, with the other lengths in millimeters, makes a 0.15 mm stripline 2.3 ohms where the field solver has 11.8. None of those is marked. A third bound would refuse them, but SPEC.md's ranges would then no longer say what's accepted. Requiring copper no thicker than the width or the height would also refuse good answers, such as a width of 1.5 heights with a thickness of 1.4, which is within 1.5%.
- **What is "the dielectric height and thickness"?** It's taken as the dielectric's height and the copper's thickness, which are the two that the formulas need. So a thickness of zero is refused, like any other dimension.
- **Is an opt-out's answer marked when its inputs were in range after all?** It is, since SPEC.md ties the mark to the use of the opt-out.
- **Can someone compare the formulas with the two papers?** They and their ranges were written and reviewed from memory. The field solver agrees with them, but it wouldn't show a slip in a last digit.

## Rules that must always hold
1. An answer that isn't marked as extrapolated comes from a formula whose range contains my inputs.
2. Every impedance from the opt-out is marked, even in a refusal, and a check that bans the opt-out never gets one.
3. A width that was solved for my target gives that impedance, within a tenth of an ohm, when I put it back in.
4. I'm told that my target is out of reach when no width in range reaches it, and only then.
5. A wider trace never has a higher impedance.
6. A negative or zero dimension is refused, even by the opt-out.

## Other rules
- A target is within reach if it lies between the impedances of the widest and the narrowest trace in range. One just beyond is refused, even if the end's width would come within a tenth of an ohm.
- A dimension or a target that's infinite or NaN is refused, as is a target that isn't above zero.
- A permittivity below 1 is refused even by the opt-out, since no board has one.
- Wheeler's formula has no upper permittivity of its own, but SPEC.md gives every formula a range, so stripline shares microstrip's.
- A width or a thickness outside 10^-50 to 10^50 heights is refused as `not_computable`, even by the opt-out, which searches only those widths. So is a solved width that's too large or too small for a normal float.
- The width-to-height ratio is rounded to about ten digits before it goes into a formula, so widths that are closer than that may have the same impedance.
- Below an effective width of 10^-4 heights, an extrapolated microstrip's effective permittivity is held constant. The published fit would break rule 5 there.
- An `out_of_reach` message rounds its two impedances inward to hundredths, so both can be solved for. If they're too close for that, it prints all their digits.
