# Notes

## Open questions
None.

## Rules that must always hold
1. An answer that isn't marked as extrapolated comes from a formula whose range contains my inputs. So it never has copper more than twice as thick as its width or its height.
2. Every impedance from the opt-out is marked, even in a refusal, and a check that bans the opt-out never gets one.
3. A width that was solved for me is accepted when I put it back in, even at the narrow end, and gives my target within a tenth of an ohm.
4. I'm told that my target is out of reach just when no width within all three bounds (ratio, permittivity and thickness) reaches it.
5. A wider trace never has a higher impedance.
6. A negative or zero dimension is refused, even by the opt-out.

## Other rules
- Bad inputs are refused first. Then come the permittivity, the ratio, copper that's too thick for the height, and copper that's too thick for the width. So `width_for` refuses copper that's too thick for the height before it asks whether the target is within reach.
- The narrowest trace in range is the wider of 0.01 heights and half the thickness. Like the ratio, the thickness may be past its bound by a part in 10^15, for rounding. The reach includes the widths that this lets in, as rule 4 requires.
- A target is within reach if it lies between the impedances of the widest and the narrowest trace in range. One just beyond is refused, even if the end's width would come within a tenth of an ohm.
- A dimension or a target that's infinite or NaN is refused, as is a target that isn't above zero.
- A permittivity below 1 is refused even by the opt-out, since no board has one.
- Wheeler's formula has no upper permittivity of its own, but SPEC.md gives every formula a range, so stripline shares microstrip's.
- A width or a thickness outside 10^-50 to 10^50 heights is refused as `not_computable`, even by the opt-out, which searches only those widths. So is a solved width that's too large or too small for a normal float. But where a length is also outside the formula's range, `impedance` and `width_for` give that reason.
- The width-to-height ratio is rounded to about ten digits before it goes into a formula, so widths that are closer than that may have the same impedance.
- Below an effective width of 10^-4 heights, an extrapolated microstrip's effective permittivity is held constant. The published fit would break rule 5 there.
- An `out_of_reach` message rounds its two impedances inward to hundredths, so both can be solved for. If they're too close for that, it prints all their digits.
