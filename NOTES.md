# Notes

## Open questions
- Is one line for each name enough of a ban? Stet's limits go by a package's name, and no line covers names that aren't known yet. So if a trusted package brings this one under another name, its opt-outs get past the ban until the check repeats the line for that name. README.md says so, and rules 2 and 8 take the ban to include those lines.
- Should a spread's ends be worked out in decimals? They're worked out in floats, so about one in a million rounds to the other side of a step in the ratio from the same length as typed. On stripline, 1.48, 0.0368, 4.3, the width 0.0184 is a part in 10^11 above the spread of 10.7504 at 10.732. Mending that would change impedances that the ticket says stay the same, so rule 12 is taken to mean the floats' lengths.

## Rules that must always hold
1. An answer that isn't marked as extrapolated comes from a formula whose range contains my inputs. So it never has copper more than twice as thick as its width or its height.
2. Every impedance from the opt-out is marked, even in a refusal, and a check that has README.md's ban, which names the five opt-outs, never gets one, whichever packages it trusts.
3. A width that was solved for me is accepted when I put it back in, even at the narrow end, and gives my target within a tenth of an ohm.
4. I'm told that my target is out of reach just when no width within all three bounds (ratio, permittivity and thickness) reaches it.
5. A wider trace never has a higher impedance.
6. A negative or zero dimension is refused, even by the opt-out. A pair's gap is one.
7. Moving a pair's traces apart never lowers its impedance, and widening them never raises it. It's never more than twice that of one such trace alone. All three hold under the opt-out too.
8. A pair that isn't marked as extrapolated is within the pair's range, and a check that has the ban of rule 2 never gets a marked one.
9. A pair's width or gap that was solved for me is accepted when I put it back in, even at the ends of its range, and gives my target within a tenth of an ohm.
10. I'm told that a pair's target is out of reach just when no width in range, or no gap in range, reaches it beside the length that I gave.
11. I can't make up a pair, or pass one off as a single trace.
12. A trace or a pair that's etched anywhere within my tolerance, or exactly as drawn, has an impedance within the spread.
13. A larger tolerance never raises the spread's lowest impedance, and never lowers its highest.
14. A spread is marked just when its trace or pair is. Rules 1, 2, 6 and 8 hold of the etched lengths at both of its ends.
15. A refusal never reads as if a size were wrong as drawn when only its etch is. I can tell the two apart by their data too.
16. If both ends of my tolerance are in range, I get a spread, even when one is exactly on a bound in my decimals. An end that's outside by a part in 10^9 is refused.

## Other rules
- Bad inputs are refused first. Then come the permittivity, the ratio, copper that's too thick for the height, and copper that's too thick for the width. So `width_for` refuses copper that's too thick for the height before it asks whether the target is within reach.
- The narrowest trace in range is the wider of 0.01 heights and half the thickness. Like the ratio, the thickness may be past its bound by a part in 10^15, for rounding. The reach includes the widths that this lets in, as rule 4 requires.
- A target is within reach if it lies between the impedances of the widest and the narrowest trace in range. One just beyond is refused, even if the end's width would come within a tenth of an ohm.
- A dimension or a target that's infinite or NaN is refused, as is a target that isn't above zero.
- A permittivity below 1 is refused even by the opt-out, since no board has one.
- Wheeler's formula has no upper permittivity of its own, but SPEC.md gives every formula a range, so stripline shares microstrip's.
- A width or a thickness outside 10^-50 to 10^50 heights is refused as `not_computable`, even by the opt-out, which searches only those widths. So is a solved width that's too large or too small for a normal float. But where a length is also outside the formula's range, `impedance` and `width_for` give that reason.
- The width-to-height ratio is rounded to about ten digits before it goes into a formula, so widths that are closer than that may have the same impedance.
- Below an effective width of 10^-4 heights, an extrapolated microstrip's effective permittivity is held constant. The published fit would break rule 5 there.
- An `out_of_reach` message rounds its two impedances inward to hundredths, so both can be solved for. If they're too close for that, it prints all their digits.

For pairs, the rules above on reach, rounding and extreme lengths hold of the gap as they do of the width. Also:
- Bad inputs are refused in the order width, gap, target, stackup. Then come the permittivity, the width's ratio, the gap's ratio, and copper that's too thick for the height, the width and the gap. Solving checks all that it was given, in that order, before the reach.
- The narrowest width in range is the wider of 0.1 heights and half the thickness, and the narrowest gap is the wider of 0.05 heights and half the thickness.
- `not_computable` names no length, for a pair as for a single trace. Every other refusal of a length names it, and `out_of_reach` names the one that was sought.
- Where many gaps give the target, any of them may be returned.

For spreads:
- A bad tolerance is refused first. Then comes a width, and then a gap, that etching would leave at zero or less. Then the narrowest etch is checked, and then the widest, each in the usual order.
- An etched length may be past any bound by a part in 10^11, and rule 14 allows for that. A refusal gives the floats' figures.
- That allowance covers every tolerance in range, unless the lengths are too small for a normal float. At a marked spread's limit of 10^-50 heights, it covers a tolerance of up to 10,000 times what's left.
