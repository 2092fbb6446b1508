# Notes

## Open questions
- **Should very thick copper be refused?** SPEC.md bounds a formula by width-to-height ratio and permittivity alone, so thickness has no range. But the formulas lose accuracy once the copper is thicker than the trace is wide, or than the dielectric is high. A microstrip with a width of 0.01 heights and a thickness of 0.35 comes out 20% too high on FR-4, and isn't marked. A third bound would refuse those.
- **What is "the dielectric height and thickness"?** It's taken as the dielectric's height and the copper's thickness, which are the two that the formulas need. So a thickness of zero is refused, like any other dimension.
- **Is an opt-out's answer marked when its inputs were in range after all?** It is, since SPEC.md ties the mark to the use of the opt-out.

## Rules that must always hold
1. An answer that isn't marked as extrapolated comes from a formula whose range contains my inputs.
2. Every answer from the opt-out is marked, and a check that bans the opt-out never gets one.
3. A width that was solved for my target gives that impedance, within a tenth of an ohm, when I put it back in.
4. I'm told that my target is out of reach when no width in range reaches it, and only then.
5. A wider trace never has a higher impedance.
6. A negative or zero dimension is refused, even by the opt-out.
