# Notes

## Rules that must always hold
1. An answer that isn't marked as extrapolated comes from a formula whose range contains my inputs. For a pair that's the pair's range, and for a spread it holds at both ends. So the copper is never more than twice as thick as the height, the width or the gap.
2. Every impedance from an opt-out is marked, even in a refusal, and a spread is marked just when its trace or pair is. A check that has README.md's ban, for each name that the package has, never gets a marked answer, whichever packages it trusts.
3. A width or a gap that was solved for me is accepted when I put it back in, even at the ends of its range, and gives my target within a tenth of an ohm.
4. I'm told that my target is out of reach just when no width in range, or no gap in range, reaches it beside what I gave. The bound on the copper is part of that range.
5. Widening a trace or a pair never raises its impedance, and moving a pair's traces apart never lowers it. A pair's is never more than twice that of one such trace alone. All of this holds under the opt-outs too.
6. A negative or zero dimension is refused, even by an opt-out. That includes a pair's gap, and an etched length at either end of a spread.
7. I can't make up a pair, or pass one off as a single trace.
8. A trace or a pair that's etched anywhere within my tolerance, as floats work it out, or exactly as drawn, has an impedance within the spread.
9. A larger tolerance never raises the spread's lowest impedance, and never lowers its highest.
10. A refusal never reads as if a size were wrong as drawn when only its etch is. I can tell the two apart by their data too.
11. If both ends of my tolerance are in range, I get a spread, even when one is exactly on a bound in my decimals. An end that's outside by a part in 10^9 is refused.

## Other rules
Refusals:
- Bad inputs are refused first, in the order width, gap, target, stackup. Then come the permittivity's range, the width's ratio, the gap's ratio, copper that's too thick for the height, the width and the gap, and last `not_computable`, which names no length. Solving checks all that it was given, in that order, before the reach.
- Once some of each length is known to be left, a spread checks its narrowest etch, and then its widest, each in that same order.
- A target has to be a finite number above zero.
- A permittivity below 1 is refused even by the opt-outs, since no board has one.
- The calls that check the range also refuse what README.md says is too extreme for the opt-outs, if they have no other reason to give.
- An `out_of_reach` message rounds its two impedances inward to hundredths, so both can be solved for. If they're too close for that, it prints all their digits.

Rounding:
- A drawn length's ratio, or the thickness, may be past its bound by a part in 10^15. The reach includes the lengths that this lets in, as rule 4 requires.
- Rule 1 allows for that, and for the part in 10^11 by which an etched length may be past a bound. An etch's refusal gives the floats' figures.
- The allowance for an etch covers every tolerance in range, unless the lengths are too small for a normal float. At a marked spread's limit of 10^-50 heights, it covers a tolerance of up to 10,000 times what's left.

Answers:
- Below an effective width of 10^-4 heights, an extrapolated microstrip's effective permittivity is held constant. The published fit would break rule 5 there.
- Where many gaps give the target, any of them may be returned.
