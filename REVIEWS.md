# Reviews

## 2027-01-07, at e7606fd: no bug found

All of this was tried from separate programs that import the package:
- The ticket's cases, and 290,000 mixes of zero, negative, tiny, huge, infinite and NaN inputs. Nothing panicked, and every impedance was finite and above zero.
- 1.2 million widths and gaps solved from known answers, in range and far outside it. None was refused, the worst miss was about 10^-6 ohm, and a call took under 10 microseconds on average.
- Both ends of 60,000 reaches, the figures that their refusals print, and one float beyond each end. All went as README.md says.
- 120 million of the smallest steps in width, including a stripline's flat stretch. The impedance never rose.
- 100,000 spreads, each against an etch within its tolerance and against a larger tolerance. Both rules held.
- 8,000 random traces and pairs against the tests' field solver, with finer panels for single traces. All were within README.md's figures.
- Getting round either ban by a constant, a default, a stored function, JSON, a private helper or editing a trace. None of those built.

### For the owner to decide
These gaps look deliberate, but could hurt a user. A stackup is its line, height, thickness and permittivity.

1. **Some ordinary pairs have no spread,** though the ticket says that any trace or pair can be asked. On microstrip, 1.6, 0.035, 4.3, the pair solved for 90 ohms with gap 0.1 is accepted. Its spread at 0.025 is refused: "the gap-to-height ratio is 0.04687500000000001, but the formula is valid from 0.05 to 10". A check that bans the opt-outs can't get one at all. This is the open question in NOTES.md.
2. **A spread's refusal can blame a length that's fine as drawn.** On microstrip, 0.2, 0.035, 4.3, take the pair of width 0.25 and gap 0.15. A tolerance of 0.8, which is mils given for millimeters, gets "the width has to be a finite number above zero". Neither this message nor the one above mentions etching or the tolerance.
3. **A spread leaves out the formulas' own error,** so a check can pass a board that's outside its limits. The pair of the ticket's case 3 runs from 86.25 to 100.80 ohms. The field solver gives 86.91 to 101.62 for the same two etches.
4. **The formulas still haven't been compared with the two papers,** and nor have the ranges that decide what's refused. The papers weren't at hand for this review either.
5. **An etch that lands exactly on the end of the range can be refused for rounding.** On stripline, 0.3, 0.005, 4.3, the width 0.003 is accepted, but the spread of width 0.043 at 0.04 is refused, with a ratio of 0.009999999999999986. It was only seen with a tolerance of over ten times the length that it leaves.

## 2027-01-07, at 65e446c: no bug found

This looked where the review above didn't, again from separate programs that import the package:
- Changing just the thickness, the permittivity, the height or the line, in 9 million comparisons. Every answer moved the way that a real board's would, apart from gap 7 below.
- The same board in other units, and the opt-outs' solved lengths against the checked ones, in 780,000 comparisons. They agreed to 3 parts in 10^8, and no refusal depended on the unit.
- 720,000 searches for a width at which an extrapolated impedance steps, with a scan around each, for copper from 10^-30 to 10^20 heights. The impedance never rose.
- Climbing to the worst error against the tests' field solver, in place of random points. It was 3.02% for a microstrip pair and 2.79% for a stripline one. For single traces it was 2.10%, or 4.54% at a permittivity of 128. All are within README.md's figures.
- The size of 960 ordinary pairs' spreads, from lowest to highest. Each was within 7% of the field solver's.
- 3 million etches, given in decimals, that land exactly on the narrow end of a range. One in 300 was refused, as in gap 5 above, but only with a tolerance of over six times the length that it leaves.
- README.md's samples, in a program that's run and released. They print what it says, and the package's claims prove there too.
- Both bans under `stet run`, `stet build --dev` and `stet release`, with the package renamed or trusted, by decoding a trace from bytes, and through a second package. They held, apart from gap 6 below.

### For the owner to decide
These carry on from the list above.

6. **README.md's first ban doesn't reach into a trusted package.** Take a package cad/layout whose `guess(board, width)` returns `board.extrapolate_impedance(width)`, and a check that marks that package `trusted` and says `nobody may use other opt-outs`. On microstrip, 0.2, 0.035, 4.3, the check is released, and `guess(board, 50.0)` prints "0.72 ohms (extrapolated)". Rule 2 in NOTES.md says that such a check never gets one. It isn't counted as a bug, since the answer is still marked, and Stet defines `trusted` to allow this (`stet doc 15.6`). But the ban that names the five calls does refuse that check, and README.md offers it only as the narrower of the two.
7. **A thicker dielectric can give a pair a lower impedance,** which no real board does. On stripline, 0.8, 0.018, 4.3, the pair of width 0.2 and gap 0.1 has 85.20 ohms, and at a height of 1.6 it has 84.37. The field solver goes the other way, from 83.39 to 84.21. The most seen was 2.2%. Likewise, near a permittivity of 1, a stripline pair can come out 2.3% above the same microstrip pair. Each answer is within the stated error, but a tool that compares stackups, or searches for a height, could be sent the wrong way.
