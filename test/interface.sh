#!/bin/sh
# Pins all that the package offers. Claims keep callers from the formulas except by a few calls, but
# they can't see a new function that wraps an opt-out, or a constant that a formula worked out.
#
# Before you add a line below, make sure that it gives no answer from outside a formula's range.
set -e

offered() {
  # The files that Stet programs can import, or other languages call.
  grep -rlE --include='*.stet' --exclude-dir=tmp --exclude-dir=out '^(pub module|export )' .
  stet doc ./impedance.stet --quiet
}

offered=$(mktemp)
trap 'rm -f "$offered"' EXIT
offered > "$offered"

diff -u - "$offered" <<'END'
./impedance.stet
impedance.stet
pub data Bounds { low: F64, high: F64 }
pub table Line | ratios: Bounds                    | permittivities: Bounds           | max_thickness_ratio: F64 {
pub data Stackup {

traces.stet (part of impedance)
pub type Trace {
Trace is Shown
pub fn Stackup.impedance(self, width: F64) -> Trace fails Refusal
pub fn Stackup.width_for(self, target_ohms: F64) -> Trace fails Refusal
pub restricted fn Stackup.extrapolate_impedance(self, width: F64) -> Trace fails Refusal
pub restricted fn Stackup.extrapolate_width_for(self, target_ohms: F64) -> Trace fails Refusal

pairs.stet (part of impedance)
pub data PairRange {
pub const pair_range: PairRange = PairRange {
pub type Pair {
Pair is Shown
pub fn Stackup.pair_impedance(self, width: F64, gap: F64) -> Pair fails Refusal
pub fn Stackup.pair_width_for(self, gap: F64, target_ohms: F64) -> Pair fails Refusal
pub fn Stackup.pair_gap_for(self, width: F64, target_ohms: F64) -> Pair fails Refusal
pub restricted fn Stackup.extrapolate_pair_impedance(self, width: F64, gap: F64) -> Pair fails Refusal
pub restricted fn Stackup.extrapolate_pair_width_for(self, gap: F64, target_ohms: F64) -> Pair fails Refusal
pub restricted fn Stackup.extrapolate_pair_gap_for(self, width: F64, target_ohms: F64) -> Pair fails Refusal

spreads.stet (part of impedance)
pub type Spread {
Spread is Shown
pub fn Trace.spread(self, tolerance: F64) -> Spread fails Refusal
pub fn Pair.spread(self, tolerance: F64) -> Spread fails Refusal

refusals.stet (part of impedance)
pub type Input = width | height | thickness | target | gap | tolerance
pub type Refusal =
Refusal is Shown
pub type EtchFault =

solving.stet (part of impedance)
pub const tolerance_ohms = 0.1
END
