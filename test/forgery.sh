#!/bin/sh
# Checks that a program that uses the package can't forge a result, even with no ban.
set -e
. test/helpers.sh

start forger
limits=$no_ban
preamble=$board

# It can't take a mark off.
expect_refused 'private-field' \
  'impedance.Trace { ..board.extrapolate_impedance(50.0), is_extrapolated: false }'
expect_refused 'private-field' \
  'impedance.Pair { ..board.extrapolate_pair_impedance(0.25, 2.1), is_extrapolated: false }'
expect_refused 'private-field' \
  'impedance.Spread { ..board.extrapolate_impedance(25.0).spread(0.5), is_extrapolated: false }'

# It can't make up a pair, or change one.
expect_refused 'private-field' \
  'impedance.Pair { stackup: board, width: 1.0, gap: 1.0, ohms: 90.0, is_extrapolated: false }'
expect_refused 'private-field' 'impedance.Pair { ..board.pair_impedance(0.25, 0.2), gap: 0.1 }'

# It can't pass off a pair, or its spread, as a single trace's.
expect_refused 'private-field' \
  'impedance.Spread { ..board.pair_impedance(0.25, 0.2).spread(0.02), is_differential: false }'

preamble="$board

fn ohms_of(trace: impedance.Trace) -> F64 { trace.ohms }"
expect_refused 'type-mismatch' 'ohms_of(board.pair_impedance(0.25, 0.2))'
