#!/bin/sh
# Adds the package to a program as a user would, and checks that its limits can ban the opt-outs.
# trust.sh tries the same through other packages.
set -e
. test/helpers.sh

start check
preamble=$board

limits=$no_ban
expect_prints '200.00 ohms (extrapolated)' \
  'board.extrapolate_impedance(board.extrapolate_width_for(200.0).width)'
expect_prints '20.00 ohms differential (extrapolated)' \
  'board.extrapolate_pair_impedance(board.extrapolate_pair_width_for(0.15, 20.0).width, 0.15)'
expect_prints '30.00 ohms differential (extrapolated)' 'board.extrapolate_pair_gap_for(0.25, 30.0)'

for limits in "$blanket_ban" "$readme_ban"; do
  expect_prints '50.00 ohms' 'board.impedance(board.width_for(50.0).width)'
  expect_refused '^src.*over-limits.*extrapolate_impedance' 'board.extrapolate_impedance(50.0)'
  expect_refused '^src.*over-limits.*extrapolate_width_for' 'board.extrapolate_width_for(200.0)'
  expect_prints '48.50 to 51.60 ohms' 'board.width_for(50.0).spread(0.02)'
  expect_refused '^src.*over-limits.*extrapolate_impedance' \
    'board.extrapolate_impedance(25.0).spread(0.5)'

  expect_prints '100.00 ohms differential' \
    'board.pair_impedance(0.25, board.pair_gap_for(0.25, 100.0).gap)'
  expect_prints '90.00 ohms differential' 'board.pair_width_for(0.15, 90.0)'
  expect_prints '84.42 to 95.66 ohms differential' 'board.pair_width_for(0.15, 90.0).spread(0.02)'
  for call in extrapolate_pair_impedance extrapolate_pair_width_for extrapolate_pair_gap_for; do
    expect_refused "^src.*over-limits.*$call" "board.$call(0.25, 90.0)"
  done
done

# There's no way round a ban through the bare formulas.
limits=$blanket_ban
preamble="import pcb/impedance/formulas
$board"
expect_refused 'private to its package' 'formulas.stripline(500.0, board.thickness, 4.3)'

preamble="import pcb/impedance/coupling
$board"
expect_refused 'private to its package' 'coupling.differential_ohms(board.height, 0.0)'
