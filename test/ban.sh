#!/bin/sh
# Adds the package to a program as a user would, and checks that its limits can ban the opt-outs.
set -e

package=$PWD
program=$(mktemp -d)
trap 'rm -rf "$program"' EXIT
cd "$program"
mkdir src
cp "$package/package.stet" .
stet add "$package" pcb/impedance
mv package.stet added

# Builds a program that prints the expression $2, with the line $1 as its limits. $3 is an import.
build() {
  printf '%s\n\nlimits src/main.stet\n  %s\n' "$(cat added)" "$1" > package.stet
  cat > src/main.stet <<END
import pcb/impedance { Stackup }
$3
fn main() {
  board = Stackup { line: :microstrip, height: 0.2, thickness: 0.035, permittivity: 4.3 }
  Console.print("{$2}")
}
END
  stet build > log 2>&1
}

expect_prints() {
  build "$2" "$3" || { cat log; exit 1; }
  [ "$(tmp/main)" = "$1" ] || { echo "$3 didn't print $1"; exit 1; }
}

expect_refused() {
  if build "$2" "$3" "$4"; then echo "$3 was built under: $2"; exit 1; fi
  grep -q "$1" log || { cat log; exit 1; }
}

no_ban='may run nothing'
ban_all='nobody may use other opt-outs'
ban_named=$(grep -o 'nobody may use pcb/.*' "$package/README.md")

expect_prints '200.00 ohms (extrapolated)' "$no_ban" \
  'board.extrapolate_impedance(board.extrapolate_width_for(200.0).width)'
expect_prints '20.00 ohms differential (extrapolated)' "$no_ban" \
  'board.extrapolate_pair_impedance(board.extrapolate_pair_width_for(0.15, 20.0).width, 0.15)'
expect_prints '30.00 ohms differential (extrapolated)' "$no_ban" \
  'board.extrapolate_pair_gap_for(0.25, 30.0)'

for ban in "$ban_all" "$ban_named"; do
  expect_prints '50.00 ohms' "$ban" 'board.impedance(board.width_for(50.0).width)'
  expect_refused '^src.*over-limits.*extrapolate_impedance' "$ban" 'board.extrapolate_impedance(50.0)'
  expect_refused '^src.*over-limits.*extrapolate_width_for' "$ban" 'board.extrapolate_width_for(200.0)'
  expect_prints '48.50 to 51.60 ohms' "$ban" 'board.width_for(50.0).spread(0.02)'
  expect_refused '^src.*over-limits.*extrapolate_impedance' "$ban" \
    'board.extrapolate_impedance(25.0).spread(0.5)'

  expect_prints '100.00 ohms differential' "$ban" \
    'board.pair_impedance(0.25, board.pair_gap_for(0.25, 100.0).gap)'
  expect_prints '90.00 ohms differential' "$ban" 'board.pair_width_for(0.15, 90.0)'
  expect_prints '84.42 to 95.66 ohms differential' "$ban" \
    'board.pair_width_for(0.15, 90.0).spread(0.02)'
  for call in extrapolate_pair_impedance extrapolate_pair_width_for extrapolate_pair_gap_for; do
    expect_refused "^src.*over-limits.*$call" "$ban" "board.$call(0.25, 90.0)"
  done
done

# There's no way round a ban through the bare formulas, and no way to take a mark off.
expect_refused 'private to its package' "$ban_all" \
  'formulas.stripline(500.0, board.thickness, 4.3)' 'import pcb/impedance/formulas'
expect_refused 'private-field' "$no_ban" \
  'impedance.Trace { ..board.extrapolate_impedance(50.0), is_extrapolated: false }'
expect_refused 'private-field' "$no_ban" \
  'impedance.Spread { ..board.extrapolate_impedance(25.0).spread(0.5), is_extrapolated: false }'

# Nor can a caller make up a pair, change one, or pass one off as a single trace.
expect_refused 'private to its package' "$ban_all" \
  'coupling.differential_ohms(board.height, 0.0)' 'import pcb/impedance/coupling'
expect_refused 'private-field' "$no_ban" \
  'impedance.Pair { stackup: board, width: 1.0, gap: 1.0, ohms: 90.0, is_extrapolated: false }'
expect_refused 'private-field' "$no_ban" \
  'impedance.Pair { ..board.pair_impedance(0.25, 0.2), gap: 0.1 }'
expect_refused 'private-field' "$no_ban" \
  'impedance.Pair { ..board.extrapolate_pair_impedance(0.25, 2.1), is_extrapolated: false }'
expect_refused 'private-field' "$no_ban" \
  'impedance.Spread { ..board.pair_impedance(0.25, 0.2).spread(0.02), is_differential: false }'
expect_refused 'type-mismatch' "$no_ban" 'ohms_of(board.pair_impedance(0.25, 0.2))' \
  'fn ohms_of(trace: impedance.Trace) -> F64 { trace.ohms }'
