#!/bin/sh
# Gives a fabrication check the ban that README.md tells it to write, and has it call each opt-out
# through other packages, however they're trusted.
set -e
. test/helpers.sh

# These come from the package, so a new opt-out fails here until the README bans it.
stet doc ./impedance.stet --quiet | grep '^pub restricted fn ' > "$work/signatures"
opt_outs=$(sed 's/.* Stackup\.\([a-z_]*\)(.*/\1/' "$work/signatures")

# cad/layout wraps each opt-out, and one call that checks the range. cad/router wraps those again.
start layout
cat > layout.stet <<'END'
pub module

import pcb/impedance { Refusal, Stackup, Trace }

const board = Stackup { line: :microstrip, height: 0.2, thickness: 0.035, permittivity: 4.3 }

pub fn solved() -> Trace fails Refusal { board.width_for(50.0) }
END
for call in $opt_outs; do
  case $call in *pair*) inputs='0.25, 90.0' ;; *) inputs=50.0 ;; esac
  echo "pub fn $call() -> Text fails Refusal { \"{board.$call($inputs)}\" }" >> layout.stet
done
stet check --fix

start router
stet add ../layout cad/layout
sed -i.old 's|^package cad/layout .*|& trusted|' package.stet
cat > router.stet <<'END'
pub module

import cad/layout
import pcb/impedance { Refusal, Trace }

pub fn solved() -> Trace fails Refusal { layout.solved() }
END
for call in $opt_outs; do
  echo "pub fn $call() -> Text fails Refusal { layout.$call() }" >> router.stet
done
stet check --fix

start check
stet add ../layout cad/layout
stet add ../router cad/router

# The check trusts the packages that match $1, and calls the package $2.
expect_ban_holds() {
  trusted=$1
  preamble="import cad/$2"
  expect_prints '48.50 to 51.60 ohms' "$2.solved().spread(0.02)"
  for call in $opt_outs; do
    expect_refused "over-limits.*Stackup.$call" "$2.$call()"
  done
}

limits=$readme_ban
expect_ban_holds 'cad/layout' layout
expect_ban_holds 'cad/layout|pcb/impedance' layout
expect_ban_holds 'cad/layout|cad/router' router
expect_ban_holds 'cad/layout|cad/router|pcb/impedance' router

# README.md warns of two ways past a ban. One is to write the blanket ban in its place.
limits=$blanket_ban
trusted='cad/layout'
preamble='import cad/layout'
expect_prints '0.72 ohms (extrapolated)' 'layout.extrapolate_impedance()'

# The other is a copy of this package under another name, until the ban is repeated for it.
start vendored vendor
sed 's|pcb/|vendor/|' ../layout/layout.stet > layout.stet

start second_check
stet add ../vendored cad/layout

limits=$readme_ban
expect_prints '0.72 ohms (extrapolated)' 'layout.extrapolate_impedance()'
stet needs | grep -q 'opt-outs.*vendor/impedance.*extrapolate_impedance'

limits="$readme_ban
$(echo "$readme_ban" | sed -n 's|pcb/|vendor/|gp')"
expect_ban_holds 'cad/layout' layout
