#!/bin/sh
# Gives a fabrication check the ban that README.md tells it to write, and has it call each opt-out
# through other packages, however they're trusted.
set -e

package=$PWD
work=$(mktemp -d)
trap 'rm -rf "$work"' EXIT

# This is the README's first block of limits.
ban=$(sed -n '/^    limits /,/^$/p' README.md | sed -e '/^$/q' -e 's/^    //')

# These come from the package, so a new opt-out fails here until the README bans it.
stet doc ./impedance.stet --quiet | grep '^pub restricted fn ' > "$work/signatures"
opt_outs=$(sed 's/.* Stackup\.\([a-z_]*\)(.*/\1/' "$work/signatures")

# Starts a project in the new folder $1, and adds this package to it, under the scope $2 or pcb.
start() {
  mkdir "$work/$1"
  cd "$work/$1"
  cp "$package/package.stet" .
  stet add "$package" "${2:-pcb}/impedance"
}

# cad/layout wraps each opt-out, and one call that checks the range. cad/router wraps those again.
start layout
cat > layout.stet <<'END'
pub module

import pcb/impedance { Refusal, Stackup, Trace }

const board = Stackup { line: :microstrip, height: 0.2, thickness: 0.035, permittivity: 4.3 }

pub fn solved() -> Trace fails Refusal { board.width_for(50.0) }
END
for call in $opt_outs; do
  case $call in *pair*) inputs='0.25, 90.0' ;; *) inputs=50.0 ;; esac
  echo "pub fn $call() -> Text fails Refusal { \"{board.$call($inputs)}\" }" >> layout.stet
done
stet check --fix

start router
stet add ../layout cad/layout
sed -i.old 's|^package cad/layout .*|& trusted|' package.stet
cat > router.stet <<'END'
pub module

import cad/layout
import pcb/impedance { Refusal, Trace }

pub fn solved() -> Trace fails Refusal { layout.solved() }
END
for call in $opt_outs; do
  echo "pub fn $call() -> Text fails Refusal { layout.$call() }" >> router.stet
done
stet check --fix

start check
stet add ../layout cad/layout
stet add ../router cad/router
mkdir src
mv package.stet added

# Builds a check that has the limits $1, and trusts the packages whose names match $2. It prints the
# expression $3, which begins with the name of a package.
build() {
  printf '%s\n\n%s\n' "$(sed -E "s#^package ($2) .*#& trusted#" added)" "$1" > package.stet
  printf 'import cad/%s\n\nfn main() { Console.print("{%s}") }\n' "${3%%.*}" "$3" > src/main.stet
  stet build > log 2>&1
}

expect_prints() {
  build "$2" "$3" "$4" || { cat log; exit 1; }
  [ "$(tmp/main)" = "$1" ] || { echo "$4 didn't print $1"; exit 1; }
}

# The check trusts the packages that match $1, and calls the package $2.
expect_ban_holds() {
  expect_prints '48.50 to 51.60 ohms' "$ban" "$1" "$2.solved().spread(0.02)"
  for call in $opt_outs; do
    if build "$ban" "$1" "$2.$call()"; then
      echo "trusting $1, $2.$call was built, and prints $(tmp/main)"
      exit 1
    fi
    grep -q "over-limits.*Stackup.$call" log || { cat log; exit 1; }
  done
}

expect_ban_holds 'cad/layout' layout
expect_ban_holds 'cad/layout|pcb/impedance' layout
expect_ban_holds 'cad/layout|cad/router' router
expect_ban_holds 'cad/layout|cad/router|pcb/impedance' router

# README.md warns of two ways past a ban. One is to write this line in its place.
expect_prints '0.72 ohms (extrapolated)' 'limits src/main.stet
  nobody may use other opt-outs' 'cad/layout' 'layout.extrapolate_impedance()'

# The other is a copy of this package under another name, until the ban is repeated for it.
start vendored vendor
sed 's|pcb/|vendor/|' ../layout/layout.stet > layout.stet

start second_check
stet add ../vendored cad/layout
mkdir src
mv package.stet added

expect_prints '0.72 ohms (extrapolated)' "$ban" 'cad/layout' 'layout.extrapolate_impedance()'
stet needs | grep -q 'opt-outs.*vendor/impedance.*extrapolate_impedance'
ban="$ban
$(echo "$ban" | sed -n 's|pcb/|vendor/|gp')"
expect_ban_holds 'cad/layout' layout
