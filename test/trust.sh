#!/bin/sh
# Gives a fabrication check the ban that README.md tells it to write, and has it call the opt-outs
# through a package that it trusts.
set -e

package=$PWD
work=$(mktemp -d)
trap 'rm -rf "$work"' EXIT

# This is the README's first block of limits.
ban=$(sed -n '/^    limits /,/^$/p' README.md | sed -e '/^$/q' -e 's/^    //')

# Starts a project that has added this package, in the new folder $1.
start() {
  mkdir "$work/$1"
  cd "$work/$1"
  cp "$package/package.stet" .
  stet add "$package" pcb/impedance
}

start layout
cat > layout.stet <<'END'
pub module

import pcb/impedance { Refusal, Stackup }

const board = Stackup { line: :microstrip, height: 0.2, thickness: 0.035, permittivity: 4.3 }

pub fn guess() -> Text fails Refusal { "{board.extrapolate_impedance(50.0)}" }
END
stet check --fix

start check
stet add ../layout cad/layout
mkdir src
mv package.stet added

printf '%s\n\n%s\n' "$(sed 's|^package cad/layout .*|& trusted|' added)" "$ban" > package.stet
printf 'import cad/layout\n\nfn main() { Console.print(layout.guess()) }\n' > src/main.stet
if stet build > log 2>&1; then echo "the check was built, and prints $(tmp/main)"; exit 1; fi
grep -q 'over-limits.*extrapolate_impedance' log || { cat log; exit 1; }
