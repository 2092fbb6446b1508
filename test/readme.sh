#!/bin/sh
# Follows README.md's example from an empty folder, and compares what it prints with the README.
set -e
. test/helpers.sh

# Prints the README's first block that's fenced as the language $1.
block() {
  sed -n "/^\`\`\`$1\$/,/^\`\`\`\$/p" "$package/README.md" | sed -e 1d -e '/^```$/,$d'
}

mkdir "$work/impedance" "$work/board"
cp ./*.stet "$work/impedance"
cd "$work/board"

block sh | sh -e
block stet > src/main.stet

# This block is a command after a prompt, and then its output.
block console | sed -n 's/^\$ //p' | sh -e > "$work/printed"
test -s "$work/printed"
block console | sed 1d | diff -u - "$work/printed"
