# What the scripts that use the package from another program share. They source this from the
# project's top. It has no #! line, so it isn't run as a test.

package=$PWD
work=$(mktemp -d)
trap 'rm -rf "$work"' EXIT

# Three blocks of limits. The last is the ban that README.md tells a fabrication check to write.
no_ban='limits src/main.stet
  may run nothing'
blanket_ban='limits src/main.stet
  nobody may use other opt-outs'
readme_ban=$(sed -n '/^    limits /,/^$/p' README.md | sed -e '/^$/q' -e 's/^    //')

# A preamble that gives a program the README's board.
board='import pcb/impedance { Stackup }

const board = Stackup { line: :microstrip, height: 0.2, thickness: 0.035, permittivity: 4.3 }'

# Starts a project in the new folder $1, and adds this package to it, under the scope $2 or pcb.
start() {
  mkdir "$work/$1"
  cd "$work/$1"
  cp "$package/package.stet" .
  stet add "$package" "${2:-pcb}/impedance"
}

# Builds a program in the current project, which prints the expression $1. The script sets the rest:
# - `limits` is the program's block of limits.
# - `preamble` is the code above its `main`.
# - `trusted` matches the names of the packages that it trusts, if there are any.
build() {
  [ -f added ] || mv package.stet added
  mkdir -p src
  printf '%s\n\n%s\n' "$(sed -E "s#^package (${trusted:-none}) .*#& trusted#" added)" "$limits" \
    > package.stet
  printf '%s\n\nfn main() { Console.print("{%s}") }\n' "$preamble" "$1" > src/main.stet
  stet build > log 2>&1
}

# Expects that the expression $2 prints as $1.
expect_prints() {
  build "$2" || { cat log; exit 1; }
  [ "$(tmp/main)" = "$1" ] || { echo "$2 didn't print $1"; exit 1; }
}

# Expects that the expression $2 doesn't build, for a reason that matches $1.
expect_refused() {
  if build "$2"; then
    echo "$2 was built, and prints $(tmp/main), under:"
    cat package.stet
    exit 1
  fi
  grep -q "$1" log || { cat log; exit 1; }
}
