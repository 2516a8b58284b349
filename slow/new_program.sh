#!/bin/sh
# Follows README.md in a new program: adds the package, and runs each example. Stet has rules
# for a package that it doesn't apply while the package is the project, so only a program outside
# this folder shows that it's usable.
set -eu

package=$PWD
outside=$(mktemp -d)
trap 'rm -rf "$outside"' EXIT

stet new "$outside/program" tool empty
cd "$outside/program"

name=$(sed -n 's/.*`stet add PATH_TO_THIS_FOLDER \([^`]*\)`.*/\1/p' "$package/README.md")
stet add "$package" "${name:?README.md should say how to add the package}"

# Takes an example's number, and then the lines that it should print.
run_example() {
  awk -v wanted="$1" '/^```/ { fences++; next } fences == 2 * wanted - 1' "$package/README.md" \
    > src/main.stet
  stet build
  tmp/main > printed

  shift
  printf '%s\n' "$@" > expected
  diff expected printed
}

run_example 1 'Meet at 5:30, okay?' 'Meet at 5:30, okay?'
run_example 2 "Mr. Jones's tests on Tuesday: COVID-19 and colon cancer"
