#!/bin/sh
# Follows README.md in a new program: adds the package, and runs the first example. Stet has rules
# for a package that it doesn't apply while the package is the project, so only a program outside
# this folder shows that it's usable.
set -eu

package=$PWD
outside=$(mktemp -d)
trap 'rm -rf "$outside"' EXIT

stet new "$outside/program" tool empty
cd "$outside/program"

name=$(sed -n 's/.*`stet add PATH_TO_THIS_FOLDER \([^`]*\)`.*/\1/p' "$package/README.md")
stet add "$package" "${name:?README.md should say how to add the package}"

awk '/^```/ { if (inside) exit; inside = 1; next } inside' "$package/README.md" > src/main.stet
stet build
tmp/main > printed

printf '%s\n' 'Meet at 5:30, okay?' 'Meet at 5:30, okay?' > expected
diff expected printed
