#!/bin/sh
# Adds the package to a new program. Stet has rules for a package that it doesn't apply while the
# package is the project, so only a program outside this folder shows that it's usable.
set -eu

package=$PWD
outside=$(mktemp -d)
trap 'rm -rf "$outside"' EXIT

stet new "$outside/program" tool empty
cd "$outside/program"
stet add "$package" speech/dictation
