#!/bin/sh
# A word takes about as long with 50,000 terms as with 50, in an optimized build.
set -eu

built=$(mktemp -d)
trap 'rm -rf "$built"' EXIT

stet build bench/main.stet -o "$built/bench"
"$built/bench"
