#!/bin/sh
# The package can be added to another program, and README.md's examples run there as shown. So an
# import that only works inside this project, such as `import /hyphens`, fails here.
#
# This is slow/new_program.sh on a copy that lacks the `must only panic explicitly` line. That line
# makes `stet add` prove the package afresh, which is nearly all of the slow script's time.
set -eu

copy=$(mktemp -d)
trap 'rm -rf "$copy"' EXIT

for entry in *; do
  case $entry in
    tmp | out | dist) ;;
    *) cp -R "$entry" "$copy" ;;
  esac
done

sed '/^must only panic explicitly$/d' dictation.stet > "$copy/dictation.stet"
cd "$copy"
sh slow/new_program.sh
