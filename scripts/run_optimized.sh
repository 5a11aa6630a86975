#!/bin/sh
# Builds the program $1 and runs it with the other arguments. `stet test --scripts` doesn't optimize
# a .stet script, so the programs in speed/ are run from here. Run it from the package's folder.
set -eu

folder=$(mktemp -d)
trap 'rm -rf "$folder"' EXIT

stet build "$1" -o "$folder/program" >"$folder/log" 2>&1 || { cat "$folder/log" >&2; exit 1; }
shift
"$folder/program" "$@"
