#!/bin/sh
# Releases the program on standard input as a user would: in a new project that adds this package,
# with nothing from this machine's cache. Prints the release's verdict, and then what the program
# prints. Run it from the package's folder.
set -eu

package=$PWD
project=$(mktemp -d)
trap 'rm -rf "$project"' EXIT
cd "$project"

quietly() { "$@" >log 2>&1 </dev/null || { cat log >&2; exit 1; }; }

quietly stet new importer tool empty
cd importer
quietly stet add "$package" music/timeline
rm -f src/main.tests
cat >src/main.stet
quietly stet release --fresh
cat log
out/main
