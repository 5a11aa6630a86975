#!/bin/sh
# Each of README.md's examples can be released by a user, and prints what README.md says.
set -eu

# Prints the block in the language $1 that has the number $2.
block() {
  awk -v fence="\`\`\`$1" -v n="$2" \
    '/^```/ { inside = $0 == fence && ++seen == n; next } inside' README.md
}

for example in $(seq "$(grep -c '^```stet$' README.md)"); do
  printed=$(block stet "$example" | scripts/release_importer.sh)
  echo "$printed"
  [ "$(echo "$printed" | sed '1,/^release: passed/d')" = "$(block text "$example")" ]
done
