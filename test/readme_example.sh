#!/bin/sh
# README.md's example can be released by a user, and prints what README.md says.
set -eu

block() { sed -n "/^\`\`\`$1\$/,/^\`\`\`\$/p" README.md | sed '1d;$d'; }

printed=$(block stet | scripts/release_importer.sh)
echo "$printed"
[ "$(echo "$printed" | sed '1,/^release: passed/d')" = "$(block text)" ]
