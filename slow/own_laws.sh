#!/bin/sh
# A user can state the laws in proved.stet for a value type of their own, and release them. This
# takes those above `listing`, since the rest use private names. Run it from the package's folder.
set -eu

{
  sed -e '/^fn listing(/,$d' -e '\#^import \./src/#d' \
    -e 's#^import \./timeline#import music/timeline#' \
    -e 's#^import \./fractions#import music/timeline/fractions#' \
    -e 's/Text/Int/g' -e 's/add(at, "")/add(at, 0)/' proved.stet
  echo 'fn main() {}'
} | scripts/release_importer.sh
