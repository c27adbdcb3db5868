#!/bin/sh
# The plan in README.md is examples/heart.txt, and its command prints the report that's shown there.
set -eu

top=$(cd "$(dirname "$0")/.." && pwd)

# Prints README.md's fenced block with this number.
block() {
  awk -v wanted="$1" '/^```/ { fences++; next } fences == 2 * wanted - 1' "$top/README.md"
}

block 1 | diff "$top/examples/heart.txt" -

# The program is built already.
mkdir out examples
ln -s "$PROGRAM" out/tvglow
cp "$top/examples/heart.txt" examples
block 2 | grep -v '^stet build ' | sh -e > report
block 3 | diff - report
[ "$(head -n 1 tower.ppm)" = P6 ]
