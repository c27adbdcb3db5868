#!/bin/sh
# The example's report stays as the artist knows it. Many of its details lie close to the chosen
# contrast, so a small change to the signal, the beam, the dots or the glow shows here.
set -eu

tests=$(dirname "$0")
for pixels in 100 2400; do
  "$PROGRAM" "$tests/../examples/lighthouse.txt" out.ppm --pixels $pixels > report
  diff "$tests/example.report" report
done

# Without its blend and keep lines, the sky's dither is reported too.
grep -Ev '^(blend|keep) ' "$tests/../examples/lighthouse.txt" > plain.txt
for pixels in 100 2400; do
  "$PROGRAM" plain.txt out.ppm --pixels $pixels > report
  diff "$tests/plain.report" report
done
