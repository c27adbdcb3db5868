#!/bin/sh
# Plain gray stays gray on a tower where a group of dots is about one pixel of the image.
set -eu

printf 'color o gray\npicture\noooo\noooo\noooo\n\n' > plan
printf 'set %s\ndots stripes 500\n' A B C D >> plan
"$PROGRAM" plan out.ppm > report
{
  echo 'The picture is 4 by 3, with 0 details (neighbors that differ).'
  echo 'A detail is blurred if its contrast on a set is below 10.'
  printf '\n%s: keeps every detail\n' '1. A' '2. B' '3. C' '4. D'
} | cmp - report

# Pixels 304 to 537 of row 450 are on the first screen. Each is lit, and has no tint.
header=$(head -n 3 out.ppm | wc -c)
width=$(head -n 2 out.ppm | tail -n 1 | cut -d ' ' -f 1)
od -An -v -tu1 -w3 -j $((header + 3 * (450 * width + 304))) -N $((3 * 234)) out.ppm | awk '
  function apart(a, b) { return a - b > 5 || b - a > 5 }
  $2 < 170 || $2 > 210 || apart($1, $2) || apart($2, $3) || apart($1, $3) {
    print "pixel " 303 + NR " is" $0
    exit 1
  }
  END { if (NR != 234) exit 1 }'
