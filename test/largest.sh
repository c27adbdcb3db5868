#!/bin/sh
# Runs a large picture through the finest dots and the widest beam, and through a tall tower.
set -eu

awk 'BEGIN {
  print "picture"
  for (y = 0; y < 480; y++) {
    for (x = 0; x < 320; x++) printf "W."
    print ""
  }
  print "\nset Finest\ndots triads 600\nbeam 300\nsharpness 0\nsize 60\nglow 100\ncurve 100"
}' > plan
"$PROGRAM" plan out.ppm --pixels 4000 --contrast 50 > report
grep -q '^1. Finest: blurs 306,\{0,1\}720 details$' report
[ "$(head -n 2 out.ppm | tail -n 1 | cut -d ' ' -f 1)" = 4000 ]

awk 'BEGIN {
  print "picture\nW\n"
  for (n = 1; n <= 500; n++) print "set Spare\ndots slots 10"
}' > plan
"$PROGRAM" plan out.ppm --pixels 10000 > report
[ "$(grep -c 'keeps every detail' report)" = 500 ]
