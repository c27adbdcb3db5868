#!/bin/sh
# Runs a large picture through the finest dots and the widest beam, at the usual fill and at
# both ends of its range, and through a tall tower.
# Then runs twenty parts through all five trials, the last of which has the finest dots.
set -eu

awk 'BEGIN {
  print "picture"
  for (y = 0; y < 480; y++) {
    for (x = 0; x < 320; x++) printf "W."
    print ""
  }
  print "\nset Finest\ndots triads 600\nbeam 300\nsharpness 0\nsize 60\nglow 100\ncurve 100"
}' > plan
"$PROGRAM" plan out.ppm --pixels 4000 --contrast 50 > report
grep -q '^1. Finest: blurs 306,\{0,1\}720 details$' report
[ "$(head -n 2 out.ppm | tail -n 1 | cut -d ' ' -f 1)" = 4000 ]

for fill in 50 100; do
  { cat plan; echo "fill $fill"; } > filled
  "$PROGRAM" filled out.ppm --pixels 4000 --contrast 50 > report
  grep -q '^1. Finest: blurs 306,720 details$' report
done

awk 'BEGIN {
  print "picture\nW\n"
  for (n = 1; n <= 500; n++) print "set Spare\ndots slots 10"
}' > plan
"$PROGRAM" plan out.ppm --pixels 10000 > report
[ "$(grep -c 'keeps every detail' report)" = 500 ]

# No trial can tell a from b, so none is skipped.
awk 'BEGIN {
  print "color a #808080\ncolor b #818181\nblend W .\npicture"
  for (y = 0; y < 480; y++) {
    for (x = 0; x < 320; x++) printf (y < 240 ? "ab" : "W.")
    print ""
  }
  print "\nset Fine\ndots triads 300\nmisalignment 0.1 0"
  for (n = 1; n <= 20; n++) print "keep " 50 + n "-" 149 + n " 101-499 Part " n
}' > plan
"$PROGRAM" plan out.ppm --pixels 100 > report
[ "$(grep -cx 'Keep Part [0-9]* (40,000 details): whole on 0 of 1 set' report)" = 20 ]
[ "$(grep -cx '  1. Fine: blurs 40,000, and no trial helps' report)" = 20 ]
