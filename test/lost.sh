#!/bin/sh
# A run whose output is lost never looks like a success.
set -eu

printf 'picture\nW.W\n\nset A\ndots slots 10\n' > plan

code=0
"$PROGRAM" --pixels 100 plan - > tower.ppm 2> /dev/full || code=$?
[ $code = 2 ]
