#!/bin/sh
# A run leaves its plan as it was, even if the shell points one of its streams at the plan.
set -eu

printf 'picture\nW.W\n\nset A\ndots slots 10\n' > original

cp original plan
code=0
"$PROGRAM" --pixels 100 plan - >> plan 2> errors || code=$?
cmp plan original
[ $code = 2 ]
grep -qx 'tvglow: standard output is redirected to the plan' errors
