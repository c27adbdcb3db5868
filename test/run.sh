#!/bin/sh
# Runs the built program, $PROGRAM, in an empty folder.
set -eu

printf 'picture\nW.W\n\nset Crisp\nsharpness 100\nset Soft\nsharpness 0\n' > plan
"$PROGRAM" plan > report
grep -qx '1. Crisp: keeps every detail' report
grep -qx '2. Soft: blurs 2 details' report
