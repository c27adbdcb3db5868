#!/bin/sh
# Runs the built program, $PROGRAM, in an empty folder.
set -eu

printf 'picture\nW.W\n\nset Crisp\nsharpness 100\nset Soft\nsharpness 0\n' > plan
"$PROGRAM" --contrast 15 plan saved.ppm > report
grep -qx '1. Crisp: keeps every detail' report
grep -qx '2. Soft: blurs 2 details' report

# Standard output gets the same image by any of its names, and the report moves to standard error.
ln -s /dev/stdout link
for name in - /dev/stdout /dev/fd/1 /dev/fd/3 /dev/./stdout link; do
  "$PROGRAM" --contrast 15 plan "$name" 2> errors 3>&1 | cmp - saved.ppm
  cmp report errors
done

for name in - /dev/stdout link redirected.ppm; do
  "$PROGRAM" --contrast 15 plan "$name" 2> errors > redirected.ppm
  cmp redirected.ppm saved.ppm
  cmp report errors
done

# The plan isn't overwritten by another of its names.
cp plan original
ln -s plan soft
ln plan hard
for name in soft hard; do
  code=0
  "$PROGRAM" plan "$name" 2> errors || code=$?
  [ $code = 2 ]
  grep -qx 'tvglow: the image would overwrite the plan' errors
  cmp plan original
done
