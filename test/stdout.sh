#!/bin/sh
# Standard output gets the same image by any of its names, and the report moves to standard error.
set -eu

printf 'picture\nW.W\n\nset Crisp\nsharpness 100\nset Soft\nsharpness 0\n' > plan
"$PROGRAM" --contrast 15 plan saved.ppm > report
grep -qx '1. Crisp: keeps every detail' report
grep -qx '2. Soft: blurs 2 details' report

# It may be a pipe, and its name may end in anything.
ln -s /dev/stdout link
ln -s /dev/stdout stream.svg
for name in - /dev/stdout /dev/fd/1 /dev/fd/3 /dev/./stdout link stream.svg; do
  "$PROGRAM" --contrast 15 plan "$name" 2> errors 3>&1 | cmp - saved.ppm
  cmp report errors
done

# It may be a file, whose own name then counts too.
for name in - /dev/stdout link redirected.ppm; do
  "$PROGRAM" --contrast 15 plan "$name" 2> errors > redirected.ppm
  cmp redirected.ppm saved.ppm
  cmp report errors
done

# A file that standard output adds to isn't replaced, whichever of its names OUT has.
ln -s mine soft
for name in - /dev/stdout mine soft; do
  cp plan mine
  "$PROGRAM" --contrast 15 plan "$name" >> mine 2> errors
  cat plan saved.ppm | cmp - mine
  cmp report errors
done
