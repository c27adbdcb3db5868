#!/bin/sh
# A file that isn't an image is never replaced, however OUT leads to it.
# stdout.sh has the names of standard output.
set -eu

printf 'picture\nW.W\n\nset A\ndots slots 10\n' > plan
"$PROGRAM" --pixels 100 plan image.ppm > report

cp plan mine
ln -s mine soft
ln -s soft twice.ppm
ln mine hard
for name in mine soft twice.ppm hard /dev/fd/3; do
  code=0
  cat mine | "$PROGRAM" --pixels 100 /dev/stdin $name > output 2> errors 3>> mine || code=$?
  cmp mine plan
  [ $code = 2 ]
  [ ! -s output ]
  grep PPM errors | grep -q $name
done

# A link to an old image is followed.
printf 'P6\n1 1\n255\nabc' > old.ppm
ln -s old.ppm latest
"$PROGRAM" --pixels 100 plan latest > output
cmp old.ppm image.ppm

# Other streams, pipes and devices are never read, and their names may end in anything.
"$PROGRAM" --pixels 100 plan /dev/null | cmp - report

for name in /dev/stderr /dev/fd/3; do
  "$PROGRAM" --pixels 100 plan $name > output 2> opened 3>&2
  cmp opened image.ppm
done

mkfifo pipe.svg
timeout 20 cat pipe.svg > piped &
timeout 20 "$PROGRAM" --pixels 100 plan pipe.svg > output
wait
cmp piped image.ppm
