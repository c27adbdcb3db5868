#!/bin/sh
# A run leaves its plan as it was, even if OUT or one of the run's streams leads to the plan.
set -eu

printf 'picture\nW.W\n\nset A\ndots slots 10\n' > original
cp original plan
ln -s plan soft
ln plan hard

# The plan isn't overwritten by another of its names.
for name in soft hard; do
  code=0
  "$PROGRAM" plan "$name" 2> errors || code=$?
  [ $code = 2 ]
  grep -qx 'tvglow: the image would overwrite the plan' errors
  cmp plan original
done

# Nor is it written to by a stream that the shell points at it.
code=0
"$PROGRAM" --pixels 100 plan - >> plan 2> errors || code=$?
cmp plan original
[ $code = 2 ]
grep -qx 'tvglow: standard output is redirected to the plan' errors

# That holds for the image, the report and the message about a mistake, by any name of the plan.
# `>` isn't here, since the shell empties the file before the program starts.
{ cat original; echo 'beam wide'; } > mistaken
for text in original mistaken; do
  for out in out.ppm - /dev/stdout /dev/stderr; do
    for name in plan soft hard; do
      for redirect in ">> $name" "1<> $name" "2>> $name" "2<> $name" ">> $name 2>&1"; do
        cat $text > plan
        code=0
        eval "\"\$PROGRAM\" --pixels 100 plan $out $redirect" > output 2> errors || code=$?
        if ! cmp -s plan $text || [ $code != 2 ] || [ -e out.ppm ] || [ -s output ]; then
          echo "$text plan, tvglow plan $out $redirect: exit code $code"
          exit 1
        fi
      done
    done
  done
done

# A device isn't a file that could be spoiled, so it may be both the plan and a stream, as a
# terminal is when the plan is typed at it.
code=0
"$PROGRAM" /dev/null out.ppm > /dev/null 2> errors || code=$?
[ $code = 1 ]
grep -qx "tvglow: there's no \`picture\` line" errors
