#!/bin/sh
# A run whose report is lost never looks like a success.
set -eu

printf 'picture\nW.W\n\nset A\ndots slots 10\n' > plan

# Descriptor 4 is a pipe that nobody reads any more.
mkfifo pipe
exec 3<> pipe 4> pipe 3<&-

# The report may go to either stream, which may be full, read-only or a broken pipe.
for stream in 'tower.ppm 1' '- 2' '/dev/stdout 2'; do
  for fault in '> /dev/full' '< /dev/null' '>&4'; do
    code=0
    eval "\"\$PROGRAM\" --pixels 100 plan $stream$fault" > output 2> errors || code=$?
    if [ $code != 2 ]; then
      echo "tvglow plan $stream$fault: exit code $code"
      exit 1
    fi
  done
done
