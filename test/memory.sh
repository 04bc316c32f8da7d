#!/bin/sh
# Checks a process's real memory against the cap, for each of the shapes in bench/memory.stet.
set -e
stet build bench/memory.stet -o tmp/memory
shapes=$(tmp/memory)
test -n "$shapes"

status=0
for shape in $shapes; do
  tmp/memory "$shape" || status=1
done
exit $status
