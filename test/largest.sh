#!/bin/sh
# Checks a route of 50 levels, each of which is nearly too large, with the built program, PROGRAM.
set -e
for number in $(seq 50); do
  cat "$(dirname "$0")/thicket.txt" >> route.txt
  echo "$number. Thicket: ok ..e.........." >> expected.txt
done

"$PROGRAM" --check route.txt > printed.txt
diff expected.txt printed.txt
