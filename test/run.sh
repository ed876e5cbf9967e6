#!/bin/sh
# Runs the built program, $PROGRAM, on the example. It starts in an empty folder.
set -eu
examples=$(dirname "$0")/../examples

"$PROGRAM" "$examples/hare.svg" "$examples/jar.csv" --width 360 -o plan.svg > list
grep -q '^ *total  *514 ' list
grep -q '</svg>' plan.svg

# The same inputs give the same plan.
"$PROGRAM" "$examples/hare.svg" "$examples/jar.csv" --width 360 -o again.svg | diff list -
cmp plan.svg again.svg
