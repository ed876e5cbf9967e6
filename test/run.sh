#!/bin/sh
# Runs the built program, $PROGRAM, on the example. It starts in an empty folder.
set -eu
examples=$(dirname "$0")/../examples

"$PROGRAM" "$examples/hare.svg" "$examples/jar.csv" --width 360 -o plan.svg > list
grep -q '^ *total  *514 ' list
grep -q '</svg>' plan.svg

# The same inputs give the same plan.
"$PROGRAM" "$examples/hare.svg" "$examples/jar.csv" --width 360 -o again.svg | diff list -
cmp plan.svg again.svg

# So does the hare on white paper, with a scrap beside the page.
clutter='<circle cx="900" r="40"/><rect width="100%" height="100%" fill="white"/>'
sed "s|</title>|&$clutter|" "$examples/hare.svg" > cluttered.svg
grep -q 'fill="white"' cluttered.svg
"$PROGRAM" cluttered.svg "$examples/jar.csv" --width 360 -o again.svg | diff list -
cmp plan.svg again.svg
