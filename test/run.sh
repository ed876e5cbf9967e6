#!/bin/sh
# Runs the built program, $PROGRAM, on the example. It starts in an empty folder.
set -eu
examples=$(dirname "$0")/../examples

"$PROGRAM" "$examples/hare.svg" "$examples/jar.csv" --width 360 -o plan.svg > list
grep -q '^ *total  *514 ' list
grep -q '</svg>' plan.svg

# The same inputs give the same plan.
"$PROGRAM" "$examples/hare.svg" "$examples/jar.csv" --width 360 -o again.svg | diff list -
cmp plan.svg again.svg

# So does the hare on white paper, with a scrap beside the page.
clutter='<circle cx="900" r="40"/><rect width="100%" height="100%" fill="white"/>'
sed "s|</title>|&$clutter|" "$examples/hare.svg" > cluttered.svg
grep -q 'fill="white"' cluttered.svg
"$PROGRAM" cluttered.svg "$examples/jar.csv" --width 360 -o again.svg | diff list -
cmp plan.svg again.svg

# And the hare with a ground line, a speck, a rim on its eye and a frame that can't be seen.
clutter='<path d="M5 510C148.333 511.667 291.667 513.333 435 515"/><circle cx="2" cy="2" r=".01"/>'
clutter="$clutter"'<ellipse cx="101.03" cy="202" rx="13" ry="11" fill="none" stroke="red"/>'
clutter="$clutter"'<rect width="440" height="520" fill="none" stroke="red" stroke-width="0"/>'
sed "s|</svg>|$clutter&|" "$examples/hare.svg" > cluttered.svg
grep -q '<ellipse' cluttered.svg
"$PROGRAM" cluttered.svg "$examples/jar.csv" --width 360 -o again.svg | diff list -
cmp plan.svg again.svg
