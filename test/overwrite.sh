#!/bin/sh
# Gives --sheets other names for the inputs and the plan, on a real disk. It starts in an empty folder.
set -eu
cp "$(dirname "$0")/../examples/hare.svg" "$(dirname "$0")/../examples/jar.csv" .
mkdir folder
ln jar.csv hard
ln -s hare.svg to_hare
ln -s . here

# These lead to files that aren't there yet.
ln -s plan.svg to_plan
ln -s ../here/to_plan folder/far
ln -s sheets.html to_sheets

run() { "$PROGRAM" hare.svg jar.csv --width 100 -o "$1" --sheets "$2" > list 2> message; }

refuses() {
  status=0
  run "$1" "$2" || status=$?
  test $status = 2
  grep -q overwrite message
  test ! -s list -a ! -e plan.svg -a ! -e sheets.html
}

for name in hard to_hare "$PWD/plan.svg" here/plan.svg to_plan folder/far; do
  refuses plan.svg "$name"
done
refuses to_sheets sheets.html
refuses to_plan folder/far

# Links to two different files are followed.
run to_plan to_sheets
grep -q '^<svg' plan.svg
grep -q '^<!doctype html>' sheets.html
