#!/bin/sh
# Runs the built program, $PROGRAM, on lots of up to a million cells. A run takes a second or two at
# most, unless its time grows much faster than its plan. Then the limit on CPU seconds kills it.
set -eu

. "$(dirname "$0")/shapes.sh"

# With no setbacks, the ground floor has every cell.
builds_everywhere() {
  run "$@"
  test "$(awk 'NR == 2 { print $4 }' out)" -eq "$(tr -cd '#' < lot | wc -c)"
}

# Whether the cap, the planes or the setbacks decide most of the heights.
try_shape() {
  draw "$1" "$2"
  rules="--cell-size 10 --street-wall 600 --street-slope 1"
  builds_everywhere $rules --cap 2400
  builds_everywhere $rules --cap 30000 --side-slope 2 --rear-slope 0.5
  run $rules --cap 2400 --street-setback 100 --side-setback 50 --rear-setback 200
}

each_shape try_shape

# A floor for each centimeter up to the highest cap, under a flat, a steep and a gentle roof.
draw 500 1
for roof in "1000000 --street-slope 0" "600 --street-slope 1000" "600 --street-slope 20"; do
  builds_everywhere --street-wall $roof --cap 1000000 --floor-height 1
  test "$(wc -l < out)" -eq 1000002
done
