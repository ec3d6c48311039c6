#!/bin/sh
# Checks designs with the built program, $PROGRAM, on lots of up to a million cells. A check takes a
# few seconds at most, unless its time grows much faster than its plan.
set -eu

. "$(dirname "$0")/shapes.sh"

rules="--cell-size 10 --street-wall 600 --cap 30000"
rules="$rules --street-slope 1 --side-slope 2 --rear-slope 0.5"

try_shape() {
  draw "$1" "$2"

  # The envelope is right at its limits, and complies.
  run $rules --heights
  mv out envelope
  run $rules --proposal envelope
  test "$(tail -n 1 out)" = complies

  # Every cell breaks the cap and all four planes, however far it is from their sides.
  sed 's/[0-9][0-9]*/1000000/g' envelope > tallest
  code=0
  run $rules --proposal tallest || code=$?
  test "$code" = 4
  cells=$(($(tr -cd '#' < lot | wc -c)))
  test "$(grep -c "^breaks .* on $cells cells" out)" -eq 5
}

each_shape try_shape
