#!/bin/sh
# Runs the built program, $PROGRAM, on lots of up to a million cells. A run takes a second or two at
# most, unless its time grows much faster than its plan. Then the limit on CPU seconds kills it.
set -eu

# Draws the cells where the condition $2 holds, with x and y from -$1 to $1. Each quarter of the
# plan has its own kind of side.
draw() {
  echo "drawing $2"
  awk -v r="$1" 'function abs(n) { return n < 0 ? -n : n }
    BEGIN {
      for (y = -r - 1; y <= r + 1; y++) {
        for (x = -r - 1; x <= r + 1; x++) {
          is_cell = abs(x) <= r && abs(y) <= r && ('"$2"')
          printf "%s", is_cell ? "#" : substr("RWSI", 1 + (x > 0) + 2 * (y > 0), 1)
        }
        print ""
      }
    }' > lot
}

run() {
  (ulimit -t 20; exec "$PROGRAM" lot "$@" > out)
}

# With no setbacks, the ground floor has every cell.
builds_everywhere() {
  run "$@"
  test "$(awk 'NR == 2 { print $4 }' out)" -eq "$(tr -cd '#' < lot | wc -c)"
}

# Whether the cap, the planes or the setbacks decide most of the heights.
try_shape() {
  draw "$1" "$2"
  rules="--cell-size 10 --street-wall 600 --street-slope 1"
  builds_everywhere $rules --cap 2400
  builds_everywhere $rules --cap 30000 --side-slope 2 --rear-slope 0.5
  run $rules --cap 2400 --street-setback 100 --side-setback 50 --rear-setback 200
}

try_shape 300 '(x + y) % 2 == 0'                       # a chessboard, which is nearly all sides
try_shape 707 'abs(x) + abs(y) <= r'                   # a square that's turned by 45 degrees
try_shape 564 'x * x + y * y <= r * r'                 # a circle
try_shape 500 'y % 4 != 0'                             # long stripes
try_shape 500 'x % 10 != 0 || y % 10 != 0'             # ten thousand light wells

# A floor for each centimeter up to the highest cap, under a flat, a steep and a gentle roof.
draw 500 1
for roof in "1000000 --street-slope 0" "600 --street-slope 1000" "600 --street-slope 20"; do
  builds_everywhere --street-wall $roof --cap 1000000 --floor-height 1
  test "$(wc -l < out)" -eq 1000002
done
