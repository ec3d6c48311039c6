#!/bin/sh
# Runs the built program, $PROGRAM, on lots of up to a million cells. A run takes a second or two at
# most, unless its time grows much faster than its plan. Then the limit on CPU seconds kills it.
set -eu

# Draws the cells where the condition $2 holds, with x and y from -$1 to $1. Each quarter of the
# plan has its own kind of side.
draw() {
  echo "drawing $2"
  awk -v r="$1" 'function abs(n) { return n < 0 ? -n : n }
    BEGIN {
      for (y = -r - 1; y <= r + 1; y++) {
        for (x = -r - 1; x <= r + 1; x++) {
          is_cell = abs(x) <= r && abs(y) <= r && ('"$2"')
          printf "%s", is_cell ? "#" : substr("RWSI", 1 + (x > 0) + 2 * (y > 0), 1)
        }
        print ""
      }
    }' > lot
}

run() {
  (ulimit -t 20; exec "$PROGRAM" lot --cell-size 10 --street-wall 600 --street-slope 1 "$@" > out)
}

# With no setbacks, the ground floor has every cell.
builds_everywhere() {
  run "$@"
  test "$(awk 'NR == 2 { print $4 }' out)" -eq "$(tr -cd '#' < lot | wc -c)"
}

draw 707 'abs(x) + abs(y) <= r'
builds_everywhere --cap 2400
