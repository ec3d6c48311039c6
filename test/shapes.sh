# What the scripts that time the built program share.

# Draws the cells where the condition $2 holds, with x and y from -$1 to $1. Each quarter of the
# plan has its own kind of side.
draw() {
  echo "drawing $2"
  awk -v r="$1" 'function abs(n) { return n < 0 ? -n : n }
    BEGIN {
      for (y = -r - 1; y <= r + 1; y++) {
        for (x = -r - 1; x <= r + 1; x++) {
          is_cell = abs(x) <= r && abs(y) <= r && ('"$2"')
          printf "%s", is_cell ? "#" : substr("RWSI", 1 + (x > 0) + 2 * (y > 0), 1)
        }
        print ""
      }
    }' > lot
}

run() {
  (ulimit -t 20; exec "$PROGRAM" lot "$@" > out)
}

# Calls the command $1 with the size and the condition of each shape.
each_shape() {
  "$1" 300 '(x + y) % 2 == 0'                       # a chessboard, which is nearly all sides
  "$1" 707 'abs(x) + abs(y) <= r'                   # a square that's turned by 45 degrees
  "$1" 564 'x * x + y * y <= r * r'                 # a circle
  "$1" 500 'y % 4 != 0'                             # long stripes
  "$1" 500 'x % 10 != 0 || y % 10 != 0'             # ten thousand light wells
}
