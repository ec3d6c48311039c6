#!/bin/sh
# Runs the examples in README.md with the built program, $PROGRAM, and compares what they print.
set -eu

project=$(dirname "$0")/..

# Prints the first indented block after the line that begins with $1.
block_after() {
  awk -v start="$1" '
    index($0, start) == 1 { found = 1 }
    found && /^    / { print substr($0, 5); inside = 1; next }
    inside { exit }
  ' "$project/README.md"
}

mkdir tmp
ln -s "$PROGRAM" tmp/main
ln -s "$project/examples" examples

block_after "## A first run" | grep -v '^stet build$' > commands
block_after "It saves the map" > expected
test -s expected
sh -e commands > printed
diff expected printed
test "$(tail -n 1 tmp/corner.svg)" = "</svg>"

# It's the same picture, to the byte, as before there were designs.
test "$(cksum < tmp/corner.svg)" = "432752085 21494"

# The small plan has two rows of four cells, and its streets are to the south and the east.
block_after "## The plan" | tmp/main --street-wall 600 --street-slope 1 --cap 900 --heights > printed
printf '700,700,700,600\n600,600,600,600\n' | diff - printed

block_after "## Limiting the coverage" > commands
sh -e commands > printed
test "$(awk '$4 == 610' printed | wc -l)" -eq 4
test "$(tail -n 1 printed)" = "$(block_after "The four floors")"

block_after "## Checking a design" > commands
block_after "After the design's floor table" > expected
test -s expected
code=0
sh -e commands > printed || code=$?
test "$code" = 4
sed '1,/^$/d' printed | diff expected -
test "$(tail -n 1 tmp/tower.svg)" = "</svg>"
