#!/bin/sh
# Runs the built program, $PROGRAM, on a million cells, and on the largest numbers that it accepts.
set -eu

awk 'BEGIN {
  for (i = 0; i < 1000; i++) { cells = cells "#"; rear = rear "R"; street = street "S" }
  print " " rear
  for (i = 0; i < 1000; i++) print "I" cells "I"
  print " " street
}' > square

# The setbacks leave 980 by 900 cells, and each floor above the first is 30 rows shallower.
rules="--cell-size 10 --street-wall 300 --street-slope 1 --cap 900"
rules="$rules --street-setback 20 --side-setback 10 --rear-setback 80"
"$PROGRAM" square $rules -o square.svg > out
test "$(awk 'NR > 1 { printf "%s ", $NF }' out)" = "8820.00 8526.00 8232.00 25578.00 "
test "$(tail -n 1 square.svg)" = "</svg>"
test "$("$PROGRAM" square $rules --heights | wc -l)" -eq 1000

# This coverage is below the first two floors, and above the third.
"$PROGRAM" square $rules --coverage 85 > out
test "$(awk 'NR > 1 && NR < 6 { printf "%s ", $NF }' out)" = "8500.00 8500.00 8232.00 25232.00 "
test "$(tail -n 1 out)" = "coverage allows 8500.00 m² of 10000.00 m²"

# A million floors on a million of the largest cells, each cut by the coverage.
"$PROGRAM" square --cell-size 1000000 --street-wall 1000000 --street-slope 1000 --cap 1000000 \
  --floor-height 1 --coverage 99.9 > out
test "$(awk '$1 == "total" { print $2, $3 }' out)" = "999000000000 99900000000000000000.00"
test "$(tail -n 1 out)" = "coverage allows 99900000000000.00 m² of 100000000000000.00 m²"

# With planes on the sides, most cells cast a shadow of their own. A browser takes minutes to fill
# one path that holds them all, and seconds if no path has over 1,000 pieces, which begin with M.
"$PROGRAM" square --cell-size 3 --street-wall 600 --street-slope 0.5 --side-slope 0.7 --cap 1500 \
  -o hipped.svg > out
test "$(tr -cd 'M<' < hipped.svg | tr '<' '\n' | wc -L)" -le 1000

printf ' RR\nI##I\n SS\n' | "$PROGRAM" --cell-size 1000000 --street-wall 1000000 \
  --street-slope 1000 --cap 1000000 --floor-height 1 -o tall.svg > out
test "$(tail -n 1 out | awk '{ print $NF }')" = "200000000000000.00"

# A rough design on the million cells, of which about half are too high.
awk 'BEGIN {
  for (y = 0; y < 1000; y++) {
    for (x = 0; x < 1000; x++) printf "%s%d", x ? "," : "", 300 + (x * x + 7 * x * y) % 1201
    print ""
  }
}' > rough
code=0
"$PROGRAM" square $rules --proposal rough --far 2 --coverage 99.9 -o rough.svg > out || code=$?
test "$code" = 4
grep -q '^breaks rear setback on 80000 cells' out
grep -q '^breaks coverage by 10.00 m²$' out
test "$(tail -n 1 rough.svg)" = "</svg>"
test "$(tr -cd 'M<' < rough.svg | tr '<' '\n' | wc -L)" -le 1000
grep -q '>Over the coverage limit<' rough.svg
test "$(grep -c 'Shadow runs off the map' rough.svg)" -eq 0

# A million floors on each of a million of the largest cells.
sed 's/[0-9][0-9]*/1000000/g' rough > tallest
code=0
"$PROGRAM" square --cell-size 1000000 --street-wall 1000000 --street-slope 1000 --cap 1000000 \
  --floor-height 1 --proposal tallest --far 1000 --coverage 100 > out || code=$?
test "$code" = 4
tail -n 5 out > printed
diff - printed <<END
lot area: 100000000000000.00 m²
floor area ratio: 1000000.000
coverage: 100.0%
breaks floor area ratio by 99900000000000000000.00 m²
does not comply
END
