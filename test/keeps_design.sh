#!/bin/sh
# However the design reaches the built program, $PROGRAM, and whatever name -o has for its file, the
# run is refused and the design is kept.
set -eu

rules="--street-wall 600 --street-slope 3 --cap 1300"

by_name() { "$PROGRAM" lot $rules --proposal design -o "$1"; }
by_link() { "$PROGRAM" $rules --proposal soft -o "$1" < lot; }
redirected() { "$PROGRAM" lot $rules --proposal /dev/stdin -o "$1" < design; }
piped() { cat design | "$PROGRAM" lot $rules --proposal /dev/stdin -o "$1"; }

printf ' RR\nI##I\n SS\n' > lot
: > design
ln -s design soft
ln design hard

for heights in '300,600\n' '\357\273\277300,\r\n'; do
  printf "$heights" > design
  for way in by_name by_link redirected piped; do
    for out in design ./design "$PWD/design" soft hard; do
      code=0
      $way "$out" > printed 2> err || code=$?
      echo "$way -o $out exited with $code"
      printf "$heights" | cmp - "$out"
      test "$code" = 2
      test ! -s printed
      test "$(cat err)" = "envelope: the picture would replace the design"
    done

    # Any other file is replaced, even if it's the design's size.
    tr 3 4 < design > other
    $way other > printed
    test "$(tail -n 1 other)" = "</svg>"
  done
done
