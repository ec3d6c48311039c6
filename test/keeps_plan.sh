#!/bin/sh
# However the plan reaches the built program, $PROGRAM, and whatever name -o has for its file, the
# run is refused and the plan is kept.
set -eu

rules="--street-wall 600 --street-slope 3 --cap 1300"

by_name() { "$PROGRAM" lot $rules -o "$1"; }
by_link() { "$PROGRAM" soft $rules -o "$1"; }
redirected() { "$PROGRAM" $rules -o "$1" < lot; }
piped() { cat lot | "$PROGRAM" $rules -o "$1"; }
piped_by_name() { cat lot | "$PROGRAM" /dev/stdin $rules -o "$1"; }

: > lot
ln -s lot soft
ln lot hard

for plan in ' RR\nI##I\n SS\n' '\357\273\277 RR\r\nI##I\r\n SS'; do
  printf "$plan" > lot
  for way in by_name by_link redirected piped piped_by_name; do
    for out in lot ./lot "$PWD/lot" soft hard; do
      code=0
      $way "$out" > printed 2> err || code=$?
      echo "$way -o $out exited with $code"
      printf "$plan" | cmp - "$out"
      test "$code" = 2
      test ! -s printed
      test "$(cat err)" = "envelope: the picture would replace the plan"
    done

    # Any other file is replaced, even if it's the plan's size.
    tr S W < lot > other
    $way other > printed
    test "$(tail -n 1 other)" = "</svg>"
  done
done
