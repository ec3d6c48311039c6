# What the scripts that try to save a picture over an input share.

rules="--street-wall 600 --street-slope 3 --cap 1300"

# Tries to save over the input that the program calls $1, in each of $ways and by each of its names.
# That input is the file $2, with links named soft and hard, and printf writes $3 to it. Each way is
# a command that runs the program with its argument as -o.
expect_kept() {
  name=$1 file=$2 contents=$3
  printf "$contents" > "$file"
  ln -sf "$file" soft
  test -e hard || ln "$file" hard

  for way in $ways; do
    for out in "$file" "./$file" "$PWD/$file" soft hard; do
      code=0
      $way "$out" > printed 2> err || code=$?
      echo "$way -o $out exited with $code"
      printf "$contents" | cmp - "$out"
      test "$code" = 2
      test ! -s printed
      test "$(cat err)" = "envelope: the picture would replace the $name"
    done

    # Any other file is replaced, even if it's the input's size.
    tr S3 W4 < "$file" > other
    $way other > printed
    test "$(tail -n 1 other)" = "</svg>"
  done
}
