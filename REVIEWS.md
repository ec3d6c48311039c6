# Reviews

## 2027-01-07, at 9b021bc
One bug was found.

### A design that's cut off in its last entry can comply

    printf ' RRR\nI###I\nI###I\nI###I\nI###I\n SSS\n' > lot.txt
    printf '900,900,900\n900,900,900\n750,750,750\n600,600,900\n' > whole.csv
    head -c 46 whole.csv > cut.csv
    tmp/main lot.txt --street-wall 600 --street-slope 1.5 --cap 900 --proposal cut.csv

- **The right answer** is anything but `complies`. NOTES.md says that "a design that was cut off
  never complies", and whole.csv exits with 4, as it breaks the street plane by 300 cm at row 4,
  column 3.
- **The program** prints `complies` and exits with 0, with no warning. The last row is `600,600,90`.
  It does the same with 45 bytes (`600,600,9`) and 44 (`600,600,`). With 43, it refuses the design.

Only a cut in the last entry gets through. One of the owner's examples has a last row with no
newline (`300,300,0,0`) and has to be accepted, so that promise can't be kept as it's worded.

### For the owner to decide
README.md or NOTES.md names each of these, so they aren't counted as bugs.
- **A low sun hides the violet ground.** With the README's tower and `--sun-altitude 25`, all of the
  tower's extra shadow is off the map, and at 30 nearly all. The legend still lists the color, and
  doesn't say that any is missing. A neighbor who tries a winter sun could conclude that the tower
  shades nothing more than the zoning allows. Should the map widen, or say so?
- **An inside corner can't have two kinds of side.** Where a rear meets a side there, as in the row
  ` RRI###I` of an L-shaped lot, one letter marks both edges. On such a lot with `--rear-setback 2`,
  `I` allowed 900 cm on two cells where `R` allowed 0. Should README.md advise the stricter one?
- **A story that's a centimeter short has no floor area.** A design of 299 cm on every cell complies
  with `--far 0`. So one whose stories are lower than `--floor-height` has its ratio understated.
- **A plan that's filtered on its way in can be lost.** `sed s/S/W/ lot.txt | tmp/main … -o lot.txt`
  replaces the plan with the picture, and exits with 0.
- **`--coverage` cuts the upper floors too,** though the ticket names only floor 1. It does what the
  open question in NOTES.md says, and SPEC.md's rule that area never grows supports that.

### What was tried, and was right
- About 3,000 generated lots against a separate model: the CSV, the table with and without
  `--coverage`, and a design's whole report and exit code. They had holes, separate pieces, ties,
  limits that were just met or just missed, and the ends of the options' ranges.
- Odd numbers and file names, byte-order marks, CR LF, UTF-16, and a doubled or cut-off plan.
- `--heights` piped into `--proposal`, both files on standard input, `-o` to a link, a folder and
  standard output, and a full or closed output.
- Plans at and just past a million lines and columns, and lots of up to a million cells in seven
  shapes. With a design and a picture, most took 3 to 5 seconds, and a chessboard took 15.
- Eleven pictures in Chromium, with suns from 5° to 90° up, for their light, shadows, hatching and
  legends. A design of a million cells made 67 MB, and took 26 seconds to show.
