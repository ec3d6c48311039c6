# Reviews

## 2027-01-07, at 9b021bc
One bug was found.

### A design that's cut off in its last entry can comply

    printf ' RRR\nI###I\nI###I\nI###I\nI###I\n SSS\n' > lot.txt
    printf '900,900,900\n900,900,900\n750,750,750\n600,600,900\n' > whole.csv
    head -c 46 whole.csv > cut.csv
    tmp/main lot.txt --street-wall 600 --street-slope 1.5 --cap 900 --proposal cut.csv

- **The right answer** is anything but `complies`. NOTES.md says that "a design that was cut off
  never complies", and whole.csv exits with 4, as it breaks the street plane by 300 cm at row 4,
  column 3.
- **The program** prints `complies` and exits with 0, with no warning. The last row is `600,600,90`.
  It does the same with 45 bytes (`600,600,9`) and 44 (`600,600,`). With 43, it refuses the design.

Only a cut in the last entry gets through. One of the owner's examples has a last row with no
newline (`300,300,0,0`) and has to be accepted, so that promise can't be kept as it's worded.

### For the owner to decide
README.md or NOTES.md names each of these, so they aren't counted as bugs.
- **A low sun hides the violet ground.** With the README's tower and `--sun-altitude 25`, all of the
  tower's extra shadow is off the map, and at 30 nearly all. The legend still lists the color, and
  doesn't say that any is missing. A neighbor who tries a winter sun could conclude that the tower
  shades nothing more than the zoning allows. Should the map widen, or say so?
- **An inside corner can't have two kinds of side.** Where a rear meets a side there, as in the row
  ` RRI###I` of an L-shaped lot, one letter marks both edges. On such a lot with `--rear-setback 2`,
  `I` allowed 900 cm on two cells where `R` allowed 0. Should README.md advise the stricter one?
- **A story that's a centimeter short has no floor area.** A design of 299 cm on every cell complies
  with `--far 0`. So one whose stories are lower than `--floor-height` has its ratio understated.
- **A plan that's filtered on its way in can be lost.** `sed s/S/W/ lot.txt | tmp/main … -o lot.txt`
  replaces the plan with the picture, and exits with 0.
- **`--coverage` cuts the upper floors too,** though the ticket names only floor 1. It does what the
  open question in NOTES.md says, and SPEC.md's rule that area never grows supports that.

### What was tried, and was right
- About 3,000 generated lots against a separate model: the CSV, the table with and without
  `--coverage`, and a design's whole report and exit code. They had holes, separate pieces, ties,
  limits that were just met or just missed, and the ends of the options' ranges.
- Odd numbers and file names, byte-order marks, CR LF, UTF-16, and a doubled or cut-off plan.
- `--heights` piped into `--proposal`, both files on standard input, `-o` to a link, a folder and
  standard output, and a full or closed output.
- Plans at and just past a million lines and columns, and lots of up to a million cells in seven
  shapes. With a design and a picture, most took 3 to 5 seconds, and a chessboard took 15.
- Eleven pictures in Chromium, with suns from 5° to 90° up, for their light, shadows, hatching and
  legends. A design of a million cells made 67 MB, and took 26 seconds to show.

## 2027-01-07, a second review, at f4f1a73
No new bug was found. The one above is still there, since no code has changed.

### For the owner to decide
These aren't counted as bugs. Each is a known gap, could be what's wanted, or needs a closed pipe.
- **The default sun can hide all of the violet ground too.** Take a lot that's 20 cells wide and 30
  deep, with `--street-wall 3000 --street-slope 3 --cap 3000`, and a design of 9000 on every cell.
  It's three times the allowed height, and its picture has no violet, because that ground is off the
  map. So the first review's question applies to ordinary city lots, and not just to a winter sun.
- **Two designs' pictures that are pasted into one web page show the wrong violet ground.** Save the
  README's tower with `--sun-azimuth 240` and with `120`, and `cat` both into one HTML file. In
  Chromium, the second has about 20,500 violet pixels, where it has 2,400 by itself, and so blames
  the tower for shade that the zoning allows. Each file is right alone, and in an `<img>`. Should
  they be safe to paste together, as for a hearing's handout?
- **Of an option that's given twice, only the last counts, with no warning.**
  `--proposal bad.csv --proposal ok.csv` prints `complies` and exits with 0, and the report doesn't
  say which file it checked. Should a second design be refused?
- **A limit for a kind of side that the plan doesn't have is ignored, with no warning.** If every
  edge is marked `I`, the street's plane, `--street-setback 5` and `--rear-setback 5` do nothing,
  and every cell gets the cap. One wrong letter along the rear would lose its setback that way.
- **A picture can say "Does not comply" and give no reason.** If only `--far` is broken, nothing is
  hatched, and the legend doesn't mention the ratio. A neighbor may see only the picture.
- **`-o /dev/stdout | head` on a large picture exits with 3 and a message,** where README.md says
  that a reader who stops early ends it quietly with 141.

### What was tried, and was right
- 30 generated designs as Chromium draws them, with suns from 0° to 90° up. About 11,500 pixels of
  sunlit, shaded and violet ground all agreed with rays to the sun.
- Single cells that are 1 cm too high, on lots from 600 to 300,000 cells wide. All 210 showed. Also
  pictures of a lot of one cell, an empty design, a cap of 0 and a street wall of 0.
- 300 lots that were turned, mirrored and moved, along with the sun, kept their tables and colors.
  With cells a third as wide, none lost floor area.
- Empty, missing and misspelled options, swapped files, a design with semicolons or bare CRs, a plan
  typed at a terminal, non-blocking pipes, and a writer or a reader that waits 75 seconds.
- A save that's interrupted, killed or over the file size limit keeps the old picture. Twenty saves
  at once leave a whole one. The plan survives `-o` by way of `/dev/stdin`, `/dev/stdout` and
  `/dev/fd/3`, and `-o /dev/stdout >> log` keeps what the log had.
- Lots of 4 and 16 million cells, whose time grows in step with their size. The larger took 2
  seconds for the table, 8 for a design, and 17 seconds and 2.3 GB for a picture of 284 MB. The
  smaller one's picture was 85 MB, and took Chromium 50 seconds. A round lot of 4.5 million cells
  took 11 seconds for its table.
