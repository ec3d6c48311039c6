# Zoning envelope hillshade

Shows the largest building that a lot's zoning allows. It works out the greatest height of each cell
in whole centimeters, saves it as a hillshaded SVG map, and prints the area of each floor. It also
checks a proposed building against that zoning.

    stet build
    tmp/main examples/corner.txt -o tmp/corner.svg \
      --street-setback 2 --side-setback 3 --rear-setback 6 \
      --street-wall 1200 --street-slope 1.5 --wide-slope 2.5 --rear-slope 1 --cap 2400 \
      --sun-azimuth 240 --sun-altitude 50

It prints:

    floor  from cm  to cm  cells  area m²
        1        0    300    642   642.00
        2      300    600    642   642.00
        3      600    900    642   642.00
        4      900   1200    642   642.00
        5     1200   1500    491   491.00
        6     1500   1800    372   372.00
        7     1800   2100    263   263.00
        8     2100   2400    156   156.00
    total                   3850  3850.00

## The plan
Draw the lot in a text file, in any shape, with north at the top. `#` is a cell, and a space or a
dot is empty. Each outer edge needs a letter beside it: `S` for a street, `I` for a side (an
interior lot line) or `R` for the rear. `W` is a wide street, whose plane can have its own slope.

     RRRR
    I####W
    I####W
     SSSS

With no file, the plan is read from standard input.

## The options
Heights are in centimeters, setbacks are in cells, and a slope is rise over run, with up to three
decimals. `--street-wall`, `--street-slope` and `--cap` are required. Cells are 100 cm wide
(`--cell-size`) and floors 300 cm high (`--floor-height`), unless you say otherwise. `--heights`
prints each cell's height as CSV in place of the floors, and `--help` lists the rest.

If an option is given twice, the last counts, so you can override a district's figures. The
exception is `--proposal`: a second one is refused as a wrong option, even for the same file.

Planes go by whole cells of distance, so near a corner or a slanted side, a height can be up to one
cell's rise below the true plane. Smaller cells reduce the floor area that this costs.

In the picture, a building doesn't shade its own roofs: one that's behind a taller wing still looks
sunlit. The shadow is drawn on the ground only. If any of it is outside the map, the legend says
`Shadow runs off the map`. The text of several pictures can be pasted into one web page, and each
looks as it does alone.

It exits with 1 for a mistake in the plan or the design, 2 for a wrong option or a file that can't
be read, 3 if the output can't be written, and 4 if the design doesn't comply. If its reader stops
early, as `head` does, it ends quietly with 141.

## Limiting the coverage
`--coverage` is the percent of the lot that may be built on (0 to 100, with up to one decimal). It
allows that share of the lot's cells, setbacks included, rounded down to whole cells. Without a
design, it cuts the table's ground floor to that many. An upper floor that has more is cut to the
same number, so that none is larger than the ground floor.

    tmp/main examples/corner.txt --coverage 60 \
      --street-setback 2 --side-setback 3 --rear-setback 6 \
      --street-wall 1200 --street-slope 1.5 --wide-slope 2.5 --rear-slope 1 --cap 2400

The four floors of 642 cells now have 610. Whether or not anything was cut, the table is followed by
an empty line and then:

    coverage allows 610.00 m² of 1018.00 m²

Which cells to leave open is your choice, so `--heights` and the picture still show the whole
envelope.

## Checking a design
`--proposal` takes a design's heights in the layout that `--heights` prints, with exactly as many
rows and columns. An entry is up to 1,000,000 cm, or empty for 0. It can't be used with `--heights`.
Two more limits are optional: `--far` for the floor area over the lot's area (0 to 1,000, with up to
three decimals), which needs a design, and `--coverage` for the percent of the lot that's built on.

    tmp/main examples/corner.txt --proposal examples/tower.csv -o tmp/tower.svg \
      --street-setback 2 --side-setback 3 --rear-setback 6 \
      --street-wall 1200 --street-slope 1.5 --wide-slope 2.5 --rear-slope 1 --cap 2400 \
      --far 2.5 --coverage 60 --sun-azimuth 240 --sun-altitude 50

After the design's floor table and an empty line, it prints:

    lot area: 1018.00 m²
    floor area ratio: 2.535
    coverage: 51.6%
    breaks cap on 64 cells, by up to 600 cm (row 16, column 23)
    breaks street plane on 37 cells, by up to 900 cm (row 23, column 30)
    breaks wide street plane on 32 cells, by up to 800 cm (row 16, column 30)
    breaks side setback on 8 cells, by up to 400 cm (row 23, column 2)
    breaks rear plane on 64 cells, by up to 900 cm (row 16, column 23)
    breaks floor area ratio by 35.00 m²
    does not comply

Each broken limit gets a line, which names the cell that's furthest over it by its place in the
design's file. A design that breaks none ends with `complies`.

A design that's cut off in its last entry, as from `900` to `90`, can't be told from a whole one
with no final newline, which some spreadsheets write. So it's checked as it stands, and may comply.
Any accepted design that doesn't end with a newline gets a warning on standard error, which names
its last row and quotes its last entry. A design that's cut off anywhere else is refused.

The picture shows the design and the verdict. Cells above their allowed height are hatched. Ground
that the design shades, but the envelope would neither cover nor shade, is violet. Under the
verdict, the legend says `Over the floor area ratio` and `Over the coverage limit` if those are
broken.

If a cell is too high, the map widens to hold the design's whole shadow, up to five times the longer
side of the rectangle around the lot. Of a longer shadow, it holds that much.

## What's proved, and what's tested
Proved, for any plan's text and any zoning:
- A plan is accepted exactly when it has a cell, uses only the marks above, keeps them within a
  million lines and columns, and has no unmarked edge. A refusal names a real mistake, at the right
  place.
- The lot's cells are the plan's `#`s, once each. Its sides cover exactly the edges between a `#`
  and a letter, each as that letter's kind.
- Each cell's height meets the cap, and the setback and plane of every marked edge, and one more
  centimeter wouldn't. The planes go by whole cells of distance, as the setbacks do.
- A cell that's fewer whole cells from a side than its setback has height zero. Every other cell
  reaches at least the street wall, or the cap if that's lower.
- That distance is the shortest straight line from the cell to the side, rounded down. So no point
  of a built cell is in a setback or above a plane, from whichever point of a side you measure.
- A floor's area is that of exactly the cells that reach its ceiling, and never grows from one floor
  to a higher one. Every floor that fits is found.
- `--coverage` cuts each floor of the envelope that's over the limit down to the limit, and changes
  no other. The area still never grows, and a floor is dropped only if no cell is allowed. The CSV
  is the same as without it.
- Each floor's row of the table is made with that floor's numbers, the total is their sum, and areas
  are written exactly.
- The CSV has each cell's height in its own row and column, and nothing outside the lot.
- Once the options are read, each setback and slope applies to its own kind of side.
- If a run without a design succeeds, it prints the table or the CSV for the plan that it read. A
  refused plan gets no table, CSV or picture.

Proved, for any design's text:
- A design is accepted exactly when it has the lot's rows and columns, every entry is empty or
  digits up to 1,000,000, and nothing stands outside the lot. Each cell gets the entry in its own
  row and column. Working out the lot's outline for these checks is only tested.
- A refusal names the first wrong or missing row, and a refused design gets no report or picture.
- If a design that would be accepted is cut off anywhere, what's left is refused or has a warning.
  Printing that warning, and what it says, are only tested.
- It complies exactly when no cell is above the envelope, and it meets any ratio and coverage given.
  A run that prints its report exits with 0 if so, and with 4 if not.
- Every limit on height that it breaks is found, and no other, with the right number of cells, the
  greatest excess, and the first cell that has it.
- The ratio and the coverage are rounded up. If one is over its limit, the excess is the fewest
  cells that must go.

The proofs begin once the files and the options have been read. They cover the CSV to its last byte,
but the table and a design's report only until they're put into lines of text. They don't rule out a
crash or a long wait.

Only tested:
- Reading the files and the command line, and printing the table: its heading, its layout, and that
  every row appears. The whole command is compared with a plain model, on generated lots and
  options.
- That a second `--proposal` is refused, and that the last of any other option counts.
- The `coverage allows` line, and that `--coverage` leaves the envelope's picture as it is.
- A design's report as it's printed: its words and numbers, the order of its lines, and the verdict
  on its last line. It's compared with a plain model's, on generated designs and limits.
- All of the picture. The tests read the saved SVG back, for generated lots, suns and cell sizes.
  They compare each cell's color with a plain model's, and check the shadows, the compass, the lot
  lines, the scale bar, the note that a shadow runs off the map, and that the legend fits. For a
  design, they check the hatched cells and the map's extent, compare the legend's reasons with the
  report, and compare the violet ground with rays to the sun. For several pictures in one page, they
  check that each finds its own mask, hatching and color ramp. The outer walls and the height key
  are checked by examples. No test renders the picture.
- The messages' words, a refusal's reason and column in a design, the other exit codes, and that the
  picture is saved whole.
- That the picture never replaces the plan or the design. It's proved that a check comes before
  every save, but not that the check is right.
- The time that a run takes, on up to a million cells in several shapes, and on a million floors.
- The examples on this page, which test/readme.sh runs.

The ranges of numbers are checked at run time, as they're read.
