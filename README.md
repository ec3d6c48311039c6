# Zoning envelope hillshade

This command shows the largest building that a lot's zoning allows, which is called the lot's
*envelope*. It's for architects and neighbors at a planning hearing. You give it a plan of the lot,
drawn as a grid of square cells, and the zoning's limits. It works out how high each cell may be
built, prints the area of each floor, and saves a map. The map is *hillshaded*: each roof is
brighter the more it faces the sun, so that you can see the building's shape from above. The command
can also check a proposed building against the zoning.

Zoning limits a building's height in these ways, and each cell gets the lowest that applies to it:
- A *setback* is a strip along a side of the lot where nothing may be built.
- The *street wall* is how high the building may rise straight up, just behind the setback.
- A *sky-exposure plane*, or just a *plane*, is a sloping ceiling that lets daylight reach the
  street. It starts at the top of the street wall, and rises toward the inside of the lot. The
  lot's other sides can have planes too.
- The *cap* is the greatest height anywhere.

## A first run
With Stet installed, run this in the project's folder. It builds the program, and finds the envelope
of a lot on a street corner.

    stet build
    tmp/main examples/corner.txt -o tmp/corner.svg \
      --street-setback 2 --side-setback 3 --rear-setback 6 \
      --street-wall 1200 --street-slope 1.5 --wide-slope 2.5 --rear-slope 1 --cap 2400 \
      --sun-azimuth 240 --sun-altitude 50

It saves the map as tmp/corner.svg, which you can open in a web browser, and prints the floors:

    floor  from cm  to cm  cells  area m²
        1        0    300    642   642.00
        2      300    600    642   642.00
        3      600    900    642   642.00
        4      900   1200    642   642.00
        5     1200   1500    491   491.00
        6     1500   1800    372   372.00
        7     1800   2100    263   263.00
        8     2100   2400    156   156.00
    total                   3850  3850.00

## The plan
Draw the lot in a text file, in any shape, with north at the top. `#` is a cell, and a space or a
dot is empty. Each outer edge needs a letter beside it: `S` for a street, `I` for a side (an
interior lot line) or `R` for the rear. `W` is a wide street, whose plane can have its own slope.

     RRRR
    I####W
    I####W
     SSSS

With no file, the plan is read from standard input.

## The options
Heights are in centimeters, setbacks are in cells, and a slope is rise over run, with up to three
decimals. `--street-wall`, `--street-slope` and `--cap` are required. Cells are 100 cm wide
(`--cell-size`) and floors 300 cm high (`--floor-height`), unless you say otherwise. `--heights`
prints each cell's height as CSV in place of the floors, `-o` saves the picture, and `--help` lists
the rest.

If an option is given twice, the last counts, so you can override a district's figures. The
exception is `--proposal`: a second one is refused as a wrong option, even for the same file.

Planes go by whole cells of distance, so near a corner or a slanted side, a height can be up to one
cell's rise below the true plane. Smaller cells reduce the floor area that this costs.

In the picture, a building doesn't shade its own roofs: one that's behind a taller wing still looks
sunlit. The shadow is drawn on the ground only. If any of it is outside the map, the legend says
`Shadow runs off the map`. The text of several pictures can be pasted into one web page, and each
looks as it does alone.

It exits with 1 for a mistake in the plan or the design, 2 for a wrong option or a file that can't
be read, 3 if the output can't be written, and 4 if the design doesn't comply. If the reader of what
it prints stops early, as `head` does, it ends quietly with 141.

## Limiting the coverage
`--coverage` is the percent of the lot that may be built on (0 to 100, with up to one decimal). It
allows that share of the lot's cells, setbacks included, rounded down to whole cells. Without a
design, it cuts the table's ground floor to that many. An upper floor that has more is cut to the
same number, so that none is larger than the ground floor.

    tmp/main examples/corner.txt --coverage 60 \
      --street-setback 2 --side-setback 3 --rear-setback 6 \
      --street-wall 1200 --street-slope 1.5 --wide-slope 2.5 --rear-slope 1 --cap 2400

The four floors of 642 cells now have 610. Whether or not anything was cut, the table is followed by
an empty line and then:

    coverage allows 610.00 m² of 1018.00 m²

Which cells to leave open is your choice, so `--heights` and the picture still show the whole
envelope.

## Checking a design
`--proposal` takes a design's heights in the layout that `--heights` prints, with exactly as many
rows and columns. An entry is up to 1,000,000 cm, or empty for 0. It can't be used with `--heights`.
Two more limits are optional: `--far` for the floor area over the lot's area (0 to 1,000, with up to
three decimals), which needs a design, and `--coverage` for the percent of the lot that's built on.

    tmp/main examples/corner.txt --proposal examples/tower.csv -o tmp/tower.svg \
      --street-setback 2 --side-setback 3 --rear-setback 6 \
      --street-wall 1200 --street-slope 1.5 --wide-slope 2.5 --rear-slope 1 --cap 2400 \
      --far 2.5 --coverage 60 --sun-azimuth 240 --sun-altitude 50

After the design's floor table and an empty line, it prints:

    lot area: 1018.00 m²
    floor area ratio: 2.535
    coverage: 51.6%
    breaks cap on 64 cells, by up to 600 cm (row 16, column 23)
    breaks street plane on 37 cells, by up to 900 cm (row 23, column 30)
    breaks wide street plane on 32 cells, by up to 800 cm (row 16, column 30)
    breaks side setback on 8 cells, by up to 400 cm (row 23, column 2)
    breaks rear plane on 64 cells, by up to 900 cm (row 16, column 23)
    breaks floor area ratio by 35.00 m²
    does not comply

Each broken limit gets a line, which names the cell that's furthest over it by its place in the
design's file. A design that breaks none ends with `complies`.

A design that's cut off in its last entry, as from `900` to `90`, can't be told from a whole one
with no final newline, which some spreadsheets write. So it's checked as it stands, and may comply.
Any accepted design that doesn't end with a newline gets a warning on standard error, which names
its last row and quotes its last entry. A design that's cut off anywhere else is refused.

The picture shows the design and the verdict. Cells above their allowed height are hatched. The
design's *extra shadow* is violet. That's the ground that it shades, but that the envelope would
neither cover nor shade. Under the verdict, the legend says `Over the floor area ratio` and
`Over the coverage limit` if those are broken.

If a cell is too high, the map widens to hold the design's whole shadow, up to five times the longer
side of the rectangle around the lot. Of a longer shadow, it holds that much.

## Known limits
- One letter marks both edges of an inside corner. If they're of different kinds, use the letter of
  the stricter one.
- A setback or a slope for a kind of side that the plan lacks does nothing, and there's no warning.
- A story that's lower than `--floor-height` has no floor area, so set that option to the design's
  own.
- `-o` refuses to replace the plan or the design, but it can replace the file of one that another
  program changed on its way in, as in `sed s/S/W/ lot.txt | tmp/main … -o lot.txt`.
- The picture is always SVG, even if it's named `x.png`.
- If the reader of a large picture on `-o /dev/stdout` stops early, the exit code is 3, and not 141.

## What's proved, and what's tested
`stet prove` shows that these hold for every plan, zoning and design:
- A plan is accepted exactly when it has a cell, uses only the marks above, fits in a million lines
  and columns, and has no unmarked edge. Its cells and sides are read just as they're drawn.
- Each cell's height is the greatest that meets the cap, the setbacks and the planes, going by whole
  cells of distance. No point of a built cell is in a setback or above a plane. The CSV has each
  height in its own place.
- A floor's area is that of the cells that reach its ceiling, cut down to any `--coverage` in the
  envelope's table. It never grows from one floor to a higher one.
- A design is accepted exactly when it has the lot's rows and columns, and valid heights on the lot
  alone. Working out the lot's outline for that check is only tested. If an accepted design is cut
  off anywhere, what's left is refused or has a warning.
- A design complies exactly when no cell is above the envelope, and it meets any ratio and coverage
  given. Every limit that it breaks is found, with the right excess, and no other. A run that prints
  the report exits with 0 if it complies, and with 4 if not.
- A plan or a design that's refused gets no table, report or picture.

The proofs begin once the files and the options have been read, and they don't rule out a crash or a
long wait. The rest is only tested, by `stet test --scripts`:
- The tests run the whole command on generated lots and designs, and compare what it prints with a
  slow, plain model. That covers reading the options, and the words and layout of the table and the
  report.
- Nothing about the picture's contents is proved. The tests read the saved SVG back, compare its
  colors and shadows with a model, and check its hatching and legend. No test renders it.
- Examples check the messages, printing the warning, the other exit codes, and that the picture is
  saved whole and not over the plan or the design.
- Scripts time the built program on up to a million cells, and run the examples on this page.

The tests of the whole command are in src/end_to_end/, by subject, and those of its options are in
src/main.tests.
