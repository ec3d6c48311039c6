# Zoning envelope hillshade

Shows the largest building that a lot's zoning allows. It works out the greatest height of each cell
in whole centimeters, saves it as a hillshaded SVG map, and prints the area of each floor.

    stet build
    tmp/main examples/corner.txt -o tmp/corner.svg \
      --street-setback 2 --side-setback 3 --rear-setback 6 \
      --street-wall 1200 --street-slope 1.5 --wide-slope 2.5 --rear-slope 1 --cap 2400 \
      --sun-azimuth 240 --sun-altitude 50

It prints:

    floor  from cm  to cm  cells  area m²
        1        0    300    642   642.00
        2      300    600    642   642.00
        3      600    900    642   642.00
        4      900   1200    642   642.00
        5     1200   1500    491   491.00
        6     1500   1800    372   372.00
        7     1800   2100    263   263.00
        8     2100   2400    156   156.00
    total                   3850  3850.00

## The plan
Draw the lot in a text file, in any shape, with north at the top. `#` is a cell, and a space or a
dot is empty. Each outer edge needs a letter beside it: `S` for a street, `I` for a side (an
interior lot line) or `R` for the rear. `W` is a wide street, whose plane can have its own slope.

     RRRR
    I####W
    I####W
     SSSS

With no file, the plan is read from standard input.

## The options
Heights are in centimeters, setbacks are in cells, and a slope is rise over run, with up to three
decimals. `--street-wall`, `--street-slope` and `--cap` are required. Cells are 100 cm wide
(`--cell-size`) and floors 300 cm high (`--floor-height`), unless you say otherwise. `--heights`
prints each cell's height as CSV in place of the floors, and `--help` lists the rest.

It exits with 1 for a mistake in the plan, 2 for a wrong option or a plan that can't be read, and 3
if the output can't be written.

## What's proved, and what's tested
Proved, for any list of cells and sides, and any zoning:
- Each cell's height meets the cap, every setback and every plane, and one more centimeter wouldn't.
- A cell that's fewer whole cells from a side than its setback has height zero. Every other cell
  reaches at least the street wall, or the cap if that's lower.
- That distance is the shortest straight line from the cell to the side, rounded down.
- A floor's area is that of exactly the cells that reach its ceiling, and never grows from one floor
  to a higher one. Every floor that fits is listed.

Only tested: finding the cells and sides in a plan (against a plain model, on generated lots),
refusing an unmarked edge, passing the options to the rules, the printed table with its total, the
CSV, the hillshading and the picture. The ranges of numbers are checked as they're read.
