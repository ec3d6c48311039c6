# Notes

## Rules that must always hold
1. A cell's allowed height is the lowest of the limits that apply to it, never more and never less.
   So no part of the envelope is above the cap, in a setback or through a sky-exposure plane. A cell
   is in a setback exactly when it's fewer whole cells from a side than that side's setback.
2. A higher floor never has more area than a lower one, and no floor counts a cell that's too low
   for it.
3. A lot with an unmarked edge is refused, since it would escape that side's limits.
4. Without a design, `--coverage` cuts every floor of the table that covers more of the lot than it
   allows, and no further than that needs. It never changes the CSV or the picture.
5. A design complies exactly when no cell is above what `--heights` gives it, and it meets any floor
   area ratio and coverage that are given. Every limit that it breaks is listed, and no other.
6. All of every design that's given is checked, or the user is told. So a second `--proposal` is
   refused, and a design that's cut off anywhere is either refused or warned about.
7. A design that's refused gets no report and no picture.
8. The picture is lit from where the sun is said to be.
9. A picture never leaves out a ground shadow, or a design's broken ratio or coverage, without
   saying so.
10. A picture looks the same in a web page beside any others from this program, in any order, as it
    does alone. The same input saves the same bytes.
11. The picture is never saved over the plan or the design. README.md's known limits have the one
    exception.

## Other rules
### The envelope
- A distance is the shortest straight line from any part of the cell to the side, rounded down to
  whole cells. A cell that touches a side, even at a corner, is 0 from it.
- A plane allows the first cell behind the setback exactly the street wall's height.
- Every street has a plane. Sides and rears have one only if they're given a slope, and it starts at
  the street wall's height too.
- A wide street shares the street's setback and wall height, and its slope unless it's given one.
- Every side limits every cell, even around a corner, across a gap or in a separate piece of the
  lot.
- A cell counts toward a floor when the whole story fits, up to its ceiling. With 3 m floors, a cell
  that's 8.99 m high has two.
- The `coverage allows` line gives the limit's area, even if the envelope has no room for so much.
  If no cell is allowed, no floor is listed.

### A design
- Rows and columns count from 1.
- A refusal names the first wrong or missing row. If that row has the right number of entries, it
  names the first wrong one's column too. A blank line after the last row is a row too many.
- An empty last row with no newline is a missing row. On a lot that's one cell wide, write a 0
  there, or end the row with a newline.
- The warning about a last row with no newline quotes the entry as it's written, even if it's empty.
  It's printed as soon as the design is accepted, so a run that then can't save or print has it too.
- An entry may have leading zeros, but no sign, space or quotes. Outside the lot, it's empty or 0.
- Broken limits are listed in this order: the cap, the setback and then the plane of the street, the
  wide street, the side and the rear, the floor area ratio, and the coverage.
- A cell counts under every limit that it breaks, and each kind of side is measured from its nearest
  side. A setback's limit is 0 cm, and a kind's plane doesn't apply inside that kind's setback.
- If several cells are furthest over a limit, its line names the first in reading order.
- The lot's area includes its setbacks for the ratio too, and a limit that's met exactly passes.
- A cell that's lower than one story still counts toward the coverage.
- The ratio and the coverage are printed rounded up. Their excess is the area of the fewest whole
  cells of floor, or of ground, that must go.

### The plan, the table and the picture
- A letter marks every edge of the lot that it touches, and one that touches none is ignored.
- A lot needn't have a street.
- A plan may begin with a byte-order mark, and its lines may end in CR LF. A tab is refused.
- So that the arithmetic stays exact, lengths go up to 1,000,000 cm, setbacks to 1,000,000 cells,
  and slopes to 1,000.
- Areas are exact, so they have four decimals when two aren't enough.
- The map's colors run from the ground to the tallest cell that it shows, so they differ between
  maps.
- The legend gives the sun's angles to two decimals, and the key's heights down to the centimeter.
- Unless a cell is too high, the map has room for a shadow 0.6 times as long as the longer side of
  the rectangle around the lot. That goes for a design that breaks only the ratio or the coverage.
- `Shadow runs off the map` goes by the shadow that's drawn, so in a design's picture it's the
  design's and not the envelope's.
- A design's hatched cells are outlined too, so that one shows even if it's smaller than a pixel.
  Where such cells are scattered that finely, the outlines merge and hide most of the shading.
- The CSV covers the whole rectangle around the lot, so it's huge if the lot's pieces are far apart.
- The picture is saved only with `-o`, and replaces a file of that name. An exact copy of the plan
  or the design is refused, as those are.
- `-o` refuses a named pipe. With `-o /dev/stdout`, the table or the CSV follows the picture.
