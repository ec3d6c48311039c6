# Notes

## Open questions about the spec
- **Where is a distance measured from?** We take the shortest straight line from any part of the
  cell to the side, rounded down to whole cells. A cell that touches a side, even at a corner, is 0
  from it. So no part of a built cell is in a setback or above a plane.
- **Should a plane use the exact distance?** The spec asks for whole cells only for setbacks, and we
  use them for planes too. So near a corner or a slanted side, a height can be up to one cell's rise
  below the true plane: 1.11 m, for a slope of 2.7 and a 1 m cell that's 1.41 m away.
- **Where does a plane start?** At the top of the street wall, which stands on the setback line and
  not on the lot line. The first cell behind the setback is exactly as high as the street wall.
- **Which sides have planes?** Every street has one. Sides and rears have one only if they're given
  a slope, and it starts at the street wall's height too.
- **Why several slopes?** A corner lot's streets may differ, so a second street mark, `W`, has its
  own slope. It shares the street's setback and wall height.
- **When does a cell count toward a floor?** When the whole story fits, up to its ceiling. With 3 m
  floors, a cell that's 8.99 m high has two.
- **Should a side limit only the cells behind it?** Now every side limits every cell, even around a
  corner, across a gap or in a separate piece of the lot.
- **Should the building shade its own roofs?** Now a roof is lit by its slope alone, so under a low
  sun, one that's behind a taller wing still looks sunlit. The shadow is drawn on level ground only.

## Rules that must always hold
1. A cell's height is the lowest of the limits that apply to it: never more, and never less.
2. Nothing is taller than the cap.
3. Nothing stands in a setback, and a cell is in one exactly when it's fewer whole cells from a
   side than that side's setback.
4. No part of the building pokes through a sky-exposure plane.
5. A higher floor never has more area than a lower one, and no floor counts a cell that's too low
   for it.
6. A lot with an unmarked edge is refused, since it would escape that side's limits.
7. The picture is lit from where the sun is said to be.
8. The picture is never saved over the plan.

## Other rules
- A letter marks every edge of the lot that it touches, so at an inside corner it marks two. One that
  touches none is ignored.
- A lot needn't have a street.
- A plan may begin with a byte-order mark, and its lines may end in CR LF. A tab is refused.
- So that the arithmetic stays exact, lengths go up to 1,000,000 cm, setbacks to 1,000,000 cells,
  slopes to 1,000, and a plan to 1,000,000 lines and columns.
- Areas are exact, so they have four decimals when two aren't enough.
- The map's colors run from the ground to that envelope's tallest cell, so they differ between maps.
- The legend gives the sun's angles to two decimals, and the key's heights down to the centimeter.
- A long shadow runs off the map.
- The CSV covers the whole rectangle around the lot, so it's huge if the lot's pieces are far apart.
- The picture is saved only with `-o`. It replaces a file of that name, unless that's the plan or an
  exact copy of it. A plan that another program changes on its way in can't be traced to its file.
- `-o` refuses a named pipe. With `-o /dev/stdout`, the table or the CSV follows the picture.
