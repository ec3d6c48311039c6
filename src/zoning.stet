// The zoning rules, and the greatest height that they allow on each cell.
part breaches, clusters, guarantees

import ./plan_spec { Edge, are_sides_of, covers, is_marked, is_straight }
import ./lots { Cell, Coordinate, Kind, Lot, Side }

// These ranges are far beyond any real zoning. They keep the arithmetic exact and in range.
pub type Centimeters = Int where 0 <= it <= 1_000_000
pub type Spacing = Int where 1 <= it <= 1_000_000  // centimeters too
pub type Setback = Int where 0 <= it <= 1_000_000
pub type Slope = Decimal(3) where 0 <= it <= 1000  // rise over run

// In whole cells, up to the diagonal of the largest plan.
type Distance = Int where 0 <= it <= 1_500_000

// What one kind of side asks for. Without a slope, it has no sky-exposure plane.
pub data Rule { setback: Setback, slope: Slope? }

pub data Zoning {
  cell_size: Spacing,
  street_wall: Centimeters,
  cap: Centimeters,
  street: Rule,
  wide_street: Rule,
  side: Rule,
  rear: Rule,
}

// What stands on one cell, in the envelope or in a design.
pub data Column { cell: Cell, height: Centimeters }

fn Zoning.rule(self, kind: Kind) -> Rule {
  claim if kind is :street { result == @street }
  claim if kind is :wide_street { result == @wide_street }
  claim if kind is :side { result == @side }
  claim if kind is :rear { result == @rear }

  match kind {
    :street => @street
    :wide_street => @wide_street
    :side => @side
    :rear => @rear
  }
}

// Along one axis, counts the cells between the cell at `at` and the grid lines `low` to `high`.
fn gap(at: Coordinate, low: Coordinate, high: Coordinate) -> Coordinate {
  require low <= high

  // It's how far the cell's nearer edge is from the nearest of those lines.
  claim every line in low..=high { result <= min((line - at).abs(), (line - at - 1).abs()) }
  claim any line in low..=high { result == min((line - at).abs(), (line - at - 1).abs()) }

  if at < low { low - at - 1 } else if at > high { at - high } else { 0 }
}

fn squared_distance(cell: Cell, side: Side) -> Int {
  across = gap(cell.x, side.left, side.right)
  down = gap(cell.y, side.top, side.bottom)
  across * across + down * down
}

// The shortest straight line between the cell and the side, in whole cells, rounded down.
fn distance(cell: Cell, side: Side) -> Distance {
  spec dx = gap(cell.x, side.left, side.right)
  spec dy = gap(cell.y, side.top, side.bottom)
  claim result * result <= dx * dx + dy * dy < (result + 1) * (result + 1)

  squared_distance(cell, side).isqrt()
}

spec fn is_in_setback(zoning: Zoning, side: Side, cell: Cell) -> Bool {
  distance(cell, side) < zoning.rule(side.kind).setback
}

// Whether a height is on or below the side's plane, if it has one. Nothing is rounded here.
spec fn is_under_plane(zoning: Zoning, side: Side, cell: Cell, height: Int) -> Bool {
  rule = zoning.rule(side.kind)
  slope = rule.slope else return true
  run = (distance(cell, side) - rule.setback) * zoning.cell_size
  (height - zoning.street_wall) * 1000 <= slope.units * run
}

spec fn side_allows(zoning: Zoning, side: Side, cell: Cell, height: Int) -> Bool {
  if is_in_setback(zoning, side, cell) { return height <= 0 }
  is_under_plane(zoning, side, cell, height)
}

spec fn is_allowed(zoning: Zoning, sides: [Side], cell: Cell, height: Int) -> Bool {
  height <= zoning.cap and every side in sides { side_allows(zoning, side, cell, height) }
}

// The limit that one side puts on a cell's height, if any.
fn Zoning.limit(self, side: Side, cell: Cell) -> Int? {
  claim if result is some(limit) { limit >= 0 }
  claim every height: Int {
    side_allows(self, side, cell, height) == (height <= (result else height))
  }

  rule = @rule(side.kind)
  cells_behind_wall = distance(cell, side) - rule.setback
  if cells_behind_wall < 0 { return 0 }
  slope = try rule.slope
  @street_wall + slope.units * (cells_behind_wall * @cell_size) / 1000
}

fn Zoning.height(self, clusters: [Cluster], cell: Cell) -> Centimeters {
  claim result <= @cap
  claim every cluster in clusters {
    every side: Side {
      if cluster.has(side) { side_allows(self, side, cell, result) }
    }
  }

  claim result == @cap or any cluster in clusters {
    any side: Side {
      cluster.has(side) and not side_allows(self, side, cell, result + 1)
    }
  }

  var lowest = @cap
  for cluster in clusters { lowest = @lower(lowest, cluster, cell) }
  lowest
}

pub fn envelope(zoning: Zoning, lot: Lot) -> List<Column> {
  claim result.size == lot.cells.size
  claim every at, column in result { column.cell == lot.cells[at] }

  // Each height meets every limit, and one more centimeter would break one.
  claim every column in result {
    is_allowed(zoning, lot.sides, column.cell, column.height)
      and not is_allowed(zoning, lot.sides, column.cell, column.height + 1)
  }

  // The neighbors never get a building that's above the cap or in a setback.
  claim every column in result { column.height <= zoning.cap }
  claim every column in result {
    if lot.sides.any(side => is_in_setback(zoning, side, column.cell)) { column.height == 0 }
  }

  // The owner can build up to the street wall, or to a lower cap, everywhere else.
  claim every column in result {
    column.height >= min(zoning.street_wall, zoning.cap)
      or any side in lot.sides { is_in_setback(zoning, side, column.cell) }
  }

  clusters = gather(lot.sides)
  lot.cells.map(cell => Column { cell, height: zoning.height(clusters, cell) })
}
