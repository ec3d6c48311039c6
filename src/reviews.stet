// How a design stands against the zoning, and the report that says so.
import ./designs { Design }
import ./floors { Floor }
import ./lots { Side }
import ./zoning { Breach, Limit, Spacing, Zoning }

pub type Thousandths = Decimal(3)
pub type Tenths = Decimal(1)
pub type Ratio = Thousandths where 0 <= it <= 1000
pub type Percent = Tenths where 0 <= it <= 100

// The limits on a design as a whole.
pub data Density { floor_area_ratio: Ratio?, coverage: Percent? }

// A number of cells, as a share of the lot's. `excess` of them have to go to meet its limit.
pub data Share { thousandths: Int, excess: Int }

// The limit is in thousandths too. The share is rounded up, so one that's over never looks within.
fn Share.new(cells: Int, lot_cells: Int, limit: Int?) -> Share {
  require lot_cells > 0

  excess = if limit is some(most) { max(cells - most * lot_cells / 1000, 0) } else { 0 }
  Share { thousandths: (cells * 1000).ceil_div(lot_cells), excess }
}

pub data Review { floors: List<Floor>, breaches: List<Breach>, floor_area: Share, coverage: Share }

pub fn review(
  rules: Zoning,
  density: Density,
  sides: [Side],
  design: Design,
  story: Spacing,
) -> Review {
  columns = design.columns
  stack = floors.stack(columns, rules.cell_size, story)
  floor_cells = stack.sum(floor => Int(floor.cells))
  built_cells = columns.count(column => column.height > 0)
  Review {
    floors: stack,
    breaches: zoning.breaches(rules, sides, columns),
    floor_area: Share(floor_cells, columns.size, density.floor_area_ratio?.units),
    // A tenth of a percent is a thousandth.
    coverage: Share(built_cells, columns.size, density.coverage?.units),
  }
}

pub fn Review.complies(self) -> Bool {
  @breaches.is_empty() and @floor_area.excess == 0 and @coverage.excess == 0
}

fn limit_name(limit: Limit) -> Text {
  match limit {
    :cap => "cap"
    :setback(kind) => "{kind.words} setback"
    :plane(kind) => "{kind.words} plane"
  }
}

fn breach_line(breach: Breach, design: Design) -> Text {
  cells = if breach.cells == 1 { "cell" } else { "cells" }
  (row, column) = (breach.worst.y - design.top + 1, breach.worst.x - design.left + 1)
  "breaks {limit_name(breach.limit)} on {breach.cells} {cells},"
    + " by up to {breach.excess} cm (row {row}, column {column})"
}

fn area(cells: Int, cell_size: Spacing) -> Text {
  "{floors.square_meters(i128(cells) * cell_size * cell_size)} m²"
}

pub fn Review.report(self, design: Design, cell_size: Spacing) -> Text {
  var lines: List<Text> = [
    "lot area: {area(design.columns.size, cell_size)}",
    "floor area ratio: {Thousandths.units(@floor_area.thousandths).text()}",
    "coverage: {Tenths.units(@coverage.thousandths).text()}%",
  ]
  for breach in @breaches { lines.push(breach_line(breach, design)) }
  if @floor_area.excess > 0 {
    lines.push("breaks floor area ratio by {area(@floor_area.excess, cell_size)}")
  }

  if @coverage.excess > 0 {
    lines.push("breaks coverage by {area(@coverage.excess, cell_size)}")
  }

  lines.push(if @complies() { "complies" } else { "does not comply" })
  "{floors.report(@floors)}\n{lines.join("\n")}\n"
}
