// How a design stands against the zoning, and the report that says so.
import ./designs { Design }
import ./floors { Floor }
import ./lots { Lot, Side }
import ./zoning { Breach, Limit, Spacing, Zoning }

pub type Thousandths = Decimal(3)
pub type Tenths = Decimal(1)
pub type Ratio = Thousandths where 0 <= it <= 1000
pub type Percent = Tenths where 0 <= it <= 100

// The limits on a design as a whole.
pub data Density { floor_area_ratio: Ratio?, coverage: Percent? }

// A number of cells, as a share of the lot's. `excess` of them have to go to meet its limit.
pub data Share { thousandths: Int, excess: Int }

spec fn is_within(cells: Int, lot_cells: Int, limit: Int?) -> Bool {
  thousandths = limit else return true
  cells * 1000 <= thousandths * lot_cells
}

spec fn Share.is_true_of(self, cells: Int, lot_cells: Int, limit: Int?) -> Bool {
  (@thousandths - 1) * lot_cells < cells * 1000 <= @thousandths * lot_cells
    and @excess >= 0
    and is_within(cells - @excess, lot_cells, limit)
    and (@excess == 0 or not is_within(cells - @excess + 1, lot_cells, limit))
}

// The limit is in thousandths too. The share is rounded up, so one that's over never looks within.
fn Share.new(cells: Int, lot_cells: Int, limit: Int?) -> Share {
  require cells >= 0, lot_cells > 0, limit is none or limit is some(given) and given >= 0
  claim result.is_true_of(cells, lot_cells, limit)

  excess = if limit is some(most) { max(cells - most * lot_cells / 1000, 0) } else { 0 }
  Share { thousandths: (cells * 1000).ceil_div(lot_cells), excess }
}

pub fn Share.is_over(self) -> Bool { @excess > 0 }

pub data Review { floors: List<Floor>, breaches: List<Breach>, floor_area: Share, coverage: Share }

pub fn review(
  rules: Zoning,
  density: Density,
  sides: [Side],
  design: Design,
  story: Spacing,
) -> Review {
  claim result.floors == floors.stack(design.columns, rules.cell_size, story)
  claim result.breaches == zoning.breaches(rules, sides, design.columns)
  claim result.floor_area.is_true_of(
    result.floors.sum(floor => floor.cells),
    design.columns.size,
    density.floor_area_ratio?.units,
  )
  claim result.coverage.is_true_of(
    design.columns.count(column => column.height > 0),
    design.columns.size,
    density.coverage?.units,
  )

  columns = design.columns
  stack = floors.stack(columns, rules.cell_size, story)
  floor_cells = stack.sum(floor => Int(floor.cells))
  built_cells = columns.count(column => column.height > 0)
  Review {
    floors: stack,
    breaches: zoning.breaches(rules, sides, columns),
    floor_area: Share(floor_cells, columns.size, density.floor_area_ratio?.units),
    // A tenth of a percent is a thousandth.
    coverage: Share(built_cells, columns.size, density.coverage?.units),
  }
}

pub fn Review.complies(self) -> Bool {
  @breaches.is_empty() and @floor_area.excess == 0 and @coverage.excess == 0
}

// A design complies exactly when no cell is above the envelope, and it meets the limits on the
// whole.
pub proof fn complies_exactly_when_it_fits(
  rules: Zoning,
  density: Density,
  lot: Lot,
  design: Design,
  story: Spacing,
) {
  require design.columns.size == lot.cells.size
  require every at, column in design.columns { column.cell == lot.cells[at] }

  claim if review(rules, density, lot.sides, design, story) returns found
      and zoning.envelope(rules, lot) returns allowed {
    found.complies()
      == (every at, column in design.columns { column.height <= allowed[at].height }
        and is_within(
          found.floors.sum(floor => floor.cells),
          lot.cells.size,
          density.floor_area_ratio?.units,
        )
        and is_within(
          design.columns.count(column => column.height > 0),
          lot.cells.size,
          density.coverage?.units,
        ))
  }

  zoning.breaches_agree_with_the_envelope(rules, lot, design.columns)
}

fn limit_name(limit: Limit) -> Text {
  match limit {
    :cap => "cap"
    :setback(kind) => "{kind.words} setback"
    :plane(kind) => "{kind.words} plane"
  }
}

fn breach_line(breach: Breach, design: Design) -> Text {
  cells = if breach.cells == 1 { "cell" } else { "cells" }
  (row, column) = (breach.worst.y - design.top + 1, breach.worst.x - design.left + 1)
  "breaks {limit_name(breach.limit)} on {breach.cells} {cells},"
    + " by up to {breach.excess} cm (row {row}, column {column})"
}

pub fn area(cells: Int, cell_size: Spacing) -> Text {
  "{floors.square_meters(i128(cells) * cell_size * cell_size)} m²"
}

pub fn Review.report(self, design: Design, cell_size: Spacing) -> Text {
  var lines: List<Text> = [
    "lot area: {area(design.columns.size, cell_size)}",
    "floor area ratio: {Thousandths.units(@floor_area.thousandths).text()}",
    "coverage: {Tenths.units(@coverage.thousandths).text()}%",
  ]
  for breach in @breaches { lines.push(breach_line(breach, design)) }
  if @floor_area.is_over() {
    lines.push("breaks floor area ratio by {area(@floor_area.excess, cell_size)}")
  }

  if @coverage.is_over() {
    lines.push("breaks coverage by {area(@coverage.excess, cell_size)}")
  }

  lines.push(if @complies() { "complies" } else { "does not comply" })
  "{floors.report(@floors)}\n{lines.join("\n")}\n"
}
