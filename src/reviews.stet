// How a design stands against the zoning, and the report that says so.
import ./designs { Design }
import ./floors { Floor, area_text }
import ./lots { Lot, Side }
import ./shares { Ratio, Share, Tenths, Thousandths, is_within_limit }
import ./zoning { Breach, Limit, Spacing, Zoning }

// The limits on a design as a whole.
pub data Density { floor_area_ratio: Ratio?, coverage: Ratio? }

pub data Review { floors: List<Floor>, breaches: List<Breach>, floor_area: Share, coverage: Share }

pub fn review(
  rules: Zoning,
  density: Density,
  sides: [Side],
  design: Design,
  story: Spacing,
) -> Review {
  claim result.floors == floors.stack(design.columns, rules.cell_size, story)
  claim result.breaches == zoning.breaches(rules, sides, design.columns)
  claim result.floor_area.is_true_of(
    result.floors.sum(floor => floor.cells),
    design.columns.size,
    density.floor_area_ratio,
  )
  claim result.coverage.is_true_of(
    design.columns.count(column => column.height > 0),
    design.columns.size,
    density.coverage,
  )

  columns = design.columns
  stack = floors.stack(columns, rules.cell_size, story)
  floor_cells = stack.sum(floor => Int(floor.cells))
  built_cells = columns.count(column => column.height > 0)
  Review {
    floors: stack,
    breaches: zoning.breaches(rules, sides, columns),
    floor_area: Share(floor_cells, columns.size, density.floor_area_ratio),
    coverage: Share(built_cells, columns.size, density.coverage),
  }
}

pub fn Review.complies(self) -> Bool {
  @breaches.is_empty() and not @floor_area.is_over() and not @coverage.is_over()
}

// A design complies exactly when no cell is above the envelope, and it meets the limits on the
// whole.
pub proof fn complies_exactly_when_it_fits(
  rules: Zoning,
  density: Density,
  lot: Lot,
  design: Design,
  story: Spacing,
) {
  require design.columns.size == lot.cells.size
  require every at, column in design.columns { column.cell == lot.cells[at] }

  claim if review(rules, density, lot.sides, design, story) returns found
      and zoning.envelope(rules, lot) returns allowed {
    found.complies()
      == (every at, column in design.columns { column.height <= allowed[at].height }
        and is_within_limit(
          found.floors.sum(floor => floor.cells),
          lot.cells.size,
          density.floor_area_ratio,
        )
        and is_within_limit(
          design.columns.count(column => column.height > 0),
          lot.cells.size,
          density.coverage,
        ))
  }

  zoning.breaches_agree_with_the_envelope(rules, lot, design.columns)
}

fn limit_name(limit: Limit) -> Text {
  match limit {
    :cap => "cap"
    :setback(kind) => "{kind.words} setback"
    :plane(kind) => "{kind.words} plane"
  }
}

fn breach_line(breach: Breach, design: Design) -> Text {
  cells = if breach.cells == 1 { "cell" } else { "cells" }
  (row, column) = (breach.worst.y - design.top + 1, breach.worst.x - design.left + 1)
  "breaks {limit_name(breach.limit)} on {breach.cells} {cells},"
    + " by up to {breach.excess} cm (row {row}, column {column})"
}

pub fn Review.report(self, design: Design, cell_size: Spacing) -> Text {
  var lines: List<Text> = [
    "lot area: {area_text(design.columns.size, cell_size)}",
    "floor area ratio: {Thousandths.units(@floor_area.thousandths).text()}",
    "coverage: {Tenths.units(@coverage.thousandths).text()}%",
  ]
  for breach in @breaches { lines.push(breach_line(breach, design)) }
  if @floor_area.is_over() {
    lines.push("breaks floor area ratio by {area_text(@floor_area.excess, cell_size)}")
  }

  if @coverage.is_over() {
    lines.push("breaks coverage by {area_text(@coverage.excess, cell_size)}")
  }

  lines.push(if @complies() { "complies" } else { "does not comply" })
  "{floors.report(@floors)}\n{lines.join("\n")}\n"
}
