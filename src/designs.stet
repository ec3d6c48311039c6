// A proposed building, and how it's read from heights in the layout that --heights prints.
import ./fields { Field }
import ./lots { Lot }
import ./zoning { Centimeters, Column }

// Rows and columns count from 1.
pub type DesignError =
  | missing_row(row: Int)
  | extra_row(row: Int)
  | wrong_width(row: Int, found: Int, expected: Int)
  | bad_entry(row: Int, column: Int)
  | outside_lot(row: Int, column: Int)

pub fn DesignError.message(self) -> Text {
  match self {
    :missing_row(row) => "row {row} of the design is missing"
    :extra_row(row) => "row {row} of the design is beyond the lot"
    :wrong_width(row, found, expected) => "row {row} of the design has {found.with_noun("column")}, but the lot has {expected.with_commas()}"
    :bad_entry(row, column) =>
      "row {row}, column {column} of the design: expected digits, up to 1000000 cm, or nothing"
    :outside_lot(row, column) =>
      "row {row}, column {column} of the design is outside the lot, so it has to be empty or 0"
  }
}

// The columns stand on the lot's cells, in reading order. The file's first row and first column are
// at `top` and `left` in the plan.
pub data Design { columns: List<Column>, left: Int, top: Int }

fn read_height(entry: Str) -> Centimeters? {
  if entry.is_empty() { return 0 }
  Centimeters.of(try entry.parse_digits(10))
}

// Adds the heights above 0 in the line that stands for the plan's line y.
fn read_row(line: Str, ground: Field, y: Int, edit built: Map<(Int, Int), Centimeters>) {
  row = y - ground.top + 1
  (found, expected) = (line.split(',').count(), ground.right - ground.left)
  if found != expected { fail DesignError.wrong_width(row, found, expected) }
  for at, entry in line.split(',').list() {
    height = read_height(entry) else fail DesignError.bad_entry(row, at + 1)
    if height == 0 { continue }
    if ground.at(ground.left + at, y) is none { fail DesignError.outside_lot(row, at + 1) }
    built[(ground.left + at, y)] = height
  }
}

pub fn parse(csv: Str, lot: Lot) -> Design {
  ground = Field(lot.cells.map(cell => Column { cell, height: 0 }))
  depth = ground.bottom - ground.top
  lines = csv.lines()
  var built = Map<(Int, Int), Centimeters>()
  for at, line in lines {
    if at == depth { fail DesignError.extra_row(at + 1) }
    read_row(line, ground, ground.top + at, edit built)
  }

  if lines.size < depth { fail DesignError.missing_row(lines.size + 1) }
  columns = lot.cells.map(cell => Column { cell, height: built.get((cell.x, cell.y)) else 0 })
  Design { columns, left: ground.left, top: ground.top }
}
