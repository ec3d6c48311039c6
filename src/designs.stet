// A proposed building, and how it's read from heights in the layout that --heights prints.
import ./fields { Field }
import ./lots { Lot }
import ./zoning { Centimeters, Column }

// Rows and columns count from 1.
pub type DesignError =
  | missing_row(row: Int)
  | extra_row(row: Int)
  | wrong_width(row: Int, found: Int, expected: Int)
  | bad_entry(row: Int, column: Int)
  | outside_lot(row: Int, column: Int)

pub fn DesignError.message(self) -> Text {
  match self {
    :missing_row(row) => "row {row} of the design is missing"
    :extra_row(row) => "row {row} of the design is beyond the lot"
    :wrong_width(row, found, expected) => "row {row} of the design has {found.with_noun("column")}, but the lot has {expected.with_commas()}"
    :bad_entry(row, column) =>
      "row {row}, column {column} of the design: expected digits, up to 1000000 cm, or nothing"
    :outside_lot(row, column) =>
      "row {row}, column {column} of the design is outside the lot, so it has to be empty or 0"
  }
}

// The columns stand on the lot's cells, in reading order. The file's first row and first column are
// at `top` and `left` in the plan.
pub data Design { columns: List<Column>, left: Int, top: Int }

spec fn entries(line: Str) -> [List<u8>] { line.bytes.parts(',') }

spec fn height_in(entry: [u8]) -> Int { value_of_digits(entry, 10) }

spec fn is_height(entry: [u8]) -> Bool {
  every byte in entry { '0' <= byte <= '9' } and height_in(entry) <= 1_000_000
}

spec fn is_entry_for(entry: [u8], ground: Field, x: Int, y: Int) -> Bool {
  is_height(entry) and (height_in(entry) == 0 or ground.at(x, y) is not none)
}

spec fn is_row_for(line: Str, ground: Field, y: Int) -> Bool {
  entries(line).size == ground.right - ground.left
    and every at, entry in entries(line) { is_entry_for(entry, ground, ground.left + at, y) }
}

spec fn DesignError.row(self) -> Int {
  match self {
    :missing_row(row) | :extra_row(row) | :wrong_width(row, _, _) => row
    :bad_entry(row, _) | :outside_lot(row, _) => row
  }
}

// Whether a row, counted from 0, is in both the file and the lot, and has no mistake.
spec fn is_sound(lines: [Str], ground: Field, at: Int) -> Bool {
  0 <= at < min(lines.size, ground.bottom - ground.top)
    and is_row_for(lines[at], ground, ground.top + at)
}

spec fn height_at(built: Map<(Int, Int), Centimeters>, x: Int, y: Int) -> Int {
  built.get((x, y)) else 0
}

fn read_height(entry: Str) -> Centimeters? {
  claim if result is some(height) {
    is_height(entry) and height == height_in(entry)
  } else {
    not is_height(entry)
  }

  if entry.is_empty() { return 0 }
  Centimeters.of(try entry.parse_digits(10))
}

// Adds the heights above 0 in the line that stands for the plan's line y.
fn read_row(line: Str, ground: Field, y: Int, edit built: Map<(Int, Int), Centimeters>) {
  proved require every x: Int { height_at(built, x, y) == 0 }
  claim succeeds == is_row_for(line, ground, y)
  claim if fails problem { problem.row() == y - ground.top + 1 }
  claim if succeeds {
    every at, entry in entries(line) { height_at(built, ground.left + at, y) == height_in(entry) }
  }

  claim every u: Int, v: Int {
    if v != y { height_at(built, u, v) == height_at(old built, u, v) }
  }

  row = y - ground.top + 1
  (found, expected) = (line.split(',').count(), ground.right - ground.left)
  if found != expected { fail DesignError.wrong_width(row, found, expected) }
  for at, entry in line.split(',').list() {
    // The entries so far are in place, and the rest of the row is still empty.
    invariant every done in 0..at {
      height_at(built, ground.left + done, y) == height_in(entries(line)[done])
    }

    invariant every x: Int {
      if x >= ground.left + at { height_at(built, x, y) == 0 }
    }

    height = read_height(entry) else fail DesignError.bad_entry(row, at + 1)
    if height == 0 { continue }
    if ground.at(ground.left + at, y) is none { fail DesignError.outside_lot(row, at + 1) }
    built[(ground.left + at, y)] = height
  }
}

fn ground_of(lot: Lot) -> Field {
  claim every cell in lot.cells {
    result.left <= cell.x < result.right and result.top <= cell.y < result.bottom
  }

  Field(lot.cells.map(cell => Column { cell, height: 0 }))
}

pub fn parse(csv: Str, lot: Lot) -> Design {
  spec rows = csv.lines()
  spec site = ground_of(lot)

  // A design is accepted exactly when every row is sound, and a refusal names the first that isn't.
  claim succeeds
    == every at in 0..max(rows.size, site.bottom - site.top) { is_sound(rows, site, at) }
  claim if fails problem {
    1 <= problem.row() <= max(rows.size, site.bottom - site.top)
      and not is_sound(rows, site, problem.row() - 1)
      and every at in 0..problem.row() - 1 { is_sound(rows, site, at) }
  }

  // Each of the lot's cells gets the entry in its own row and column.
  claim if succeeds {
    result.left == site.left
      and result.top == site.top
      and result.columns.size == lot.cells.size
      and every at, column in result.columns {
        column.cell == lot.cells[at]
          and column.height
            == height_in(entries(rows[column.cell.y - site.top])[column.cell.x - site.left])
      }
  }

  ground = ground_of(lot)
  depth = ground.bottom - ground.top
  lines = csv.lines()
  var built = Map<(Int, Int), Centimeters>()
  for at, line in lines {
    invariant every x: Int, y: Int {
      if y >= ground.top + at {
        height_at(built, x, y) == 0
      } else if y >= ground.top and ground.left <= x < ground.right {
        is_sound(lines, ground, y - ground.top)
          and height_at(built, x, y) == height_in(entries(lines[y - ground.top])[x - ground.left])
      }
    }

    if at == depth { fail DesignError.extra_row(at + 1) }
    read_row(line, ground, ground.top + at, edit built)
  }

  if lines.size < depth { fail DesignError.missing_row(lines.size + 1) }
  columns = lot.cells.map(cell => Column { cell, height: built.get((cell.x, cell.y)) else 0 })
  Design { columns, left: ground.left, top: ground.top }
}

// A file that's cut off in its last entry looks like a whole one with no last newline, which some
// spreadsheets write. So `parse` accepts both, and this is the warning for a design that it
// accepts.
pub fn cut_off_warning(csv: Str) -> Text? {
  if csv.ends_with("\n") { return none }
  lines = csv.lines()
  row = lines.last() else panic("a design has a row")
  entry = row.cut_last(',').1 else row
  "row {lines.size} of the design has no newline at its end,"
    + " so its last entry, \"{entry}\", may be cut off"
}

// If a design is accepted, then whatever is left of it after a cut is refused or warned about.
pub proof fn no_cut_goes_unnoticed(whole: Str, cut: Str, lot: Lot) {
  require cut.size < whole.size, whole.bytes[..cut.size] == cut.bytes
  claim if parse(whole, lot) returns _
      and parse(cut, lot) returns _
      and cut_off_warning(cut) returns warning {
    warning is not none
  }

  if cut.ends_with("\n") { a_cut_after_a_newline_loses_a_line(whole.bytes, cut.size) }
}

proof fn a_cut_after_a_newline_loses_a_line(text: [u8], size: Int) {
  require 0 <= size < text.size, size == 0 or text[size - 1] == '\n'
  claim text[..size].line_list().size < text.line_list().size
  decreases size

  if size > 0 {
    end = text.find_or_end('\n')
    a_cut_after_a_newline_loses_a_line(text[end + 1..], size - end - 1)
  }
}
