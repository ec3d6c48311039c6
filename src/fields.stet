// The heights of an envelope or a design, to be looked up by place.
import ./plan_spec { is_in_reading_order }
import ./lots
import ./zoning { Centimeters, Column, Zoning }

// The bounds are the grid lines around the lot.
pub type Field {
  heights: Map<(Int, Int), Centimeters>,
  pub readonly left: Int,
  pub readonly top: Int,
  pub readonly right: Int,
  pub readonly bottom: Int,
}

pub fn Field.new(columns: [Column]) -> Field {
  claim if is_in_reading_order(columns.map(column => column.cell)) {
    every column in columns { result.at(column.cell.x, column.cell.y) == column.height }
  }

  claim every x: Int, y: Int {
    (result.at(x, y) is not none)
      == any column in columns { column.cell.x == x and column.cell.y == y }
  }

  // The bounds hold every cell, and each of them touches one.
  claim every column in columns {
    result.left <= column.cell.x < result.right and result.top <= column.cell.y < result.bottom
  }

  claim any column in columns { column.cell.x == result.left }
  claim any column in columns { column.cell.y == result.top }
  claim any column in columns { column.cell.x + 1 == result.right }
  claim any column in columns { column.cell.y + 1 == result.bottom }

  first = columns.first() else panic("a lot has at least one cell")
  var field = Field {
    heights: Map(),
    left: first.cell.x,
    top: first.cell.y,
    right: first.cell.x + 1,
    bottom: first.cell.y + 1,
  }

  for column in columns {
    cell = column.cell
    field.heights[(cell.x, cell.y)] = column.height
    field.left = min(field.left, cell.x)
    field.top = min(field.top, cell.y)
    field.right = max(field.right, cell.x + 1)
    field.bottom = max(field.bottom, cell.y + 1)
  }

  field
}

// Field.new only promises the heights of columns that are in reading order, as every plan's are.
pub proof fn holds_each_height(rules: Zoning, plan: Str) {
  claim if lots.parse(plan) returns lot
      and zoning.envelope(rules, lot) returns columns
      and Field.new(columns) returns field {
    every column in columns { field.at(column.cell.x, column.cell.y) == column.height }
  }
}

// Returns none outside the lot.
pub fn Field.at(self, x: Int, y: Int) -> Centimeters? { @heights.get((x, y)) }

// One place in the CSV, with the comma that comes before it.
spec fn Field.entry(self, x: Int, y: Int) -> [u8] {
  comma: [u8] = if x == @left { [] } else { [','] }
  comma + if @at(x, y) is some(height) { signed_decimal(height) } else { [] }
}

spec fn Field.line(self, y: Int) -> [u8] {
  range_list(@left, @right).flat_map(x => @entry(x, y)) + ['\n']
}

// A line for each row from north to south, with nothing in the places that are outside the lot.
pub fn Field.csv(self) -> Text {
  claim result.bytes == range_list(@top, @bottom).flat_map(y => @line(y))

  var text = ""
  for y in @top..@bottom {
    spec above = text.bytes
    for x in @left..@right {
      invariant text.bytes == above + range_list(@left, x).flat_map(at => @entry(at, y))

      if x > @left { text.push(',') }
      if @at(x, y) is some(height) { text.add_int(height) }
    }

    text.push('\n')
  }

  text
}
