// An envelope's heights, to be looked up by place.
import ./zoning { Centimeters, Column }

// The bounds are the grid lines around the lot.
pub type Field {
  heights: Map<(Int, Int), Centimeters>,
  pub readonly left: Int,
  pub readonly top: Int,
  pub readonly right: Int,
  pub readonly bottom: Int,
}

pub fn Field.new(columns: [Column]) -> Field {
  first = columns.first() else panic("a lot has at least one cell")
  var field = Field {
    heights: Map(),
    left: first.cell.x,
    top: first.cell.y,
    right: first.cell.x,
    bottom: first.cell.y,
  }

  for column in columns {
    cell = column.cell
    field.heights[(cell.x, cell.y)] = column.height
    field.left = min(field.left, cell.x)
    field.top = min(field.top, cell.y)
    field.right = max(field.right, cell.x + 1)
    field.bottom = max(field.bottom, cell.y + 1)
  }

  field
}

// Returns none outside the lot.
pub fn Field.at(self, x: Int, y: Int) -> Centimeters? { @heights.get((x, y)) }

// A line for each row from north to south, with nothing in the places that are outside the lot.
pub fn Field.csv(self) -> Text {
  var text = ""
  for y in @top..@bottom {
    for x in @left..@right {
      if x > @left { text.push(',') }
      if @at(x, y) is some(height) { text.add_int(height) }
    }

    text.push('\n')
  }

  text
}
