// The floors that fit in an envelope, and their areas.
import unicode
import ./zoning { Centimeters, Column, Spacing }

// `level` and `ceiling` are centimeters above the ground, and `area` is in square centimeters.
pub data Floor { level: Int, ceiling: Int, cells: Size, area: i128 }

pub fn tallest(columns: [Column]) -> Centimeters {
  claim every column in columns { column.height <= result }
  claim result == 0 or any column in columns { column.height == result }

  columns.map(column => column.height).max() else 0
}

fn cells_reaching(columns: [Column], height: Int) -> Size {
  columns.count(column => column.height >= height)
}

// Lists the floors from the ground up. A cell counts toward a floor if it reaches the ceiling.
pub fn stack(columns: [Column], cell_size: Spacing, story: Spacing) -> List<Floor> {
  claim every at, floor in result {
    floor.level == at * story and floor.ceiling == floor.level + story
  }

  claim every floor in result {
    floor.cells == columns.count(column => column.height >= floor.ceiling)
      and floor.area == floor.cells * cell_size * cell_size
  }

  // Area never grows with height.
  claim every upper in 0..result.size {
    every lower in 0..upper { result[upper].area <= result[lower].area }
  }

  // No floor is empty, and there's no room anywhere for one more.
  claim every floor in result { floor.cells > 0 }
  claim every column in columns { column.height < (result.size + 1) * story }

  List.filled_by(tallest(columns) / story, at => {
    ceiling = (at + 1) * story
    cells = cells_reaching(columns, ceiling)
    Floor { level: at * story, ceiling, cells, area: i128(cells) * cell_size * cell_size }
  })
}

// Writes square centimeters as square meters, exactly, with two decimals or the four that it needs.
fn square_meters(area: i128) -> Text {
  "{area / 10_000}.{Int(area % 10_000).zero_pad(4).trim_suffix("00")}"
}

pub fn report(floors: [Floor]) -> Text {
  var rows: List<List<Text>> = [["floor", "from cm", "to cm", "cells", "area m²"]]
  var cells = 0, area: i128 = 0
  for at, floor in floors {
    rows.push([
      "{at + 1}",
      "{floor.level}",
      "{floor.ceiling}",
      "{floor.cells}",
      square_meters(floor.area),
    ])
    cells += floor.cells
    area += floor.area
  }

  rows.push(["total", "", "", "{cells}", square_meters(area)])
  unicode.format_table(rows, [unicode.Align.right; 5])
}
