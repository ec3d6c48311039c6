// The envelope's table, under a limit on how much of the lot may be built on.
import ./floors { Floor, area_text }
import ./shares { Ratio, allowed_cells, is_within_limit }
import ./zoning { Column, Spacing }

// The envelope's floors, each with no more cells than are allowed. The upper ones are cut too,
// since none may be larger than the ground floor.
fn stack(columns: [Column], cell_size: Spacing, story: Spacing, limit: Ratio) -> List<Floor> {
  claim every at, floor in result {
    floor.level == at * story
      and floor.ceiling == floor.level + story
      and floor.area == floor.cells * cell_size * cell_size
  }

  // No floor promises more than the limit or the envelope allows, and one more cell would.
  claim every floor in result {
    spec room = columns.count(column => column.height >= floor.ceiling)
    floor.cells <= room
      and is_within_limit(floor.cells, columns.size, limit)
      and (floor.cells == room or not is_within_limit(floor.cells + 1, columns.size, limit))
  }

  // Area never grows with height.
  claim every upper in 0..result.size {
    every lower in 0..upper { result[upper].area <= result[lower].area }
  }

  // No floor is empty, and if even one cell is allowed, none that fits is left out.
  claim every floor in result { floor.cells > 0 }
  claim if is_within_limit(1, columns.size, limit) {
    every column in columns { column.height < (result.size + 1) * story }
  }

  allowed = allowed_cells(columns.size, limit)
  if allowed == 0 { return [] }
  floors.stack(columns, cell_size, story).map(floor => {
    cells = min(floor.cells, allowed)
    Floor { ..floor, cells, area: i128(cells) * cell_size * cell_size }
  })
}

pub fn report(columns: [Column], cell_size: Spacing, story: Spacing, limit: Ratio) -> Text {
  claim result.bytes.starts_with(floors.report(stack(columns, cell_size, story, limit)).bytes)

  allowed = area_text(allowed_cells(columns.size, limit), cell_size)
  "{floors.report(stack(columns, cell_size, story, limit))}\n"
    + "coverage allows {allowed} of {area_text(columns.size, cell_size)}\n"
}
