// The envelope's table, under a limit on how much of the lot may be built on.
import ./floors { Floor }
import ./reviews { Percent }
import ./zoning { Column, Spacing }

// Rounds down to whole cells. A tenth of a percent is a thousandth.
fn allowed_cells(lot_cells: Size, limit: Percent) -> Size { limit.units * lot_cells / 1000 }

// The envelope's floors, each with no more cells than are allowed. The upper ones are cut too,
// since none may be larger than the ground floor.
fn stack(columns: [Column], cell_size: Spacing, story: Spacing, limit: Percent) -> List<Floor> {
  allowed = allowed_cells(columns.size, limit)
  if allowed == 0 { return [] }
  floors.stack(columns, cell_size, story).map(floor => {
    cells = min(floor.cells, allowed)
    Floor { ..floor, cells, area: i128(cells) * cell_size * cell_size }
  })
}

pub fn report(columns: [Column], cell_size: Spacing, story: Spacing, limit: Percent) -> Text {
  allowed = reviews.area(allowed_cells(columns.size, limit), cell_size)
  "{floors.report(stack(columns, cell_size, story, limit))}\n"
    + "coverage allows {allowed} of {reviews.area(columns.size, cell_size)}\n"
}
