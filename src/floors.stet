// The floors that fit in an envelope or a design, and their areas.
import unicode
import ./zoning { Centimeters, Column, Spacing }

// `level` and `ceiling` are centimeters above the ground, and `area` is in square centimeters.
pub data Floor { level: Int, ceiling: Int, cells: Size, area: i128 }

pub fn tallest(columns: [Column]) -> Centimeters {
  claim every column in columns { column.height <= result }
  claim result == 0 or any column in columns { column.height == result }

  columns.map(column => column.height).max() else 0
}

// For each number of stories from 0 to `most`, how many cells have room for exactly that many.
fn tally(columns: [Column], story: Spacing, most: Centimeters) -> List<Size> {
  require every column in columns { column.height / story <= most }
  claim result.size == most + 1
  claim every stories, cells in result {
    cells == columns.count(column => column.height / story == stories)
  }

  var counts = List.filled(most + 1, Size(0))
  for column in columns { counts[column.height / story] += 1 }

  counts
}

// The same, for at least that many stories.
fn cells_reaching(columns: [Column], story: Spacing, most: Centimeters) -> List<Size> {
  require every column in columns { column.height / story <= most }
  claim result.size == most + 1
  claim every stories, cells in result {
    cells == columns.count(column => column.height >= stories * story)
  }

  exactly = tally(columns, story, most)
  var reaching = List<Size>(), left = columns.size
  for stories, cells in exactly {
    invariant left == columns.count(column => column.height >= stories * story)

    reaching.push(left)
    left -= cells
  }

  reaching
}

// Lists the floors from the ground up. A cell counts toward a floor if it reaches the ceiling.
pub fn stack(columns: [Column], cell_size: Spacing, story: Spacing) -> List<Floor> {
  claim every at, floor in result {
    floor.level == at * story and floor.ceiling == floor.level + story
  }

  claim every floor in result {
    floor.cells == columns.count(column => column.height >= floor.ceiling)
      and floor.area == floor.cells * cell_size * cell_size
  }

  // Area never grows with height.
  claim every upper in 0..result.size {
    every lower in 0..upper { result[upper].area <= result[lower].area }
  }

  // No floor is empty, and there's no room anywhere for one more.
  claim every floor in result { floor.cells > 0 }
  claim every column in columns { column.height < (result.size + 1) * story }

  reaching = cells_reaching(columns, story, tallest(columns) / story)
  List.filled_by(reaching.size - 1, at => {
    ceiling = (at + 1) * story
    cells = reaching[at + 1]
    Floor { level: at * story, ceiling, cells, area: i128(cells) * cell_size * cell_size }
  })
}

spec fn digit(number: Int, place: Int) -> u8 { u8('0' + (number / place).floor_mod(10)) }

// Whether the text is exactly that many square centimeters. No floor's area is negative.
spec fn is_square_meters(text: [u8], area: Int) -> Bool {
  short = signed_decimal(area / 10_000) + ['.', digit(area, 1000), digit(area, 100)]
  area < 0
    or text == if area % 100 == 0 { short } else { short + [digit(area, 10), digit(area, 1)] }
}

// Writes square centimeters as square meters, exactly, with two decimals or the four that it needs.
fn square_meters(area: i128) -> Text {
  claim is_square_meters(result.bytes, area)

  "{area / 10_000}.{Int(area % 10_000).zero_pad(4).trim_suffix("00")}"
}

// The area of that many cells, with its unit.
pub fn area_text(cells: Int, cell_size: Spacing) -> Text {
  "{square_meters(i128(cells) * cell_size * cell_size)} m²"
}

// The table's text: a heading, a row for each floor, and the total.
fn table_rows(floors: [Floor]) -> List<List<Text>> {
  claim result.size == floors.size + 2
  claim every at, floor in floors {
    spec row = result[at + 1]
    row.size == 5
      and row[0].bytes == signed_decimal(at + 1)
      and row[1].bytes == signed_decimal(floor.level)
      and row[2].bytes == signed_decimal(floor.ceiling)
      and row[3].bytes == signed_decimal(floor.cells)
      and is_square_meters(row[4].bytes, floor.area)
  }

  spec total = result[floors.size + 1]
  claim total.size == 5 and total[0] == "total" and total[1] == "" and total[2] == ""
  claim total[3].bytes == signed_decimal(floors.sum(floor => floor.cells))
  claim is_square_meters(total[4].bytes, floors.sum(floor => floor.area))

  var rows: List<List<Text>> = [["floor", "from cm", "to cm", "cells", "area m²"]]
  var cells = 0, area: i128 = 0
  for at, floor in floors {
    rows.push([
      "{at + 1}",
      "{floor.level}",
      "{floor.ceiling}",
      "{floor.cells}",
      square_meters(floor.area),
    ])
    cells += floor.cells
    area += floor.area
  }

  rows.push(["total", "", "", "{cells}", square_meters(area)])
  rows
}

pub fn report(floors: [Floor]) -> Text {
  unicode.format_table(table_rows(floors), [unicode.Align.right; 5])
}
