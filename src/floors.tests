import ./lots { Cell }

fn columns_of(heights: [Centimeters]) -> List<Column> {
  List.filled_by(heights.size, x => Column { cell: Cell { x, y: 0 }, height: heights[x] })
}

test "a cell counts only if the whole story fits" {
  floors = stack(columns_of([900, 0, 299, 899, 300, 600]), 100, 300)
  expect floors.map(floor => floor.cells) == [4, 3, 1]
}

test "the report has each floor and the total" {
  expect report(stack(columns_of([650, 300, 300]), 150, 300)).lines() == [
    "floor  from cm  to cm  cells  area m²",
    "    1        0    300      3     6.75",
    "    2      300    600      1     2.25",
    "total                      4     9.00",
  ]
}

test "an envelope that's lower than one story has no floors" {
  expect report(stack(columns_of([each(0, 299)]), 100, 300)).lines()[1..]
    == ["total                      0     0.00"]
}

expect square_meters(1) == "0.0001"
expect square_meters(5_625) == "0.5625"
expect square_meters(1_005_000) == "100.50"
expect square_meters(i128(1 << 62) * 100) == "46116860184273879.04"
