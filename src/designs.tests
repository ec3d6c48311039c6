// Two rows of three, without the first cell, and away from the plan's corner.
const ell = "\n    RR\n   I##I\n  I###I\n   SSS"

// One cell wide and two deep.
const strip = " R\nI#I\nI#I\n S"

fn heights(csv: Str, plan: Str = ell) -> List<Int> {
  parse(csv, lots.parse(plan)).columns.map(column => Int(column.height))
}

test "each entry is the height of its own cell, and an empty one is 0" {
  expect heights("{each("", "0", "000")},1,1000000\n0300,,0\n") == [1, 1_000_000, 300, 0, 0]
}

test "a byte-order mark, CR LF and a missing last newline change nothing" {
  (start, newline) = (each("", "\u{feff}"), each("\n", "\r\n"))
  expect heights("{start},1,2{newline}3,4,{each("", newline)}") == [1, 2, 3, 4, 0]
}

test "an entry that isn't digits up to a million is refused by its place" {
  entry = each("-1", "-0", "+1", " 1", "1 ", "1.0", "1e3", "1_0", `"1"`, "x", "٣", "1\r", "1000001")
  expect heights(",1,2\n3,{entry},5") fails :bad_entry(2, 2)
  expect heights("{entry},1,2\n3,4,5") fails :bad_entry(1, 1)
}

test "an entry is judged by its value, however many digits it has" {
  expect heights(",1,2\n3,4,{"0".repeat(40)}5") == [1, 2, 3, 4, 5]
  expect heights(",1,2\n3,4,18446744073709551621") fails :bad_entry(2, 3)
}

expect heights("1,1,2\n3,4,5") fails :outside_lot(1, 1)

test "a wrong shape is refused" {
  expect heights("") fails :missing_row(1)
  expect heights(",1,2\n") fails :missing_row(2)
  expect heights(",1,2\n3,4,5\n6,7,8\n") fails :extra_row(3)
  expect heights(",1,2\n3,4,5\n\n") fails :extra_row(3)
  expect heights("1,2\n3,4,5") fails :wrong_width(1, 2, 3)
  expect heights(",1,2\n3,4,5,") fails :wrong_width(2, 4, 3)
}

test "the first mistake is the one that's named" {
  expect heights(",x,2") fails :bad_entry(1, 2)
  expect heights("1,x,2\n3") fails :outside_lot(1, 1)
  expect heights(",1,2\n3,x,y\n6,7,8") fails :bad_entry(2, 2)
}

test "on a lot that's one cell wide, a blank line is a row, and a file that ends early is short" {
  expect heights("\n\n", strip) == [0, 0]
  expect heights("5\n\n", strip) == [5, 0]
  expect heights("5\n", strip) fails :missing_row(2)
}

test "a line between two pieces of the lot has a row too" {
  pieces = " R\nI#I\n S\nI#I\n S"
  expect heights("1\n\n2", pieces) == [1, 2]
  expect heights("1\n2\n", pieces) fails :outside_lot(2, 1)
}
